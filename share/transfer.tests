import ./samples { day, ledger_of, stay }

fn moved(from: Str, to: Str, arrival: Str) -> List<Shift> {
  staying = ledger_of([stay(from, "01-01")])
  shifts(staying, transfer(to, day(arrival)).applied_to(staying), day("01-10"), 2)
}

test "a harder posting brings breaks forward, and an easier one puts them off" {
  // Half a break is left on 22 January, which takes 21 days in Juba or 14 in Kabul.
  harder = moved("Juba", "Kabul", "01-22")
  expect harder.map(it => it.text()) == ["7 days sooner", "21 days sooner"]
  expect harder[0].is_better() and not harder[0].is_worse()

  easier = moved("Kabul", "Juba", "01-15")
  expect easier.map(it => it.text()) == ["7 days later", "21 days later"]
  expect easier[0].is_worse() and not easier[0].is_better()
}

test "a break that's earned before the move stays where it is" {
  found = moved("Juba", "Geneva", "02-12")
  expect found.map(it => it.text()) == ["No change", "No longer earned"]
  expect found.map(it => (it.is_better(), it.is_worse())) == [(false, false), (false, true)]
  expect moved("Geneva", "Juba", "02-01")[0].text() == "Now earned"
}
