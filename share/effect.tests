import ./samples { ledger_of, stay }

test "the days that a removed stay leaves earning nothing don't include a visit's" {
  in_juba = stay("Juba", "01-10")
  visits = [
    stay("Kabul", "01-01", "01-12"), stay("Kabul", "02-01", "02-05"),
    stay("Goma", "02-06", "02-07"),
  ]
  expect Effect(:remove_stay(in_juba), ledger_of([in_juba], visits: visits)).vacated
    == [stay("Juba", "01-13", "01-31"), stay("Juba", "02-08")]
}

test "removing a visit has no effect on the stays" {
  visit = stay("Kabul", "02-01", "02-05")
  ledger = ledger_of(each(List<Stay>(), [stay("Juba", "01-01")]), visits: [visit])
  expect Effect(:remove_visit(visit), ledger) == Effect {}
}
