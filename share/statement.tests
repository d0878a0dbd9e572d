import ./samples { Step, day, generated_ledger, ledger_of, span, stay }

test "a statement has a line for each stay, gap, break and change of cycle" {
  stays = [stay("Kabul", "01-01", "02-03"), stay("Goma", "02-15")]
  ledger = ledger_of(stays, [span("02-01", "02-07")])
  expect lines(ledger, day("03-08")).map(it => "{it.span.dates()}: {it.amount.fraction()}") == [
    "1–31 Jan 2027: 1 3/28",
    "1–7 Feb 2027: −1",
    "8–14 Feb 2027: 0",
    "15–28 Feb 2027: 1/4",
    "1–7 Mar 2027: 1/5",
  ]

  now = progress(ledger, day("03-08"))
  expect now.carried?.fraction() == "3/28"
  expect now.shares.map(it => (it.days, it.cycle)) == [(14, 56), (7, 35)]
}

test "a visit has lines of its own, and its days count under its location" {
  visits = [stay("Kabul", "01-01", "01-02"), stay("Juba", "01-08", "01-09")]
  ledger = ledger_of([stay("Juba", "01-05")], visits: visits)
  expect lines(ledger, day("01-12")).map(it => (it.span, it.activity)) == [
    (span("01-01", "01-02"), :visiting("Kabul", 28)),
    (span("01-03", "01-04"), :between_stays),
    (span("01-05", "01-07"), :at("Juba", 42)),
    (span("01-08", "01-09"), :visiting("Juba", 42)),
    (span("01-10", "01-11"), :at("Juba", 42)),
  ]

  expect progress(ledger, day("01-12")).shares.map(it => "{it.location_id} {it.days}")
    == ["Kabul 2", "Juba 7"]
}

test "leave has a line that adds nothing, even before any stay, and stops at yesterday" {
  ledger =
    ledger_of([stay("Juba", "01-05")], leave: [span("01-02", "01-05"), span("01-13", "01-20")])
  expect lines(ledger, day("01-15")).map(it => (it.span, it.activity, it.balance.fraction())) == [
    (span("01-02", "01-05"), :on_leave, "0"),
    (span("01-06", "01-12"), :at("Juba", 42), "1/6"),
    (span("01-13", "01-14"), :on_leave, "1/6"),
  ]
}

test "the lines, and the shares since the last break, add up to the balance" (
  stays: [Step],
  breaks: [Step],
  is_ongoing: Bool,
  days_in: u8,
  visits: [Step],
  leave: [Step],
) {
  ledger = generated_ledger(stays, breaks, is_ongoing, visits: visits, leave: leave)
  today = day("01-01") + days_in
  found = lines(ledger, today)
  expect (found.last()?.balance else Credit.breaks(0)) == ledger.balance_on(today)
  for i in 1..found.size { expect found[i].span.first == found[i - 1].span.last + 1 }

  now = progress(ledger, today)
  var total = now.carried else Credit.breaks(0)
  for share in now.shares { total = total.plus(share.amount()) }
  expect total == ledger.balance_on(today)
}
