import ./samples { day, ledger_of, span, stay }

const in_juba = stay("Juba", "01-01")

test "a preview has the record after the change, its effect, and any large swing" {
  outcome = outcome_of(:remove_stay(in_juba), ledger_of([in_juba]))
  :allowed(preview) = outcome else panic("a confirmed stay can be removed")
  expect preview.before.record.stays == [in_juba] and preview.after.record.stays.is_empty()
  expect outcome.effect() == Effect { removed: [in_juba], vacated: [in_juba] }

  // Three breaks take 126 days in Juba.
  expect preview.large_swing(day("05-06")) is none and preview.large_swing(day("05-07")) == -3
}

test "a change that can't be made has a reason in place of a preview, and no effect" {
  outcome = outcome_of(:add_break(span("02-11", "02-17")), ledger_of([in_juba]))
  expect outcome is :refused("Only 97% of a break is earned by that day.")
  expect outcome.effect() == Effect {}
}
