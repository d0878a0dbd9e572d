expect "{parts_in_a_break}".size == 158

test "a full cycle earns exactly one break, whatever its length" {
  for cycle in 1..=longest_cycle {
    expect Credit.for_days(cycle, cycle) == Credit.breaks(1)
    expect Credit.breaks(1).days_to_earn(cycle) == cycle
    expect Credit.for_days(cycle - 1, cycle).percent() < 100
  }
}

test "fractions from different places add up exactly" {
  expect Credit.for_days(20, 42).plus(Credit.for_days(5, 28)).fraction() == "55/84"
  expect Credit.for_days(14, 42).plus(Credit.for_days(56, 84)) == Credit.breaks(1)

  // These cycles are primes, so nothing cancels.
  tiny = Credit.for_days(1, 359).plus(Credit.for_days(1, 353))
  expect tiny.fraction() == "712/126727"
}

test "part of a day counts as a day still to serve" {
  left = Credit.breaks(1).minus(Credit.for_days(20, 42))  // 11/21, which is 14 2/3 days of 28
  expect left.days_to_earn(28) == 15
  expect left.days_to_earn(42) == 22
}

test "an amount is shown in its lowest terms" {
  expect Credit.breaks(0).fraction() == "0"
  expect Credit.for_days(84, 42).fraction() == "2"
  expect Credit.for_days(49, 42).fraction() == "1 1/6"
  expect Credit.for_days(7, 42).minus(Credit.breaks(1)).fraction() == "−5/6"
  expect Credit.for_days(41, 42).percent() == 97
}

test "whole breaks are counted toward zero" {
  (days, wholes) = each((0, 0), (83, 2), (84, 3), (85, 3))
  expect Credit.for_days(days, 28).wholes() == wholes
  expect Credit.for_days(-days, 28).wholes() == -wholes
}
