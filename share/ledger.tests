import unicode
import ./location { Location, Place }
import ./record
import ./samples { Step, day, generated_ledger, ledger_of, model_earned_before, span, stay }

test "one posting earns a break after exactly its cycle" {
  ledger = ledger_of([stay("Juba", "01-01")])
  expect ledger.day_earned(1) == day("02-12")  // 31 days of January and 11 of February
  expect ledger.balance_on(day("02-11")).fraction() == "41/42"
}

test "a move adds the fractions from both places, and the leftover carries forward" {
  stays = [stay("Juba", "01-01", "01-20"), stay("Kabul", "01-21")]

  // 20/42 + 15/28 is 1 1/84.
  expect ledger_of(stays).day_earned(1) == day("02-05")
  rested = ledger_of(stays, [span("02-05", "02-11")])
  expect rested.balance_on(day("02-12")).fraction() == "1/84"
  expect rested.day_earned(2) == day("03-12")
}

test "days on a break, between stays or at a location with no cycle earn nothing" {
  stays = [stay("Juba", "01-01", "01-21"), stay("Geneva", "02-01", "02-28")]
  ledger = ledger_of(stays, [span("01-10", "01-16")])
  expect ledger.earned_before(day("12-31")).fraction() == "1/3"
  expect ledger.day_earned(1) is none
  expect ledger.unearned_breaks() == [span("01-10", "01-16")]
  expect ledger.balance_on(day("01-10")).fraction() == "−11/14"
}

test "a visit's days earn at its own location, with or without a stay beneath" {
  visits = [stay("Kabul", "01-01", "01-07"), stay("Geneva", "02-01", "02-10")]
  ledger = ledger_of([stay("Juba", "01-05")], visits: visits)

  // That's 7/28, and then 24 days of January and 11 of February in Juba.
  expect ledger.balance_on(day("01-08")).fraction() == "1/4"
  expect ledger.balance_on(day("02-22")).fraction() == "1 1/12"
}

test "leave earns nothing, even during a visit, and keeps what's in hand" {
  ledger = ledger_of([stay("Juba", "01-01")], visits: [stay("Kabul", "01-22", "01-31")], leave: [
    span("01-25", "02-07"),
  ])

  for morning in ["01-25", "02-01", "02-08"] {
    expect ledger.balance_on(day(morning)).fraction() == "17/28"  // 21/42 + 3/28
  }
}

test "a change of cycle leaves the days before it as they were" {
  ledger = ledger_of([stay("Goma", "02-01")])
  expect ledger.balance_on(day("03-01")).fraction() == "1/2"
  expect ledger.day_earned(1) == day("03-19")  // Half of 35 days is 17 1/2.
}

test "an empty record earns nothing, and a forecast stops at the end of the calendar" {
  expect ledger_of([]).day_earned(1) is none
  expect ledger_of([]).balance_on(day("03-01")).is_zero()
  expect ledger_of([stay("Juba", "01-01")]).day_earned(1_000) is none
}

test "no record can have a day in two stays, in two breaks, or in leave and a break" {
  expect not record.are_in_turn([stay("Juba", "01-01", "01-20"), stay("Kabul", "01-20")])
  expect not record.are_in_turn([stay("Juba", "01-01"), stay("Kabul", "12-01")])
  expect not record.are_apart([span("01-01", "01-07"), span("01-07", "01-09")])
  expect not record.share_no_day([span("01-01", "01-07")], [span("01-07", "01-09")])
}

test "the ledger agrees with counting day by day" (
  stays: [Step],
  breaks: [Step],
  is_ongoing: Bool,
  days_in: u8,
  visits: [Step],
  leave: [Step],
) {
  ledger = generated_ledger(stays, breaks, is_ongoing, visits: visits, leave: leave)
  until = day("01-01") + days_in
  counted = model_earned_before(ledger.record, until)
  expect (ledger.earned_before(until).to_float() * 840.0).round() == F64(counted)

  if ledger.day_earned(2) is some(found) {
    expect model_earned_before(ledger.record, found - 1) < 1_680
    expect model_earned_before(ledger.record, found) >= 1_680
  } else {
    expect model_earned_before(ledger.record, day("01-01") + 1_500) < 1_680
  }
}

// The first three read alike, and so do the last two, whose accents are typed in different ways.
const spellings: [Str] = [
  "Tripoli",
  "TRIPOLI",
  " Tripoli ",
  "Juba",
  "Ab\u{e9}ch\u{e9}",
  "Abe\u{301}che\u{301}",
]

test "no two locations are shown by the same name" (choices: [u8]) {
  var locations = Map<Text, Location>()
  for i, choice in choices[..min(choices.size, 8)] {
    place = Place { name: spellings[choice % spellings.size], country: "Country {i}" }
    locations["{i}"] = Location(place, 42, "Olga")
  }

  ledger = Ledger { record: Record {}, locations: Frozen.of(locations) }
  shown = locations.map((id, _) => unicode.name_key(ledger.name_of(id)))
  expect Set.of(shown).size == locations.size
}
