import ./record { Stay }
import ./statement
import ./samples { Gap, Post, Step, day, generated_ledger, ledger_of, span, stay }

const in_juba = stay("Juba", "01-01")

test "the next break is due, then earned, then approved, then under way" {
  waiting = ledger_of([in_juba])
  expect next_break(waiting, day("02-11")) == :due(day("02-12"))
  expect next_break(waiting, day("02-12")) == :earned(day("02-12"))
  expect next_break(waiting, day("03-01")) == :earned(day("02-12"))

  taken = span("03-02", "03-08")
  booked = ledger_of([in_juba], [taken])
  expect next_break(booked, day("03-01")) == :approved(taken)
  expect next_break(booked, day(each("03-02", "03-08"))) == :under_way(taken)

  // The 18 days served after it was earned count toward the next.
  expect next_break(booked, day("03-09")) == :due(day("04-02"))
}

test "a break that's approved far ahead doesn't hide those that come before it" {
  ledger = ledger_of([in_juba], [span("12-20", "12-26")])
  expect next_break(ledger, day("01-15")) == :due(day("02-12"))
}

test "a break waits for days that earn nothing, if a later break needs the others" {
  stays = [stay("Kabul", "01-01", "02-25"), stay("Geneva", "02-26")]
  ledger = ledger_of(stays, [span("04-01", "04-07")])
  expect next_break(ledger, day("01-15")) == :due(day("02-26"))
}

test "a break steps past leave, and past any gap in it that's under a week" {
  (leave, expected) = each<(List<Span>, Str)>(
    ([span("02-19", "02-20")], "02-12"),
    ([span("02-18", "02-20")], "02-21"),
    ([span("02-18", "02-20"), span("02-27", "02-27")], "02-28"),
    ([span("02-18", "02-20"), span("02-28", "02-28")], "02-21"),
  )

  // A break that's booked for later makes no difference.
  ledger = ledger_of([in_juba], each(List<Span>(), [span("12-20", "12-26")]), leave: leave)
  expect next_break(ledger, day("02-01")) == :due(day(expected))
}

test "leave that runs to the end of the calendar leaves no break in sight" {
  ledger = ledger_of([in_juba], leave: [Span { first: latest_day - 3, last: latest_day }])
  expect next_break(ledger, latest_day - 9) == :not_in_sight
}

test "no break is in sight if the stays end before one is earned" {
  stays = each(List<Stay>(), [stay("Juba", "01-01", "02-10")], [stay("Geneva", "01-01")])
  expect next_break(ledger_of(stays), day("02-01")) == :not_in_sight
  expect expected_breaks(ledger_of(stays), day("02-01"), 3).is_empty()
}

test "later breaks allow for the days spent on earlier ones" {
  expected = expected_breaks(ledger_of([in_juba], [span("02-15", "02-17")]), day("02-01"), 2)
  expect expected.map(it => it.dates()) == ["29 Mar – 4 Apr 2027", "17–23 May 2027"]
}

test "a forecast stops at the end of the calendar" {
  expect expected_breaks(ledger_of([in_juba]), latest_day, 3).size == 1
}

test "a break that's due can be approved for that day, and for no day sooner" (
  stays: [Step],
  breaks: [Step],
  is_ongoing: Bool,
  days_in: u8,
  visits: [Step],
  leave: [Step],
) {
  ledger =
    generated_ledger(stays, breaks[..min(breaks.size, 3)], is_ongoing, visits: visits, leave: leave)
  today = day("01-01") + days_in
  start = next_due(ledger, today)?.start
  if start is some(first) {
    expect Change.add_break(usual_span(first)).objection(ledger) is none
  }

  for sooner in today..(start else today + 200) {
    expect Change.add_break(usual_span(sooner)).objection(ledger) is not none
  }

  expect expected_breaks(ledger, today, 3).size <= 3
}

// A change to try, with dates from anywhere in the calendar.
type Attempt =
  | transfer(Post, Day)
  | visit(Post, Day, Gap)
  | leave(Day, Gap)
  | rest(Day, Gap)
  | drop_first_stay

test "no run of changes, at any dates, leaves a record that can't be worked out" (
  tries: [Attempt],
  today: Day,
) {
  var ledger = ledger_of([])
  for attempt in tries[..min(tries.size, 6)] {
    change: Change = match attempt {
      :transfer(post, first) => :add_stay(Stay { location_id: post.id, first, last: none })
      :visit(post, first, extra) => {
        :add_visit(Stay { location_id: post.id, first, last: min(first + extra, latest_day) })
      }
      :leave(first, extra) => :add_leave(Span { first, last: min(first + extra, latest_day) })
      :rest(first, extra) => :add_break(Span { first, last: min(first + extra, latest_day) })
      :drop_first_stay => :remove_stay(ledger.record.stays.first() else continue)
    }

    ledger = change.applied_to(ledger) catch _ { continue }
  }

  expect expected_breaks(ledger, today, 3).all(it => it.first >= today)
  if next_break(ledger, today) is :due(start) { expect start > today }
  expect statement.lines(ledger, today).all(line => line.span.first <= today)
}

// ## At the size of a long career

// 200 rounds of 42 days in Juba and a week's break, which end with nothing in hand on 1 March.
fn veteran(later_stays: [Stay], later_breaks: [Span]) -> Ledger {
  starts = List.filled_by(200, round => day("03-01") - (200 - round) * 49)
  ledger_of(
    starts.map(first => Stay { location_id: "Juba", first, last: first + 48 }) + later_stays,
    starts.map(first => usual_span(first + 42)) + later_breaks,
  )
}

test "the planner's forecasts are quick for a veteran who has booked all that they'll earn" {
  set_time_limit(30s)
  ledger = veteran(
    [stay("Juba", "03-01", "05-31"), stay("Geneva", "06-01")],
    [span("12-18", "12-24"), span("12-25", "12-31")],
  )

  // That's 60 locations, for each of ten dates that are tried.
  for _ in 0..600 { expect next_due(ledger, day("03-01")) is none }
}

// With `spare` days to spare by the last of the booked breaks, a week's break fits in before them
// just when that's at least a week.
test "a veteran's forecast is quick and right, however much is booked and however tightly" {
  set_time_limit(1m)
  for count in [1, 2, 6, 12] {
    for spare in [-1, 0, 6, 7] {
      first = day("03-01") + 42 * (count + 1) + spare
      ledger =
        veteran([stay("Juba", "03-01")], List.filled_by(count, i => usual_span(first + 7 * i)))
      expected = if spare >= 7 { day("04-12") } else { first + 7 * count + max(-spare, 0) }
      for _ in 0..100 { expect next_due(ledger, day("03-01"))?.start == expected }
    }
  }
}
