import ./days
import ./record
import ./samples { Post, Step, day, generated_ledger, ledger_of, model_earned_before, span, stay }

const in_juba = stay("Juba", "01-01")

fn Ledger.after(self, change: Change) -> Ledger { change.applied_to(self) }
fn Ledger.obstacle_to(self, change: Change) -> Text? { change.objection(self) }

fn stays_after(stays: List<Stay>, change: Change) -> List<Stay> {
  copy ledger_of(stays).after(change).record.stays
}

test "a transfer ends the earlier stay the day before" {
  expect stays_after([in_juba], :add_stay(stay("Kabul", "01-21")))
    == [stay("Juba", "01-01", "01-20"), stay("Kabul", "01-21")]
}

test "a travel day that's in both stays counts where it ends" {
  expect stays_after([stay("Juba", "01-01", "01-21")], :add_stay(stay("Kabul", "01-21")))
    == [stay("Juba", "01-01", "01-20"), stay("Kabul", "01-21")]
}

test "two transfers come to the same thing in either order" {
  (kabul, goma) = (Change.add_stay(stay("Kabul", "02-01")), Change.add_stay(stay("Goma", "03-01")))
  start = ledger_of([in_juba])
  expect start.after(kabul).after(goma).record == start.after(goma).after(kabul).record
}

test "any other overlap is refused" {
  kabul = stay("Kabul", "02-01", "02-28")
  added = each(stay("Juba", "01-01", "02-01"), stay("Juba", "02-01"), kabul)
  expect ledger_of([kabul]).obstacle_to(:add_stay(added))
    == "That overlaps the stay in Kabul, 1–28 Feb 2027. A day counts at one location only."
}

test "a correction needs the stay to be as it was seen" {
  ended = stay("Juba", "01-01", "01-31")
  expect stays_after([in_juba], :correct_stay(in_juba, ended)) == [ended]
  expect stays_after([ended], :correct_stay(in_juba, ended)) fails Obstacle.no_such_stay
  expect stays_after([ended], :remove_stay(in_juba)) fails Obstacle.no_such_stay
  expect stays_after([ended], :correct_stay(ended, ended)) fails Obstacle.nothing_changed
  expect stays_after([], :add_stay(stay("Atlantis", "01-01"))) fails Obstacle.unknown_location
}

test "a correction that would leave the record as it is, is refused" {
  // With no last day, the stay in Juba would still end when the one in Kabul begins.
  ended = stay("Juba", "01-01", "01-31")
  reopening = Change.correct_stay(ended, in_juba)
  expect stays_after([ended, stay("Kabul", "02-01")], reopening) fails Obstacle.nothing_changed
  expect stays_after([ended, stay("Kabul", "02-02")], reopening)
    == [stay("Juba", "01-01", "02-01"), stay("Kabul", "02-02")]
}

test "a short stay that's put off by a week doesn't end the stay around it" {
  (planned, put_off) = (stay("Kabul", "04-10", "04-11"), stay("Kabul", "04-17", "04-18"))
  stays = [stay("Juba", "01-01", "04-09"), planned, stay("Juba", "04-12")]
  expect stays_after(stays, :correct_stay(planned, put_off))
    == [stays[0], stay("Juba", "04-12", "04-16"), put_off, stay("Juba", "04-19")]
}

test "a break can start on the day that it's earned by, and no sooner" {
  ledger = ledger_of([in_juba])
  expect ledger.obstacle_to(:add_break(span("02-12", "02-18"))) is none
  expect ledger.obstacle_to(:add_break(span("02-11", "02-18")))
    == "Only 97% of a break is earned by that day."
}

test "a break can't overlap another, use what another needs, or go on too long" {
  ledger = ledger_of([in_juba], [span("03-26", "04-01")])
  expect ledger.after(:add_break(span("03-20", "03-26"))) fails Obstacle.overlaps_break(_)

  // Two breaks are earned by 26 March, but only if no day before it is spent on one.
  expect ledger.obstacle_to(:add_break(span("02-12", "02-12")))
    == "That would leave the break of 26 Mar – 1 Apr 2027 unearned."
  expect ledger.obstacle_to(:add_break(span("06-01", "06-30"))) is none
  expect ledger.after(:add_break(span("06-01", "07-01"))) fails Obstacle.too_long
}

test "canceling a break gives back the break, and its days" {
  taken = span("02-12", "02-18")
  ledger = ledger_of([in_juba], [taken]).after(:cancel_break(taken))
  expect ledger.balance_on(day("03-26")).fraction() == "2"
  expect ledger.after(:cancel_break(taken)) fails Obstacle.no_such_break
}

test "a new stay gets its own days, and leaves earlier days and later stays alone" (
  steps: [Step],
  is_ongoing: Bool,
  post: Post,
  days_in: u8,
  extra_days: u8?,
  visits: [Step],
  leave: [Step],
) {
  before = generated_ledger(steps, [], is_ongoing)
  with_absences = generated_ledger(steps, [], is_ongoing, visits: visits, leave: leave)
  first = day("01-01") + days_in
  added = Stay { location_id: post.id, first, last: extra_days.map(days => first + days % 40) }
  expect with_absences.obstacle_to(:add_stay(added)) == before.obstacle_to(:add_stay(added))
  after = before.after(:add_stay(added)) catch _ { return }
  expect with_absences.after(:add_stay(added)).record
    == Record { ..with_absences.record, stays: after.record.stays }

  for on_day in day("01-01")..day("12-31") {
    (was, now) = (before.record.stay_on(on_day), after.record.stay_on(on_day))
    is_later_stay = was is some(other) and other.first > first
    if on_day < first or is_later_stay {
      expect now?.location_id == was?.location_id
    } else if on_day <= (added.last else first) {
      expect now?.location_id == post.id
    }
  }
}

test "a break is accepted just when it's clear of the others and of leave, and all are earned" (
  stays: [Step],
  breaks: [Step],
  days_in: u8,
  visits: [Step],
  leave: [Step],
) {
  ledger =
    generated_ledger(stays, breaks[..min(breaks.size, 2)], true, visits: visits, leave: leave)
  added = Span { first: day("01-01") + days_in, last: day("01-03") + days_in }
  all = (ledger.record.breaks + [added]).sorted_by(it => it.first)
  is_clear = record.are_apart((all + ledger.record.leave).sorted_by(it => it.first))
  is_fair = is_clear and all.all(it => {
    earned = model_earned_before(Record { ..ledger.record, breaks: all }, it.first)
    it.first < added.first or earned >= 840 * all.count(other => other.first <= it.first)
  })

  expect (ledger.obstacle_to(:add_break(added)) is none) == is_fair
}

// ## Visits

test "a visit leaves the stays as they are, and needs none beneath it" {
  stays = each(List<Stay>(), [in_juba], [stay("Juba", "01-01", "01-11"), stay("Goma", "01-12")])
  visit = stay("Kabul", "01-10", "01-14")
  expect ledger_of(stays).after(:add_visit(visit)).record == Record { stays, visits: [visit] }
}

test "a visit lasts 1 to 365 days, at a location that's listed" {
  (ledger, one_day) = (ledger_of([in_juba]), stay("Kabul", "01-01", "01-01"))
  expect ledger.obstacle_to(:add_visit(each(one_day, stay("Kabul", "01-01", "12-31")))) is none
  for too_long in [
    Stay { ..one_day, last: day("12-31") + 1 },
    Stay { location_id: "Kabul", first: days.latest_day, last: none },
  ] {
    expect ledger.obstacle_to(:add_visit(too_long)) == "A visit can't be longer than 365 days."
  }

  expect ledger.after(
    :add_visit(stay("Atlantis", "01-01", "01-02"))
  ) fails Obstacle.unknown_location
}

test "two visits can be back to back, but can't share a day" {
  ledger = ledger_of([], visits: [stay("Kabul", "02-01", "02-28")])
  clear = each(stay("Juba", "01-30", "01-31"), stay("Kabul", "03-01", "03-01"))
  expect ledger.obstacle_to(:add_visit(clear)) is none
  for added in [
    stay("Juba", "01-30", "02-01"), stay("Juba", "02-28", "03-01"), stay("Juba", "01-01", "12-31"),
  ] {
    expect ledger.obstacle_to(:add_visit(added))
      == "That overlaps the visit to Kabul, 1–28 Feb 2027. A day counts at one location only."
  }
}

test "a visit can be moved over its own days or past another, but can't become a stay" {
  (first, second) = (stay("Kabul", "02-01", "02-05"), stay("Goma", "03-01", "03-05"))
  ledger = ledger_of([in_juba], visits: [first, second])
  (longer, later) = (stay("Geneva", "02-03", "02-28"), stay("Kabul", "04-01", "04-05"))
  expect ledger.after(:correct_visit(first, longer)).record.visits == [longer, second]
  expect ledger.after(:correct_visit(first, later)).record.visits == [second, later]
  expect ledger.after(:correct_visit(first, second)) fails Obstacle.overlaps_visit(_)
  expect ledger.after(:correct_visit(first, first)) fails Obstacle.nothing_changed
  expect ledger.after(:correct_visit(in_juba, later)) fails Obstacle.no_such_visit
  expect ledger.after(:correct_stay(first, later)) fails Obstacle.no_such_stay
  expect ledger.after(:remove_visit(later)) fails Obstacle.no_such_visit
}

test "a visit is accepted just when no other has its days, and removing it restores the record" (
  stays: [Step],
  breaks: [Step],
  visits: [Step],
  leave: [Step],
  step: Step,
  days_in: u8,
) {
  before = generated_ledger(stays, breaks, true, visits: visits, leave: leave)
  (first, last) = (day("01-01") + days_in, day("01-01") + days_in + step.extra_days)
  added = Stay { location_id: step.post.id, first, last }
  is_free =
    List.filled_by(last - first + 1, i => before.record.visit_on(first + i)).all(it => it is none)
  expect (before.obstacle_to(:add_visit(added)) is none) == is_free
  after = before.after(:add_visit(added)) catch _ { return }
  expect after.record == Record {
    ..before.record,
    visits: (before.record.visits + [added]).sorted_by(it => it.first),
  }

  expect after.after(:remove_visit(added)).record == before.record
}

// ## Leave

test "leave lasts 1 to 365 days, and needs no stay beneath it" {
  spell = each(span("01-01", "01-01"), span("01-01", "12-31"))
  expect ledger_of([]).after(:add_leave(spell)).record == Record { leave: [spell] }
  expect ledger_of([]).obstacle_to(:add_leave(Span { ..spell, last: day("12-31") + 1 }))
    == "Leave can't be longer than 365 days."
}

test "leave can't share a day with other leave or a break, whichever comes second" {
  ledger = ledger_of([in_juba], [span("03-01", "03-07")], leave: [span("06-10", "06-12")])
  for touching in [span("06-08", "06-10"), span("06-12", "06-14"), span("06-09", "06-13")] {
    expect ledger.obstacle_to(each(Change.add_leave(touching), Change.add_break(touching)))
      == "That overlaps the leave of 10–12 Jun 2027."
  }

  for change in [
    Change.add_leave(span("02-27", "03-01")),
    :correct_leave(span("06-10", "06-12"), span("03-07", "03-09")),
  ] {
    expect ledger.obstacle_to(change) == "That overlaps the break of 1–7 Mar 2027."
  }

  expect ledger.obstacle_to(:add_leave(span("03-08", "06-09"))) is none
  expect ledger.obstacle_to(:add_break(span("06-13", "06-19"))) is none
}

test "leave can be moved over its own days or past other leave, but can't become a break" {
  (first, second, rest) = (span("02-01", "02-05"), span("03-01", "03-05"), span("06-01", "06-07"))
  ledger = ledger_of([in_juba], [rest], leave: [first, second])
  (longer, later) = (span("02-03", "02-28"), span("04-01", "04-05"))
  expect ledger.after(:correct_leave(first, longer)).record.leave == [longer, second]
  expect ledger.after(:correct_leave(first, later)).record.leave == [second, later]
  expect ledger.after(:correct_leave(first, second)) fails Obstacle.overlaps_leave(_)
  expect ledger.after(:correct_leave(first, first)) fails Obstacle.nothing_changed
  expect ledger.after(:correct_leave(rest, later)) fails Obstacle.no_such_leave
  expect ledger.after(:remove_leave(rest)) fails Obstacle.no_such_leave
  expect ledger.after(:cancel_break(first)) fails Obstacle.no_such_break
}

test "leave is accepted just when none of its days is off, and removing it restores the record" (
  stays: [Step],
  breaks: [Step],
  visits: [Step],
  leave: [Step],
  step: Step,
  days_in: u8,
) {
  before = generated_ledger(stays, breaks, true, visits: visits, leave: leave)
  added = Span { first: day("01-01") + days_in, last: day("01-01") + days_in + step.extra_days }
  days_off = (before.record.leave + before.record.breaks + [added]).sorted_by(it => it.first)
  expect (before.obstacle_to(:add_leave(added)) is none) == record.are_apart(days_off)
  after = before.after(:add_leave(added)) catch _ { return }
  expect after.record
    == Record { ..before.record, leave: (before.record.leave + [added]).sorted_by(it => it.first) }
  expect after.after(:remove_leave(added)).record == before.record
}
