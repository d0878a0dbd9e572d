// What a change does besides what it says, which is shown to whoever asks for it or decides on it.
import ./change { Change }
import ./change_rules { has_room, place_after_stay, place_on }
import ./days { Day }
import ./ledger { Ledger }
import ./record { Record, Span, Stay, are_in_turn, gaps_in }

// The stays that go and those that take their place, and the approved breaks that lose their cover.
// `vacated` is the parts of the removed stays that no stay or visit has. `going_back` is the
// later stay that puts someone who has moved back where they were.
pub data Effect {
  removed: List<Stay> = [],
  added: List<Stay> = [],
  vacated: List<Stay> = [],
  unearned: List<Span> = [],
  going_back: Stay? = none,
}

// A change that can't be made has no effect.
pub fn Effect.new(change: Change, before: Ledger) -> Effect {
  // Nobody is left unwarned of a stay that's cut or goes, or of a break that loses its cover.
  claim if change.applied_to(before) returns changed {
    (every stay in before.record.stays {
      result.removed.has(stay) != changed.record.stays.has(stay)
    })
      and (every stay in changed.record.stays {
        result.added.has(stay) != before.record.stays.has(stay)
      })
      and every j, span in changed.record.breaks {
        result.unearned.has(span)
          == (not changed.is_earned(j, span) and every i, other in before.record.breaks {
            other != span or before.is_earned(i, other)
          })
      }
  }

  // Nor of a day that drops out of every stay, unless a visit has it.
  claim if change.applied_to(before) returns changed {
    every day: Day {
      (any part in result.vacated { part.has(day) })
        == (before.record.stay_on(day) is not none
          and changed.record.stay_on(day) is none
          and changed.record.visit_on(day) is none)
    }
  }

  // Nor of the first day on which a move with no last day leaves them back where they were.
  claim if change.applied_to(before) returns changed
      and change is :add_stay(moved)
      and moved.last is none
      and place_on(before.record, moved.first) is some(left)
      and left != moved.location_id {
    if result.going_back is some(back) {
      back.first > moved.first
        and back.location_id == left
        and place_on(changed.record, back.first) == left
        and every day in moved.first..back.first { place_on(changed.record, day) != left }
    } else {
      every day: Day { day < moved.first or place_on(changed.record, day) != left }
    }
  } else {
    result.going_back is none
  }

  after = change.applied_to(before) catch _ { return Effect {} }
  prove if change is :add_stay(moved) {
    has_room(before.record, moved, none) and every day: Day {
      place_on(after.record, day) == place_after_stay(before.record, moved, day)
    }
  }

  Effect.between(change, before, after)
}

// For a caller that already has `after`, the ledger that the change leads to.
pub fn Effect.between(change: Change, before: Ledger, after: Ledger) -> Effect {
  removed = before.record.stays.filter(stay => not after.record.stays.has(stay))
  Effect {
    removed,
    added: after.record.stays.filter(stay => not before.record.stays.has(stay)),
    vacated: uncovered(uncovered(removed, after.record.stays), after.record.visits),
    unearned: newly_unearned(before, after),
    going_back: stay_back_at_old_post(change, before.record),
  }
}

fn newly_unearned(before: Ledger, after: Ledger) -> List<Span> {
  claim every j, span in after.record.breaks {
    result.has(span)
      == (not after.is_earned(j, span)
        and every i, other in before.record.breaks { other != span or before.is_earned(i, other) })
  }

  already_unearned = before.unearned_breaks()
  after.unearned_breaks().filter(span => not already_unearned.has(span))
}

// The parts of these stays that none of the others has.
fn uncovered(stays: [Stay], others: [Stay]) -> List<Stay> {
  proved require are_in_turn(others)
  claim every day: Day {
    (any part in result { part.has(day) })
      == ((any stay in stays { stay.has(day) }) and every other in others { not other.has(day) })
  }

  stays.flat_map(stay => gaps_in(stay, others))
}

fn stay_back_at_old_post(change: Change, before: Record) -> Stay? {
  claim if change is :add_stay(entered)
      and entered.last is none
      and has_room(before, entered, none)
      and place_on(before, entered.first) is some(old_post)
      and old_post != entered.location_id {
    every day: Day {
      if entered.first <= day and place_after_stay(before, entered, day) == old_post {
        result is some(back) and back.first <= day
      }
    }
  }

  claim if result is some(back) {
    change is :add_stay(entered)
      and entered.last is none
      and entered.first < back.first
      and entered.location_id != back.location_id
      and place_on(before, entered.first) == back.location_id
      and place_after_stay(before, entered, back.first) == back.location_id
  }

  :add_stay(moved) = change else return none
  left = try before.stay_on(moved.first)
  if moved.last is not none or left.location_id == moved.location_id { return none }
  before.stays.first_where(
    stay => stay.first > moved.first and stay.location_id == left.location_id
  )
}
