// What a change does besides what it says, which is shown to whoever asks for it or decides on it.
import ./change { Change }
import ./days { Day }
import ./ledger { Ledger }
import ./record { Span, Stay }

// The stays that go and those that take their place, and the approved breaks that lose their cover.
// `vacated` is the parts of the removed stays that nothing takes the place of.
pub data Effect {
  removed: List<Stay> = [],
  added: List<Stay> = [],
  vacated: List<Stay> = [],
  unearned: List<Span> = [],
}

// A change that can't be made has no effect.
pub fn Effect.new(change: Change, before: Ledger) -> Effect {
  // Nobody is left unwarned of a stay that's cut or goes, or of a break that loses its cover.
  claim if change.applied_to(before) returns changed {
    (every stay in before.record.stays {
      result.removed.has(stay) != changed.record.stays.has(stay)
    })
      and (every stay in changed.record.stays {
        result.added.has(stay) != before.record.stays.has(stay)
      })
      and every j, span in changed.record.breaks {
        result.unearned.has(span)
          == (not changed.is_earned(j, span) and every i, other in before.record.breaks {
            other != span or before.is_earned(i, other)
          })
      }
  }

  // Nor of a day that drops out of every stay.
  claim if change.applied_to(before) returns changed {
    every day: Day {
      (any part in result.vacated { part.has(day) })
        == (before.record.stay_on(day) is not none and changed.record.stay_on(day) is none)
    }
  }

  after = change.applied_to(before) catch _ { return Effect {} }
  already_unearned = before.unearned_breaks()
  removed = before.record.stays.filter(stay => not after.record.stays.has(stay))
  Effect {
    removed,
    added: after.record.stays.filter(stay => not before.record.stays.has(stay)),
    vacated: removed.flat_map(stay => after.record.gaps_in(stay)),
    unearned: after.unearned_breaks().filter(span => not already_unearned.has(span)),
  }
}
