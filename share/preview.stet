// What's shown of a change before it's made, with each part of that worked out once.
import ./change { Change }
import ./change_rules { is_allowed }
import ./credit { one_break }
import ./days { Day }
import ./effect { Effect }
import ./ledger { Ledger }

// A change that can be made.
pub type Preview {
  pub readonly change: Change,
  pub readonly before: Ledger,
  pub readonly after: Ledger,
  pub readonly effect: Effect,
}
  claim @change.applied_to(@before) returns changed and identical(changed, @after)
  // So all that's proved of an Effect is true of this one.
  claim @effect == Effect(@change, @before)

pub type Outcome = allowed(Preview) | refused(why: Text)

pub fn outcome_of(change: Change, before: Ledger) -> Outcome {
  claim (result is :allowed(_)) == is_allowed(change, before)
  claim if result is :allowed(preview) {
    preview.change == change and identical(preview.before, before)
  }

  after = change.applied_to(before) catch obstacle { return :refused(obstacle.explained(before)) }
  effect = Effect.between(change, before, after)
  :allowed(Preview { change, before, after, effect })
}

// A change that can't be made has no effect.
pub fn Outcome.effect(self) -> Effect {
  if self is :allowed(preview) { preview.effect } else { Effect {} }
}

// A change that moves this many whole breaks may have a mistyped year.
const suspect_swing = 3

// The whole breaks that a change to anything but a break adds to what's in hand today, if they're
// enough to warn of. It's negative for a loss. This isn't part of an Effect, since only the reader
// has a today.
pub fn Preview.large_swing(self, today: Day) -> Int? {
  claim if @change is :add_break(_) | :cancel_break(_) { result is none }
  claim if @change is not :add_break(_) | :cancel_break(_)
      and @change.applied_to(@before) returns changed {
    gain = changed.earned_until(today) - @before.earned_until(today)
    if result is some(count) {
      (count >= 3 and count * one_break() <= gain < (count + 1) * one_break())
        or (count <= -3 and (count - 1) * one_break() < gain <= count * one_break())
    } else {
      -3 * one_break() < gain < 3 * one_break()
    }
  }

  if @change is :add_break(_) | :cancel_break(_) { return none }
  wholes = @after.balance_on(today).minus(@before.balance_on(today)).wholes()
  if wholes.abs() >= suspect_swing { wholes } else { none }
}
