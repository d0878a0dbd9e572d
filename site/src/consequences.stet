// What a change would do, as it's shown both to whoever asks for it and to whoever decides.
import ../../share/change { Change }
import ../../share/days { day_text, relative_text }
import ../../share/effect { Effect, large_swing }
import ../../share/forecast { next_break }
import ../../share/ledger { Ledger }
import ../../share/record { Span, Stay }
import ./today
import ./wording { next_break_text }

pub view Consequences(change: Change, ledger: Ledger, objection: Text?) {
  if objection is some(why) {
    <p class="alert warning objection">{why}</p>
  } else {
    effect = Effect(change, ledger)
    <ul class="consequences">
      for i, sentence in sentences(change, ledger) key i { <li>{sentence}</li> }
      if large_swing(change, ledger, today.day) is some(wholes) {
        <li class="warning">"{swing_text(wholes)} what's in hand today. Check the dates."</li>
      }
      if effect.going_back is some(stay) {
        <li class="warning">
          "From {day_text(stay.first)} the record goes back to {ledger.place_of(stay)}. Correct that stay if the move carries on."
        </li>
      }
      for part in effect.vacated key part.first {
        <li class="warning">"{part.dates()} would be in no stay, and earn nothing."</li>
      }
      for span in effect.unearned key span.first {
        <li class="warning">"The break of {span.dates()} would no longer be fully earned."</li>
      }
      if change is :add_break(span) and span.first < today.day {
        <li class="warning">
          "That date has passed, so this records a break that was already taken."
        </li>
      }
      if change is :cancel_break(span) and span.first <= today.day {
        <li class="warning">
          "That break was due to start {relative_text(span.first, today.day)}. Canceling it gives back a whole break and counts its days as worked, so only do that if it wasn't taken."
        </li>
      }
    </ul>
  }
}

fn sentences(change: Change, before: Ledger) -> List<Text> {
  after = change.applied_to(before) catch _ { return [] }
  if change is :add_break(span) { return [leftover_text(span, after)] }

  added = Effect(change, before).added
  var found = added.filter_map(stay => side_effect(change, stay, added, before))
  (was, now) = (next_break(before, today.day), next_break(after, today.day))
  (old_text, new_text) = (next_break_text(was), next_break_text(now))
  if old_text != new_text { found.push("Next break: {old_text} → {new_text}") }
  found
}

// Describes one of the stays that the change adds, unless it's just the one that was entered.
fn side_effect(change: Change, stay: Stay, added: [Stay], ledger: Ledger) -> Text? {
  entered = try change.new_stay()
  if stay == entered { return none }
  place = ledger.place_of(stay)
  if stay.first > entered.first {
    return "The stay in {place} resumes on {day_text(stay.first)}."
  }

  last_day = day_text(stay.end() - 1)
  resumes = added.any(other => other.first > entered.first)
  if resumes { return "The stay in {place} pauses after {last_day}." }

  ending = "The stay in {place} ends on {last_day}"
  if stay.first == entered.first { return "{ending}, since another begins the next day." }
  was_until = ledger.record.stay_on(stay.first)?.last
  if was_until is some(last) { "{ending}, and not on {day_text(last)}." } else { "{ending}." }
}

fn swing_text(wholes: Int) -> Text {
  if wholes > 0 {
    "This adds {wholes} whole breaks to"
  } else {
    "This takes {-wholes} whole breaks from"
  }
}

fn leftover_text(span: Span, after: Ledger) -> Text {
  left = after.balance_on(span.first)
  if left.is_zero() { return "It's exactly earned by its first day." }
  "It's earned by its first day, with {left.fraction()} left over to carry forward."
}
