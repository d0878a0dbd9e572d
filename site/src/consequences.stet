// What a change would do, as it's shown both to whoever asks for it and to whoever decides.
import ../../share/days { day_text, relative_text }
import ../../share/forecast { next_break }
import ../../share/ledger { Ledger }
import ../../share/preview { Outcome, Preview }
import ../../share/record { Span, Stay }
import ./today
import ./wording { next_break_text }

pub view Consequences(outcome: Outcome) {
  match outcome {
    :allowed(preview) => <PreviewLines preview={preview}/>
    :refused(why) => <p class="alert warning objection">{why}</p>
  }
}

view PreviewLines(preview: Preview) {
  Preview { change, before, effect, .. } = preview

  <ul class="consequences">
    for i, sentence in sentences(preview) key i { <li>{sentence}</li> }
    if preview.large_swing(today.day) is some(wholes) {
      <li class="warning">"{swing_text(wholes)} what's in hand today. Check the dates."</li>
    }
    if effect.going_back is some(stay) {
      <li class="warning">
        "From {day_text(stay.first)} the record goes back to {before.place_of(stay)}. Correct that stay if the move carries on."
      </li>
    }
    for part in effect.vacated key part.first {
      <li class="warning">"{part.dates()} would be in no stay, and earn nothing."</li>
    }
    for span in effect.unearned key span.first {
      <li class="warning">"The break of {span.dates()} would no longer be fully earned."</li>
    }
    if change is :add_break(span) and span.first < today.day {
      <li class="warning">
        "That date has passed, so this records a break that was already taken."
      </li>
    }
    if change is :cancel_break(span) and span.first <= today.day {
      <li class="warning">
        "That break was due to start {relative_text(span.first, today.day)}. Canceling it gives back a whole break and counts its days as worked, so only do that if it wasn't taken."
      </li>
    }
  </ul>
}

fn sentences(preview: Preview) -> List<Text> {
  Preview { change, before, after, effect } = preview
  if change is :add_break(span) { return [leftover_text(span, after)] }

  var found = effect.added.filter_map(stay => side_effect(stay, preview))
  (was, now) = (next_break(before, today.day), next_break(after, today.day))
  (old_text, new_text) = (next_break_text(was), next_break_text(now))
  if old_text != new_text { found.push("Next break: {old_text} → {new_text}") }
  found
}

// Why a stay is new in the record, once someone has entered or corrected one.
type Origin =
  | as_entered    // It's the one that they entered.
  | given_an_end  // So is this, but it had no last day, and there's a later stay.
  | cut_short     // It's the stay that they left.
  | before_pause  // These are the two halves of a stay that a correction lands in the middle of.
  | after_pause

fn origin_of(stay: Stay, entered: Stay, added: [Stay]) -> Origin {
  if stay == entered { return :as_entered }
  if stay.first == entered.first { return :given_an_end }
  if stay.first > entered.first { return :after_pause }
  if added.any(other => other.first > entered.first) { :before_pause } else { :cut_short }
}

// Describes one of the stays that the change adds, unless it's just the one that was entered.
fn side_effect(stay: Stay, preview: Preview) -> Text? {
  entered = try preview.change.new_stay()
  subject = "The stay in {preview.before.place_of(stay)}"
  last_day = day_text(stay.end() - 1)
  match origin_of(stay, entered, preview.effect.added) {
    :as_entered => none
    :given_an_end => "{subject} ends on {last_day}, since another begins the next day."
    :cut_short => match preview.before.record.stay_on(stay.first)?.last {
      some(was_until) => "{subject} ends on {last_day}, and not on {day_text(was_until)}."
      none => "{subject} ends on {last_day}."
    }
    :before_pause => "{subject} pauses after {last_day}."
    :after_pause => "{subject} resumes on {day_text(stay.first)}."
  }
}

fn swing_text(wholes: Int) -> Text {
  if wholes > 0 {
    "This adds {wholes} whole breaks to"
  } else {
    "This takes {-wholes} whole breaks from"
  }
}

fn leftover_text(span: Span, after: Ledger) -> Text {
  left = after.balance_on(span.first)
  if left.is_zero() { return "It's exactly earned by its first day." }
  "It's earned by its first day, with {left.fraction()} left over to carry forward."
}
