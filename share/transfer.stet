// How a planned transfer would move a person's breaks.
import ./change { Change }
import ./days { Day, days_text }
import ./forecast { expected_breaks, is_forecast }
import ./ledger { Ledger }
import ./record { Span, Stay }

pub fn transfer(location_id: Str, arrival: Day) -> Change {
  :add_stay(Stay { location_id, first: arrival, last: none })
}

// When one break could start if the person stays, and if they move. None is never.
pub data Shift { staying: Day?, moving: Day? }

// Compares the next few breaks that aren't approved yet, since an approved one doesn't move.
pub fn shifts(staying: Ledger, moving: Ledger, today: Day, count: Size) -> List<Shift> {
  claim result.size == count
  claim any spans: List<Span> {
    is_forecast(staying, today, count, spans)
      and every i, shift in result { shift.staying == spans.get(i)?.first }
  }

  claim any spans: List<Span> {
    is_forecast(moving, today, count, spans)
      and every i, shift in result { shift.moving == spans.get(i)?.first }
  }

  (before, after) = (expected_breaks(staying, today, count), expected_breaks(moving, today, count))
  List.filled_by(count, i => Shift { staying: before.get(i)?.first, moving: after.get(i)?.first })
}

pub fn Shift.text(self) -> Text {
  match (@staying, @moving) {
    (some(was), some(now)) if now < was => "{days_text(was - now)} sooner"
    (some(was), some(now)) if now > was => "{days_text(now - was)} later"
    (some(_), none) => "No longer earned"
    (none, some(_)) => "Now earned"
    else => "No change"
  }
}

pub fn Shift.is_better(self) -> Bool { @moving is some(now) and now < (@staying else now + 1) }
pub fn Shift.is_worse(self) -> Bool { @staying is some(was) and was < (@moving else was + 1) }
