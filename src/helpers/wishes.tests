// Requests to generate, which fit whatever record someone has by then.
import /share/change { Change }
import /share/days { Day }
import /share/record { Record, Span, Stay }
import /share/samples { day }

pub type Week = Int where 0 <= it <= 20

// A wish to correct or remove something is about the newest entry of its kind.
pub type Wish =
  | transfer(Week, to_kabul: Bool)
  | visit(Week)
  | move_visit(Week)
  | remove_visit
  | leave(Week)
  | move_leave(Week)
  | remove_leave
  | end_stay(Week)
  | remove_stay
  | rest(Week)
  | cancel_break

pub fn Wish.change(self, record: Record, juba: Str, kabul: Str) -> Change? {
  match self {
    :transfer(week, to_kabul) => :add_stay(Stay {
      location_id: if to_kabul { kabul } else { juba },
      first: start_of(week),
      last: none,
    })
    :visit(week) =>
      :add_visit(Stay { location_id: kabul, first: start_of(week), last: start_of(week) + 2 })
    :move_visit(week) => :correct_visit(try record.visits.last(), Stay {
      location_id: juba,
      first: start_of(week),
      last: start_of(week) + 8,
    })
    :remove_visit => :remove_visit(try record.visits.last())
    :leave(week) => :add_leave(Span { first: start_of(week), last: start_of(week) + 2 })
    :move_leave(week) => :correct_leave(try record.leave.last(), Span {
      first: start_of(week),
      last: start_of(week) + 8,
    })
    :remove_leave => :remove_leave(try record.leave.last())
    :end_stay(week) => {
      was = try record.stays.last()
      :correct_stay(was, Stay { ..was, last: was.first + 7 * week })
    }
    :remove_stay => :remove_stay(try record.stays.last())
    :rest(week) => :add_break(Span { first: start_of(week), last: start_of(week) + 6 })
    :cancel_break => :cancel_break(try record.breaks.last())
  }
}

fn start_of(week: Week) -> Day { day("01-01") + 7 * week }
