// The warning that a transfer ends with someone back at their old posting.
import test_tabs
import server/scenarios
import /share/change { Change }
import /share/days { day_text }
import /share/record { Stay }
import /share/samples { day, stay }
import ../account { signed_in }
import ../decisions { approval, grant }
import ../main { play }
import ../records
import ../requests { ask }
import ./asking { enter_stay, warnings }
import ./cast { Cast, newcomer }

with scenarios, test_tabs

// Ann is in Juba, has this confirmed for later, and moves to Kabul on 8 March.
fn check_move_to_kabul(cast: Cast, later: Change, expected: [Text]) {
  grant(cast.ann, :add_stay(stay(cast.juba, "02-14")))
  grant(cast.ann, later)
  tab = cast.ann.open_tab("/")
  enter_stay(tab, "Kabul, Afghanistan", "2027-03-08")
  expect warnings(tab) == expected
  tab.click("Send")

  office = signed_in("admin").open_tab("/approvals")
  expect warnings(office) == expected
  office.click("Confirm ann: Stay in Kabul, 8 Mar 2027 onward")
  expect cast.ann.send(Server.records.mine()).record.stays[1] == stay(cast.kabul, "03-08", "03-21")
}

test "a transfer before a confirmed visit says when the old posting resumes" {
  play(() => {
    cast = newcomer()
    check_move_to_kabul(cast, :add_visit(stay(cast.geneva, "03-22", "03-24")), [
      "From 25 Mar 2027 the record goes back to Juba. Correct that stay if the move carries on.",
    ])
  })
}

test "a transfer before another transfer has no warning of going back" {
  play(() => {
    cast = newcomer()
    check_move_to_kabul(cast, :add_stay(stay(cast.geneva, "03-22")), [])
  })
}

// ## Any record, against where its days end up

table Post | label: Str {
  juba     | "Juba"
  kabul    | "Kabul"
  geneva   | "Geneva"
}

fn Post.id(self, cast: Cast) -> Text {
  copy [cast.juba[..], cast.kabul[..], cast.geneva[..]][Int(self)]
}

// What's confirmed for each week after the first, in which Ann is in Juba.
type Plan = transfer(Post) | visit(Post) | short_stay(Post)
type Plans = List<Plan> where it.size <= 4

fn check_against_days(plans: [Plan], post: Post, days_in: Int, has_last_day: Bool) {
  cast = newcomer()
  grant(cast.ann, :add_stay(stay(cast.juba, "03-01")))
  for week, plan in plans {
    first = day("03-08") + 7 * week
    change: Change = match plan {
      :transfer(to) => :add_stay(Stay { location_id: to.id(cast), first, last: none })
      :visit(to) => :add_visit(Stay { location_id: to.id(cast), first, last: first + 1 })
      :short_stay(at) => :add_stay(Stay { location_id: at.id(cast), first, last: first + 1 })
    }

    grant(cast.ann, change) catch _ { continue }  // A visit needs a stay around it.
  }

  (before, arrival) = (copy cast.ann.send(Server.records.mine()).record, day("03-01") + days_in)
  if before.stays.any(it => it.first == arrival) { return }  // That's an overlap.
  last = if has_last_day { some(arrival) } else { none }
  id = ask(cast.ann, :add_stay(Stay { location_id: post.id(cast), first: arrival, last }))
  said = warnings(signed_in("admin").open_tab("/approvals")).filter(it => it.contains("goes back"))
  signed_in("admin").send(approval(id))

  after = copy cast.ann.send(Server.records.mine()).record
  left = Post.all.first_where(it => before.stay_on(arrival)?.location_id == it.id(cast))
  if left is some(old_post) and old_post != post and not has_last_day {
    for on_day in arrival..day("05-01") {
      if after.stay_on(on_day)?.location_id != old_post.id(cast) { continue }
      expect said == [
        "From {day_text(on_day)} the record goes back to {old_post.label}. Correct that stay if the move carries on.",
      ]

      return
    }
  }

  expect said.is_empty()
}

type DaysIn = Int where -2 <= it <= 30

test "a move is warned of the first day that it leaves someone back where they were, if any" (
  plans: Plans,
  post: Post,
  days_in: DaysIn,
  has_last_day: Bool,
) {
  set_time_limit(2m)
  play(() => check_against_days(plans, post, days_in, has_last_day))
}

test "that holds before, during and after two visits, wherever the move is to" {
  set_time_limit(2m)
  (post, days_in) = (each(Post.all), each(-1, 6, 8, 10, 20))
  play(() => check_against_days([:visit(:geneva), :visit(:geneva)], post, days_in, false))
}

test "a stay that has a last day isn't warned of going back" {
  play(() => check_against_days([:visit(:geneva)], :kabul, 3, true))
}
