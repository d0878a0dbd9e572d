// The warning that a transfer ends with someone back at their old posting.
import test_tabs
import server/scenarios
import /share/days { day_text }
import /share/record { Stay }
import /share/samples { day, stay }
import ../helpers/cast { Cast, NoPosting, interrupt, newcomer }
import ../helpers/screen { enter_stay, warnings }
import ../helpers/steps { approval, ask, grant, record_of }
import ../helpers/users { signed_in }
import ../main { play }

with scenarios, test_tabs

// Ann is in Juba, has a stay confirmed from 22 March, and moves to Kabul on 8 March.
fn check_move_to_kabul(cast: Cast, expected: [Text], confirm_later: fn()) {
  grant(cast.ann, :add_stay(stay(cast.juba, "02-14")))
  confirm_later()
  tab = cast.ann.open_tab("/")
  enter_stay(tab, "Kabul, Afghanistan", "2027-03-08")
  expect warnings(tab) == expected
  tab.click("Send")

  office = signed_in("admin").open_tab("/approvals")
  expect warnings(office) == expected
  office.click("Confirm ann: Stay in Kabul, 8 Mar 2027 onward")
  expect record_of(cast.ann).stays[1] == stay(cast.kabul, "03-08", "03-21")
}

test "a transfer before a short stay and a return says when the old posting resumes" {
  play(() => {
    cast = newcomer()
    warning =
      "From 25 Mar 2027 the record goes back to Juba. Correct that stay if the move carries on."
    check_move_to_kabul(
      cast,
      [warning],
      () => interrupt(cast.ann, stay(cast.geneva, "03-22", "03-24")),
    )
  })
}

test "a transfer before another transfer has no warning of going back" {
  play(() => {
    cast = newcomer()
    check_move_to_kabul(cast, [], () => grant(cast.ann, :add_stay(stay(cast.geneva, "03-22"))))
  })
}

// ## Any record, against where its days end up

table Post | label: Str {
  juba     | "Juba"
  kabul    | "Kabul"
  geneva   | "Geneva"
}

fn Post.id(self, cast: Cast) -> Text {
  copy [cast.juba[..], cast.kabul[..], cast.geneva[..]][Int(self)]
}

// What's confirmed for each week after the first, in which Ann is in Juba.
type Plan = transfer(Post) | visit(Post) | there_and_back(Post) | short_stay(Post)
type Plans = List<Plan> where it.size <= 4

fn check_against_days(plans: [Plan], post: Post, days_in: Int, has_last_day: Bool) {
  cast = newcomer()
  grant(cast.ann, :add_stay(stay(cast.juba, "03-01")))
  for week, plan in plans {
    first = day("03-08") + 7 * week
    :transfer(to) | :visit(to) | :there_and_back(to) | :short_stay(to) = plan
    short = Stay { location_id: to.id(cast), first, last: first + 1 }
    match plan {
      :transfer(_) => grant(cast.ann, :add_stay(Stay { ..short, last: none }))
      :visit(_) => grant(cast.ann, :add_visit(short))
      :there_and_back(_) => interrupt(cast.ann, short) catch NoPosting(_) { continue }
      :short_stay(_) => grant(cast.ann, :add_stay(short))
    }
  }

  (before, arrival) = (record_of(cast.ann), day("03-01") + days_in)
  if before.stays.any(it => it.first == arrival) { return }  // That's an overlap.
  last = if has_last_day { some(arrival) } else { none }
  id = ask(cast.ann, :add_stay(Stay { location_id: post.id(cast), first: arrival, last }))
  said = warnings(signed_in("admin").open_tab("/approvals")).filter(it => it.contains("goes back"))
  signed_in("admin").send(approval(id))

  after = record_of(cast.ann)
  left = Post.all.first_where(it => before.stay_on(arrival)?.location_id == it.id(cast))
  if left is some(old_post) and old_post != post and not has_last_day {
    for on_day in arrival..day("05-01") {
      if after.stay_on(on_day)?.location_id != old_post.id(cast) { continue }
      expect said == [
        "From {day_text(on_day)} the record goes back to {old_post.label}. Correct that stay if the move carries on.",
      ]

      return
    }
  }

  expect said.is_empty()
}

type DaysIn = Int where -2 <= it <= 30

test "a move is warned of the first day that it leaves someone back where they were, if any" (
  plans: Plans,
  post: Post,
  days_in: DaysIn,
  has_last_day: Bool,
) {
  set_time_limit(2m)
  play(() => check_against_days(plans, post, days_in, has_last_day))
}

test "that holds before, during and after two trips, wherever the move is to" {
  set_time_limit(2m)
  (post, days_in) = (each(Post.all), each(-1, 6, 8, 10, 20))
  trip = each(Plan.there_and_back(:geneva), Plan.visit(:geneva))
  play(() => check_against_days([trip, trip], post, days_in, false))
}

test "a stay that has a last day isn't warned of going back" {
  play(() => check_against_days([:there_and_back(:geneva)], :kabul, 3, true))
}
