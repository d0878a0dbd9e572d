// A long career, to keep the server and the page working at a real size.
import test_tabs { css }
import server/scenarios
import /share/record { Span, Stay }
import /share/samples { day }
import ../helpers/screen { enter_stay, headline }
import ../helpers/steps { add_location, add_posts, grant }
import ../helpers/users { invited_staff, signed_in }
import ../main { play }

with scenarios, test_tabs

// Each round is 20 days in one place, then 21 in another, and a week's break.
test "twelve years of moves and breaks still add up to the day" {
  set_time_limit(3m)
  play(() => {
    (admin, ann) = (signed_in("admin"), invited_staff("ann"))
    ids = List.filled_by(60, i => add_location(admin, "Post {i}", "Somewhere", 40 + i % 2 * 2))
    rounds = 90
    for round in 0..rounds {
      first = day("03-01") - (rounds - round) * 48
      grant(ann, :add_stay(Stay { location_id: ids[round % 30 * 2], first, last: none }))
      grant(ann, :add_stay(Stay {
        location_id: ids[round % 30 * 2 + 1],
        first: first + 20,
        last: none,
      }))

      grant(ann, :add_break(Span { first: first + 41, last: first + 47 }))
    }

    // Half a break in each place left nothing over, so the next takes a whole cycle of 42 days.
    tab = ann.open_tab("/")
    expect headline(tab).contains("Monday 12 Apr 2027")
      and tab.texts(css(".parts .number")) == ["0"]
    enter_stay(tab, "Post 0, Somewhere", "2027-03-01")
    expect tab.is_visible("Next break: 12 Apr 2027 → 10 Apr 2027")
    tab.click("Cancel")
    tab.click("Planner")
    tab.type("Moving to", "Post 0, Somewhere")
    expect tab.texts(css(".shifts .when"))[0] == "11 Apr 2027"
  })
}

// Each round is 21 days in Juba, a visit of 14 to Kabul, 6 days of leave and a week's break.
test "twelve years of visits and leave over one posting still add up to the day" {
  set_time_limit(3m)
  play(() => {
    (ann, (juba, kabul), rounds) = (invited_staff("ann"), add_posts(), 90)
    grant(ann, :add_stay(Stay { location_id: juba, first: day("03-01") - rounds * 48, last: none }))
    for round in 0..rounds {
      first = day("03-01") - (rounds - round) * 48
      grant(ann, :add_visit(Stay { location_id: kabul, first: first + 21, last: first + 34 }))
      grant(ann, :add_leave(Span { first: first + 35, last: first + 40 }))
      grant(ann, :add_break(Span { first: first + 41, last: first + 47 }))
    }

    tab = ann.open_tab("/")
    expect headline(tab).contains("Monday 12 Apr 2027")
      and tab.texts(css(".parts .number")) == ["0"]
    expect ["stays", "visits", "spells"].map(list => tab.count(css(".{list} li"))) == [1, 90, 90]
  })
}
