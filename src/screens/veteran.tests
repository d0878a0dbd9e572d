// A long career, to keep the server and the page working at a real size.
import test_tabs { css }
import server/scenarios
import /share/record { Span, Stay }
import /share/samples { day }
import ../account { joined, signed_in }
import ../decisions { grant }
import ../locations { add_location }
import ../main { play }
import ./outlook { headline }

with scenarios, test_tabs

// Each round is 20 days in one place, then 21 in another, and a week's break.
test "twelve years of moves and breaks still add up to the day" {
  set_time_limit(3m)
  play(() => {
    (admin, ann) = (signed_in("admin"), joined("ann"))
    ids = List.filled_by(60, i => add_location(admin, "Post {i}", "Somewhere", 40 + i % 2 * 2))
    rounds = 90
    for round in 0..rounds {
      first = day("03-01") - (rounds - round) * 48
      grant(ann, :add_stay(Stay { location_id: ids[round % 30 * 2], first, last: none }))
      grant(ann, :add_stay(Stay {
        location_id: ids[round % 30 * 2 + 1],
        first: first + 20,
        last: none,
      }))

      grant(ann, :add_break(Span { first: first + 41, last: first + 47 }))
    }

    // Half a break in each place left nothing over, so the next takes a whole cycle of 42 days.
    tab = ann.open_tab("/")
    expect headline(tab).contains("Monday 12 Apr 2027")
      and tab.texts(css(".parts .number")) == ["0"]
    tab.click("Report a stay")
    tab.type("Location", "Post 0, Somewhere")
    tab.type("First day", "2027-03-01")
    expect tab.is_visible("Next break: 12 Apr 2027 → 10 Apr 2027")
    tab.click("Cancel")
    tab.click("Planner")
    tab.type("Moving to", "Post 0, Somewhere")
    expect tab.texts(css(".shifts .when"))[0] == "11 Apr 2027"
  })
}
