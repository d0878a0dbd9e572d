// The warning of a change that moves what's in hand by several breaks, as a mistyped year does.
import test_tabs { BrowserTab, css }
import server/scenarios
import /share/change { Change }
import /share/record { Span, Stay }
import /share/samples { day, span, stay }
import ../helpers/cast { Cast, newcomer }
import ../helpers/screen { enter_stay, warnings }
import ../helpers/steps { add_location, approval, ask, grant, record_of }
import ../helpers/users { signed_in }
import ../main { play }

with scenarios, test_tabs

test "a stay that adds three whole breaks is warned of, and one that's a day shorter isn't" {
  play(() => {
    (first, expected) = each<(Text, List<Text>)>(
      ("2026-12-07", ["This adds 3 whole breaks to what's in hand today. Check the dates."]),
      ("2026-12-08", []),
    )

    tab = newcomer().ann.open_tab("/")
    enter_stay(tab, "Kabul, Afghanistan", first)
    expect warnings(tab) == expected
    tab.click("Send")
    office = signed_in("admin").open_tab("/approvals")
    expect office.count(css(".request")) == 1 and warnings(office) == expected
  })
}

test "a stay from 2000 is warned of but can be confirmed, and so can its correction" {
  play(() => {
    cast = newcomer()
    adds = "This adds 236 whole breaks to what's in hand today. Check the dates."
    tab = cast.ann.open_tab("/")
    enter_stay(tab, "Juba, South Sudan", "2000-01-01")
    expect warnings(tab) == [adds]
    tab.click("Send")

    office = signed_in("admin").open_tab("/approvals")
    expect warnings(office) == [adds]
    office.click("Confirm ann: Stay in Juba, 1 Jan 2000 onward")
    office.visit("/roster/{cast.ann_id}")
    office.click("Change the stay of 1 Jan 2000 onward")
    office.click("Correct or end it")
    office.type("First day", "2027-01-01")
    expect warnings(office) == [
      "This takes 234 whole breaks from what's in hand today. Check the dates.",
      "1 Jan 2000 – 31 Dec 2026 would be in no stay, and earn nothing.",
    ]

    office.type("Reason, which they'll see", "Wrong year")
    office.click("Change the record")
    expect record_of(cast.ann).stays.map(it => it.dates()) == ["1 Jan 2027 onward"]
  })
}

test "asking to remove a long stay is warned of, allowing for the requests that are waiting" {
  play(() => {
    cast = newcomer()
    grant(cast.ann, :add_stay(Stay {
      location_id: cast.kabul,
      first: day("03-01") - 140,
      last: none,
    }))

    _ = ask(cast.ann, :add_break(span("02-01", "02-07")))  // This leaves 133 days that earn.
    tab = cast.ann.open_tab("/")
    tab.click("Change the stay of 12 Oct 2026 onward")
    tab.click("Remove it")
    expect swing_warnings(tab)
      == ["This takes 4 whole breaks from what's in hand today. Check the dates."]
  })
}

// ## Every kind of change, against a count of the days

// What's been earned by this morning, in 84ths of a break. None of these changes moves a break.
fn earned_by_today(cast: Cast) -> Int {
  record = record_of(cast.ann)
  var total = 0
  for on_day in day("03-01") - 1000..day("03-01") {
    if (record.breaks + record.leave).any(it => it.first <= on_day <= it.last) { continue }
    visited = record.visits.filter(it => it.first <= on_day <= (it.last else on_day))
    posted = record.stays.filter(it => it.first <= on_day <= (it.last else on_day))
    for here in (if visited.is_empty() { posted } else { visited }) {
      if here.location_id == cast.kabul { total += 3 }
      if here.location_id == cast.juba { total += 2 }
    }
  }

  total
}

fn swing_warnings(tab: BrowserTab) -> List<Text> {
  warnings(tab).filter(it => it.contains("in hand today"))
}

// Compares what the officer is warned of with what approving it then does.
fn check_warning(cast: Cast, change: Change) {
  id = ask(cast.ann, change)
  (said, before) =
    (swing_warnings(signed_in("admin").open_tab("/approvals")), earned_by_today(cast))
  signed_in("admin").send(approval(id))
  gain = earned_by_today(cast) - before
  if gain >= 3 * 84 {
    expect said == ["This adds {gain / 84} whole breaks to what's in hand today. Check the dates."]
  } else if gain <= -3 * 84 {
    expect said
      == ["This takes {-gain / 84} whole breaks from what's in hand today. Check the dates."]
  } else {
    expect said.is_empty()
  }
}

// Ann has been in Juba for 600 days, and took a break in February.
fn settle_in_juba(cast: Cast) -> Stay {
  in_juba = Stay { location_id: cast.juba, first: day("03-01") - 600, last: none }
  grant(cast.ann, :add_stay(in_juba))
  grant(cast.ann, :add_break(span("02-01", "02-07")))
  in_juba
}

type Kind = new_stay | visit | leave | correction | removal

fn Kind.change(self, settled: Stay, entered: Stay) -> Change {
  match self {
    :new_stay => :add_stay(entered)
    :visit => :add_visit(entered)
    :leave => :add_leave(Span { first: entered.first, last: entered.end() - 1 })
    :correction => :correct_stay(settled, entered)
    :removal => :remove_stay(settled)
  }
}

type Weeks = Int where 0 <= it <= 90

test "any change but a break says how many whole breaks it moves, just when that's three or more" (
  kind: Kind,
  is_hard: Bool,
  weeks_in: Weeks,
  weeks_short: Weeks,
) {
  set_time_limit(2m)
  play(() => {
    cast = newcomer()
    settled = settle_in_juba(cast)
    first = settled.first + 1 + 7 * weeks_in
    location_id = if is_hard { copy cast.kabul } else { copy cast.geneva }
    entered = Stay { location_id, first, last: first + 7 * (90 - weeks_short) }
    change = kind.change(settled, entered)
    if kind is :visit | :leave and entered.end() - first > 365 {
      expect ask(cast.ann, change) fails e and e.message.ends_with("longer than 365 days.")
    } else if change is :add_leave(spell) and spell.overlaps(span("02-01", "02-07")) {
      expect ask(cast.ann, change) fails e and e.message.ends_with("the break of 1–7 Feb 2027.")
    } else {
      check_warning(cast, change)
    }
  })
}

// Three breaks are 126 days in Juba, or 252 in Kabul in place of Juba.
test "a gain or a loss is measured exactly, and its size is rounded down" {
  set_time_limit(2m)
  play(() => {
    cast = newcomer()
    settled = settle_in_juba(cast)
    (location_id, days) = each((copy cast.geneva, 126), (copy cast.kabul, 252))
    first = settled.first + 1
    check_warning(cast, :add_visit(Stay {
      location_id,
      first,
      last: first + days + each(-2, -1, 0),
    }))
  })
}

test "taking or canceling a break has no such warning, whatever its days would earn" {
  play(() => {
    (cast, admin) = (newcomer(), signed_in("admin"))
    camp = add_location(admin, "Camp", "Chad", 1)
    grant(cast.ann, :add_stay(stay(camp, "01-01")))
    _ = ask(cast.ann, :add_break(span("02-01", "02-07")))
    _ = ask(cast.ann, :cancel_break(span("02-01", "02-07")))
    tab = admin.open_tab("/approvals")
    expect swing_warnings(tab).is_empty()
    tab.click("Approve ann: Rest break, 1–7 Feb 2027 (7 days)")
    expect warnings(tab).size == 1 and swing_warnings(tab).is_empty()
  })
}
