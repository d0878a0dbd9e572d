// No date, reason or note is cut off, from a small phone to a wide monitor. A page may hold text
// that it doesn't show, so these tests measure it, in Chromium.
import test_tabs { BrowserTab, css }
import server/scenarios { TestClient, checkpoint, wait }
import /share/change { Change }
import /share/record { Span, Stay }
import /share/samples { day, span, stay }
import ../decisions
import ../helpers/cast { midway, newcomer }
import ../helpers/screen { enter_days }
import ../helpers/steps { add_location, approval, ask, change_cycle, grant }
import ../helpers/users { accept, id_of, invited, mailed_code, signed_in }
import ../main { play }
import ../people

with scenarios, test_tabs

// These are closer together where a list gains a column, or a table stops being cards.
const widths: [Int] = [
  360, 390, 412, 480, 560, 640, 700, 768, 800, 900, 960, 1024, 1100, 1280, 1920,
]

fn widths_where(tab: BrowserTab, is_wrong: fn() -> Bool) -> List<Int> {
  widths.filter(width => {
    tab.resize(width, 900)
    is_wrong()
  })
}

// ## Whole screens
//
// These fill each screen and form with long text, and look for anything at all that doesn't fit.
// Add any new screen or form here.

// A timeline's bar is as long as its stay, so it may shorten the name of a place.
const holders_of_text = """
  html, dialog, .months, div:has(> table),
  :is(main, dialog) :is(section, li, li div, td, dd, p, h1, h2, h3, span, small, strong):not(.lane *, .sr-only, :empty)
  """

// The widths at which something spills out of its box, is hidden, or has to be scrolled to.
fn cut_at(tab: BrowserTab) -> List<Int> {
  widths_where(tab, () => tab.overflows_horizontally(css(holders_of_text)))
}

// Text can also fit by breaking at every letter, so each entry needs room for "28 Dec 2027 –".
fn squeezed_at(tab: BrowserTab) -> List<Int> {
  entries = css(".list > li > div:first-of-type")
  widths_where(tab, () => tab.bounding_boxes(entries).any(box => box.width < 100.0))
}

const long_place = "Kutupalong-Balukhali Expansion Site, Camp 20 Extension, East"
const long_name = "Ann Wolfeschlegelsteinhausen-Andrianampoinimerina, Deputy Head of Logistics"

data Crowd { ann: TestClient, ann_id: Text, camp: Text }

// Ann has each kind of entry, with dates that span two years, and each kind of request both waiting
// and declined. A longer cycle has left her coming breaks unearned.
fn crowded() -> Crowd {
  (admin, since) = (signed_in("admin"), checkpoint())
  admin.send(Server.people.invite(long_name, "ann@example.com", :staff))
  accept(mailed_code("ann", since))
  (ann, ann_id) = (signed_in("ann"), id_of(admin, "ann"))
  camp = add_location(admin, long_place, "Bangladesh", 28)
  (first, last) = (day("12-28"), day("12-28") + 23)
  posting = Stay { location_id: camp, first: first - 400, last: last + 300 }
  visit = Stay { location_id: camp, first: first - 365, last: day("03-20") }
  (spell, rest) = (Span { first: first - 365, last: last - 365 }, Span { first, last })
  entries: [Change] = [:add_stay(posting), :add_visit(visit), :add_leave(spell), :add_break(rest)]
  for entry in entries { grant(ann, entry) }
  for days in [span("02-20", "03-10"), span("09-01", "09-07")] { grant(ann, :add_break(days)) }

  changes: [Change] = [
    :add_break(span("04-26", "05-20")),
    :add_stay(stay(camp, "06-01", "11-30")),
    :add_visit(stay(camp, "06-20", "07-20")),
    :add_leave(span("07-21", "08-20")),
  ]

  corrections: [Change] = [
    :correct_stay(posting, Stay { ..posting, last: last + 200 }),
    :correct_visit(visit, Stay { ..visit, last: day("03-30") }),
    :correct_leave(spell, Span { ..spell, last: day("01-30") }),
    :cancel_break(rest),
  ]

  removals: [Change] = [:remove_stay(posting), :remove_visit(visit), :remove_leave(spell)]
  (solid, wordy) = ("W".repeat(500), "Bo is away".repeat(50))
  for change in corrections + changes + removals {
    admin.send(Server.decisions.decline(ann_id, ask(ann, change, note: wordy), solid))
  }

  for change in corrections + changes { _ = ask(ann, change, note: solid) }
  change_cycle(camp, "01-01", 365)
  change_cycle(camp, "11-20", 364)
  Crowd { ann, ann_id, camp }
}

test "nothing is cut off on a person's own page" {
  set_time_limit(3m)
  play(() => {
    tab = crowded().ann.open_tab("/")
    expect tab.is_visible("Not fully earned") and tab.is_visible(css(".waiting .objection"))
    for section in ["Record", "Statement", "History"] {
      tab.click(section)
      expect cut_at(tab) == []
      expect squeezed_at(tab) == []
    }
  })
}

test "nothing is cut off in the planner" {
  set_time_limit(3m)
  play(() => {
    tab = crowded().ann.open_tab("/plan")
    tab.type("Moving to", "{long_place}, Bangladesh")
    expect cut_at(tab) == []
  })
}

test "nothing is cut off in an officer's lists" {
  set_time_limit(3m)
  play(() => {
    (crowd, tab) = (crowded(), signed_in("admin").open_tab("/"))
    for address in ["/approvals", "/roster/{crowd.ann_id}", "/locations/{crowd.camp}"] {
      tab.visit(address)
      expect cut_at(tab) == []
      expect squeezed_at(tab) == []
    }
  })
}

test "nothing is cut off in the roster or the locations" {
  set_time_limit(3m)
  play(() => {
    _ = crowded()
    for address in ["/roster", "/locations"] {
      expect cut_at(signed_in("admin").open_tab(address)) == []
    }
  })
}

test "nothing is cut off in a form" {
  set_time_limit(3m)
  play(() => {
    tab = crowded().ann.open_tab("/")
    for button in ["Report a stay", "Report a visit", "Report leave", "Request a break"] {
      tab.click(button)
      if tab.count(css("dialog select")) > 0 { tab.type("Location", "{long_place}, Bangladesh") }
      enter_days(tab, "2027-09-28", "2027-10-20")
      expect cut_at(tab) == []
      tab.click("Cancel")
    }

    tab.click(css(".waiting li:first-child button"))
    expect cut_at(tab) == []
    office = signed_in("admin").open_tab("/approvals")
    office.click(css(".request:first-child button", text: "Decline"))
    expect cut_at(office) == []
  })
}

test "the timeline's last month has room for its name, whatever the day" {
  set_time_limit(3m)
  play(() => {
    _ = midway()
    for _ in 0..31 {
      tab = signed_in("ann").open_tab("/")
      for width in [360, 768] {
        tab.resize(width, 900)
        expect not tab.overflows_horizontally(css(".months"))
      }

      tab.close()
      wait(24h)
    }
  })
}

test "a notice of many withdrawn invitations stays on a phone's screen, and can be dismissed" {
  set_time_limit(3m)
  play(() => {
    (dan, _) = invited("dan", :admin)
    for i in 0..20 {
      dan.send(Server.people.invite("{long_name} {i}", "{i}@example.com", :officer))
    }

    tab = signed_in("admin").open_tab("/people")
    tab.click("Change dan@example.com")
    tab.click("Disable")
    tab.resize(360, 640)
    box = tab.bounding_box(css(".notices [data-kind]"))
    expect box.y >= 0.0 and box.y + box.height <= 640.0
    tab.click(css(".notices button"))
    wait(2s)
    expect tab.count(css(".notices [data-kind]")) == 0
  })
}

// ## Particular texts
//
// A screen could also fit by leaving something out, so these name the text that has to be there.

fn expect_shown(tab: BrowserTab, within: Str, texts: [Str]) {
  expect widths_where(tab, () => not texts.all(text => is_shown(tab, within, text))) == []
}

fn is_shown(tab: BrowserTab, within: Str, text: Str) -> Bool {
  tab.has_text(css(within), text)
    and not tab.overflows_horizontally(css("html, {within} *", showing: text))
}

test "a correction shows its old and new dates in full, wherever it's listed" {
  set_time_limit(2m)
  play(() => {
    (cast, admin) = (newcomer(), signed_in("admin"))
    (posting, visit) = (stay(cast.juba, "01-01", "06-30"), stay(cast.kabul, "02-22", "03-05"))
    spell = span("03-29", "04-02")
    grant(cast.ann, :add_stay(posting))
    grant(cast.ann, :add_visit(visit))
    grant(cast.ann, :add_leave(spell))
    ids = [
      ask(cast.ann, :correct_stay(posting, Stay { ..posting, last: day("06-30") + 366 })),
      ask(cast.ann, :correct_visit(visit, Stay { ..visit, last: day("03-26") })),
      ask(cast.ann, :correct_leave(spell, span("03-29", "05-14"))),
    ]

    lines: [Str] = [
      "1 Jan – 30 Jun 2027 becomes Juba, 1 Jan 2027 – 30 Jun 2028",
      "22 Feb – 5 Mar 2027 becomes Kabul, 22 Feb – 26 Mar 2027",
      "29 Mar – 2 Apr 2027 becomes 29 Mar – 14 May 2027",
    ]

    expect_shown(admin.open_tab("/approvals"), ".applicant", lines)
    hers = cast.ann.open_tab("/")
    expect_shown(hers, ".waiting", lines)
    for id in ids { admin.send(approval(id)) }
    hers.reload()
    hers.click("History")
    expect_shown(hers, ".history", lines)
  })
}

const no_cover = "Bo and Cy are both away that week, so there is no cover. Please ask again for any week from 29 March, and book no flights until then."

test "a reason and a note show in full, even 500 characters with no space" {
  set_time_limit(2m)
  play(() => {
    (cast, admin) = (midway(), signed_in("admin"))
    (reason, note) = (each(Text(no_cover), "W".repeat(500)), "Note:".repeat(100))
    id = ask(cast.ann, :add_break(span("03-15", "03-21")), note: note)
    expect_shown(admin.open_tab("/approvals"), ".applicant", [note])

    admin.send(Server.decisions.decline(cast.ann_id, id, reason))
    hers = cast.ann.open_tab("/")
    expect_shown(hers, ".recent", [reason, note])
    hers.click("History")
    expect_shown(hers, "[role=tabpanel]", [reason, note])
  })
}

test "Record shows each entry's dates in full, on a person's page and in their file" {
  set_time_limit(2m)
  play(() => {
    cast = newcomer()
    in_juba = Stay { location_id: cast.juba, first: day("10-01") - 365, last: day("03-31") }
    grant(cast.ann, :add_stay(in_juba))
    grant(cast.ann, :add_stay(stay(cast.kabul, "04-01")))
    grant(cast.ann, :add_visit(stay(cast.kabul, "02-22", "03-05")))
    for tab in [cast.ann.open_tab("/"), signed_in("admin").open_tab("/roster/{cast.ann_id}")] {
      expect_shown(tab, ".stays", ["1 Oct 2026 – 31 Mar 2027", "1 Apr 2027 onward"])
      expect_shown(tab, ".visits", ["22 Feb – 5 Mar 2027"])
    }
  })
}

test "an unearned break's dates stay on one line beside its badges" {
  set_time_limit(2m)
  play(() => {
    cast = midway()
    grant(cast.ann, :add_break(span("03-15", "03-21")))
    change_cycle(cast.juba, "03-01", 56)
    tab = cast.ann.open_tab("/")
    dates = css(".breaks span", text: "15–21 Mar 2027")
    expect widths_where(tab, () => tab.bounding_box(dates).height >= 30.0) == []
    expect_shown(tab, ".breaks", ["15–21 Mar 2027", "Not fully earned"])
  })
}
