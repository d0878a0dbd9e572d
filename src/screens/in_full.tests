// Dates, reasons and notes can be read on the screen. A page may hold text that it doesn't show, so
// these measure it, in Chromium.
import test_tabs { BrowserTab, css }
import server/scenarios
import /share/record { Stay }
import /share/samples { day, span, stay }
import ../decisions
import ../helpers/cast { midway, newcomer }
import ../helpers/steps { approval, ask, change_cycle, grant }
import ../helpers/users { signed_in }
import ../main { play }

with scenarios, test_tabs

const widths: [Int] = [360, 390, 412, 560, 800, 1280, 1920]

fn expect_shown(tab: BrowserTab, within: Str, texts: [Str]) {
  for width in widths {
    tab.resize(width, 900)
    for text in texts {
      expect tab.has_text(css(within), text)
      expect not tab.overflows_horizontally(css("html, {within} *", showing: text))
    }
  }
}

test "a correction shows its old and new dates in full, wherever it's listed" {
  set_time_limit(2m)
  play(() => {
    (cast, admin) = (newcomer(), signed_in("admin"))
    (posting, visit) = (stay(cast.juba, "01-01", "06-30"), stay(cast.kabul, "02-22", "03-05"))
    spell = span("03-29", "04-02")
    grant(cast.ann, :add_stay(posting))
    grant(cast.ann, :add_visit(visit))
    grant(cast.ann, :add_leave(spell))
    ids = [
      ask(cast.ann, :correct_stay(posting, Stay { ..posting, last: day("06-30") + 366 })),
      ask(cast.ann, :correct_visit(visit, Stay { ..visit, last: day("03-26") })),
      ask(cast.ann, :correct_leave(spell, span("03-29", "05-14"))),
    ]

    lines: [Str] = [
      "1 Jan – 30 Jun 2027 becomes Juba, 1 Jan 2027 – 30 Jun 2028",
      "22 Feb – 5 Mar 2027 becomes Kabul, 22 Feb – 26 Mar 2027",
      "29 Mar – 2 Apr 2027 becomes 29 Mar – 14 May 2027",
    ]

    expect_shown(admin.open_tab("/approvals"), ".applicant", lines)
    hers = cast.ann.open_tab("/")
    expect_shown(hers, ".waiting", lines)
    for id in ids { admin.send(approval(id)) }
    hers.reload()
    hers.click("History")
    expect_shown(hers, ".history", lines)
  })
}

const no_cover = "Bo and Cy are both away that week, so there is no cover. Please ask again for any week from 29 March, and book no flights until then."

test "a reason and a note show in full, even 500 characters with no space" {
  set_time_limit(2m)
  play(() => {
    (cast, admin) = (midway(), signed_in("admin"))
    (reason, note) = (each(Text(no_cover), "W".repeat(500)), "Note:".repeat(100))
    id = ask(cast.ann, :add_break(span("03-15", "03-21")), note: note)
    expect_shown(admin.open_tab("/approvals"), ".applicant", [note])

    admin.send(Server.decisions.decline(cast.ann_id, id, reason))
    hers = cast.ann.open_tab("/")
    expect_shown(hers, ".recent", [reason, note])
    hers.click("History")
    expect_shown(hers, "[role=tabpanel]", [reason, note])
  })
}

test "Record shows each entry's dates in full, on a person's page and in their file" {
  set_time_limit(2m)
  play(() => {
    cast = newcomer()
    in_juba = Stay { location_id: cast.juba, first: day("10-01") - 365, last: day("03-31") }
    grant(cast.ann, :add_stay(in_juba))
    grant(cast.ann, :add_stay(stay(cast.kabul, "04-01")))
    grant(cast.ann, :add_visit(stay(cast.kabul, "02-22", "03-05")))
    for tab in [cast.ann.open_tab("/"), signed_in("admin").open_tab("/roster/{cast.ann_id}")] {
      expect_shown(tab, ".stays", ["1 Oct 2026 – 31 Mar 2027", "1 Apr 2027 onward"])
      expect_shown(tab, ".visits", ["22 Feb – 5 Mar 2027"])
    }
  })
}

test "an unearned break's dates stay on one line beside its badges" {
  set_time_limit(2m)
  play(() => {
    cast = midway()
    grant(cast.ann, :add_break(span("03-15", "03-21")))
    change_cycle(cast.juba, "03-01", 56)
    tab = cast.ann.open_tab("/")
    for width in widths {
      tab.resize(width, 900)
      expect tab.bounding_box(css(".breaks span", text: "15–21 Mar 2027")).height < 30.0
    }

    expect_shown(tab, ".breaks", ["15–21 Mar 2027", "Not fully earned"])
  })
}
