import test_tabs { css }
import server/scenarios
import /share/days { date_of, day_text }
import /share/record { Stay }
import /share/samples { Gap, day, span, stay }
import ../helpers/cast { interrupt, midway, newcomer }
import ../helpers/screen { table_rows, waiting }
import ../helpers/steps { grant, record_of }
import ../main { play }
import ../records

with scenarios, test_tabs

// By 8 March Ann has 71/84. The rest takes 6 1/2 days in Juba, or 4 1/3 in Kabul.
test "the planner compares every location, and then one in detail" {
  play(() => {
    ann = midway().ann
    tab = ann.open_tab("/plan")
    expect table_rows(tab, 4) == [
      "Kabul, Afghanistan | Every 28 days | 13 Mar 2027 | 2 days sooner",
      "Juba, South Sudan | Every 42 days | 15 Mar 2027 | No change",
      "Geneva, Switzerland | No rest breaks | No date | No longer earned",
    ]

    tab.click(css("button", text: "Kabul, Afghanistan"))
    expect tab.is_focused(css("#comparison"))
    expect tab.texts(css(".shifts .when")) == ["13 Mar 2027", "17 Apr 2027", "22 May 2027"]
    expect tab.texts(css(".shifts .was"))
      == ["was 15 Mar 2027", "was 3 May 2027", "was 21 Jun 2027"]
    expect tab.texts(css(".shifts .shift")) == ["2 days sooner", "16 days sooner", "30 days sooner"]
    expect tab.texts(css(".staying .stay")) == ["Kabul", "Juba"]
    expect tab.texts(css(".moving .stay")) == ["Kabul", "Juba", "Kabul"]

    tab.type("Arriving on", "2027-04-01")
    expect tab.texts(css(".shifts .shift"))[0] == "No change"
    expect ann.send(Server.records.mine()).waiting.is_empty()
  })
}

test "the planner leaves approved breaks where they are, and compares the ones after them" {
  play(() => {
    ann = midway().ann
    for rest in [span("03-15", "03-21"), span("05-03", "05-09")] { grant(ann, :add_break(rest)) }
    tab = ann.open_tab("/plan")
    tab.type("Moving to", "Kabul, Afghanistan")
    tab.type("Arriving on", "2027-03-08")
    expect tab.is_visible(
      "Approved breaks keep their dates, so these are the ones that aren't booked yet."
    )
    expect tab.texts(css(".shifts .when")) == ["22 May 2027", "26 Jun 2027", "31 Jul 2027"]
    expect tab.texts(css(".shifts .shift"))
      == ["30 days sooner", "44 days sooner", "58 days sooner"]
  })
}

test "a plan can be reported as it stands" {
  play(() => {
    tab = midway().ann.open_tab("/plan")
    tab.type("Moving to", "Kabul, Afghanistan")
    tab.click("Report this transfer")
    tab.click("Send")
    tab.click("My break")
    expect waiting(tab) == ["Stay in Kabul", "8 Mar 2027 onward"]
  })
}

test "the planner warns of an approved break that the move would leave unearned" {
  play(() => {
    ann = midway().ann
    grant(ann, :add_break(span("03-15", "03-21")))
    tab = ann.open_tab("/plan")
    tab.type("Moving to", "Geneva, Switzerland")
    expect tab.is_visible("Your approved break of 15–21 Mar 2027 would no longer be fully earned.")

    tab.type("Arriving on", "2027-02-14")
    expect tab.has_text(css(".alert"), "That overlaps the stay in Juba")
    tab.type("Arriving on", "")
    expect tab.is_visible("Enter the day that you'd arrive.")
  })
}

test "someone with no stays can plan their first posting" {
  play(() => {
    tab = newcomer().ann.open_tab("/plan")
    expect table_rows(tab, 4)[0] == "Kabul, Afghanistan | Every 28 days | 5 Apr 2027 | Now earned"
  })
}

test "the planner says when a stay that's confirmed for later would end the move" {
  play(() => {
    cast = midway()
    interrupt(cast.ann, stay(cast.kabul, "03-10", "03-11"))
    expect cast.ann.open_tab("/plan").texts(css(".cut-short")) == [
      "These dates assume that the move ends on 9 Mar 2027, since you have a stay confirmed in Kabul from the next day. To stay longer, ask to remove your later stays.",
    ]
  })
}

type Later = transfer | short_stay | visit

test "the planner names a move's last day just when it would be saved with one" (
  until_move: Gap,
  until_other: Gap,
  later: Later,
) {
  set_time_limit(2m)
  if until_move == until_other or until_move == until_other + 1 { return }  // It may be refused.
  play(() => {
    (cast, arrival, first) = (midway(), day("03-01") + until_move, day("03-01") + until_other)
    other = Stay { location_id: cast.kabul, first, last: none }
    match later {
      :transfer => grant(cast.ann, :add_stay(other))
      :short_stay => interrupt(cast.ann, Stay { ..other, last: first })
      :visit => grant(cast.ann, :add_visit(Stay { ..other, last: first }))
    }

    tab = cast.ann.open_tab("/plan")
    tab.type("Arriving on", "{date_of(arrival)}")
    said = tab.texts(css(".cut-short")).join("")

    grant(cast.ann, :add_stay(Stay { location_id: cast.geneva, first: arrival, last: none }))
    match record_of(cast.ann).stay_on(arrival)?.last {
      some(last) => { expect said.contains("the move ends on {day_text(last)},") }
      none => { expect said == "" }
    }
  })
}
