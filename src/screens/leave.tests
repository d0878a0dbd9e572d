// Leave, from reporting it to removing it.
import test_tabs { BrowserTab, css }
import server/scenarios
import /share/samples { day, span }
import ../helpers/cast { midway, newcomer }
import ../helpers/screen {
  confirm, consequences, enter_days, enter_leave, enter_stay, entered_days, headline, listed,
  statement_rows, waiting, warnings,
}
import ../helpers/steps { approval, ask, confirmed_ledger, grant }
import ../helpers/users { invited, invited_staff, signed_in }
import ../main { play }
import ../records

with scenarios, test_tabs

fn refusal(tab: BrowserTab) -> Text {
  said = tab.texts(css(".objection")).join("")
  expect tab.is_disabled("Send") == (said != "")
  said
}

test "leave earns nothing once it's confirmed, and its days come back when it's shortened" {
  play(() => {
    tab = midway().ann.open_tab("/")
    enter_leave(tab, "2027-02-20", "2027-02-24")
    tab.click("Send")
    expect waiting(tab) == ["Leave", "20–24 Feb 2027 (5 days)"] and headline(tab).contains("15 Mar")
    expect confirm(tab) == ["Next break: 15 Mar 2027 → 20 Mar 2027"]
    expect headline(tab).contains("20 Mar 2027") and tab.texts(css(".dial strong")) == ["55%"]
    expect tab.texts(css(".parts .number")) == ["3/28", "6/28", "10/42", "47/84"]
    expect tab.is_visible("10 days on a 42-day cycle")
    expect listed(tab, "spells") == ["20–24 Feb 2027", "5 days"]
    expect statement_rows(tab)[..3] == [
      "25–28 Feb 2027 | Juba, 42-day cycle | 4 | +4/42 | 47/84",
      "20–24 Feb 2027 | Leave | 5 | 0 | 13/28",
      "14–19 Feb 2027 | Juba, 42-day cycle | 6 | +6/42 | 13/28",
    ]

    tab.click("Record")
    tab.click("Change the leave of 20–24 Feb 2027")
    tab.click("Correct it")
    tab.click("Send")
    expect tab.is_visible("Nothing has been changed yet.")
    tab.type("Last day", "2027-02-21")
    tab.click("Send")
    expect waiting(tab) == ["Correct the leave", "20–24 Feb 2027 becomes 20–21 Feb 2027"]
    expect confirm(tab) == ["Next break: 20 Mar 2027 → 17 Mar 2027"]
  })
}

test "a colleague can't see leave, and an officer can't confirm their own or a sponsor's" {
  play(() => {
    (cast, bo, (olga, _)) = (midway(), invited_staff("bo"), invited("olga", :officer))
    grant(cast.ann, :add_leave(span("02-20", "02-24")))
    expect bo.send(Server.records.of(cast.ann_id)) fails e and e.kind is :forbidden
    for address in ["/", "/roster", "/roster/{cast.ann_id}"] {
      expect not bo.open_tab(address).has_text(css("body"), "20–24 Feb")
    }

    for person in [copy olga, signed_in("admin")] {
      id = ask(person, :add_leave(span("02-20", "02-24")))
      expect olga.send(approval(id)) fails e and e.kind is :forbidden
    }

    expect olga.open_tab("/approvals").count(css(".request button")) == 0
  })
}

test "the forecast steps past leave, and a break can come right before it or right after" {
  play(() => {
    ann = midway().ann
    grant(ann, :add_leave(span("03-18", "03-27")))
    tab = ann.open_tab("/")
    expect headline(tab).contains("Sunday 28 Mar 2027")
    expect tab.count(css(".bar[aria-label='Possible break, 13–19 May 2027']")) == 1

    tab.click("Request a break")
    expect entered_days(tab) == ("2027-03-28", "2027-04-03")
    expect refusal(tab) == ""
    enter_days(tab, "2027-03-15", "2027-03-18")
    expect refusal(tab) == "That overlaps the leave of 18–27 Mar 2027."
    enter_days(tab, "2027-03-15", "2027-03-17")
    expect refusal(tab) == ""
    grant(ann, :add_break(each(span("03-15", "03-17"), span("03-28", "04-03"))))
  })
}

test "leave keeps clear of a break, and may leave it unearned until an officer removes the leave" {
  play(() => {
    cast = midway()
    grant(cast.ann, :add_break(span("03-15", "03-21")))
    tab = cast.ann.open_tab("/")
    enter_leave(tab, "2027-03-21", "2027-03-25")
    expect refusal(tab) == "That overlaps the break of 15–21 Mar 2027."
    enter_days(tab, "2027-03-22", "2027-03-25")
    tab.click("Send")
    expect confirm(tab).is_empty()

    warning = "The break of 15–21 Mar 2027 would no longer be fully earned."
    enter_leave(tab, "2027-03-08", "2027-03-08")
    expect warnings(tab) == [warning]
    tab.click("Send")
    expect confirm(tab) == [warning]
    expect listed(tab, "breaks")[..3] == ["15–21 Mar 2027", "7 days", "Not fully earned"]
    in_hand = confirmed_ledger(cast.ann).balance_on(day("03-15"))
    expect in_hand.fraction() == "−1/84"  // It's 83/84 earned.

    office = signed_in("admin").open_tab("/roster/{cast.ann_id}")
    office.click("Change the leave of 8 Mar 2027")
    office.click("Remove it")
    office.type("Reason, which they'll see", "She worked that day")
    office.click("Change the record")
    tab.reload()
    expect listed(tab, "breaks")[..3] == ["15–21 Mar 2027", "7 days", "Ahead"]
    expect listed(tab, "spells") == ["22–25 Mar 2027", "4 days", "Ahead"]
    expect tab.texts(css(".recent .change > *"))
      == ["Remove the leave", "8 Mar 2027 (1 day)", "Admin, 1 Mar 2027: She worked that day"]
  })
}

test "leave that takes three whole breaks is warned of, and it can last up to 365 days" {
  play(() => {
    tab = newcomer().ann.open_tab("/")
    enter_stay(tab, "Kabul, Afghanistan", "2026-12-07")
    tab.click("Send")
    _ = confirm(tab)

    preview: List<Text> = [
      "Next break: today → 29 Mar 2027",
      "This takes 3 whole breaks from what's in hand today. Check the dates.",
    ]
    enter_leave(tab, "2026-12-07", "2027-02-28")
    expect consequences(tab) == preview
    tab.click("Send")
    expect confirm(tab) == preview
    expect tab.texts(css(".parts .number")) == ["0"] and headline(tab).contains("29 Mar 2027")

    enter_leave(tab, "2027-03-01", "2028-02-29")
    expect refusal(tab) == "Leave can't be longer than 365 days."
    tab.type("Last day", "2028-02-28")
    tab.click("Send")
    _ = confirm(tab)
    expect listed(tab, "spells")[..3] == ["1 Mar 2027 – 28 Feb 2028", "365 days", "Now"]
  })
}
