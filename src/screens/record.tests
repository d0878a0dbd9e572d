import test_tabs { BrowserTab, css }
import server/scenarios { wait }
import /share/change { Change }
import /share/samples { span, stay }
import ../decisions
import ../helpers/cast { interrupt, midway, newcomer, second_thoughts }
import ../helpers/screen {
  consequences, enter_days, entered_days, headline, listed, open_menu, statement_rows, waiting,
}
import ../helpers/steps { add_posts, ask, grant }
import ../helpers/users { invited, signed_in }
import ../main { play }

with scenarios, test_tabs

test "stays and breaks are listed newest first" {
  play(() => {
    cast = midway()
    grant(cast.ann, :add_break(span("03-15", "03-21")))
    grant(cast.ann, :add_stay(stay(cast.geneva, "03-10")))
    tab = cast.ann.open_tab("/")
    expect listed(tab, "stays") == [
      "Geneva", "10 Mar 2027 onward", "Ahead",
      "Juba", "14 Feb – 9 Mar 2027", "Now",
      "Kabul", "1 Jan – 13 Feb 2027",
    ]

    expect listed(tab, "breaks")
      == ["15–21 Mar 2027", "7 days", "Not fully earned", "Ahead", "1–7 Feb 2027", "7 days"]
  })
}

test "a correction waits for an officer, and the stay counts as it was until then" {
  play(() => {
    tab = midway().ann.open_tab("/")
    tab.click("Change the stay of 14 Feb 2027 onward")
    tab.click("Correct or end it")
    tab.click("Send")
    expect tab.is_visible("Nothing has been changed yet.")
    tab.type("First day", "2027-02-08")
    expect consequences(tab) == [
      "The stay in Kabul ends on 7 Feb 2027, and not on 13 Feb 2027.",
      "Next break: 15 Mar 2027 → 18 Mar 2027",
    ]

    tab.click("Send")
    expect waiting(tab)
      == ["Correct the stay in Juba", "14 Feb 2027 onward becomes Juba, 8 Feb 2027 onward"]
    expect listed(tab, "stays")[1] == "14 Feb 2027 onward"
  })
}

test "moving a short stay says that the stay around it goes on" {
  play(() => {
    cast = midway()
    interrupt(cast.ann, stay(cast.kabul, "04-10", "04-11"))
    tab = cast.ann.open_tab("/")
    tab.click("Change the stay of 10–11 Apr 2027")
    tab.click("Correct or end it")
    enter_days(tab, "2027-04-17", "2027-04-18")
    expect consequences(tab) == [
      "The stay in Juba pauses after 16 Apr 2027.",
      "The stay in Juba resumes on 19 Apr 2027.",
      "10–11 Apr 2027 would be in no stay, and earn nothing.",
    ]
  })
}

test "a person asks to remove a stay and to cancel a break" {
  play(() => {
    tab = midway().ann.open_tab("/")
    tab.click("Change the break of 1–7 Feb 2027")
    tab.click("Cancel it")
    expect consequences(tab) == [
      "Next break: 15 Mar 2027 → today",
      "That break was due to start 28 days ago. Canceling it gives back a whole break and counts its days as worked, so only do that if it wasn't taken.",
    ]
    tab.click("Send")
    tab.click("Change the stay of 1 Jan – 13 Feb 2027")
    tab.click("Remove it")
    tab.click("Send")
    expect waiting(tab).has("Cancel the rest break")
      and waiting(tab).has("Remove the stay in Kabul")
    expect tab.texts(css(".if-approved strong")) == ["28 Mar 2027"]
  })
}

fn hints(tab: BrowserTab) -> List<Text> { tab.texts(css("dialog .hint")) }

test "in someone's file, each kind of entry has its own menu, and a form that opens as it stands" {
  play(() => {
    ann_id = second_thoughts().ann_id
    tab = signed_in("admin").open_tab("/roster/{ann_id}")
    expect open_menu(tab, "Change the stay of 14 Feb 2027 onward")
      == ["Correct or end it", "Remove it"]
    tab.click("Correct or end it")
    expect tab.is_visible("Correct the stay in Juba") and entered_days(tab) == ("2027-02-14", "")
    expect hints(tab) == ["The day of arrival.", "Blank if it's ongoing."]
    tab.click("Cancel")

    expect open_menu(tab, "Change the visit of 5–9 Apr 2027") == ["Correct it", "Remove it"]
    tab.click("Correct it")
    expect tab.is_visible("Correct the visit to Kabul")
    expect entered_days(tab) == ("2027-04-05", "2027-04-09")
    expect hints(tab) == ["The day of arrival.", "The day before arriving back."]
    tab.type("Last day", "2027-04-10")
    expect not tab.has_text(css("dialog"), "waiting") and tab.is_enabled("Change the record")
    tab.click("Cancel")

    expect open_menu(tab, "Change the leave of 19–23 Apr 2027") == ["Correct it", "Remove it"]
    tab.click("Correct it")
    expect tab.is_visible("Correct the leave") and entered_days(tab) == ("2027-04-19", "2027-04-23")
    expect tab.count(css("dialog select")) == 0 and hints(tab).is_empty()
    expect tab.is_visible("Days of leave earn nothing, and don't use up a rest break.")
    tab.click("Cancel")

    expect open_menu(tab, "Change the break of 15–21 Mar 2027") == ["Cancel it"]
  })
}

test "the statement has every day up to yesterday, with a running balance" {
  play(() => {
    tab = midway().ann.open_tab("/")
    expect statement_rows(tab) == [
      "14–28 Feb 2027 | Juba, 42-day cycle | 15 | +15/42 | 19/28",
      "8–13 Feb 2027 | Kabul, 28-day cycle | 6 | +6/28 | 9/28",
      "1–7 Feb 2027 | Rest break | 7 | −1 | 3/28",
      "1–31 Jan 2027 | Kabul, 28-day cycle | 31 | +31/28 | 1 3/28",
    ]
  })
}

test "what's earned lasts through days in no stay, which have their own lines in the statement" {
  play(() => {
    ((bo, _), (juba, kabul)) = (invited("bo"), add_posts())
    grant(bo, :add_stay(stay(kabul, "01-01", "01-14")))
    grant(bo, :add_stay(stay(juba, "02-01", "02-21")))
    _ = ask(bo, :add_break(span("03-08", "03-14")))
    tab = bo.open_tab("/")
    expect headline(tab).contains("It's been available since 22 Feb 2027.")
    expect statement_rows(tab) == [
      "22–28 Feb 2027 | No confirmed stay | 7 | 0 | 1",
      "1–21 Feb 2027 | Juba, 42-day cycle | 21 | +21/42 | 1",
      "15–31 Jan 2027 | No confirmed stay | 17 | 0 | 1/2",
      "1–14 Jan 2027 | Kabul, 28-day cycle | 14 | +14/28 | 1/2",
    ]

    office = signed_in("admin").open_tab("/approvals")
    expect office.is_visible("No current stay · 100% of a break in hand")
    expect consequences(office) == ["It's exactly earned by its first day."]
  })
}

test "a refusal is shown with its reason for two weeks, and stays in the history" {
  play(() => {
    cast = midway()
    id = ask(cast.ann, :add_break(span("03-15", "03-21")))
    signed_in("admin").send(Server.decisions.decline(cast.ann_id, id, "No cover that week"))
    tab = cast.ann.open_tab("/")
    expect tab.texts(css(".recent .signed")) == ["Admin, 1 Mar 2027: No cover that week"]
    tab.close()

    wait(14 * 24h)
    later = signed_in("ann").open_tab("/")
    expect later.count(css(".recent")) == 0
    later.click("History")
    expect later.texts(css(".history strong"))
      == ["Rest break", "Stay in Juba", "Rest break", "Stay in Kabul"]
    expect later.texts(css(".history .badge")) == ["Declined", "Approved", "Approved", "Approved"]
  })
}

test "each tab says so when it's empty" {
  play(() => {
    tab = newcomer().ann.open_tab("/")
    expect tab.is_visible("No stays are confirmed yet.")
    tab.click("Statement")
    expect tab.is_visible("Nothing has been earned yet.")
    tab.click("History")
    expect tab.is_visible("Nothing has been decided yet.")
  })
}

test "a break is still under way on its last day" {
  play(() => {
    cast = newcomer()
    grant(cast.ann, :add_stay(stay(cast.juba, "01-01")))
    grant(cast.ann, :add_break(span("02-23", "03-01")))
    expect listed(cast.ann.open_tab("/"), "breaks") == ["23 Feb – 1 Mar 2027", "7 days", "Now"]
  })
}

test "a stay that a waiting transfer would end isn't said to have been changed" {
  play(() => {
    cast = midway()
    _ = ask(cast.ann, :add_stay(stay(cast.kabul, "04-10")))
    tab = cast.ann.open_tab("/")
    tab.click("Change the stay of 14 Feb 2027 onward")
    tab.click("Correct or end it")
    tab.type("First day", "2027-02-15")
    expect tab.texts(css(".objection"))
      == ["That clashes with a request that you have waiting. Withdraw it, or wait for a decision."]
  })
}

test "whatever is waiting, a form refuses just what the server would, and in its words" {
  play(() => {
    cast = midway()
    (in_juba, rest) = (stay(cast.juba, "02-14"), span("02-01", "02-07"))
    _ = ask(
      cast.ann,
      each<Change>(
        :add_stay(stay(cast.kabul, "04-10")),
        :add_visit(stay(cast.kabul, "04-10", "04-11")),
        :correct_stay(in_juba, stay(cast.juba, "02-15")),
        :remove_stay(in_juba),
        :add_break(span("03-15", "03-21")),
        :cancel_break(rest),
      ),
    )

    for (menu, item, change) in [
      ("Change the stay of 14 Feb 2027 onward", "Remove it", Change.remove_stay(in_juba)),
      ("Change the break of 1–7 Feb 2027", "Cancel it", Change.cancel_break(rest)),
    ] {
      tab = cast.ann.open_tab("/")
      tab.click(menu)
      tab.click(item)
      (shown, is_blocked) = (tab.texts(css(".objection")), tab.is_disabled("Send"))
      _ = ask(cast.ann, change) catch e {
        expect is_blocked and shown == [e.message]
        continue
      }

      expect not is_blocked and shown.is_empty()
    }
  })
}
