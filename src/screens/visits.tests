// Visits, from reporting one to removing it.
import test_tabs { css }
import server/scenarios
import /share/samples { span, stay }
import ../helpers/cast { midway, newcomer, on_long_visit }
import ../helpers/screen {
  anns_stays, check_move_before_visit, confirm, consequences, enter_stay, enter_visit, entered_days,
  headline, listed, statement_rows, waiting, warnings,
}
import ../helpers/steps { grant }
import ../helpers/users { signed_in }
import ../main { play }

with scenarios, test_tabs

test "a transfer carries on after a visit, however the visit was reported" {
  play(() => {
    tab = midway().ann.open_tab("/")
    if each(true, false) {
      enter_visit(tab, "Geneva, Switzerland", "2027-03-22", "2027-03-24")
    } else {
      enter_stay(tab, "Geneva, Switzerland", "2027-03-22", "2027-03-24")
      expect tab.is_checked("I go back to Juba afterward")
    }

    tab.click("Send")
    expect confirm(tab).is_empty()
    check_move_before_visit(tab)
  })
}

test "a visit counts once it's confirmed, and gives its days back when it's shortened or removed" {
  play(() => {
    tab = midway().ann.open_tab("/")
    enter_visit(tab, "Kabul, Afghanistan", "2027-03-02", "2027-03-08")
    expect consequences(tab) == ["Next break: 15 Mar 2027 → 11 Mar 2027"]
    tab.click("Send")
    expect waiting(tab) == ["Visit to Kabul", "2–8 Mar 2027"] and headline(tab).contains("15 Mar")
    _ = confirm(tab)
    expect headline(tab).contains("11 Mar 2027")

    tab.click("Change the visit of 2–8 Mar 2027")
    tab.click("Correct it")
    tab.click("Send")
    expect tab.is_visible("Nothing has been changed yet.")
    tab.type("Last day", "2027-03-04")
    tab.click("Send")
    expect waiting(tab)
      == ["Correct the visit to Kabul", "2–8 Mar 2027 becomes Kabul, 2–4 Mar 2027"]
    expect confirm(tab) == ["Next break: 11 Mar 2027 → 13 Mar 2027"]
    expect headline(tab).contains("13 Mar 2027")

    tab.click("Change the visit of 2–4 Mar 2027")
    tab.click("Remove it")
    expect consequences(tab) == ["Next break: 13 Mar 2027 → 15 Mar 2027"]
    tab.click("Send")
    expect confirm(tab) == ["Next break: 13 Mar 2027 → 15 Mar 2027"]
    expect headline(tab).contains("15 Mar 2027") and listed(tab, "stays") == anns_stays
    expect tab.is_visible("No visits are confirmed yet.")
    tab.click("History")
    expect tab.texts(css(".history strong"))[..3]
      == ["Remove the visit to Kabul", "Correct the visit to Kabul", "Visit to Kabul"]
  })
}

test "each mistake in a visit is explained" {
  play(() => {
    tab = midway().ann.open_tab("/")
    (place, first, last, problem) = each(
      ("Choose a location", "2027-03-02", "2027-03-03", "Choose a location."),
      ("Kabul, Afghanistan", "2027-03-02", "", "Enter a date."),
      ("Kabul, Afghanistan", "1999-12-31", "2000-01-02", "Enter a date from 2000 to 2099."),
      ("Kabul, Afghanistan", "2072-03-02", "2072-03-03", "That's more than two years from now."),
      ("Kabul, Afghanistan", "2027-03-02", "2027-03-01", "The last day can't be before the first."),
    )

    enter_visit(tab, place, first, last)
    tab.click("Send")
    expect tab.has_text(css(".field-error"), problem)
  })
}

test "a long visit can have leave, a break and a transfer within it, and needs no stay" {
  play(() => {
    tab = on_long_visit().ann.open_tab("/")
    expect tab.texts(css(".parts li > div > span")) == ["Kabul", "In hand today"]
    expect tab.texts(css(".parts .number")) == ["25/28", "25/28"]
    tab.click("Request a break")
    expect entered_days(tab) == ("2027-03-04", "2027-03-10")
    expect consequences(tab) == ["It's exactly earned by its first day."]
    tab.click("Cancel")

    enter_visit(tab, "Juba, South Sudan", "2027-04-30", "2027-05-02")
    expect tab.is_disabled("Send")
      and tab.texts(css(".objection")) == [
        "That overlaps the visit to Kabul, 1 Feb – 30 Apr 2027. A day counts at one location only.",
      ]

    tab.click("Cancel")
    enter_stay(tab, "Juba, South Sudan", "2027-04-15")
    tab.click("Send")
    expect confirm(tab) == ["The stay in Geneva ends on 14 Apr 2027."]
    expect listed(tab, "visits") == ["Kabul", "1 Feb – 30 Apr 2027", "Now"]
    for dates in ["4–10 Mar", "8–14 Apr", "19–25 May"] {
      expect tab.count(css(".bar[aria-label='Possible break, {dates} 2027']")) == 1
    }

    tab.click("Change the stay of 1 Jan – 14 Apr 2027")
    tab.click("Remove it")
    expect warnings(tab) == ["1–31 Jan 2027 would be in no stay, and earn nothing."]
    tab.click("Send")
    expect confirm(tab) == ["1–31 Jan 2027 would be in no stay, and earn nothing."]
    expect statement_rows(tab) == [
      "13–28 Feb 2027 | Visit to Kabul, 28-day cycle | 16 | +16/28 | 25/28",
      "10–12 Feb 2027 | Leave | 3 | 0 | 9/28",
      "1–9 Feb 2027 | Visit to Kabul, 28-day cycle | 9 | +9/28 | 9/28",
    ]
  })
}

test "an officer corrects a visit unasked, and is warned of a break that it leaves unearned" {
  play(() => {
    cast = on_long_visit()
    grant(cast.ann, :add_break(span("03-04", "03-10")))
    office = signed_in("admin").open_tab("/roster/{cast.ann_id}")
    office.click("Change the visit of 1 Feb – 30 Apr 2027")
    office.click("Correct it")
    office.type("Location", "Geneva, Switzerland")
    expect warnings(office) == ["The break of 4–10 Mar 2027 would no longer be fully earned."]
    office.type("Reason, which they'll see", "Never left")
    office.click("Change the record")
    expect statement_rows(office)[0]
      == "13–28 Feb 2027 | Visit to Geneva, no rest breaks | 16 | 0 | 0"
    expect cast.ann.open_tab("/").texts(css(".recent .signed")) == ["Admin, 1 Mar 2027: Never left"]
  })
}

test "someone who has only visits sees what they earn, and can request a break" {
  play(() => {
    cast = newcomer()
    grant(cast.ann, :add_visit(stay(cast.kabul, "02-01", "02-14")))
    (tab, office) = (cast.ann.open_tab("/"), signed_in("admin").open_tab("/roster/{cast.ann_id}"))
    for reader in [copy tab, office] {
      expect headline(reader).ends_with("Only visits are confirmed. What they earn is kept.")
      expect reader.texts(css(".parts .number")) == ["14/28", "1/2"]
    }

    grant(cast.ann, :add_visit(stay(cast.juba, "02-15", "03-07")))
    tab.reload()
    expect tab.count(css(".visits .place-1")) == 1 and tab.count(css(".visits .place-2")) == 1
    tab.click("Request a break")
    tab.click("Send")
    expect waiting(tab) == ["Rest break", "8–14 Mar 2027 (7 days)"]
  })
}
