import test_tabs { css }
import server/scenarios { becomes_true, wait }
import /share/samples { span, stay }
import ../helpers/cast { midway, newcomer }
import ../helpers/screen { consequences, enter_stay, entered_days, headline, waiting }
import ../helpers/steps { approval, ask, record_of }
import ../helpers/users { signed_in }
import ../main { play }
import ../records

with scenarios, test_tabs

test "a first stay waits for an officer, and counts as soon as it's confirmed" {
  play(() => {
    ann = newcomer().ann
    tab = ann.open_tab("/")
    enter_stay(tab, "Juba, South Sudan", "2027-02-01")
    tab.type("Note for the officer (optional)", "Flight UN 412")
    tab.click("Send")
    expect waiting(tab) == ["Stay in Juba", "1 Feb 2027 onward"]
    expect tab.texts(css(".if-approved strong")) == ["15 Mar 2027"]
    expect headline(tab).contains("No date yet")

    request = copy ann.send(Server.records.mine()).waiting[0]
    expect request.note == "Flight UN 412"
    signed_in("admin").send(approval(request.id))
    expect becomes_true(5s, () => headline(tab).contains("Monday 15 Mar 2027"))
    expect waiting(tab).is_empty()
  })
}

test "a stay is sent as a visit if the person goes back afterward, and otherwise ends the posting" {
  play(() => {
    tab = midway().ann.open_tab("/")
    enter_stay(tab, "Kabul, Afghanistan", "2027-03-02", "2027-03-05")
    expect consequences(tab) == [
      "Next break: 15 Mar 2027 → 13 Mar 2027",  // Four days in Kabul earn as much as six in Juba.
    ]

    tab.click("I go back to Juba afterward")
    expect consequences(tab) == [
      "The stay in Juba ends on 1 Mar 2027.",
      "Next break: 15 Mar 2027 → no date",
      "6 Mar 2027 onward would be in no stay, and earn nothing.",
    ]

    tab.click("I go back to Juba afterward")
    tab.click("Send")
    expect waiting(tab) == ["Visit to Kabul", "2–5 Mar 2027"]
  })
}

test "a stay that's reported late says what it cuts short, and where it has to end" {
  play(() => {
    tab = midway().ann.open_tab("/")
    enter_stay(tab, "Geneva, Switzerland", "2027-02-10")
    expect consequences(tab) == [
      "The stay in Kabul ends on 9 Feb 2027, and not on 13 Feb 2027.",
      "The stay in Geneva ends on 13 Feb 2027, since another begins the next day.",
      "Next break: 15 Mar 2027 → 21 Mar 2027",
    ]
  })
}

test "each mistake in a stay is explained" {
  play(() => {
    tab = midway().ann.open_tab("/")
    (place, first, last, problem) = each(
      ("Choose a location", "2027-03-02", "", "Choose a location."),
      ("Kabul, Afghanistan", "", "", "Enter a date."),
      ("Kabul, Afghanistan", "1927-03-02", "", "Enter a date from 2000 to 2099."),
      ("Kabul, Afghanistan", "2072-03-02", "", "That's more than two years from now."),
      ("Kabul, Afghanistan", "2027-03-02", "2027-03-01", "The last day can't be before the first."),
    )

    enter_stay(tab, place, first, last)
    tab.click("Send")
    expect tab.has_text(css(".field-error"), problem)
  })
}

test "a break is suggested for its first possible day, and can't be sent for sooner" {
  play(() => {
    tab = midway().ann.open_tab("/")
    tab.click("Request a break")
    expect entered_days(tab) == ("2027-03-15", "2027-03-21")
    expect consequences(tab)
      == ["It's earned by its first day, with 1/84 left over to carry forward."]

    tab.type("First day", "2027-03-14")
    expect tab.is_visible("Only 98% of a break is earned by that day.") and tab.is_disabled("Send")
    tab.type("First day", "2027-04-01")
    expect tab.value("Last day") == "2027-04-07"
    tab.type("First day", "2027-03-16")
    tab.type("Last day", "2027-03-21")
    tab.click("Send")
    expect waiting(tab) == ["Rest break", "16–21 Mar 2027 (6 days)"]

    tab.click("Withdraw Rest break, 16–21 Mar 2027 (6 days)")
    tab.click(css("dialog button", text: "Withdraw"))
    expect waiting(tab).is_empty()
  })
}

test "a break that's been shortened keeps its new length when its first day moves" {
  play(() => {
    tab = midway().ann.open_tab("/")
    tab.click("Request a break")
    expect entered_days(tab) == ("2027-03-15", "2027-03-21")
    tab.type("Last day", "2027-03-17")
    tab.type("First day", "2027-03-22")
    expect entered_days(tab) == ("2027-03-22", "2027-03-24")
    expect consequences(tab)
      == ["It's earned by its first day, with 5/28 left over to carry forward."]
  })
}

test "a request is sent once, whatever the network does" {
  play(() => {
    tab = midway().ann.open_tab("/")
    tab.click("Request a break")
    tab.set_network(each(:lost_request(1), :lost_reply(1), :repeat(5s)))
    tab.click("Send")
    wait(45s)
    expect waiting(tab) == ["Rest break", "15–21 Mar 2027 (7 days)"]
    expect tab.count(css("dialog")) == 0
  })
}

test "a withdrawal that comes too late says so, and undoes nothing" {
  play(() => {
    ann = midway().ann
    approving = approval(ask(ann, :add_break(span("03-15", "03-21"))))
    tab = ann.open_tab("/")
    tab.click("Withdraw Rest break, 15–21 Mar 2027 (7 days)")
    tab.set_network(:late_request(2s))
    tab.click(css("dialog button", text: "Withdraw"))
    signed_in("admin").send(approving)
    expect becomes_true(9s, () => tab.has_text(css("body"), "already been decided"))
    expect record_of(ann).breaks.size == 2
  })
}
