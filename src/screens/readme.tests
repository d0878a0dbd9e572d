// Follows README.md's example, so change the two together.
import test_tabs { css, open_tab }
import server/scenarios { checkpoint, wait }
import ../helpers/screen { consequences, enter_stay, headline, listed }
import ../helpers/users { mailed_code, sign_in_by_form, signed_in }
import ../main { play }

with scenarios, test_tabs

test "the README's example runs as shown, whatever today's date" {
  set_time_limit(2m)
  play(() => {
    wait(each(0, 400) * 24h)
    office = signed_in("admin").open_tab("/locations")
    for (name, country, cycle) in [("Kabul", "Afghanistan", "28"), ("Juba", "South Sudan", "42")] {
      office.click("Add a location")
      office.type("Name", name)
      office.type("Country", country)
      office.type("Days that earn a break", cycle)
      office.click("Add location")
    }

    since = checkpoint()
    office.click("People")
    office.click("Invite someone")
    office.type("Their name", "Ann")
    office.type("Their email", "ann@example.com")
    office.click("Invite")
    tab = open_tab("/reset#{mailed_code("ann", since)}", browser: "private")
    tab.type("Password", "a-password")
    tab.click("Set password")
    tab.click("Sign in with it")
    sign_in_by_form(tab, "ann", "a-password")

    enter_stay(tab, "Kabul, Afghanistan", "2026-01-01", "2026-01-14")
    tab.click("Send")
    enter_stay(tab, "Juba, South Sudan", "2026-01-15", "2026-02-11")
    tab.click("Send")
    office.click(css("nav a[href='/approvals']"))
    office.click("Confirm Ann: Stay in Kabul, 1–14 Jan 2026")
    wait(1s)
    office.click("Confirm Ann: Stay in Juba, 15 Jan – 11 Feb 2026")
    wait(3s)
    expect headline(tab).contains("It's been available since 5 Feb 2026.")
    expect tab.texts(css(".parts .number")) == ["14/28", "28/42", "1 1/6"]

    tab.click("Request a break")
    tab.type("First day", "2026-02-04")
    expect tab.is_visible("Only 97% of a break is earned by that day.")
    tab.type("First day", "2026-02-12")
    expect consequences(tab) == [
      "It's earned by its first day, with 1/6 left over to carry forward.",
      "That date has passed, so this records a break that was already taken.",
    ]

    tab.click("Send")
    wait(3s)
    office.click("Approve Ann: Rest break, 12–18 Feb 2026 (7 days)")
    wait(3s)
    expect listed(tab, "breaks") == ["12–18 Feb 2026", "7 days"]
    expect headline(tab).contains("No date yet") and tab.texts(css(".total .number")) == ["1/6"]
  })
}
