// Data that the last release to split a stay for a visit wrote, in a scene. Ann and Bea both have
// the record of `midway`. Ann's visit to Geneva on 22–24 March is confirmed, and Bea's is waiting.
// Cy is in Juba, and has a visit of 366 days waiting.
import gzip
import test_tabs { css }
import server/scenarios { start, write_file }
import ../helpers/screen { check_move_before_visit, consequences, enter_stay, headline, listed }
import ../helpers/users { signed_in }
import ../main { play }

with scenarios, test_tabs

const first_file: [u8] = embed "older_data/state.0"
const zipped_log: [u8] = embed "older_data/state.1.gz"
const end_of_log: [u8] = embed "older_data/state.end"

fn start_on_older_data() {
  scenarios.kill()
  write_file("older/state.0", first_file)
  write_file("older/state.1", gzip.decompress(zipped_log))
  write_file("older/state.end", end_of_log)
  start(["DATA=older"])
}

test "a visit that an earlier release confirmed is still three stays, with the same dates" {
  play(() => {
    start_on_older_data()
    tab = signed_in("ann").open_tab("/")
    expect listed(tab, "visits").is_empty()
      and listed(tab, "stays") == [
        "Juba", "25 Mar 2027 onward", "Ahead",
        "Geneva", "22–24 Mar 2027", "Ahead",
        "Juba", "14 Feb – 21 Mar 2027", "Now",
        "Kabul", "1 Jan – 13 Feb 2027",
      ]

    expect headline(tab).contains("15 Mar 2027") and tab.texts(css(".total .number")) == ["19/28"]
    for dates in ["15–21 Mar", "6–12 May", "24–30 Jun"] {
      expect tab.count(css(".bar[aria-label='Possible break, {dates} 2027']")) == 1
    }

    tab.click("History")
    expect tab.texts(css(".history strong"))[0] == "Visit to Geneva"
    enter_stay(tab, "Kabul, Afghanistan", "2027-03-08")
    expect consequences(tab) == [
      "The stay in Juba ends on 7 Mar 2027, and not on 21 Mar 2027.",
      "The stay in Kabul ends on 21 Mar 2027, since another begins the next day.",
      "Next break: 15 Mar 2027 → 13 Mar 2027",
      "From 25 Mar 2027 the record goes back to Juba. Correct that stay if the move carries on.",
    ]
  })
}

test "a visit that an earlier release left waiting is decided by the new rules" {
  play(() => {
    start_on_older_data()
    office = signed_in("admin").open_tab("/approvals")
    office.click("Confirm bea: Visit to Geneva, 22–24 Mar 2027")

    too_long = "cy: Visit to Kabul, 1 Apr 2027 – 31 Mar 2028"
    expect office.texts(css(".objection")) == ["A visit can't be longer than 365 days."]
    expect office.is_disabled("Confirm {too_long}")
    office.click("Decline {too_long}")
    office.type("Reason", "Report it as a transfer")
    office.click(css("dialog button", text: "Decline"))
    expect office.is_visible("Nothing is waiting.")

    check_move_before_visit(signed_in("bea").open_tab("/"))
  })
}
