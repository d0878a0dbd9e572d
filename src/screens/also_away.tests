// Who else is away on a new break's days.
import test_tabs { BrowserTab, css }
import server/scenarios { TestClient, becomes_true, wait }
import /share/samples { span, stay }
import ../away
import ../helpers/cast { midway, posted }
import ../helpers/screen { consequences, enter_days, enter_leave, waiting }
import ../helpers/steps { approval, ask, grant, record_of }
import ../helpers/users { id_of, signed_in }
import ../main { play }
import ../people
import ../records

with scenarios, test_tabs

const nobody = "Nobody else is away from Juba on those days."
const from_juba = "Also away from Juba"
const approve_ann = "Approve ann: Rest break, 15–21 Mar 2027 (7 days)"

data Office {
  ann: TestClient,
  bo: TestClient,
  cy: TestClient,
  di: TestClient,
  juba: Text,
  kabul: Text,
}

// Bo, Cy and Di have been in Juba since 1 January, and Ann since 14 February.
fn juba_office() -> Office {
  cast = midway()
  (bo, cy, di) = (posted("Bo", cast.juba), posted("Cy", cast.juba), posted("Di", cast.juba))
  Office { ann: cast.ann, bo, cy, di, juba: cast.juba, kabul: cast.kabul }
}

// Ann asks for 15–21 March, and an officer opens Approvals.
fn review_anns_break(office: Office) -> BrowserTab {
  _ = ask(office.ann, :add_break(span("03-15", "03-21")))
  signed_in("admin").open_tab("/approvals")
}

// What this person's requests say of who is away.
fn away_for(tab: BrowserTab, name: Str) -> List<Text> {
  tab.texts(css("[aria-label={name}] .also-away :is(p, h3, li)"))
}

test "nobody is away if their entries only come next to the break, or are still waiting" {
  play(() => {
    office = juba_office()
    grant(office.bo, :add_break(span("03-08", "03-14")))
    grant(office.cy, :add_leave(span("03-22", "03-25")))
    _ = ask(office.di, :add_leave(span("03-15", "03-21")))
    grant(office.ann, :add_visit(stay(office.kabul, "03-20", "03-21")))
    tab = review_anns_break(office)
    expect away_for(tab, "ann") == [nobody]
    expect tab.count(css("[aria-label=Di] .request")) == 1 and away_for(tab, "Di").is_empty()
  })
}

test "a break, a visit and leave are listed in order, until the account is disabled" {
  play(() => {
    office = juba_office()
    grant(office.bo, :add_break(span("03-09", "03-15")))
    grant(office.cy, :add_leave(span("03-21", "03-25")))
    grant(office.di, :add_visit(stay(office.kabul, "03-09", "03-30")))
    tab = review_anns_break(office)
    (di, cy) = ("Di: visit to Kabul, 9–30 Mar 2027", "Cy: leave, 21–25 Mar 2027")
    expect away_for(tab, "ann") == [from_juba, "Bo: break, 9–15 Mar 2027", di, cy]

    if each(false, true) {
      admin = signed_in("admin")
      _ = admin.send(Server.people.set_disabled(id_of(admin, "Bo"), true))
      expect becomes_true(3s, () => away_for(tab, "ann") == [from_juba, di, cy])
      wait(1s)
    }

    tab.click(approve_ann)
    expect record_of(office.ann).breaks.has(span("03-15", "03-21"))
  })
}

test "approving one break lists it under the next, which one click still approves" {
  play(() => {
    office = juba_office()
    _ = ask(office.bo, :add_break(span("03-18", "03-24")))
    tab = review_anns_break(office)
    expect away_for(tab, "ann") == [nobody] and away_for(tab, "Bo") == [nobody]

    tab.click("Approve Bo: Rest break, 18–24 Mar 2027 (7 days)")
    expect away_for(tab, "ann") == [from_juba, "Bo: break, 18–24 Mar 2027"]
    tab.click(approve_ann)
    expect tab.is_visible("Nothing is waiting.")
    expect record_of(office.ann).breaks.has(span("03-15", "03-21"))
  })
}

test "leave only counts if a shared day of it comes before a transfer" {
  play(() => {
    office = juba_office()
    grant(office.bo, :add_stay(stay(office.kabul, "03-18")))
    grant(office.cy, :add_stay(stay(office.kabul, "03-18")))
    grant(office.bo, :add_leave(span("03-18", "03-20")))
    grant(office.cy, :add_leave(span("03-17", "03-20")))
    expect away_for(review_anns_break(office), "ann") == [from_juba, "Cy: leave, 17–20 Mar 2027"]
  })
}

test "a break during a visit counts at the place visited, and a confirmed visit moves the list" {
  play(() => {
    office = juba_office()
    grant(office.di, :add_visit(stay(office.kabul, "03-09", "03-30")))
    grant(office.di, :add_break(span("03-16", "03-22")))
    grant(office.cy, :add_leave(span("03-15", "03-16")))
    _ = ask(office.ann, :add_visit(stay(office.kabul, "03-10", "03-31")))
    tab = review_anns_break(office)
    expect away_for(tab, "ann")
      == [from_juba, "Di: visit to Kabul, 9–30 Mar 2027", "Cy: leave, 15–16 Mar 2027"]

    tab.click("Confirm ann: Visit to Kabul, 10–31 Mar 2027")
    expect away_for(tab, "ann") == ["Also away from Kabul", "Di: break, 16–22 Mar 2027"]
  })
}

test "an approval goes through although the list changed after it was read" {
  play(() => {
    office = juba_office()
    tab = review_anns_break(office)
    tab.set_network(:late_request(1s))
    tab.click(approve_ann)
    grant(office.bo, :add_break(span("03-15", "03-21")))
    expect office.ann.send(Server.records.mine()).waiting.size == 1
    expect becomes_true(5s, () => tab.is_visible("Nothing is waiting."))
    expect record_of(office.ann).breaks.has(span("03-15", "03-21"))
  })
}

test "Approvals has no list for a cancellation, a break from no place, or one that's refused" {
  play(() => {
    office = juba_office()
    grant(office.bo, :add_break(span("03-15", "03-21")))
    _ = ask(office.bo, :cancel_break(span("03-15", "03-21")))
    grant(office.cy, :correct_stay(stay(office.juba, "01-01"), stay(office.juba, "01-01", "03-14")))
    _ = ask(office.cy, :add_break(span("03-15", "03-21")))
    tab = review_anns_break(office)
    expect away_for(tab, "ann") == [from_juba, "Bo: break, 15–21 Mar 2027"]

    grant(office.ann, :remove_stay(stay(office.kabul, "01-01", "02-13")))
    expect becomes_true(3s, () => tab.is_disabled(approve_ann))
    expect tab.count(css(".request")) == 3 and tab.count(css(".also-away")) == 0
  })
}

// ## The form

fn away_on_form(tab: BrowserTab) -> List<Text> {
  tab.texts(css("dialog .also-away :is(p, h3, li)"))
}

fn open_break_form(person: TestClient, first: Str) -> BrowserTab {
  tab = person.open_tab("/")
  tab.click("Request a break")
  tab.type("First day", first)
  tab
}

test "an officer's own form follows the dates, and has no list for a break that's refused" {
  play(() => {
    office = juba_office()
    olga = posted("Olga", office.juba, role: :officer)
    grant(office.bo, :add_break(span("03-12", "03-18")))
    tab = open_break_form(olga, "2027-03-05")
    expect tab.value("Last day") == "2027-03-11" and away_on_form(tab) == [nobody]
    tab.type("First day", "2027-03-06")
    expect away_on_form(tab) == [from_juba, "Bo: break, 12–18 Mar 2027"]
    tab.type("Last day", "2027-03-11")
    expect away_on_form(tab) == [nobody]

    enter_days(tab, "2027-02-01", "2027-02-07")
    expect tab.texts(css("dialog [aria-live=polite] > *"))
      == ["Only 73% of a break is earned by that day."]
    tab.type("First day", "2072-03-06")
    expect away_on_form(tab).is_empty()

    tab.type("First day", "2027-03-06")
    tab.click("Send")
    expect waiting(tab) == ["Rest break", "6–12 Mar 2027 (7 days)"]
  })
}

test "the form's place allows for waiting requests, and the list follows others' decisions" {
  play(() => {
    office = juba_office()
    olga = posted("Olga", office.juba, role: :officer)
    grant(olga, :add_visit(stay(office.juba, "03-20", "03-22")))
    _ = ask(olga, :add_stay(stay(office.kabul, "03-10")))
    grant(office.bo, :add_stay(stay(office.kabul, "03-01")))
    bos_leave = ask(office.bo, :add_leave(span("03-21", "04-02")))
    tab = open_break_form(olga, "2027-03-15")
    expect away_on_form(tab) == ["Nobody else is away from Kabul on those days."]

    signed_in("admin").send(approval(bos_leave))
    listed: List<Text> = ["Also away from Kabul", "Bo: leave, 21 Mar – 2 Apr 2027"]
    expect becomes_true(3s, () => away_on_form(tab) == listed)
  })
}

test "an officer's other forms have no list, even for canceling a break" {
  play(() => {
    office = juba_office()
    olga = posted("Olga", office.juba, role: :officer)
    grant(olga, :add_break(span("03-15", "03-21")))
    tab = olga.open_tab("/")
    if each(true, false) {
      tab.click("Change the break of 15–21 Mar 2027")
      tab.click("Cancel it")
    } else {
      enter_leave(tab, "2027-01-01", "2027-02-28")
    }

    expect not consequences(tab).is_empty() and away_on_form(tab).is_empty()
  })
}

test "staff are told nothing of who is away, not even that nobody is" {
  play(() => {
    office = juba_office()
    grant(office.bo, :add_break(span("03-12", "03-18")))
    tab = open_break_form(office.ann, each("2027-03-15", "2027-04-15"))
    wait(3s)
    expect consequences(tab).size == 1
    expect not tab.screen().contains("away") and not tab.screen().contains("Bo")
    expect office.ann.send(Server.away.for_own_break(span("03-15", "03-21"))) fails e
      and e.kind is :forbidden
    expect office.ann.send(Server.away.for_queue()) fails e and e.kind is :forbidden

    tab.click("Send")
    expect waiting(tab)[0] == "Rest break"
  })
}

test "a list that's slow to come holds up neither a request nor an approval" {
  play(() => {
    office = juba_office()
    olga = posted("Olga", office.juba, role: :officer)
    tab = olga.open_tab("/")
    tab.set_network(:late_reply(20s), only: "/_calls/away/")
    tab.click("Request a break")
    expect away_on_form(tab).is_empty()
    tab.click("Send")
    expect waiting(tab) == ["Rest break", "1–7 Mar 2027 (7 days)"]

    desk = signed_in("admin").open_tab("/")
    desk.set_network(:late_reply(20s), only: "/_calls/away/")
    desk.click(css("nav a[href='/approvals']"))
    expect away_for(desk, "Olga").is_empty()
    desk.click("Approve Olga: Rest break, 1–7 Mar 2027 (7 days)")
    expect record_of(olga).breaks == [span("03-01", "03-07")]
  })
}
