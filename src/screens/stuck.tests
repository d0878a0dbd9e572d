// A waiting request that can no longer be approved says so on its sender's page.
import calls { Seen }
import test_tabs { BrowserTab, css }
import server/scenarios { becomes_true }
import /share/samples { day, span, stay }
import ../account { signed_in }
import ../decisions { grant }
import ../locations
import ../main { play }
import ../requests { ask }
import ./asking { waiting }
import ./cast { change_cycle, midway, newcomer }
import ./outlook { headline }

with scenarios, test_tabs

const stuck = "This can't be approved as it stands."
const assumes_all = "This assumes that your waiting requests are approved."

const leaves_out =
  "This leaves out waiting requests that can't be approved, and assumes that the rest are."

fn objections(tab: BrowserTab) -> List<Text> { tab.texts(css(".waiting li .objection")) }
fn if_approved(tab: BrowserTab) -> List<Text> { tab.texts(css(".if-approved")) }

test "a longer cycle puts a warning under a waiting break, and removing it takes that away" {
  play(() => {
    (cast, admin) = (midway(), signed_in("admin"))
    _ = ask(cast.ann, :add_break(span("03-15", "03-21")))
    tab = cast.ann.open_tab("/")
    at_first = tab.screen()
    expect if_approved(tab) == ["Next break if approved: 15–21 Mar 2027"]

    change_cycle(cast.juba, "03-01", 56)
    expect becomes_true(5s, () => headline(tab).contains("19 Mar 2027"))
    expect objections(tab) == ["{stuck} Only 92% of a break is earned by that day."]
    expect if_approved(tab).is_empty()

    seen = Seen.of(admin.send(Server.locations.one(cast.juba)).settings)
    admin.send(Server.locations.remove_cycle(cast.juba, seen, day("03-01")))
    expect becomes_true(5s, () => tab.screen() == at_first)
  })
}

test "a break that relied on a declined stay has a warning, and the forms leave it out" {
  play(() => {
    cast = newcomer()
    grant(cast.ann, :add_stay(stay(cast.juba, "02-14")))
    transfer = ask(cast.ann, :add_stay(stay(cast.kabul, "03-01")))
    _ = ask(cast.ann, :add_break(span("03-19", "03-25")))
    tab = cast.ann.open_tab("/")
    expect objections(tab).is_empty()
    expect if_approved(tab) == ["Next break if approved: 19–25 Mar 2027"]
    tab.click("Request a break")
    expect tab.is_visible(assumes_all) and not tab.is_visible(leaves_out)
    tab.click("Cancel")

    signed_in("admin").send(Server.decisions.decline(cast.ann_id, transfer, "Not yet"))
    expect becomes_true(5s, () => tab.is_visible("Declined"))
    expect objections(tab) == ["{stuck} Only 78% of a break is earned by that day."]
    expect if_approved(tab).is_empty()
    tab.click("Request a break")
    expect tab.value("First day") == "2027-03-28"
    expect tab.is_visible(leaves_out) and not tab.is_visible(assumes_all)
    tab.click("Cancel")

    planner = cast.ann.open_tab("/plan")
    planner.type("Moving to", "Kabul, Afghanistan")
    planner.click("Report this transfer")
    expect planner.is_visible(leaves_out)

    tab.click("Withdraw Rest break, 19–25 Mar 2027 (7 days)")
    tab.click(css("dialog button", text: "Withdraw"))
    expect waiting(tab).is_empty()
  })
}
