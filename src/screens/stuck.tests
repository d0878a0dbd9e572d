// A waiting request that can no longer be approved says so on its sender's page.
import calls { Seen }
import test_tabs { BrowserTab, css }
import server/scenarios { becomes_true }
import /share/location { Cycle }
import /share/samples { day, span, stay }
import ../decisions
import ../helpers/cast { midway, newcomer, second_thoughts }
import ../helpers/screen { headline, waiting }
import ../helpers/steps { approval, ask, change_cycle, confirmed_ledger, grant }
import ../helpers/users { signed_in }
import ../helpers/wishes { Wish }
import ../locations
import ../main { play }
import ../requests

with scenarios, test_tabs

const stuck = "This can't be approved as it stands."
const assumes_all = "This assumes that your waiting requests are approved."

const leaves_out =
  "This leaves out waiting requests that can't be approved, and assumes that the rest are."

fn objections(tab: BrowserTab) -> List<Text> { tab.texts(css(".waiting li .objection")) }
fn if_approved(tab: BrowserTab) -> List<Text> { tab.texts(css(".if-approved")) }

test "a longer cycle puts a warning under a waiting break, and removing it takes that away" {
  play(() => {
    (cast, admin) = (midway(), signed_in("admin"))
    _ = ask(cast.ann, :add_break(span("03-15", "03-21")))
    tab = cast.ann.open_tab("/")
    at_first = tab.screen()
    expect if_approved(tab) == ["Next break if approved: 15–21 Mar 2027"]

    change_cycle(cast.juba, "03-01", 56)
    expect becomes_true(5s, () => headline(tab).contains("19 Mar 2027"))
    expect objections(tab) == ["{stuck} Only 92% of a break is earned by that day."]
    expect if_approved(tab).is_empty()

    seen = Seen.of(admin.send(Server.locations.one(cast.juba)).settings)
    admin.send(Server.locations.remove_cycle(cast.juba, seen, day("03-01")))
    expect becomes_true(5s, () => tab.screen() == at_first)
  })
}

test "a break that relied on a declined stay has a warning, and the forms leave it out" {
  play(() => {
    cast = newcomer()
    grant(cast.ann, :add_stay(stay(cast.juba, "02-14")))
    transfer = ask(cast.ann, :add_stay(stay(cast.kabul, "03-01")))
    _ = ask(cast.ann, :add_break(span("03-19", "03-25")))
    tab = cast.ann.open_tab("/")
    expect objections(tab).is_empty()
    expect if_approved(tab) == ["Next break if approved: 19–25 Mar 2027"]
    tab.click("Request a break")
    expect tab.is_visible(assumes_all) and not tab.is_visible(leaves_out)
    tab.click("Cancel")

    signed_in("admin").send(Server.decisions.decline(cast.ann_id, transfer, "Not yet"))
    expect becomes_true(5s, () => tab.is_visible("Declined"))
    expect objections(tab) == ["{stuck} Only 78% of a break is earned by that day."]
    expect if_approved(tab).is_empty()
    tab.click("Request a break")
    expect tab.value("First day") == "2027-03-28"
    expect tab.is_visible(leaves_out) and not tab.is_visible(assumes_all)
    tab.click("Cancel")

    planner = cast.ann.open_tab("/plan")
    planner.type("Moving to", "Kabul, Afghanistan")
    planner.click("Report this transfer")
    expect planner.is_visible(leaves_out)

    tab.click("Withdraw Rest break, 19–25 Mar 2027 (7 days)")
    tab.click(css("dialog button", text: "Withdraw"))
    expect waiting(tab).is_empty()
  })
}

test "a request about an entry that an officer has since removed can only be declined" {
  play(() => {
    cast = second_thoughts()
    office = signed_in("admin").open_tab("/roster/{cast.ann_id}")
    for (entry, item) in [
      ("the visit of 5–9 Apr 2027", "Remove it"),
      ("the leave of 19–23 Apr 2027", "Remove it"),
      ("the break of 15–21 Mar 2027", "Cancel it"),
      ("the stay of 14 Feb 2027 onward", "Remove it"),
    ] {
      office.click("Change {entry}")
      office.click(item)
      office.type("Reason, which they'll see", "Entered by mistake")
      office.click("Change the record")
    }

    reasons: List<Text> = [
      "That visit has since been changed or removed.",
      "That leave has since been changed or removed.",
      "That break has since been canceled.",
      "That stay has since been changed or removed.",
    ]

    tab = cast.ann.open_tab("/")
    expect objections(tab) == reasons.map(why => "{stuck} {why}")
    expect tab.texts(css("[aria-label='From the benefits officer'] .badge"))
      == List.filled(4, Text("By an officer"))

    office.visit("/approvals")
    expect office.texts(css(".objection")) == reasons
    expect office.texts(css(".verdict button:disabled"))
      == ["Confirm", "Confirm", "Approve", "Confirm"]
    for _ in reasons {
      office.click(css(".request:first-child button", text: "Decline"))
      office.type("Reason", "It's gone")
      office.click(css("dialog button", text: "Decline"))
    }

    expect office.is_visible("Nothing is waiting.")
  })
}

// Once they've all been sent, some are withdrawn, which may leave later ones with nothing to stand
// on.
data Sent { wish: Wish, is_withdrawn: Bool = false }

type Sendings = List<Sent> where it.size <= 12

// Reads Ann's page, and then has an officer try to approve each request in turn. The page has to
// have foretold each refusal, and no other. Returns how many there were.
fn compare_with_approving(sendings: [Sent], cycle: Cycle) -> Int {
  (cast, admin) = (midway(), signed_in("admin"))
  var hoped_for = confirmed_ledger(cast.ann)
  var kept = List<Text>(), withdrawn = List<Text>()
  for sent in sendings {
    change = sent.wish.change(hoped_for.record, cast.juba, cast.kabul) else continue
    hoped_for = change.applied_to(hoped_for) catch _ { continue }
    id = ask(cast.ann, change)
    if sent.is_withdrawn { withdrawn.push(id) } else { kept.push(id) }
  }

  for id in withdrawn { cast.ann.send(Server.requests.withdraw(id)) }
  change_cycle(cast.juba, "03-01", cycle)
  tab = cast.ann.open_tab("/")
  warned =
    List.filled_by(kept.size, i => tab.texts(css(".waiting li:nth-child({i + 1}) .objection")))
  has_date = not if_approved(tab).is_empty()
  tab.close()

  var refusals = 0
  for i, id in kept {
    admin.send(approval(id)) catch refusal {
      expect warned[i] == ["{stuck} {refusal.message}"]
      refusals += 1
      continue
    }

    expect warned[i].is_empty()
  }

  expect has_date == (kept.size > 0 and refusals == 0)
  refusals
}

test "a request has a warning just when approving them all in turn would refuse it" (
  sendings: Sendings,
  cycle: Cycle,
) {
  set_time_limit(3m)
  play(() => {
    _ = compare_with_approving([Sent { wish: :rest(11) }] + sendings, cycle)
  })
}

test "a stay, a visit, leave or a break can be stuck, and then doesn't count toward the next" {
  (lost, wishes, refusals) = each<(Wish, List<Wish>, Int)>(
    (:remove_stay, [:transfer(6, true), :end_stay(3)], 1),
    (:transfer(9, true), [:remove_stay, :leave(12)], 1),
    (:visit(9), [:move_visit(10), :remove_visit, :visit(10)], 2),
    (:leave(9), [:move_leave(10), :remove_leave, :leave(10)], 2),
    (:rest(11), [:cancel_break, :rest(11)], 1),
    (:cancel_break, [:leave(5), :rest(7), :rest(14)], 2),
  )

  sendings = [Sent { wish: lost, is_withdrawn: true }] + wishes.map(wish => Sent { wish })
  play(() => { expect compare_with_approving(sendings, 42) == refusals })
}
