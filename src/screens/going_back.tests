// The warning that a transfer ends with someone back at their old posting.
import test_tabs
import server/scenarios
import /share/change { Change }
import /share/samples { stay }
import ../account { signed_in }
import ../decisions { grant }
import ../main { play }
import ../records
import ./asking { enter_stay }
import ./cast { Cast, newcomer }
import ./swings { warnings }

with scenarios, test_tabs

// Ann is in Juba, has this confirmed for later, and moves to Kabul on 8 March.
fn check_move_to_kabul(cast: Cast, later: Change, expected: [Text]) {
  grant(cast.ann, :add_stay(stay(cast.juba, "02-14")))
  grant(cast.ann, later)
  tab = cast.ann.open_tab("/")
  enter_stay(tab, "Kabul, Afghanistan", "2027-03-08")
  expect warnings(tab) == expected
  tab.click("Send")

  office = signed_in("admin").open_tab("/approvals")
  expect warnings(office) == expected
  office.click("Confirm ann: Stay in Kabul, 8 Mar 2027 onward")
  expect cast.ann.send(Server.records.mine()).record.stays[1] == stay(cast.kabul, "03-08", "03-21")
}

test "a transfer before a confirmed visit says when the old posting resumes" {
  play(() => {
    cast = newcomer()
    check_move_to_kabul(cast, :add_visit(stay(cast.geneva, "03-22", "03-24")), [
      "From 25 Mar 2027 the record goes back to Juba. Correct that stay if the move carries on.",
    ])
  })
}

test "a transfer before another transfer has no warning of going back" {
  play(() => {
    cast = newcomer()
    check_move_to_kabul(cast, :add_stay(stay(cast.geneva, "03-22")), [])
  })
}
