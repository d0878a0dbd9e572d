// The warning of a change that moves what's in hand by several breaks, as a mistyped year does.
import test_tabs { BrowserTab, css }
import server/scenarios
import ../account { signed_in }
import ../main { play }
import ../records
import ./asking { enter_stay }
import ./cast { newcomer }

with scenarios, test_tabs

pub fn warnings(tab: BrowserTab) -> List<Text> { tab.texts(css(".consequences .warning")) }

test "a stay that adds three whole breaks is warned of, and one that's a day shorter isn't" {
  play(() => {
    (first, expected) = each<(Text, List<Text>)>(
      ("2026-12-07", ["This adds 3 whole breaks to what's in hand today. Check the dates."]),
      ("2026-12-08", []),
    )

    tab = newcomer().ann.open_tab("/")
    enter_stay(tab, "Kabul, Afghanistan", first)
    expect warnings(tab) == expected
    tab.click("Send")
    office = signed_in("admin").open_tab("/approvals")
    expect office.count(css(".request")) == 1 and warnings(office) == expected
  })
}

test "a stay from 2000 is warned of but can be confirmed, and so can its correction" {
  play(() => {
    cast = newcomer()
    adds = "This adds 236 whole breaks to what's in hand today. Check the dates."
    tab = cast.ann.open_tab("/")
    enter_stay(tab, "Juba, South Sudan", "2000-01-01")
    expect warnings(tab) == [adds]
    tab.click("Send")

    office = signed_in("admin").open_tab("/approvals")
    expect warnings(office) == [adds]
    office.click("Confirm ann: Stay in Juba, 1 Jan 2000 onward")
    office.visit("/roster/{cast.ann_id}")
    office.click("Change the stay of 1 Jan 2000 onward")
    office.click("Correct or end it")
    office.type("First day", "2027-01-01")
    expect warnings(office) == [
      "This takes 234 whole breaks from what's in hand today. Check the dates.",
      "1 Jan 2000 – 31 Dec 2026 would be in no stay, and earn nothing.",
    ]

    office.type("Reason, which they'll see", "Wrong year")
    office.click("Change the record")
    expect cast.ann.send(Server.records.mine()).record.stays.map(it => it.dates())
      == ["1 Jan 2027 onward"]
  })
}
