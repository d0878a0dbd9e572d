import test_tabs { css }
import server/scenarios { becomes_true, wait }
import /share/record { Span }
import /share/samples { day, span, stay }
import ../helpers/cast { midway, newcomer }
import ../helpers/screen { consequences }
import ../helpers/steps { add_location, approval, ask, grant, record_of }
import ../helpers/users { invited, signed_in }
import ../main { play }
import ../records

with scenarios, test_tabs

const anns_break = "ann: Rest break, 15–21 Mar 2027 (7 days)"

test "an officer confirms a stay, and can then approve the break that it earns" {
  play(() => {
    (cast, (olga, _)) = (newcomer(), invited("olga", :officer))
    _ = ask(cast.ann, :add_stay(stay(cast.juba, "02-01")), note: "Flight UN 412")
    _ = ask(cast.ann, :add_break(span("03-15", "03-21")))
    tab = olga.open_tab("/approvals")
    expect tab.texts(css("nav .count")) == ["2"] and tab.texts(css("q")) == ["Flight UN 412"]
    expect tab.is_disabled("Approve {anns_break}")
    expect tab.is_visible("Only 0% of a break is earned by that day.")
    expect tab.has_text(css(".applicant"), "decide on that first")

    tab.click("Confirm ann: Stay in Juba, 1 Feb 2027 onward")
    expect tab.is_visible("In Juba · 66% of a break in hand")
    expect consequences(tab) == ["It's exactly earned by its first day."]
    wait(1s)
    tab.click("Approve {anns_break}")
    expect tab.is_visible("Nothing is waiting.") and tab.count(css("nav .count")) == 0
    expect record_of(cast.ann).breaks == [span("03-15", "03-21")]
  })
}

test "declining takes a reason" {
  play(() => {
    ann = midway().ann
    _ = ask(ann, :add_break(span("03-15", "03-21")))
    tab = signed_in("admin").open_tab("/approvals")
    tab.click("Decline {anns_break}")
    tab.click(css("dialog button", text: "Decline"))
    expect tab.is_visible("Give a reason, in up to 500 characters.")
    tab.type("Reason", "No cover that week")
    tab.click(css("dialog button", text: "Decline"))
    expect tab.is_visible("Nothing is waiting.")
    expect ann.send(Server.records.mine()).history[0].reason == "No cover that week"
  })
}

test "an officer's own request has no buttons, and staff have no queue" {
  play(() => {
    (cast, (olga, _)) = (newcomer(), invited("olga", :officer))
    _ = ask(olga, :add_stay(stay(cast.juba, "02-01")))
    _ = ask(cast.ann, :add_stay(stay(cast.kabul, "02-01")))
    tab = olga.open_tab("/approvals")
    expect tab.texts(css(".applicant h2")) == ["olga", "ann"]
    expect tab.count(css("[aria-label=olga] .verdict button")) == 0
    expect tab.is_visible("Another officer has to decide on this one.")
    expect tab.texts(css("nav .count")) == ["1"]

    expect not cast.ann.open_tab("/").has_text(css("nav"), "Approvals")
    expect not cast.ann.open_tab("/approvals").has_text(css("body"), "olga")
  })
}

test "an officer is warned of a date that has passed, and of a break that would lose its cover" {
  play(() => {
    cast = newcomer()
    grant(cast.ann, :add_stay(stay(cast.juba, "01-01")))
    grant(cast.ann, :add_break(span("04-10", "04-16")))
    _ = ask(cast.ann, :add_break(span("02-15", "02-21")))
    tab = signed_in("admin").open_tab("/approvals")
    expect consequences(tab)[1].starts_with("That date has passed")

    wait(1s)
    tab.click("Approve ann: Rest break, 15–21 Feb 2027 (7 days)")
    _ = ask(cast.ann, :add_stay(stay(cast.geneva, "03-10")))
    warning = "The break of 10–16 Apr 2027 would no longer be fully earned."
    expect becomes_true(5s, () => consequences(tab).has(warning))
  })
}

test "the slower of two officers is told that the request has been decided" {
  play(() => {
    (ann, (olga, _)) = (midway().ann, invited("olga", :officer))
    approving = approval(ask(ann, :add_break(span("03-15", "03-21"))))
    tab = olga.open_tab("/approvals")
    tab.set_network(:late_request(2s))
    tab.click("Approve {anns_break}")
    signed_in("admin").send(approving)
    expect becomes_true(9s, () => tab.has_text(css("body"), "already been decided"))
    expect ann.send(Server.records.mine()).history[0].officer == "Admin"
  })
}

test "an officer is warned of days that would be left in no stay" {
  play(() => {
    cast = midway()
    _ = ask(cast.ann, :correct_stay(stay(cast.juba, "02-14"), stay(cast.juba, "02-21")))
    expect consequences(signed_in("admin").open_tab("/approvals")) == [
      "Next break: 15 Mar 2027 → 22 Mar 2027",
      "14–20 Feb 2027 would be in no stay, and earn nothing.",
    ]
  })
}

test "an officer is warned that a break has gone by while its cancellation waited" {
  play(() => {
    ann = midway().ann
    grant(ann, :add_break(span("03-15", "03-21")))
    _ = ask(ann, :cancel_break(span("03-15", "03-21")))
    wait(22 * 24h)
    expect consequences(signed_in("admin").open_tab("/approvals")) == [
      "Next break: 3 May 2027 → today",
      "That break was due to start 8 days ago. Canceling it gives back a whole break and counts its days as worked, so only do that if it wasn't taken.",
    ]
  })
}

test "each way to cancel a break has a warning, just when the break has been paid for" {
  play(() => {
    (cast, admin) = (newcomer(), signed_in("admin"))
    first = day("03-01") + each(-7, -6, -1, 0, 1)
    rest = Span { first, last: first + 6 }
    grant(cast.ann, :add_stay(stay(cast.juba, "01-01")))
    grant(cast.ann, :add_break(rest))
    warnings = if first <= day("03-01") { 1 } else { 0 }
    for tab in [cast.ann.open_tab("/"), admin.open_tab("/roster/{cast.ann_id}")] {
      tab.click("Change the break of {rest.dates()}")
      tab.click("Cancel it")
      expect tab.count(css(".consequences .warning")) == warnings
    }

    _ = ask(cast.ann, :cancel_break(rest))
    expect admin.open_tab("/approvals").count(css(".consequences .warning")) == warnings
  })
}

test "an officer can tell which Tripoli a stay is in" {
  play(() => {
    (ann, admin) = (newcomer().ann, signed_in("admin"))
    in_lebanon = stay(add_location(admin, "Tripoli", "Lebanon", 84), "02-20")
    in_libya = stay(add_location(admin, "Tripoli", "Libya", 28), "02-20")
    grant(ann, :add_stay(in_lebanon))
    _ = ask(ann, :correct_stay(in_lebanon, in_libya))
    expect admin.open_tab("/approvals").texts(css(".change strong, .change .dates")) == [
      "Correct the stay in Tripoli (Lebanon)",
      "20 Feb 2027 onward becomes Tripoli (Libya), 20 Feb 2027 onward",
    ]
  })
}
