import test_tabs { css }
import server/scenarios
import /share/samples { day, span, stay }
import ../helpers/cast { midway, posted }
import ../helpers/screen { headline, table_rows }
import ../helpers/steps { add_posts, ask, grant }
import ../helpers/users { invited, invited_staff, signed_in }
import ../main { play }
import ../people
import ../records
import ../roster

with scenarios, test_tabs

test "the roster has everyone who hasn't left, with the soonest break first" {
  play(() => {
    (cast, admin) = (midway(), signed_in("admin"))
    _ = posted("bo", cast.juba, "01-01")
    grant(posted("cy", cast.kabul, "01-01"), :add_break(span("02-26", "03-04")))
    grant(posted("di", cast.kabul, "02-15"), :add_break(span("03-20", "03-26")))
    _ = posted("ed", cast.juba, "02-02")
    _ = admin.send(Server.people.set_disabled(invited("left").1, true))

    tab = admin.open_tab("/roster")
    expect tab.texts(css(".person > span:last-child")) == ["bo", "cy", "ann", "ed", "di", "Admin"]
    expect table_rows(tab, 5).map(row => Text(row.cut('|').1?.trim() else "")) == [
      "Juba | Earned, not booked | Since 12 Feb 2027 | 140%",
      "Kabul | On a break | 26 Feb – 4 Mar 2027 | 100%",
      "Juba | Earning | 15 Mar 2027 | 67%",
      "Juba | Earning | 16 Mar 2027 | 64%",
      "Kabul | Booked | 20–26 Mar 2027 | 50%",
      "| No break in sight |  | 0%",
    ]

    expect tab.texts(css(".stats dd")) == ["1", "1", "1", "1"]
  })
}

test "the roster and Approvals mark who is visiting or on leave, and still give the next break" {
  play(() => {
    (cast, admin) = (midway(), signed_in("admin"))
    grant(cast.ann, :add_visit(stay(cast.kabul, "03-01", "03-07")))
    (bo, cy) = (posted("bo", cast.juba, "02-01"), posted("cy", cast.geneva, "01-01"))
    grant(bo, :add_leave(span("02-25", "03-01")))
    grant(cy, :add_visit(stay(cast.kabul, "02-22", "04-30")))
    grant(cy, :add_leave(span("03-01", "03-02")))

    tab = admin.open_tab("/roster")
    expect table_rows(tab, 5)[..3].map(row => Text(row.cut('|').1?.trim() else "")) == [
      "Kabul Visiting | Earning | 11 Mar 2027 | 67%",
      "Juba On leave | Earning | 20 Mar 2027 | 57%",
      "Kabul Visiting On leave | Earning | 24 Mar 2027 | 25%",
    ]

    for person in [copy cast.ann, bo] { _ = ask(person, :add_leave(span("06-01", "06-02"))) }
    tab.visit("/approvals")
    expect tab.texts(css(".applicant hgroup p"))
      == ["Visiting Kabul · 67% of a break in hand", "On leave · 57% of a break in hand"]
  })
}

test "the roster follows someone through leave, a transfer and a visit" {
  play(() => {
    (cast, admin) = (midway(), signed_in("admin"))
    grant(cast.ann, :add_leave(span("02-20", "02-24")))
    grant(cast.ann, :add_visit(stay(cast.geneva, "03-22", "03-24")))
    grant(cast.ann, :add_stay(stay(cast.kabul, "03-08")))
    shown = ["02-19", "02-22", "02-25", "03-21", "03-23", "03-25"].flat_map(date => {
      everyone = admin.send(Server.roster.all(day(date)))
      everyone
        .filter(it => it.name == "ann")
        .map(it => "{it.place} {it.is_visiting} {it.is_on_leave}")
    })

    expect shown == [
      "Juba false false", "Juba false true", "Juba false false",
      "Kabul false false", "Geneva true false", "Kabul false false",
    ]
  })
}

test "an officer opens someone's file, and a colleague can't" {
  play(() => {
    cast = midway()
    _ = ask(cast.ann, :add_break(span("03-15", "03-21")))
    tab = signed_in("admin").open_tab("/roster")
    tab.click(css(".person", showing: "ann"))
    expect tab.texts(css("h1")) == ["ann"] and headline(tab).contains("Monday 15 Mar 2027")
    expect tab.is_visible("1 request is waiting")

    bo = invited_staff("bo")
    expect bo.send(Server.records.of(cast.ann_id)) fails e and e.kind is :forbidden
    for address in ["/roster", "/roster/{cast.ann_id}"] {
      expect not bo.open_tab(address).has_text(css("body"), "Juba")
    }
  })
}

test "an officer ends someone's stay, and they're told why" {
  play(() => {
    cast = midway()
    tab = signed_in("admin").open_tab("/roster/{cast.ann_id}")
    tab.click("Change the stay of 14 Feb 2027 onward")
    tab.click("Correct or end it")
    tab.type("Last day", "2027-02-27")
    tab.type("Reason, which they'll see", " ")
    tab.click("Change the record")
    expect tab.count(css(".field-error")) == 1
    tab.type("Reason, which they'll see", "Contract ended")
    tab.click("Change the record")
    expect headline(tab).contains("No stay is confirmed after 27 Feb 2027.")
    expect cast.ann.open_tab("/").texts(css(".recent .signed"))
      == ["Admin, 1 Mar 2027: Contract ended"]
  })
}

test "an officer's own file has nothing to change it with" {
  play(() => {
    (cast, (olga, olga_id)) = (midway(), invited("olga", :officer))
    grant(olga, :add_stay(stay(cast.juba, "01-01")))
    tab = olga.open_tab("/roster/{olga_id}")
    expect tab.count(css(".stays li")) == 1 and tab.count(css(".stays button")) == 0
  })
}

test "someone with a whole break in hand is owed one, even if leave puts off its date" {
  play(() => {
    kabul = add_posts().1
    for (name, since) in [("ann", "01-01"), ("bo", "02-01"), ("cy", "02-02")] {
      grant(posted(name, kabul, since), :add_leave(span("03-05", "03-05")))
    }

    tab = signed_in("admin").open_tab("/roster")
    expect table_rows(tab, 5)[..3].map(row => Text(row.cut('|').1?.trim() else "")) == [
      "Kabul | Earned, not booked | 6 Mar 2027 | 210%",
      "Kabul | Earned, not booked | 6 Mar 2027 | 100%",
      "Kabul | Earning | 6 Mar 2027 | 96%",
    ]

    expect tab.texts(css(".stats dd")) == ["0", "2", "0", "1"]
    tab.click(css("button:not(th *)", text: "Status"))
    tab.click(css("[role^=menuitem], [role=option], label", showing: "Earned, not booked"))
    expect tab.texts(css(".person > span:last-child")) == ["ann", "bo"]

    grant(signed_in("ann"), :add_break(span("03-06", "03-12")))
    tab.reload()
    expect table_rows(tab, 5)[0].ends_with("Booked | 6–12 Mar 2027 | 210%")
    expect tab.texts(css(".stats dd")) == ["0", "1", "1", "1"]
  })
}
