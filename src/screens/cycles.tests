import calls { Edit, Seen }
import test_tabs { css }
import server/scenarios { becomes_true }
import /share/days { earliest_day }
import /share/location { Place }
import /share/samples { day }
import ../helpers/cast { midway, newcomer }
import ../helpers/screen { headline, table_rows }
import ../helpers/steps { change_cycle }
import ../helpers/users { invited, signed_in }
import ../locations
import ../main { play }

with scenarios, test_tabs

test "a new cycle moves people's dates from its day on, and can be corrected or removed" {
  play(() => {
    cast = midway()
    (hers, tab) = (cast.ann.open_tab("/"), signed_in("admin").open_tab("/locations/{cast.juba}"))
    tab.click("Change the cycle")
    tab.type("Days that earn a break", "28")
    tab.type("From", "2027-03-08")
    tab.click("Save")
    expect tab.texts(css(".period, .cycle"))
      == ["From 8 Mar 2027", "Every 28 days", "Until 7 Mar 2027", "Every 42 days"]
    expect becomes_true(5s, () => headline(hers).contains("13 Mar 2027"))
    expect cast.ann.open_tab("/locations").is_visible("Every 28 days from 8 Mar 2027")
    expect table_rows(cast.ann.open_tab("/plan"), 4)
      .has("Juba, South Sudan | Every 28 days | 13 Mar 2027 | No change")

    tab.click("Correct: Until 7 Mar 2027")
    expect tab.value("Days that earn a break") == "42"
    tab.type("Days that earn a break", "56")
    tab.click("Save")
    tab.click("Remove: From 8 Mar 2027")
    tab.click(css("dialog button", text: "Remove"))
    expect tab.texts(css(".period, .cycle")) == ["Always", "Every 56 days"]
    expect tab.is_visible("Changed the cycle from the start: Every 42 days → Every 56 days")

    // 9/28 came from Kabul, and the other 19/28 takes 38 days from 14 February.
    expect becomes_true(5s, () => headline(hers).contains("24 Mar 2027"))
  })
}

test "a location can be renamed, but not to another's name" {
  play(() => {
    tab = signed_in("admin").open_tab("/locations/{newcomer().juba}")
    tab.click("Rename")
    tab.type("Name", "Kabul")
    tab.type("Country", "Afghanistan")
    tab.click("Save")
    expect tab.has_text(css("dialog"), "Kabul, Afghanistan is already listed.")
    tab.type("Name", "Herat")
    tab.click("Save")
    expect tab.texts(css("h1")) == ["Herat"]
    expect tab.texts(css(".revisions span"))
      == ["Renamed it: Juba, South Sudan → Herat, Afghanistan"]
  })
}

test "a cycle isn't set by staff or from a stale screen, and the first is never removed" {
  play(() => {
    (cast, admin) = (newcomer(), signed_in("admin"))
    juba = admin.send(Server.locations.one(cast.juba))
    seen = Seen.of(juba.settings)
    setting = Server.locations.set_cycle(cast.juba, seen, day("03-01"), 7)
    removing = Server.locations.remove_cycle(cast.juba, seen, earliest_day)
    renaming =
      Server.locations.rename(cast.juba, Edit.of(juba.place, Place { name: "A", country: "B" }))

    expect cast.ann.open_tab("/locations/{cast.juba}").count(css("main button")) == 0
    expect cast.ann.send(setting) fails e and e.kind is :forbidden
    expect cast.ann.send(removing) fails e and e.kind is :forbidden
    expect cast.ann.send(renaming) fails e and e.kind is :forbidden

    expect admin.send(removing) fails e and e.kind is :invalid
    admin.send(setting)
    expect table_rows(admin.open_tab("/locations"), 4)[1] == "Juba | South Sudan | Every 7 days | "
    expect admin.send(setting) fails e and e.code == "changed_elsewhere"
  })
}

test "an officer who removes a change of cycle is named for it" {
  play(() => {
    (juba, admin, (olga, _)) = (newcomer().juba, signed_in("admin"), invited("olga", :officer))
    change_cycle(juba, "01-10", none)
    hers = olga.open_tab("/locations/{juba}")
    hers.click("Remove: From 10 Jan 2027")
    hers.click(css("dialog button", text: "Remove"))
    expect admin.open_tab("/locations/{juba}").texts(css(".revisions li > div > *")) == [
      "Removed the change of 10 Jan 2027: No rest breaks",
      "olga, 1 Mar 2027",
      "Changed the cycle from 10 Jan 2027: Every 42 days → No rest breaks",
      "Admin, 1 Mar 2027",
    ]
  })
}
