import test_tabs { css }
import server/scenarios { anonymous }
import ./helpers/steps { add_location }
import ./helpers/users { invited_staff, signed_in }
import ./main { play }

with scenarios

test "an officer adds locations, which staff can read but not add to" with test_tabs {
  play(() => {
    tab = signed_in("admin").open_tab("/locations")
    expect tab.is_visible("No locations have been entered yet.")
    for (name, country, cycle) in [("Juba", "South Sudan", "42"), ("Geneva", "Switzerland", "")] {
      tab.click("Add a location")
      tab.type("Name", name)
      tab.type("Country", country)
      tab.type("Days that earn a break", cycle)
      tab.click("Add location")
    }

    ann = invited_staff("ann")
    hers = ann.open_tab("/locations")
    expect hers.texts(css(".place")) == ["Geneva", "Juba"]
    expect hers.texts(css(".cycle")) == ["No rest breaks", "Every 42 days"]
    expect not hers.is_visible("Add a location")
    expect add_location(ann, "Home", "Anywhere", 1) fails e and e.kind is :forbidden
    expect anonymous().send(Server.locations.all()) fails e and e.kind is :signed_out
  })
}

test "a location is refused if it's already listed, or its cycle makes no sense" with test_tabs {
  play(() => {
    admin = signed_in("admin")
    _ = add_location(admin, "Juba", "South Sudan", 42)
    tab = admin.open_tab("/locations")
    tab.click("Add a location")
    tab.type("Name", "JUBA ")
    tab.type("Country", "south sudan")
    tab.type("Days that earn a break", each("0", "366"))
    tab.click("Add location")
    expect tab.is_visible("Enter a cycle of 1 to 365 days.")
    tab.type("Days that earn a break", "28")
    tab.click("Add location")
    expect tab.is_visible("Juba, South Sudan is already listed.")
  })
}
