// Disabling or demoting an admin withdraws the unused invitations to a role that they sponsored.
import test_tabs { css }
import server/scenarios { anonymous, checkpoint, kill, start, wait }
import ./account
import ./helpers/users { Ousting, accept, invited, invited_by, oust, send_invitation, signed_in }
import ./main { play }
import ./people
import ./reset
import ./roles { Role }

with scenarios

fn role_of(name: Str) -> Role? {
  signed_in("admin").send(Server.people.list()).first_where(it => it.name == name)?.role
}

fn expect_no_way_in(name: Str, code: Str) {
  expect accept(code) fails _
  since = checkpoint()
  anonymous().send(Server.reset.send_link("{name}@example.com"))
  wait(1m)
  expect since.outgoing_calls("MAIL {name}@example.com").is_empty() and role_of(name) is none
}

test "an admin who is disabled or demoted has no way back through an invitation" {
  play(() => {
    (admin, (dan, dan_id)) = (signed_in("admin"), invited("dan", :admin))
    (eves, fays) = (send_invitation(dan, "eve", :admin), send_invitation(dan, "fay", :officer))
    _ = invited_by(dan, "gus", :officer)
    (hals, ivys) = (send_invitation(dan, "hal", :staff), send_invitation(admin, "ivy", :officer))

    expect oust(admin, dan_id, each(Ousting.all)) == ["eve", "fay"]
    if each(false, true) {
      _ = admin.send(Server.people.set_disabled(dan_id, false))
      _ = admin.send(Server.people.set_role(dan_id, :admin))
      kill()
      start([])
    }

    expect_no_way_in("eve", eves)
    expect_no_way_in("fay", fays)
    for code in [hals, ivys, send_invitation(admin, "fay", :officer)] { accept(code) }
    expect ["gus", "ivy", "fay"].all(name => role_of(name) == :officer) and role_of("hal") == :staff
  })
}

test "an invitation that they sponsored through someone else goes too, and can be sent again" {
  play(() => {
    (admin, (dan, dan_id)) = (signed_in("admin"), invited("dan", :admin))
    (eve, _) = invited_by(dan, "eve", :admin)
    code = send_invitation(eve, "fay", :officer)
    expect oust(admin, dan_id, :disabled) == ["fay"]
    expect role_of("eve") == :admin
    expect_no_way_in("fay", code)
    expect invited_by(eve, "fay", :officer).0.send(Server.account.me()).is_officer
  })
}

test "whoever did it is told whose invitations went, even if the reply is lost" with test_tabs {
  play(() => {
    (dan, _) = invited("dan", :admin)
    for (name, role) in [("Eve", Role.admin), ("Fay", :officer), ("Hal", :staff)] {
      _ = send_invitation(dan, name, role)
    }

    tab = signed_in("admin").open_tab("/people")
    tab.click("Change hal@example.com")
    tab.click("Disable")
    expect not tab.has_text(css("body"), "withdrawn")

    tab.click("Change dan@example.com")
    tab.set_network(each(:ok, :lost_reply(1)))
    tab.click(each("Disable", "Make benefits officer", "Make staff"))
    wait(1m)
    expect tab.is_visible("2 unused invitations were withdrawn: Eve, Fay.")
    expect tab.texts(css("td", showing: "@"))
      == ["admin@example.com", "dan@example.com", "hal@example.com"]
  })
}

test "they're told even if the admin's row then leaves the search" with test_tabs {
  play(() => {
    _ = send_invitation(invited("dan", :admin).0, "Eve", :admin)
    tab = signed_in("admin").open_tab("/people")
    tab.type(css("input[type=search]"), "Active")
    wait(1s)
    tab.click("Change dan@example.com")
    tab.set_network(each(:ok, :lost_reply(1)))
    tab.click("Disable")
    wait(1m)
    expect tab.texts(css("td", showing: "@")) == ["admin@example.com"]
    expect tab.is_visible("1 unused invitation was withdrawn: Eve.")
  })
}
