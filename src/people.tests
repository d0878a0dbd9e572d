import test_tabs { css }
import server/scenarios { anonymous, checkpoint, start }
import ./helpers/screen { open_menu }
import ./helpers/users { accept, id_of, invited, mailed_code, send_invitation, signed_in }
import ./main { play }
import ./people

test "an admin invites someone as an officer, demotes them, and disables them"
    with scenarios, test_tabs {
  play(() => {
    (office, since) = (signed_in("admin").open_tab("/"), checkpoint())
    office.click("People")
    office.click("Invite someone")
    office.type("Their name", "ann")
    office.type("Their email", "ann@example.com")
    office.type("Their role", "Benefits officer")
    office.click("Invite")
    accept(mailed_code("ann", since))

    ann = signed_in("ann")
    expect ann.send(Server.people.list()).size == 2
    office.click("Change ann@example.com")
    office.click("Make staff")
    expect ann.send(Server.people.list()) fails e and e.kind is :forbidden
    office.click("Change ann@example.com")
    office.click("Disable")
    expect ann.send(Server.people.list()) fails e and e.kind is :signed_out
  })
}

test "an officer withdraws an invitation to join as staff, which ends its link"
    with scenarios, test_tabs {
  play(() => {
    (olga, _) = invited("olga", :officer)
    code = send_invitation(olga, "Hal", :staff)
    office = olga.open_tab("/people")
    expect open_menu(office, "Change hal@example.com") == ["Disable", "Withdraw the invitation"]
    office.click("Withdraw the invitation")
    expect office.texts(css("td", showing: "@")) == ["admin@example.com", "olga@example.com"]

    his = anonymous().open_tab("/reset#{code}")
    his.type("Password", "a-password")
    his.click("Set password")
    expect his.is_visible("This link has been used or has expired.")
  })
}

test "an officer can't give a role, or change their equals or an admin" with scenarios {
  play(() => {
    ((ann, _), _) = (invited("ann", :officer), invited("bo", :officer))
    inviting = Server.people.invite("cy", "cy@example.com", :officer)
    expect ann.send(inviting) fails e and e.kind is :forbidden
    for person in ann.send(Server.people.list()) {
      expect ann.send(Server.people.set_disabled(person.id, true)) fails e and e.kind is :forbidden
    }
  })
}

test "an admin can disable another, even the first, but not themselves" with scenarios {
  play(() => {
    ((ann, ann_id), first) = (invited("ann", :admin), signed_in("admin"))
    _ = ann.send(Server.people.set_disabled(id_of(ann, "admin"), true))
    expect first.send(Server.people.list()) fails e and e.kind is :signed_out
    expect ann.send(Server.people.set_disabled(ann_id, true)) fails e and e.kind is :forbidden
  })
}

test "an admin can't invite a second address of their own under an officer's name" with scenarios {
  play(() => {
    _ = invited("olga", :officer)
    inviting = Server.people.invite(each("olga", "Olga "), "admin2@example.com", :officer)
    expect signed_in("admin").send(inviting) fails e
      and e.kind is :invalid
      and e.message.starts_with("Someone already has that name.")
  })
}

test "each admin that the settings add has a name of their own" with scenarios {
  play(() => {
    for name in ["second", "third"] {
      start(["ADMIN_EMAIL={name}@example.com", "ADMIN_PASSWORD=a-password"])
    }

    expect signed_in("third").send(Server.people.list()).map(it => it.name)
      == ["Admin", "Admin 2", "Admin 3"]
  })
}
