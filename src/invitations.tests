// Disabling or demoting an admin withdraws the unused invitations to a role that they sponsored.
import server/scenarios { TestClient, anonymous, checkpoint, kill, start, wait }
import ./account { signed_in }
import ./main { play }
import ./people { accept, invited, invited_by, send_invitation }
import ./reset
import ./roles { Role }

with scenarios

pub type Ousting = disabled | made_officer | made_staff

pub fn oust(admin: TestClient, id: Str, how: Ousting) {
  admin.send(match how {
    :disabled => Server.people.set_disabled(id, true)
    :made_officer => Server.people.set_role(id, :officer)
    :made_staff => Server.people.set_role(id, :staff)
  })
}

fn role_of(name: Str) -> Role? {
  signed_in("admin").send(Server.people.list()).first_where(it => it.name == name)?.role
}

fn expect_no_way_in(name: Str, code: Str) {
  expect accept(code) fails _
  since = checkpoint()
  anonymous().send(Server.reset.send_link("{name}@example.com"))
  wait(1m)
  expect since.outgoing_calls("MAIL {name}@example.com").is_empty() and role_of(name) is none
}

test "an admin who is disabled or demoted has no way back through an invitation" {
  play(() => {
    (admin, (dan, dan_id)) = (signed_in("admin"), invited("dan", :admin))
    (eves, fays) = (send_invitation(dan, "eve", :admin), send_invitation(dan, "fay", :officer))
    _ = invited_by(dan, "gus", :officer)
    (hals, ivys) = (send_invitation(dan, "hal", :staff), send_invitation(admin, "ivy", :officer))

    oust(admin, dan_id, each(Ousting.all))
    if each(false, true) {
      admin.send(Server.people.set_disabled(dan_id, false))
      admin.send(Server.people.set_role(dan_id, :admin))
      kill()
      start([])
    }

    expect_no_way_in("eve", eves)
    expect_no_way_in("fay", fays)
    for code in [hals, ivys, send_invitation(admin, "fay", :officer)] { accept(code) }
    expect ["gus", "ivy", "fay"].all(name => role_of(name) == :officer) and role_of("hal") == :staff
  })
}

test "an invitation that they sponsored through someone else goes too, and can be sent again" {
  play(() => {
    (admin, (dan, dan_id)) = (signed_in("admin"), invited("dan", :admin))
    (eve, _) = invited_by(dan, "eve", :admin)
    code = send_invitation(eve, "fay", :officer)
    oust(admin, dan_id, :disabled)
    expect role_of("eve") == :admin
    expect_no_way_in("fay", code)
    expect invited_by(eve, "fay", :officer).0.send(Server.account.me()).is_officer
  })
}
