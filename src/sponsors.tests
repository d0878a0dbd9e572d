// Nobody decides for someone to whom they owe their role.
import calls { Seen }
import server/scenarios { TestClient, kill, start, wait }
import ../share/effect { Effect }
import ../share/record { Stay }
import ../share/samples { day, stay }
import ./decisions
import ./helpers/steps { add_posts, approval_by, ask, record_of }
import ./helpers/users { added_by_settings, id_of, invited, invited_by, owed, signed_in }
import ./main { play }
import ./people
import ./records
import ./requests

with scenarios

// Has the person report a day in Juba, and the officer try to confirm it.
fn can_confirm(officer: TestClient, person: TestClient, juba: Str) -> Bool {
  first = day("01-01") + record_of(person).stays.size
  id = ask(person, :add_stay(Stay { location_id: juba, first, last: first }))
  officer.send(approval_by(officer, id)) catch e {
    expect e.kind is :forbidden and e.message == owed
    person.send(Server.requests.withdraw(id))
    return false
  }

  true
}

test "an admin's officer can't approve or decline the admin's request, and it stays waiting" {
  play(() => {
    (admin, (olga, _), (juba, _)) = (signed_in("admin"), invited("olga", :officer), add_posts())
    id = ask(admin, :add_stay(stay(juba, "02-01")))
    for deciding in [
      approval_by(olga, id),
      Server.decisions.decline(id_of(admin, "admin"), id, "No"),
    ] {
      expect olga.send(deciding) fails e and e.kind is :forbidden and e.message == owed
    }

    file = admin.send(Server.records.mine())
    expect file.waiting.map(it => it.id) == [id] and file.history.is_empty()
    expect can_confirm(admin, olga, juba)
  })
}

test "a role is owed through others too, and still is after a demotion and a restart" {
  play(() => {
    (admin, (bo, _), (juba, _)) = (signed_in("admin"), invited("bo", :admin), add_posts())
    (cy, _) = invited_by(bo, "cy", :officer)
    _ = bo.send(Server.people.set_role(id_of(bo, "admin"), :staff))
    kill()
    start([])
    expect not can_confirm(bo, admin, juba)
    expect not can_confirm(cy, admin, juba)
    expect not can_confirm(cy, bo, juba)
    expect can_confirm(bo, cy, juba)
  })
}

test "getting a role again from someone else doesn't open a sponsor's record" {
  play(() => {
    (admin, (olga, olga_id)) = (signed_in("admin"), invited("olga", :officer))
    (admin_id, in_juba) = (id_of(admin, "admin"), stay(add_posts().0, "02-01"))
    id = ask(admin, :add_stay(in_juba))
    second = added_by_settings("second")
    second.send(approval_by(second, id))

    later = stay(in_juba.location_id, "02-02")
    correcting = Server.decisions.correct(
      admin_id,
      :correct_stay(in_juba, later),
      Seen.of(Effect {
        removed: [in_juba],
        added: [later],
        vacated: [stay(in_juba.location_id, "02-01", "02-01")],
      }),
      "A day out",
    )

    effect = Seen.of(Effect { removed: [in_juba], vacated: [in_juba] })
    removing = Server.decisions.correct(admin_id, :remove_stay(in_juba), effect, "Why not")
    for _ in 0..2 {
      expect olga.send(correcting) fails e and e.message == owed
      expect olga.send(removing) fails e and e.message == owed
      _ = second.send(Server.people.set_role(olga_id, :staff))
      _ = second.send(Server.people.set_role(olga_id, :officer))
    }

    invited_by(second, "pat", :officer).0.send(correcting)
    expect record_of(admin).stays == [later]
  })
}

test "raising a role makes a sponsor, but lowering one or inviting staff doesn't" {
  play(() => {
    (admin, (juba, _)) = (signed_in("admin"), add_posts())
    ((olga, olga_id), (bo, _)) = (invited("olga", :officer), invited("bo", :admin))
    (tam, tam_id) = invited_by(olga, "tam", :staff)
    _ = bo.send(Server.people.set_role(tam_id, :officer))
    expect can_confirm(tam, olga, juba)
    expect not can_confirm(tam, bo, juba) and not can_confirm(tam, admin, juba)

    expect can_confirm(olga, bo, juba)
    _ = bo.send(Server.people.set_role(olga_id, :staff))
    _ = admin.send(Server.people.set_role(olga_id, :officer))
    expect can_confirm(olga, bo, juba)
  })
}

test "disabling or enabling either account changes nobody's sponsors" {
  play(() => {
    (admin, (_, olga_id), (juba, _)) = (signed_in("admin"), invited("olga", :officer), add_posts())
    second = added_by_settings("second")
    for id in [olga_id, id_of(admin, "admin")] {
      for is_disabled in [true, false] {
        _ = second.send(Server.people.set_disabled(id, is_disabled))
      }
    }

    expect not can_confirm(signed_in("olga"), signed_in("admin"), juba)
    expect can_confirm(signed_in("olga"), second, juba)
  })
}

test "an invitation that's withdrawn leaves nothing on a new account for that address" {
  play(() => {
    (admin, second, (juba, _)) = (signed_in("admin"), added_by_settings("second"), add_posts())
    admin.send(Server.people.invite("olga", "olga@example.com", :officer))
    admin.send(Server.people.withdraw(id_of(admin, "olga")))
    wait(1m)  // so that the first mail has gone
    expect can_confirm(invited_by(second, "olga", :officer).0, admin, juba)
  })
}
