import test_tabs { css }
import server/scenarios { becomes_true }
import /share/samples { span, stay }
import ../helpers/cast { newcomer }
import ../helpers/steps { approval_by, ask }
import ../helpers/users { added_by_settings, id_of, invited, invited_by, owed, signed_in }
import ../main { play }
import ../people

with scenarios, test_tabs

test "an officer sees a sponsor's request with the reason, and has no buttons or count for it" {
  play(() => {
    (cast, admin, (olga, _)) = (newcomer(), signed_in("admin"), invited("olga", :officer))
    _ = ask(admin, :add_stay(stay(cast.juba, "02-01")))
    tab = olga.open_tab("/approvals")
    expect tab.texts(css(".change strong")) == ["Stay in Juba"]
    expect tab.texts(css(".verdict")) == [owed] and tab.count(css(".request button")) == 0
    expect tab.count(css("nav .count")) == 0

    _ = ask(cast.ann, :add_stay(stay(cast.kabul, "02-01")))
    tab.reload()
    expect tab.texts(css("nav .count")) == ["1"] and tab.count(css(".request button")) == 2
  })
}

test "a sponsor's file has the reason, and nothing to change it with" {
  play(() => {
    (cast, admin, (olga, _)) = (newcomer(), signed_in("admin"), invited("olga", :officer))
    second = added_by_settings("second")
    second.send(approval_by(second, ask(admin, :add_stay(stay(cast.juba, "01-01")))))
    second.send(approval_by(second, ask(admin, :add_break(span("03-08", "03-14")))))

    (reader, buttons) = each((copy olga, 0), (copy second, 2))
    tab = reader.open_tab("/roster/{id_of(admin, "admin")}")
    expect tab.count(css(".stays li, .breaks li")) == 2
    expect tab.count(css(".stays button, .breaks button")) == buttons
    expect tab.is_visible(owed) == (buttons == 0)
  })
}

test "two admins who owe each other their roles are each told so, and only of the other" {
  play(() => {
    (cast, admin, (bo, bo_id)) = (newcomer(), signed_in("admin"), invited("bo", :admin))
    admin_id = id_of(admin, "admin")
    _ = bo.send(Server.people.set_role(admin_id, :officer))
    _ = bo.send(Server.people.set_role(admin_id, :admin))
    for person in [copy admin, copy bo] { _ = ask(person, :add_stay(stay(cast.juba, "02-01"))) }
    _ = ask(cast.ann, :add_stay(stay(cast.juba, "02-01")))

    own = "Another officer has to decide on this one."
    tab = admin.open_tab("/approvals")
    expect tab.texts(css("p.verdict")) == [own, owed] and tab.texts(css("nav .count")) == ["1"]
    expect bo.open_tab("/approvals").texts(css("p.verdict")) == [owed, own]
    expect not admin.open_tab("/roster/{admin_id}").is_visible(owed)
    expect admin.open_tab("/roster/{bo_id}").is_visible(owed)
  })
}

const notice = "Nobody can decide your requests yet."

test "the first admin is told that nobody can decide, until the settings add a second" {
  play(() => {
    (cast, admin, (olga, _)) = (newcomer(), signed_in("admin"), invited("olga", :officer))
    tab = admin.open_tab(each("/", "/approvals"))
    _ = ask(cast.ann, :add_stay(stay(cast.juba, "02-01")))
    tab.reload()
    expect not tab.is_visible(notice)  // None of their own is waiting.

    id = ask(admin, :add_stay(stay(cast.juba, "02-01")))
    expect becomes_true(5s, () => tab.is_visible(notice))
    for other in [cast.ann.open_tab("/"), olga.open_tab("/approvals")] {
      expect not other.is_visible(notice)
    }

    second = added_by_settings("second")
    expect becomes_true(1m, () => not tab.is_visible(notice))
    expect tab.has_text(css("main"), "Stay in Juba")
    second.send(approval_by(second, id))
  })
}

test "the notice and the People screen's advice only count accounts that are active" {
  play(() => {
    (cast, admin, _) = (newcomer(), signed_in("admin"), invited("olga", :officer))
    _ = ask(admin, :add_stay(stay(cast.juba, "02-01")))
    advice = "Nobody can decide on your stays or breaks yet. That takes another active officer or admin who doesn't owe their role to you, so it can't be someone you appoint. Whoever runs the server can add an admin in its settings."
    (address, said) = each(("/", notice), ("/people", advice))
    tab = admin.open_tab(address)
    expect tab.is_visible(said)

    second = added_by_settings("second")
    pat_id = invited_by(second, "pat", :officer).1
    _ = admin.send(Server.people.set_disabled(pat_id, true))
    expect becomes_true(1m, () => not tab.is_visible(said))
    _ = admin.send(Server.people.set_disabled(id_of(admin, "second"), true))
    expect becomes_true(5s, () => tab.is_visible(said))
    _ = admin.send(Server.people.set_disabled(pat_id, false))
    expect becomes_true(5s, () => not tab.is_visible(said))
    _ = admin.send(Server.people.set_role(pat_id, :staff))
    expect becomes_true(5s, () => tab.is_visible(said))
  })
}
