import test_tabs { css }
import server/scenarios
import /share/samples { span, stay }
import ../account { signed_in }
import ../decisions { approval_by }
import ../main { play }
import ../people { added_by_settings, id_of, invited }
import ../requests { ask }
import ../sponsors { owed }
import ./cast { newcomer }

with scenarios, test_tabs

test "an officer sees a sponsor's request with the reason, and has no buttons or count for it" {
  play(() => {
    (cast, admin, (olga, _)) = (newcomer(), signed_in("admin"), invited("olga", :officer))
    _ = ask(admin, :add_stay(stay(cast.juba, "02-01")))
    tab = olga.open_tab("/approvals")
    expect tab.texts(css(".change strong")) == ["Stay in Juba"]
    expect tab.texts(css(".verdict")) == [owed] and tab.count(css(".request button")) == 0
    expect tab.count(css("nav .count")) == 0

    _ = ask(cast.ann, :add_stay(stay(cast.kabul, "02-01")))
    tab.reload()
    expect tab.texts(css("nav .count")) == ["1"] and tab.count(css(".request button")) == 2
  })
}

test "a sponsor's file has the reason, and nothing to change it with" {
  play(() => {
    (cast, admin, (olga, _)) = (newcomer(), signed_in("admin"), invited("olga", :officer))
    second = added_by_settings("second")
    second.send(approval_by(second, ask(admin, :add_stay(stay(cast.juba, "01-01")))))
    second.send(approval_by(second, ask(admin, :add_break(span("03-08", "03-14")))))

    (reader, buttons) = each((copy olga, 0), (copy second, 2))
    tab = reader.open_tab("/roster/{id_of(admin, "admin")}")
    expect tab.count(css(".stays li, .breaks li")) == 2
    expect tab.count(css(".stays button, .breaks button")) == buttons
    expect tab.is_visible(owed) == (buttons == 0)
  })
}

test "two admins who owe each other their roles are each told so, and only of the other" {
  play(() => {
    (cast, admin, (bo, bo_id)) = (newcomer(), signed_in("admin"), invited("bo", :admin))
    admin_id = id_of(admin, "admin")
    bo.send(Server.people.set_role(admin_id, :officer))
    bo.send(Server.people.set_role(admin_id, :admin))
    for person in [copy admin, copy bo] { _ = ask(person, :add_stay(stay(cast.juba, "02-01"))) }
    _ = ask(cast.ann, :add_stay(stay(cast.juba, "02-01")))

    own = "Another officer has to decide on this one."
    tab = admin.open_tab("/approvals")
    expect tab.texts(css("p.verdict")) == [own, owed] and tab.texts(css("nav .count")) == ["1"]
    expect bo.open_tab("/approvals").texts(css("p.verdict")) == [owed, own]
    expect not admin.open_tab("/roster/{admin_id}").is_visible(owed)
    expect admin.open_tab("/roster/{bo_id}").is_visible(owed)
  })
}
