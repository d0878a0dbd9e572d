import test_tabs { css, open_tab }
import server/scenarios { anonymous, becomes_true, checkpoint, wait }
import ./helpers/cast { midway }
import ./helpers/screen { enter_leave, entered_days, waiting }
import ./helpers/users { invited_staff, sign_in_by_form, signed_in }
import ./main { play }
import ./people

test "signing in takes the right password, which its owner can change" with scenarios, test_tabs {
  play(() => {
    (_, tab) = (invited_staff("ann"), open_tab("/"))
    sign_in_by_form(tab, "ann", "a-wrong-one")
    expect tab.is_visible("Those details don't match an account.")
    sign_in_by_form(tab, "ann", "a-password")
    tab.visit("/account")
    tab.type("Current password", "a-password")
    tab.type("New password", "another-password")
    tab.click("Change password")
    expect tab.is_visible("Your password has been changed.")
  })
}

test "nobody joins without an invitation, by the page or by a direct call"
    with scenarios, test_tabs {
  play(() => {
    (tab, since) = (open_tab("/"), checkpoint())
    expect tab.is_visible("New here? Ask your benefits officer for an invitation.")
    expect tab.texts(css("button, a")) == ["Sign in", "Forgot your password?"]

    code = each<Text?>(none, "", "12345678")
    reply = anonymous().post_call(Server.account.join("Zed", "zed@example.com", "a-password", code))
    expect reply.status() == 403 and reply.contains("You need an invitation to join.")
    wait(1m)
    expect since.outgoing_calls("MAIL zed@example.com").is_empty()
    expect anonymous().send(Server.account.sign_in("zed@example.com", "a-password")) fails _
  })
}

test "someone whose session ends under a form signs in there, and keeps what they typed"
    with scenarios, test_tabs {
  play(() => {
    cast = midway()
    tab = cast.ann.open_tab("/")
    enter_leave(tab, "2027-04-19", "2027-04-23")
    for is_disabled in [true, false] {
      _ = signed_in("admin").send(Server.people.set_disabled(cast.ann_id, is_disabled))
    }

    expect becomes_true(1m, () => tab.is_visible("Your session has ended."))
    sign_in_by_form(tab, "ann", "a-password")
    expect entered_days(tab) == ("2027-04-19", "2027-04-23")
    tab.click("Send")
    expect waiting(tab) == ["Leave", "19–23 Apr 2027 (5 days)"]
  })
}
