// The accounts that act in a scene.
//
// `Server.FILE.NAME(…)` makes the call that the page would. A client's `send` sends it and returns
// the result, or fails as it would on the page. `post_call` returns the whole reply.
import test_tabs { BrowserTab }
import server/scenarios {
  Checkpoint, TestClient, anonymous, as_user, becomes_true, checkpoint, last_as_reply, start,
}
import ../account
import ../people
import ../reset
import ../roles { Role }

// The settings in `play` add an admin, who is `signed_in("admin")`.
pub fn signed_in(name: Str) -> TestClient {
  signing_in = Server.account.sign_in("{name}@example.com", "a-password")
  as_user(name).with_login(anonymous().post_call(signing_in))
}

pub fn sign_in_by_form(tab: BrowserTab, name: Str, password: Str) {
  tab.type("Email", "{name}@example.com")
  tab.type("Password", password)
  tab.click("Sign in")
}

// Returns someone whom the admin has invited, and their account's id.
pub fn invited(name: Str, role: Role = :staff) -> (TestClient, Text) {
  invited_by(signed_in("admin"), name, role)
}

pub fn invited_staff(name: Str) -> TestClient { invited(name).0 }

pub fn invited_by(officer: TestClient, name: Str, role: Role) -> (TestClient, Text) {
  accept(send_invitation(officer, name, role))
  (signed_in(name), id_of(officer, name))
}

// Returns the code that's mailed to them.
pub fn send_invitation(officer: TestClient, name: Str, role: Role) -> Text {
  since = checkpoint()
  officer.send(Server.people.invite(name, "{name.lower_ascii()}@example.com", role))
  mailed_code(name, since)
}

// Returns the code in the newest mail to them, which starts with a link that ends in it.
pub fn mailed_code(name: Str, since: Checkpoint) -> Text {
  to_them: Text = "MAIL {name.lower_ascii()}@example.com"
  expect becomes_true(20s, () => not since.outgoing_calls(to_them).is_empty())
  line = copy last_as_reply(since.outgoing_calls(to_them)).body.lines()[0]
  Text(line.cut('#').1 else panic("the mail has no link"))
}

pub fn accept(code: Str) {
  anonymous().send(Server.reset.set_password(code, "a-password"))
}

// Restarts the server with settings that add this admin.
pub fn added_by_settings(name: Str) -> TestClient {
  start(["ADMIN_EMAIL={name}@example.com", "ADMIN_PASSWORD=a-password"])
  signed_in(name)
}

pub fn id_of(staff: TestClient, name: Str) -> Text {
  everyone = staff.send(Server.people.list())
  email = "{name.lower_ascii()}@example.com"
  copy (everyone.first_where(it => it.email == email) else panic("not listed")).id
}

pub type Ousting = disabled | made_officer | made_staff

// Returns whose invitations were withdrawn.
pub fn oust(admin: TestClient, id: Str, how: Ousting) -> List<Text> {
  admin.send(match how {
    :disabled => Server.people.set_disabled(id, true)
    :made_officer => Server.people.set_role(id, :officer)
    :made_staff => Server.people.set_role(id, :staff)
  })
}

// What an officer is told of a sponsor's record. It's spelled out, so that a slip in it is noticed.
pub const owed = "You owe your role to this person, so another officer has to decide."
