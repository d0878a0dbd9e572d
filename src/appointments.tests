// Runs generated invitations and changes of role on the server, and compares its accounts after
// each. Then every officer tries to decide for everyone. The model keeps no sponsors. It traces
// each role back through who gave it.
import calls { Seen }
import server/scenarios { kill, start }
import ../share/effect { Effect }
import ../share/samples { stay }
import ./account
import ./decisions
import ./helpers/steps { add_posts, approval_by, ask }
import ./helpers/users { accept, added_by_settings, id_of, oust, send_invitation, signed_in }
import ./main { play }
import ./people
import ./requests
import ./roles { Role }

with scenarios

// It's taken modulo the number of people to choose from.
type Pick = Int where 0 <= it <= 5

// An admin takes each step. If someone hasn't accepted, `invite` invites them again.
type Step =
  | invite(by: Pick, Role, is_accepted: Bool)
  | invite_another(by: Pick, Role)
  | set_role(by: Pick, whom: Pick, Role)
  | set_disabled(by: Pick, whom: Pick, Bool)
  | add_by_settings
  | crash

type Steps = List<Step> where it.size <= 10

data Account {
  name: Text,
  id: Text,
  role: Role,
  is_invited: Bool = false,
  is_disabled: Bool = false,
}

data Appointment { giver: Text, taker: Text }

// The appointments are oldest first.
data Agency { accounts: List<Account>, appointments: List<Appointment> = [], withdrawn: Int = 0 }

fn owes(name: Str, benefactor: Str, appointments: [Appointment]) -> Bool {
  for i, made in appointments {
    if made.taker != name { continue }
    if made.giver == benefactor or owes(made.giver, benefactor, appointments[..i]) { return true }
  }

  false
}

fn Agency.active(self) -> List<Account> {
  @accounts.filter(it => not it.is_invited and not it.is_disabled)
}

fn Agency.admin(self, pick: Pick) -> Text {
  admins = @active().filter(it => it.role is :admin)
  copy admins[pick % admins.size].name
}

// The account that a step is about, unless that's the admin's own, which they can't change.
fn Agency.other(self, admin: Str, pick: Pick) -> Int? {
  position = pick % @accounts.size
  if @accounts[position].name == admin { none } else { position }
}

fn Agency.new_name(self) -> Text { "person{@accounts.size + @withdrawn}" }

fn Agency.invite(edit self, giver: Str, role: Role, is_accepted: Bool, again: Int?) {
  name = again.map(position => copy @accounts[position].name) else @new_name()
  admin = signed_in(giver)
  code = send_invitation(admin, name, role)
  if is_accepted { accept(code) }
  invitee = Account { name, id: id_of(admin, name), role, is_invited: not is_accepted }
  if again is some(position) { @accounts[position] = invitee } else { @accounts.push(invitee) }
  if role is not :staff { @appointments.push(Appointment { giver, taker: name }) }
}

// Returns whose invitations go.
fn Agency.oust(edit self, admin: Str) -> List<Text> {
  gone = @accounts.filter(
    it => it.is_invited and it.role is not :staff and owes(it.name, admin, @appointments)
  )
  @withdrawn += gone.size
  @accounts.retain(it => not gone.has(it))
  gone.map(it => copy it.name)
}

fn Agency.take_step(edit self, step: Step) {
  match step {
    :invite(by, role, is_accepted) => {
      again = @accounts.find_where(it => it.is_invited and not it.is_disabled)
      @invite(@admin(by), role, is_accepted, again)
    }
    :invite_another(by, role) => @invite(@admin(by), role, false, none)
    :set_role(by, whom, role) => {
      giver = @admin(by)
      edit taker = @accounts[@other(giver, whom) else return]
      told = signed_in(giver).send(Server.people.set_role(taker.id, role))
      is_raised = Int(role) > Int(taker.role)
      is_ousted = taker.role is :admin and role is not :admin
      taker.role = role
      if is_raised { @appointments.push(Appointment { giver, taker: taker.name }) }
      gone: List<Text> = if is_ousted { @oust(copy taker.name) } else { [] }
      expect told == gone
    }
    :set_disabled(by, whom, is_disabled) => {
      admin = @admin(by)
      edit account = @accounts[@other(admin, whom) else return]
      told = signed_in(admin).send(Server.people.set_disabled(account.id, is_disabled))
      account.is_disabled = is_disabled
      is_ousted = is_disabled and account.role is :admin
      gone: List<Text> = if is_ousted { @oust(copy account.name) } else { [] }
      expect told == gone
    }
    :add_by_settings => {
      name = @new_name()
      @accounts.push(Account { name, id: id_of(added_by_settings(name), name), role: :admin })
    }
    :crash => {
      kill()
      start([])
    }
  }
}

fn Agency.may_decide(self, officer: Account, person: Account) -> Bool {
  officer.role is not :staff
    and officer != person
    and not owes(officer.name, person.name, @appointments)
}

// Has the officer confirm one day's stay and then remove it, and decline another.
fn try_each_decision(officer: Account, person: Account, juba: Str, is_allowed: Bool) {
  (decider, asker) = (signed_in(officer.name), signed_in(person.name))
  stays = [stay(juba, "01-01", "01-01"), stay(juba, "01-02", "01-02")]
  ids = stays.map(it => ask(asker, :add_stay(it)))
  effect = Seen.of(Effect { removed: [stays[0]], vacated: [stays[0]] })
  for deciding in [
    approval_by(decider, ids[0]),
    Server.decisions.correct(person.id, :remove_stay(stays[0]), effect, "Why not"),
    Server.decisions.decline(person.id, ids[1], "No"),
  ] {
    expect decider.post_call(deciding).status() == if is_allowed { 200 } else { 403 }
  }

  if not is_allowed {
    for id in ids { asker.send(Server.requests.withdraw(id)) }
  }
}

fn agency_after(steps: [Step]) -> Agency {
  first = Account { name: "admin", id: id_of(signed_in("admin"), "admin"), role: :admin }
  var agency = Agency { accounts: [first] }
  for step in steps {
    agency.take_step(step)
    listed = signed_in(agency.admin(0)).send(Server.people.list())
    expect listed.map(it => (it.id, it.role, it.is_invited, it.is_disabled))
      == agency.accounts.map(it => (it.id, it.role, it.is_invited, it.is_disabled))
  }

  agency
}

fn compare_with_model(steps: [Step]) {
  (juba, agency) = (add_posts().0, agency_after(steps))
  everyone = agency.active()
  for officer in everyone.filter(it => it.role is not :staff) {
    for person in everyone {
      try_each_decision(officer, person, juba, agency.may_decide(officer, person))
    }
  }

  for person in everyone {
    _ = ask(signed_in(person.name), :add_stay(stay(juba, "02-01")))
  }

  for person in everyone {
    client = signed_in(person.name)
    expect client.send(Server.account.me()).to_decide
      == everyone.count(other => agency.may_decide(person, other))
    expect client.send(Server.requests.has_decider())
      == everyone.any(other => agency.may_decide(other, person))
  }
}

// The settings add a second admin, who invites a third.
const three_admins: List<Step> = [:add_by_settings, :invite(1, :admin, true)]

test "an officer decides for just the others to whom they don't owe their role" (steps: Steps) {
  set_time_limit(3m)
  play(() => compare_with_model(three_admins + steps))
}

test "the first admin invites someone, and the third then gives them each role in each way" {
  set_time_limit(3m)
  (first_role, role) = (each(Role.all), each(Role.all))
  steps = each<List<Step>>(
    [:invite(0, first_role, false), :invite(2, role, true)],
    [:invite(0, first_role, true), :set_role(2, 3, role)],
  )

  play(() => compare_with_model(three_admins + steps))
}

// Each of the three admins has unused invitations. One of the third's is disabled, and the second
// has raised one that the first sent as staff.
const with_invitations: List<Step> = [
  :invite_another(2, :admin), :invite_another(0, :staff), :invite_another(2, :staff),
  :invite_another(0, :admin), :invite_another(1, :officer), :invite_another(2, :officer),
  :set_disabled(0, 3, true), :set_role(1, 4, :officer),
]

test "an invitation only goes when an admin who sponsored its role is disabled or demoted" (
  steps: Steps,
) {
  set_time_limit(3m)
  play(() => { _ = agency_after(three_admins + with_invitations + steps) })
}

test "each admin in turn is disabled, enabled, or given each role, with invitations unused" {
  set_time_limit(3m)
  whom: Pick = each(0..3)
  by: Pick = (whom + 1) % 3
  step = each<Step>(
    :set_disabled(by, whom, true),
    :set_disabled(by, whom, false),
    :set_role(by, whom, :staff),
    :set_role(by, whom, :officer),
    :set_role(by, whom, :admin),
  )

  play(() => { _ = agency_after(three_admins + with_invitations + [step]) })
}
