// Runs generated invitations and changes of role on the server, and then has every officer try to
// decide for everyone. The model keeps no sponsors. It traces each role back through who gave it.
import calls { Seen }
import server/scenarios { kill, start }
import ../share/effect { Effect }
import ../share/samples { stay }
import ./account { signed_in }
import ./decisions { add_posts, approval_by }
import ./main { play }
import ./people { accept, added_by_settings, id_of, send_invitation }
import ./requests { ask }
import ./roles { Role }

with scenarios

// It's taken modulo the number of people to choose from.
type Pick = Int where 0 <= it <= 5

// An admin takes each step. Inviting someone who hasn't accepted invites them again.
type Step =
  | invite(by: Pick, Role, is_accepted: Bool)
  | set_role(by: Pick, whom: Pick, Role)
  | set_disabled(by: Pick, whom: Pick, Bool)
  | add_by_settings
  | crash

type Steps = List<Step> where it.size <= 10

data Account {
  name: Text,
  id: Text,
  role: Role,
  is_invited: Bool = false,
  is_disabled: Bool = false,
}

data Appointment { giver: Text, taker: Text }

// The appointments are oldest first.
data Agency { accounts: List<Account>, appointments: List<Appointment> = [] }

fn owes(name: Str, benefactor: Str, appointments: [Appointment]) -> Bool {
  for i, made in appointments {
    if made.taker != name { continue }
    if made.giver == benefactor or owes(made.giver, benefactor, appointments[..i]) { return true }
  }

  false
}

fn Agency.active(self) -> List<Account> {
  @accounts.filter(it => not it.is_invited and not it.is_disabled)
}

fn Agency.admin(self, pick: Pick) -> Text {
  admins = @active().filter(it => it.role is :admin)
  copy admins[pick % admins.size].name
}

// The account that a step is about, unless that's the admin's own, which they can't change.
fn Agency.other(self, admin: Str, pick: Pick) -> Int? {
  position = pick % @accounts.size
  if @accounts[position].name == admin { none } else { position }
}

fn Agency.invite(edit self, giver: Str, role: Role, is_accepted: Bool) {
  again = @accounts.find_where(it => it.is_invited and not it.is_disabled)
  name = again.map(position => copy @accounts[position].name) else "person{@accounts.size}"
  admin = signed_in(giver)
  code = send_invitation(admin, name, role)
  if is_accepted { accept(code) }
  invitee = Account { name, id: id_of(admin, name), role, is_invited: not is_accepted }
  if again is some(position) { @accounts[position] = invitee } else { @accounts.push(invitee) }
  if role is not :staff { @appointments.push(Appointment { giver, taker: name }) }
}

fn Agency.take_step(edit self, step: Step) {
  match step {
    :invite(by, role, is_accepted) => @invite(@admin(by), role, is_accepted)
    :set_role(by, whom, role) => {
      giver = @admin(by)
      edit taker = @accounts[@other(giver, whom) else return]
      signed_in(giver).send(Server.people.set_role(taker.id, role))
      is_raised = Int(role) > Int(taker.role)
      taker.role = role
      if is_raised { @appointments.push(Appointment { giver, taker: taker.name }) }
    }
    :set_disabled(by, whom, is_disabled) => {
      admin = @admin(by)
      edit account = @accounts[@other(admin, whom) else return]
      signed_in(admin).send(Server.people.set_disabled(account.id, is_disabled))
      account.is_disabled = is_disabled
    }
    :add_by_settings => {
      name = "person{@accounts.size}"
      @accounts.push(Account { name, id: id_of(added_by_settings(name), name), role: :admin })
    }
    :crash => {
      kill()
      start([])
    }
  }
}

fn Agency.may_decide(self, officer: Account, person: Account) -> Bool {
  officer.role is not :staff
    and officer != person
    and not owes(officer.name, person.name, @appointments)
}

// Has the officer confirm one day's stay and then remove it, and decline another.
fn try_each_decision(officer: Account, person: Account, juba: Str, is_allowed: Bool) {
  (decider, asker) = (signed_in(officer.name), signed_in(person.name))
  stays = [stay(juba, "01-01", "01-01"), stay(juba, "01-02", "01-02")]
  ids = stays.map(it => ask(asker, :add_stay(it)))
  effect = Seen.of(Effect { removed: [stays[0]], vacated: [stays[0]] })
  for deciding in [
    approval_by(decider, ids[0]),
    Server.decisions.correct(person.id, :remove_stay(stays[0]), effect, "Why not"),
    Server.decisions.decline(person.id, ids[1], "No"),
  ] {
    expect decider.post_call(deciding).status() == if is_allowed { 200 } else { 403 }
  }

  if not is_allowed {
    for id in ids { asker.send(Server.requests.withdraw(id)) }
  }
}

fn compare_with_model(steps: [Step]) {
  juba = add_posts().0
  first = Account { name: "admin", id: id_of(signed_in("admin"), "admin"), role: :admin }
  var agency = Agency { accounts: [first] }
  for step in steps { agency.take_step(step) }
  everyone = agency.active()
  for officer in everyone.filter(it => it.role is not :staff) {
    for person in everyone {
      try_each_decision(officer, person, juba, agency.may_decide(officer, person))
    }
  }

  for person in everyone {
    _ = ask(signed_in(person.name), :add_stay(stay(juba, "02-01")))
  }

  for person in everyone {
    client = signed_in(person.name)
    expect client.send(Server.account.me()).to_decide
      == everyone.count(other => agency.may_decide(person, other))
    expect client.send(Server.requests.has_decider())
      == everyone.any(other => agency.may_decide(other, person))
  }
}

// The settings add a second admin, who invites a third.
const three_admins: List<Step> = [:add_by_settings, :invite(1, :admin, true)]

test "an officer decides for just the others to whom they don't owe their role" (steps: Steps) {
  set_time_limit(3m)
  play(() => compare_with_model(three_admins + steps))
}

test "the first admin invites someone, and the third then gives them each role in each way" {
  set_time_limit(3m)
  (first_role, role) = (each(Role.all), each(Role.all))
  steps = each<List<Step>>(
    [:invite(0, first_role, false), :invite(2, role, true)],
    [:invite(0, first_role, true), :set_role(2, 3, role)],
  )

  play(() => compare_with_model(three_admins + steps))
}
