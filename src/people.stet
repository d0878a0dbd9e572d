// What officers and admins do to other people's accounts. Each can change those of a lower rank,
// and admins can also demote or disable each other. Nobody can change their own, so an admin is
// always left.
//
// Nothing here sets a password or an address, since whoever can do that can sign in as anyone, and
// read what's private to them. People choose their own passwords, by a link that's mailed to them.
import calls
import server/backend { After, Staff, Tx }
import server/members { Member }
import server/password_reset
import ./account { UserName }
import ./account_mail
import ./roles { Role }
import ./state { database, State }

// If the role went to whoever joined first, a stranger could take over a new server. If no admin
// can sign in, a new ADMIN_EMAIL adds another, who can then disable the old ones.
pub fn add_first_admin() {
  members.add_admin_from_env_with(
    "ADMIN_EMAIL",
    "ADMIN_PASSWORD",
    database,
    Role.admin.rank(),
    (draft, admin) => {
      draft.state.names.insert(admin.id, admin_name(draft.state, admin.id))
    },
  )
}

fn admin_name(db: State, id: Str) -> UserName {
  var name = "Admin", number = 1
  while db.is_name_taken(id, name) {
    number += 1
    name = "Admin {number}"
  }

  name
}

pub data Person {
  key id: Text,
  name: Text,
  email: Text,
  role: Role,
  is_invited: Bool,
  is_disabled: Bool,
  may_change: Bool,
}

export query list(officer: Staff) -> List<Person> {
  database.members().list().items.map(member => Person {
    id: member.id,
    name: account.name_of(database.state(), member.id),
    email: member.name,
    role: roles.with_rank(member.role),
    is_invited: member.invited,
    is_disabled: member.disabled,
    may_change: member.role < officer.role
      or (member.role == officer.role and roles.is_admin(officer.role) and member.id != officer.id),
  })
}

// Adds a member, and mails them a link. Until they've used it, inviting them again sends a new one.
// Checking the mail settings needs a port, which a transaction can't use. So this returns `After`,
// and Invitation's `save` is the transaction.
export mutation invite(_: Staff, name: UserName, email: Text, role: Role) -> After<Invitation, ()> {
  account_mail.check_can_send()
  After(Invitation { name, email, role })
}

data Invitation { name: UserName, email: Text, role: Role }

Invitation is backend.Change {
  fn save(self, officer: Staff, edit db: State, edit tx: Tx) {
    if @role is not :staff { roles.check_at_least(officer.role, :admin) }
    member = password_reset.invite(edit tx, @email, members.as_staff(officer), database)
    give_role(officer, edit db, edit tx, member.id, @role, :invitation)
    db.names.put(member.id, @name)
  }
}

// Removes someone who hasn't accepted, which ends their link and frees their address.
export mutation withdraw(officer: Staff, edit db: State, edit tx: Tx, id: Text) {
  members.withdraw_invitation(edit tx, id, members.as_staff(officer), database)
  db.names.remove(id)
}

// Returns the names of those whose invitations this withdrew.
export mutation set_role(
  officer: Staff,
  edit db: State,
  edit tx: Tx,
  id: Text,
  role: Role,
) -> List<Text> {
  roles.check_at_least(officer.role, :admin)
  member = tx.members.get(id) else fail calls.not_found()
  give_role(officer, edit db, edit tx, id, role, :change(member.role))
  if role is :admin { return [] }
  withdraw_if_admin(officer, edit db, edit tx, member)
}

// For someone who has left. They're signed out and can't sign in, and their rows stay. Returns
// the names of those whose invitations this withdrew.
export mutation set_disabled(
  officer: Staff,
  edit db: State,
  edit tx: Tx,
  id: Text,
  is_disabled: Bool,
) -> List<Text> {
  if not is_disabled {
    members.enable(edit tx, id, members.as_staff(officer), database)
    return []
  }

  members.disable(edit tx, id, members.as_staff(officer), database)
  member = tx.members.get(id) else fail calls.not_found()
  withdraw_if_admin(officer, edit db, edit tx, member)
}

// ## Sponsors

// How someone comes to be given a role.
type Occasion = invitation | change(old_rank: Int)

// Nothing else sets a role, as a claim in main.stet checks.
fn give_role(officer: Staff, edit db: State, edit tx: Tx, id: Str, role: Role, occasion: Occasion) {
  spec is_raised = occasion is :change(old_rank) and role.rank() > old_rank
  spec is_appointed = is_raised or (occasion is :invitation and role is not :staff)
  claim if succeeds and is_appointed { is_sponsored(old db, db, id, tx.user_id) }
  claim if not is_appointed { identical(db.sponsors, old db.sponsors) }

  members.set_role(edit tx, id, role.rank(), members.as_staff(officer), database)
  if occasion.makes_sponsor(role) { add_sponsors(edit db, id, tx.user_id) }
}

fn Occasion.makes_sponsor(self, role: Role) -> Bool {
  match self {
    // Inviting someone again as an officer counts too, whatever they were invited as before.
    :invitation => role is not :staff
    :change(old_rank) => role.rank() > old_rank
  }
}

fn add_sponsors(edit db: State, id: Str, giver_id: Str) {
  claim is_sponsored(old db, db, id, giver_id)

  var sponsors = db.sponsors_of(id)
  sponsors.add(giver_id)
  for sponsor in db.sponsors_of(giver_id) { sponsors.add(sponsor) }
  db.sponsors.put(id, sponsors)
}

// They've gained just the giver and all of the giver's sponsors, and nobody else has gained any.
spec fn is_sponsored(before: State, after: State, id: Str, giver_id: Str) -> Bool {
  after.sponsors.differs_only_at(before.sponsors, id) and every other: Text {
    after.sponsors_of(id).has(other)
      == (other == giver_id
        or before.sponsors_of(id).has(other)
        or before.sponsors_of(giver_id).has(other))
  }
}

// `ousted` is an account that's being disabled or demoted, with the role that it had. If that was
// admin, any unused invitation to a role that they sponsored may be to an address of their own. So
// this withdraws those, and returns the names that they were for.
fn withdraw_if_admin(officer: Staff, edit db: State, edit tx: Tx, ousted: Member) -> List<Text> {
  claim identical(db.sponsors, old db.sponsors)

  if not roles.is_admin(ousted.role) { return [] }
  unused = tx.members.list().items.filter(
    it => it.invited and it.role >= Role.officer.rank() and db.sponsors_of(it.id).has(ousted.id)
  )
  names = unused.map(member => account.name_of(db, member.id))
  for member in unused { withdraw(officer, edit db, edit tx, member.id) }
  names
}
