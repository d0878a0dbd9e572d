// What the server saves, and the rules that it follows. Rows are held in memory, and each change is
// synced to a log on disk before the reply is sent.
import server/members
import server/private_rows { Private }
import server/saved_state
import server/store
import ../share/change { Change }
import ../share/location { Location }
import ../share/record { Record }
import ./roles { Role }

// A form shows the message that follows each `where`.
pub type UserName = Text
  where not it.is_blank() and it.char_count() <= 100, "Enter a name of up to 100 characters."

pub type Note = Text where it.char_count() <= 500, "Keep it to 500 characters."

// A change to their own record that someone has asked for, and that's waiting for an officer.
pub data Request { change: Change, note: Note, sent: Moment }

// A private row's owner is the person whom it's about, whose id also begins its key.
pub type State {
  // By user id. Show these to others, and not email addresses.
  pub names: store.Table<Text, UserName> = store.Table(),
  pub locations: store.Table<Text, Location> = store.Table(),  // by id
  pub records: store.Table<Text, Private<Record>> = store.Table(),
  pub requests: store.Table<(Text, Text), Private<Request>> = store.Table(),
}

pub State is store.Tables

pub const database = saved_state.Database<State>.new()

// Users sign in with an email address that they've shown is theirs. Their session is in a cookie.
pub const store_options: saved_state.Options = saved_state.Options {
  members: members.Options {
    token_transport: :cookie,
    names: :confirmed_emails,
    // So that an admin who leaves can be removed by another.
    top_role: Role.admin.rank(),
  },
}

pub State is saved_state.Stored {
  keeps_members = true
  keeps_jobs = true
  staff_role = Role.officer.rank()  // The lowest rank for an export that takes `Staff`.

  // This runs after every change, whichever mutation, job or sign-up made it. If a rule is broken,
  // nothing is saved. state.tests breaks each one on purpose.
  fn rules(before: State, after: State, edit tx: saved_state.Tx) {
    State { names, locations, records, requests } = after
    is_officer = tx.role >= Role.officer.rank()

    only_own_name = names.all_changes(before.names, (member_id, _, _) => member_id == tx.user_id)
    tx.guard_rule("only an officer sets someone else's name", only_own_name or is_officer)

    by_officer = locations.all_changes(before.locations, (_, _, location) => {
      is_officer and location is not none
    })

    kept_locations =
      tx.keeps_rule("only an officer sets a location, and none is removed", by_officer)
    proved require kept_locations

    by_another_officer = records.all_changes(before.records, (person_id, _, _) => {
      is_officer and person_id != tx.user_id
    })

    kept_records =
      tx.keeps_rule("only an officer changes a record, and never their own", by_another_officer)
    proved require kept_records

    own_requests = requests.all_changes(before.requests, (key, old_request, new_request) => {
      is_own = key.0 == tx.user_id
      if new_request is none { is_own or is_officer } else { is_own and old_request is none }
    })

    kept_requests =
      tx.keeps_rule("a request is made in one's own name, and never altered", own_requests)
    proved require kept_requests
  }

  fn invariants(before: State, after: State, edit checks: saved_state.Checks) {
    State { records, requests, .. } = after
    is_filed_right = records.all_changes(
      before.records,
      (id, _, row) => row is none or row?.owner == id,
    ) and requests.all_changes(before.requests, (key, _, row) => row is none or row?.owner == key.0)
    kept_filing =
      checks.keeps_rule("a private row belongs to the person it's about", is_filed_right)
    proved require kept_filing
  }
}
