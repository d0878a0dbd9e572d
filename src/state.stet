// What the server saves, and the rules that it follows. Rows are held in memory, and each change is
// synced to a log on disk before the reply is sent.
import unicode
import server/members
import server/private_rows { Private }
import server/saved_state
import server/store
import ../share/change { Change }
import ../share/ledger { Ledger }
import ../share/location { Location }
import ../share/record { Record }
import ./roles { Role }

// A form shows the message that follows each `where`.
pub type UserName = Text
  where not it.is_blank() and it.char_count() <= 100, "Enter a name of up to 100 characters."

pub type Note = Text where it.char_count() <= 500, "Keep it to 500 characters."

// A change to their own record that someone has asked for, and that's waiting for an officer.
pub data Request { change: Change, note: Note, sent: Moment }

// An officer who changes a record without being asked has `corrected` it.
pub type Verdict = approved | declined | corrected

// A line of a person's history. The note is the person's, and the reason is the officer's.
pub data Decision {
  change: Change,
  note: Note,
  verdict: Verdict,
  reason: Note,
  officer_id: Text,
  made: Moment,
}

// One change to a location's name or its cycles.
pub data Revision { was: Location, now: Location, officer_id: Text, made: Moment }

// A private row's owner is the person whom it's about, whose id also begins its key.
pub type State {
  // By user id. Show these to others, and not email addresses.
  pub names: store.Table<Text, UserName> = store.Table(),
  pub locations: store.Table<Text, Location> = store.Table(),          // by id
  pub revisions: store.Table<(Text, Text), Revision> = store.Table(),  // under the location's id
  pub records: store.Table<Text, Private<Record>> = store.Table(),
  pub requests: store.Table<(Text, Text), Private<Request>> = store.Table(),
  pub history: store.Table<(Text, Text), Private<Decision>> = store.Table(),

  // By user id, the ids of those to whom they owe a role, whether or not they still have it.
  pub sponsors: store.Table<Text, Set<Text>> = store.Table(),
}

pub State is store.Tables

pub fn State.ledger_for(self, take record: Record) -> Ledger {
  Ledger { record, locations: Frozen.of(Map.of(@locations.all().to_list(), row => row)) }
}

// This has the person too, if someone whom they sponsored has since raised their role.
pub fn State.sponsors_of(self, person_id: Str) -> Set<Text> { @sponsors.get(person_id) else Set() }

// Whether someone else goes by this name, or by one that differs only in case or outer spaces.
pub fn State.is_name_taken(self, member_id: Str, name: Str) -> Bool {
  key = unicode.name_key(name)
  @names.all().to_list().any(((id, other)) => id != member_id and unicode.name_key(other) == key)
}

pub const database = saved_state.Database<State>.new()

// Users sign in with an email address that they've shown is theirs. Their session is in a cookie.
pub const store_options: saved_state.Options = saved_state.Options {
  members: members.Options {
    token_transport: :cookie,
    names: :confirmed_emails,
    // So that an admin who leaves can be removed by another.
    top_role: Role.admin.rank(),
  },
}

pub State is saved_state.Stored {
  keeps_members = true
  keeps_jobs = true
  staff_role = Role.officer.rank()  // The lowest rank for an export that takes `Staff`.

  // This runs after every change, whichever mutation or job made it. If a rule is broken, nothing
  // is saved. state.tests breaks each one on purpose.
  fn rules(before: State, after: State, edit tx: saved_state.Tx) {
    // A new table won't compile until it's listed here, and needs a rule of its own.
    State { names, locations: _, revisions: _, records: _, requests: _, history: _, sponsors: _ } =
      after

    // The rules for names stay here, since the prover only holds each mutation to the helpers'
    // `proved require` lines if this function has one too.
    is_officer = tx.role >= Role.officer.rank()
    only_own_name = names.all_changes(before.names, (member_id, _, _) => member_id == tx.user_id)
    kept_who_sets_names =
      tx.keeps_rule("only an officer sets someone else's name", only_own_name or is_officer)
    proved require kept_who_sets_names

    // The queue, the roster and the history show nothing else of who someone is.
    are_distinct = names.all_changes(before.names, (member_id, _, new_name) => {
      name = new_name else return true
      not after.is_name_taken(member_id, name)
    })

    tx.guard_rule(
      "nobody is given a name that's taken",
      are_distinct,
      message: "Someone already has that name. Add a middle name or a job title.",
    )

    rules_for_locations(before, after, edit tx)
    rules_for_private_rows(before, after, edit tx)
    rules_for_sponsors(before, after, edit tx)
    rules_for_decisions(before, after, edit tx)
  }

  fn invariants(before: State, after: State, edit checks: saved_state.Checks) {
    State { records, requests, history, .. } = after
    is_filed_right = records.all_changes(
      before.records,
      (id, _, row) => row is none or row?.owner == id,
    )
      and requests.all_changes(before.requests, (key, _, row) => row is none or row?.owner == key.0)
      and history.all_changes(before.history, (key, _, row) => row is none or row?.owner == key.0)
    kept_filing =
      checks.keeps_rule("a private row belongs to the person it's about", is_filed_right)
    proved require kept_filing
  }
}

// ## Locations, and who changed them

fn rules_for_locations(before: State, after: State, edit tx: saved_state.Tx) {
  State { names, locations, revisions, .. } = after
  is_officer = tx.role >= Role.officer.rank()

  is_set_by_officer = locations.all_changes(before.locations, (_, _, location) => {
    is_officer and location is not none
  })

  kept_who_sets_locations =
    tx.keeps_rule("only an officer sets a location, and none is removed", is_set_by_officer)
  proved require kept_who_sets_locations

  names_its_maker = locations.all_changes(before.locations, (_, old_location, new_location) => {
    location = new_location else return true
    location.settings.all(
      setting => setting.set_by == (names.get(tx.user_id) else "")
        or (old_location is some(earlier) and earlier.settings.has(setting))
    )
  })

  kept_cycles_signed =
    tx.keeps_rule("a cycle's setting names the officer who made it", names_its_maker)
  proved require kept_cycles_signed

  is_traced = locations.all_changes(before.locations, (id, old_location, new_location) => {
    old_location is none
      or new_location == old_location
      or revisions.count_under(id) > before.revisions.count_under(id)
  })

  is_truthful = revisions.all_changes(before.revisions, (key, old_revision, new_revision) => {
    revision = new_revision else return false
    old_revision is none
      and before.locations.get(key.0) == revision.was
      and locations.get(key.0) == revision.now
      and revision.officer_id == tx.user_id
      and revision.made == tx.now
  })

  kept_locations_traced = tx.keeps_rule(
    "each change to a location is kept for good, with who made it and when",
    is_traced and is_truthful,
  )
  proved require kept_locations_traced
}

// ## Who may write a record, a request or a line of history

fn rules_for_private_rows(before: State, after: State, edit tx: saved_state.Tx) {
  State { records, requests, history, .. } = after
  is_officer = tx.role >= Role.officer.rank()

  by_another_officer = records.all_changes(before.records, (person_id, _, _) => {
    is_officer and person_id != tx.user_id
  })

  kept_who_changes_records =
    tx.keeps_rule("only an officer changes a record, and never their own", by_another_officer)
  proved require kept_who_changes_records

  own_requests = requests.all_changes(before.requests, (key, old_request, new_request) => {
    is_own = key.0 == tx.user_id
    if new_request is none { is_own or is_officer } else { is_own and old_request is none }
  })

  kept_requests_unaltered =
    tx.keeps_rule("a request is made in one's own name, and never altered", own_requests)
  proved require kept_requests_unaltered

  is_only_added_to = history.all_changes(before.history, (key, old_line, _) => {
    old_line is none and is_officer and key.0 != tx.user_id
  })

  kept_history_unaltered = tx.keeps_rule(
    "only another officer adds to a history, and nobody rewrites it",
    is_only_added_to,
  )
  proved require kept_history_unaltered
}

// ## Sponsors

fn rules_for_sponsors(before: State, after: State, edit tx: saved_state.Tx) {
  State { records, history, sponsors, .. } = after

  none_is_lost = sponsors.all_changes(before.sponsors, (id, _, _) => {
    before.sponsors_of(id).all(sponsor => after.sponsors_of(id).has(sponsor))
  })

  kept_sponsors_for_good = tx.keeps_rule("a sponsor is for good", none_is_lost)
  proved require kept_sponsors_for_good

  own_sponsors = before.sponsors_of(tx.user_id)
  are_passed_on = sponsors.all_changes(before.sponsors, (id, _, _) => {
    (was, now) = (before.sponsors_of(id), after.sponsors_of(id))
    now.has(tx.user_id)
      and own_sponsors.all(sponsor => now.has(sponsor))
      and now.all(it => was.has(it) or it == tx.user_id or own_sponsors.has(it))
  })

  kept_sponsors_passed_on =
    tx.keeps_rule("someone's new sponsors are the giver and all of the giver's", are_passed_on)
  proved require kept_sponsors_passed_on

  owes_nothing = records.all_changes(before.records, (id, _, _) => not own_sponsors.has(id))
    and history.all_changes(before.history, (key, _, _) => not own_sponsors.has(key.0))
  kept_off_sponsors_records =
    tx.keeps_rule("nobody decides on or changes a sponsor's record", owes_nothing)
  proved require kept_off_sponsors_records
}

// ## How a decision ties a request, the history and the record together

fn rules_for_decisions(before: State, after: State, edit tx: saved_state.Tx) {
  State { records, requests, history, .. } = after

  is_signed = history.all_changes(before.history, (_, _, line) => {
    inside(line) is some(decision) and decision.officer_id == tx.user_id and decision.made == tx.now
  })

  kept_decisions_signed =
    tx.keeps_rule("a decision is saved in the name of whoever made it, with its time", is_signed)
  proved require kept_decisions_signed

  // This lets the next rules pair each line with one request, and with one change to a record.
  one_line_each = history.all_changes(before.history, (key, _, _) => {
    history.count_under(key.0) == before.history.count_under(key.0) + 1
  })

  kept_one_line_each = tx.keeps_rule("a person gets one line of history at a time", one_line_each)
  proved require kept_one_line_each

  was_asked_for = history.all_changes(before.history, (key, _, line) => {
    decision = inside(line) else return false
    gone = before.requests.count_under(key.0) - requests.count_under(key.0)
    if decision.verdict == :corrected { return decision.change.is_correction() and gone == 0 }
    gone == 1 and answers_one(decision, key.0, before.requests, requests)
  })

  kept_decisions_asked_for = tx.keeps_rule(
    "a decision answers one request that was waiting, and a correction none",
    was_asked_for,
  )
  proved require kept_decisions_asked_for

  is_answered = requests.all_changes(before.requests, (key, _, _) => {
    key.0 == tx.user_id or history.count_under(key.0) > before.history.count_under(key.0)
  })

  kept_requests_answered =
    tx.keeps_rule("only its sender removes a request without a decision on it", is_answered)
  proved require kept_requests_answered

  // A record can only take a step that share/applying.stet allows, so this is also what stops a
  // break that isn't earned.
  is_carried_out = history.all_changes(before.history, (key, _, line) => {
    decision = inside(line) else return false
    old_record = inside(before.records.get(key.0)) else Record {}
    new_record = inside(records.get(key.0)) else Record {}
    if decision.verdict == :declined { return new_record == old_record }
    leads_to(decision.change, after.ledger_for(old_record), new_record)
  })

  is_accounted_for = records.all_changes(before.records, (person_id, _, _) => {
    history.count_under(person_id) > before.history.count_under(person_id)
  })

  kept_records_match_history =
    tx.keeps_rule("a record changes just as its history says", is_carried_out and is_accounted_for)
  proved require kept_records_match_history
}

type Requests = store.Table<(Text, Text), Private<Request>>

// Whether this decision is on a request of theirs that was waiting, and no longer is.
fn answers_one(decision: Decision, person_id: Str, before: Requests, after: Requests) -> Bool {
  claim every key: (Text, Text) {
    if key.0 == person_id
        and after.row(key) is none
        and held(before.row(key)) is some(request)
        and request.change == decision.change
        and request.note == decision.note {
      result
    }
  }

  before.all().under(person_id).keys().any(key => {
    request = inside(before.get(key)) else return false
    not after.has(key) and request.change == decision.change and request.note == decision.note
  })
}

pub fn leads_to(change: Change, ledger: Ledger, record: Record) -> Bool {
  changed = change.applied_to(ledger) catch _ { return false }
  changed.record == record
}

// Only the rules may call this, as a claim in main.stet checks.
fn inside<T: Copy>(stored: Private<T>?) -> T? {
  row = try stored
  copy try row.read(private_rows.read_as(row.owner))
}

// What's in a private row, for claims. No code can call it.
pub spec fn held<T: Copy>(stored: Private<T>?) -> T? { inside(stored) }
