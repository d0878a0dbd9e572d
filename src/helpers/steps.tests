// The calls with which a scene sets up locations and records, and reads them back.
import calls { ExportCall, Seen }
import server/scenarios { TestClient }
import /share/change { Change }
import /share/effect { Effect }
import /share/ledger { Ledger }
import /share/location { Cycle, Place }
import /share/record { Record }
import /share/samples { day }
import ../decisions { Proposal }
import ../locations
import ../records
import ../requests { Note }
import ./users { signed_in }

// ## Locations

pub fn add_location(officer: TestClient, name: Str, country: Str, cycle: Cycle?) -> Text {
  officer.send(Server.locations.add(Place { name, country }, cycle))
}

// Returns the ids of Juba and Kabul.
pub fn add_posts() -> (Text, Text) {
  admin = signed_in("admin")
  (add_location(admin, "Juba", "South Sudan", 42), add_location(admin, "Kabul", "Afghanistan", 28))
}

// The admin sets the cycle from that day on.
pub fn change_cycle(location_id: Str, from: Str, cycle: Cycle?) {
  admin = signed_in("admin")
  seen = Seen.of(admin.send(Server.locations.one(location_id)).settings)
  admin.send(Server.locations.set_cycle(location_id, seen, day(from), cycle))
}

// ## Requests and decisions

// Returns the request's id.
pub fn ask(person: TestClient, change: Change, note: Note = "") -> Text {
  person.send(Server.requests.send(change, note))
}

// The call that Approve would send, from a queue that's loaded now.
pub fn approval(request_id: Str) -> ExportCall<()> { approval_by(signed_in("admin"), request_id) }

pub fn approval_by(officer: TestClient, request_id: Str) -> ExportCall<()> {
  locations = Frozen.of(officer.send(Server.locations.all()))
  for person in officer.send(Server.decisions.queue()) {
    request = person.waiting.first_where(it => it.id == request_id) else continue
    effect = Effect(request.change, Ledger { record: person.record, locations })
    return Server.decisions.approve(Seen.of(Proposal { person_id: person.id, request_id, effect }))
  }

  panic("that request isn't waiting")
}

// Has someone ask for a change, and the admin approve it.
pub fn grant(person: TestClient, change: Change) {
  signed_in("admin").send(approval(ask(person, change)))
}

// ## Reading back

pub fn record_of(person: TestClient) -> Record { copy person.send(Server.records.mine()).record }

pub fn confirmed_ledger(person: TestClient) -> Ledger {
  Ledger { record: record_of(person), locations: Frozen.of(person.send(Server.locations.all())) }
}
