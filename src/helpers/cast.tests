// The people and places that the page's tests share. Every scene starts on Monday 1 March 2027.
import server/scenarios { TestClient }
import /share/record { Stay }
import /share/samples { span, stay }
import ../roles { Role }
import ./steps { add_location, add_posts, ask, grant, record_of }
import ./users { invited, signed_in }

pub data Cast { ann: TestClient, ann_id: Text, juba: Text, kabul: Text, geneva: Text }

// Juba's cycle is 42 days and Kabul's is 28, and Geneva has none. Ann has no stays.
pub fn newcomer() -> Cast {
  ((ann, ann_id), (juba, kabul)) = (invited("ann"), add_posts())
  Cast {
    ann,
    ann_id,
    juba,
    kabul,
    geneva: add_location(signed_in("admin"), "Geneva", "Switzerland", none),
  }
}

// Ann has 3/28 left over from a break, and has since earned 6/28 in Kabul and 15/42 in Juba. That's
// 19/28 in all, so she needs 13 1/2 more days in Juba, and can start a break on 15 March.
pub fn midway() -> Cast {
  cast = newcomer()
  grant(cast.ann, :add_stay(stay(cast.kabul, "01-01")))
  grant(cast.ann, :add_break(span("02-01", "02-07")))
  grant(cast.ann, :add_stay(stay(cast.juba, "02-14")))
  cast
}

// Ann also has a coming break, a visit and leave. She has asked to change each, and then her stay.
pub fn second_thoughts() -> Cast {
  cast = midway()
  (rest, visit, spell) =
    (span("03-15", "03-21"), stay(cast.kabul, "04-05", "04-09"), span("04-19", "04-23"))
  grant(cast.ann, :add_break(rest))
  grant(cast.ann, :add_visit(visit))
  grant(cast.ann, :add_leave(spell))
  _ = ask(cast.ann, :correct_visit(visit, stay(cast.kabul, "04-05", "04-12")))
  _ = ask(cast.ann, :correct_leave(spell, span("04-19", "04-26")))
  _ = ask(cast.ann, :cancel_break(rest))
  _ = ask(cast.ann, :correct_stay(stay(cast.juba, "02-14"), stay(cast.juba, "02-14", "12-31")))
  cast
}

// Ann is posted to Geneva, and is visiting Kabul from February through April. She has had 9 days
// there before three of leave, and 16 since.
pub fn on_long_visit() -> Cast {
  cast = newcomer()
  grant(cast.ann, :add_stay(stay(cast.geneva, "01-01")))
  grant(cast.ann, :add_visit(stay(cast.kabul, "02-01", "04-30")))
  grant(cast.ann, :add_leave(span("02-10", "02-12")))
  cast
}

// A new colleague, whose stay at that location is confirmed.
pub fn posted(
  name: Str,
  location_id: Str,
  since: Str = "01-01",
  role: Role = :staff,
) -> TestClient {
  (person, _) = invited(name, role)
  grant(person, :add_stay(stay(location_id, since)))
  person
}

// Splits the stay that has its days, as confirming a visit did in earlier releases.
pub fn interrupt(person: TestClient, short: Stay) {
  posting = record_of(person).host_of(short) else fail NoPosting {}
  grant(person, :add_stay(short))
  grant(person, :add_stay(Stay { ..posting, first: short.end() }))
}

pub data NoPosting {}
