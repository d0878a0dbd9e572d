import server/scenarios { anonymous, kill, start }
import ../share/record { Span, Stay }
import ../share/samples { day, span, stay }
import ./helpers/steps { add_location, ask }
import ./helpers/users { invited_staff, signed_in }
import ./main { play }

with scenarios

fn add_juba() -> Text { add_location(signed_in("admin"), "Juba", "South Sudan", 42) }

test "a reported stay waits, counts for nothing, and can be withdrawn only by its sender" {
  play(() => {
    (ann, bo, juba) = (invited_staff("ann"), invited_staff("bo"), add_juba())
    id = ask(ann, :add_stay(stay(juba, "01-01")), note: "Flight UN 412")
    file = ann.send(Server.records.mine())
    expect file.waiting.map(it => it.note) == ["Flight UN 412"]
    expect file.record.stays.is_empty()
    expect bo.send(Server.records.mine()).waiting.is_empty()

    for other in [bo, signed_in("admin")] {
      expect other.send(Server.requests.withdraw(id)) fails e and e.kind is :not_found
    }

    ann.send(Server.requests.withdraw(id))
    expect ann.send(Server.records.mine()).waiting.is_empty()
    expect anonymous().send(Server.records.mine()) fails e and e.kind is :signed_out
  })
}

test "a request is checked as if the waiting ones had been approved" {
  play(() => {
    (ann, juba) = (invited_staff("ann"), add_juba())
    expect ask(ann, :add_break(span("03-08", "03-14"))) fails e
      and e.message == "Only 0% of a break is earned by that day."
    _ = ask(ann, :add_stay(stay(juba, "01-01")))
    _ = ask(ann, :add_break(span("03-08", "03-14")))
    expect ask(ann, :add_stay(stay(juba, "01-01"))) fails e
      and e.message.starts_with("That clashes with a request that you have waiting.")
    expect ask(ann, :add_break(span("03-20", "03-26"))) fails e and e.message.contains("Only 69%")
  })
}

test "a mistyped year, an unknown location and a flood of requests are refused" {
  play(() => {
    (ann, juba) = (invited_staff("ann"), add_juba())
    far_ahead = Stay { location_id: juba, first: day("03-01") + 732, last: none }
    expect ask(ann, :add_stay(far_ahead)) fails e and e.message.contains("Check the year")
    expect ask(ann, :add_stay(stay("nowhere", "01-01"))) fails e and e.message.contains("listed")

    for offset in 0..20 {
      _ = ask(ann, :add_stay(Stay { ..far_ahead, first: day("01-01") + offset }))
    }

    expect ask(ann, :add_stay(stay(juba, "02-01"))) fails e and e.message.contains("20 requests")
  })
}

test "a visit or leave can't begin more than two years ahead, even by a correction" {
  play(() => {
    (ann, juba) = (invited_staff("ann"), add_juba())
    (visit, spell) = (stay(juba, "01-01", "01-02"), span("01-01", "01-02"))
    for change in [Change.add_visit(visit), :add_leave(spell)] { _ = ask(ann, change) }
    for first in [day("03-01") + 732, day("03-01") + 731] {
      for change in [
        Change.correct_visit(visit, Stay { ..visit, first, last: first }),
        :correct_leave(spell, Span { first, last: first }),
        :add_visit(Stay { ..visit, first, last: first }),
        :add_leave(Span { first, last: first }),
      ] {
        id = ask(ann, change) catch e {
          expect first == day("03-01") + 732 and e.message.contains("Check the year")
          continue
        }

        expect first == day("03-01") + 731
        ann.send(Server.requests.withdraw(id))
      }
    }
  })
}

test "a request is saved once, even if it's sent again after the server is killed" {
  play(() => {
    (ann, juba) = (invited_staff("ann"), add_juba())
    same_call = ann.with_header("idempotency-key", "k1")
    id = ask(same_call, :add_stay(stay(juba, "01-01")))
    kill()
    start([])
    expect ask(same_call, :add_stay(stay(juba, "01-01"))) == id
    expect ann.send(Server.records.mine()).waiting.size == 1
  })
}
