// Starting the server takes most of a simulation's budget, so those in decisions.tests only get
// through about ten orders. These rerun each race on one server, with every mix of head starts.
import calls { Seen }
import tasks
import server/scenarios { Reply, set_disk_fault, wait }
import ../share/change { Change }
import ../share/days { earliest_day }
import ../share/location { CycleSetting }
import ../share/record { Stay }
import ../share/samples { day, span, stay }
import ./account
import ./decisions
import ./helpers/steps { add_posts, approval_by, ask, grant, record_of }
import ./helpers/users {
  Ousting, added_by_settings, id_of, invited, invited_staff, oust, signed_in,
}
import ./locations
import ./main { play }
import ./people
import ./records
import ./requests

with scenarios

// A save takes 20 ms in a race, so a call may come with another, while it's being saved, or after.
const head_starts: [Duration] = [0ms, 1ms, 10ms, 25ms, 100ms]

// Every way to give that many callers a delay each.
fn timings(callers: Size) -> List<List<Duration>> {
  if callers == 0 { return [[]] }
  timings(callers - 1).flat_map(others => head_starts.map(delay => others + [delay]))
}

// Returns who won. Each of the others has to be refused, with a reply that has this text.
fn winner_of(delays: [Duration], refusal: Str, send: fn(Int) -> Reply) -> Int {
  set_disk_fault(:slow(20ms))
  replies = tasks.map_index(delays.size, i => {
    wait(delays[i])
    send(i)
  })

  set_disk_fault(:ok)
  expect replies.count(reply => reply.contains(refusal)) == delays.size - 1
  replies.find_where(reply => reply.status() == 200) else panic("nobody won")
}

test "whenever an approval, a refusal and a withdrawal come, just one of them happens" {
  set_time_limit(2m)
  play(() => {
    ((ann, ann_id), (olga, _), (juba, _)) = (invited("ann"), invited("olga", :officer), add_posts())
    racers = [signed_in("admin"), olga, copy ann]
    var verdicts = List<Text>(), winners = Set<Int>()
    for round, delays in timings(3) {
      reported = Stay { location_id: juba, first: day("01-01") + round, last: day("01-01") + round }
      id = ask(ann, :add_stay(reported))
      sent = [
        approval_by(racers[0], id),
        Server.decisions.decline(ann_id, id, "No"),
        Server.requests.withdraw(id),
      ]
      winner = winner_of(delays, "already been decided", i => racers[i].post_call(sent[i]))
      winners.add(winner)
      if winner < 2 {
        verdicts.insert(0, ["approved by Admin", "declined by olga"][winner])
      }

      file = ann.send(Server.records.mine())
      expect file.waiting.is_empty() and file.record.stays.has(reported) == (winner == 0)
      expect file.history.map(it => "{it.verdict.name} by {it.officer}") == verdicts
    }

    expect winners.size == 3
  })
}

test "whenever two officers approve, one earned break isn't spent twice" {
  set_time_limit(2m)
  play(() => {
    (ann, (olga, _), (juba, kabul)) = (invited_staff("ann"), invited("olga", :officer), add_posts())
    (officers, breaks) =
      ([signed_in("admin"), olga], [span("03-08", "03-09"), span("03-15", "03-16")])
    grant(ann, :add_stay(stay(juba, "01-01")))
    var winners = Set<Int>()
    for delays in timings(2) {
      // Both breaks would be earned in Kabul, but Ann then withdraws that report.
      transfer = ask(ann, :add_stay(stay(kabul, "01-02")))
      ids = breaks.map(it => ask(ann, :add_break(it)))
      ann.send(Server.requests.withdraw(transfer))

      sent = ids.map(id => approval_by(officers[0], id))
      winner = winner_of(delays, "earned", i => officers[i].post_call(sent[i]))
      winners.add(winner)
      expect record_of(ann).breaks == [breaks[winner]]

      ann.send(Server.requests.withdraw(ids[1 - winner]))
      officers[0].send(approval_by(officers[0], ask(ann, :cancel_break(breaks[winner]))))
    }

    expect winners.size == 2
  })
}

test "whenever two officers approve, leave and a break don't get the same day" {
  set_time_limit(2m)
  play(() => {
    (ann, (olga, _), (juba, _)) = (invited_staff("ann"), invited("olga", :officer), add_posts())
    (officers, days) = ([signed_in("admin"), olga], span("03-08", "03-09"))
    grant(ann, :add_stay(stay(juba, "01-01")))
    var winners = Set<Int>()
    for delays in timings(2) {
      // Both can wait at once, since Ann asks in between to take the first back.
      ids = [Change.add_leave(days), :remove_leave(days), :add_break(days)].map(it => ask(ann, it))
      ann.send(Server.requests.withdraw(ids[1]))

      sent = [ids[0][..], ids[2][..]].map(id => approval_by(officers[0], id))
      winner = winner_of(delays, "That overlaps the", i => officers[i].post_call(sent[i]))
      winners.add(winner)
      expect (record_of(ann).leave.size, record_of(ann).breaks.size) == (1 - winner, winner)

      ann.send(Server.requests.withdraw(ids[2 - 2 * winner]))
      undoing: Change = if winner == 0 { :remove_leave(days) } else { :cancel_break(days) }
      officers[0].send(approval_by(officers[0], ask(ann, undoing)))
    }

    expect winners.size == 2
  })
}

test "whenever two officers set a cycle from the same screen, neither is silently undone" {
  set_time_limit(2m)
  play(() => {
    ((olga, _), (juba, _)) = (invited("olga", :officer), add_posts())
    officers = [signed_in("admin"), olga]
    var winners = Set<Int>()
    for round, delays in timings(2) {
      seen = Seen.of(officers[0].send(Server.locations.one(juba)).settings)
      sent =
        [0, 1].map(i => Server.locations.set_cycle(juba, seen, earliest_day, 100 + 2 * round + i))
      winner = winner_of(delays, "changed_elsewhere", i => officers[i].post_call(sent[i]))
      winners.add(winner)
      expect officers[0].send(Server.locations.one(juba)).settings == [
        CycleSetting {
          from: earliest_day,
          cycle: 100 + 2 * round + winner,
          set_by: ["Admin", "olga"][winner],
        },
      ]
    }

    expect winners.size == 2
  })
}

test "whenever someone reports a stay from two devices, it waits once" {
  set_time_limit(2m)
  play(() => {
    (devices, (juba, _)) = ([invited_staff("ann"), signed_in("ann")], add_posts())
    for delays in timings(2) {
      reporting = Server.requests.send(:add_stay(stay(juba, "01-01")), "")
      _ = winner_of(delays, "clashes with a request", i => devices[i].post_call(reporting))
      waiting = devices[0].send(Server.records.mine()).waiting
      expect waiting.size == 1
      devices[0].send(Server.requests.withdraw(waiting[0].id))
    }
  })
}

test "whenever two admins give one person a role, each who raised it is a sponsor" {
  set_time_limit(2m)
  play(() => {
    admins = [signed_in("admin"), added_by_settings("second")]
    admin_ids = ["admin", "second"].map(name => id_of(admins[0], name))
    var outcomes = Set<Bool>()
    for round, delays in timings(2) {
      (person, id) = invited("person{round}")
      sent = [Server.people.set_role(id, :officer), Server.people.set_role(id, :admin)]
      set_disk_fault(:slow(20ms))
      _ = tasks.map_index(2, i => {
        wait(delays[i])
        admins[i].post_call(sent[i])
      })

      set_disk_fault(:ok)

      // If they've ended up as an officer, the first admin came last, and only lowered their role.
      is_admin = person.send(Server.account.me()).is_admin
      outcomes.add(is_admin)
      expect admin_ids.map(it => person.send(Server.records.of(it)).may_correct)
        == [not is_admin, false]
    }

    expect outcomes.size == 2
  })
}

test "whenever an admin sends an invitation as they're disabled or demoted, it doesn't last" {
  set_time_limit(2m)
  play(() => {
    (admin, (_, dan_id), how) = (signed_in("admin"), invited("dan", :admin), each(Ousting.all))
    var outcomes = Set<Bool>()
    for delays in timings(2) {
      dan = signed_in("dan")
      set_disk_fault(:slow(20ms))
      were_done = tasks.map_index(2, i => {
        wait(delays[i])
        if i == 1 {
          return dan.post_call(Server.people.invite("eve", "eve@example.com", :admin)).status()
            == 200
        }

        _ = oust(admin, dan_id, how)
        true
      })

      set_disk_fault(:ok)
      outcomes.add(were_done[1])
      expect admin.send(Server.people.list()).map(it => it.name) == ["Admin", "dan"]
      _ = admin.send(Server.people.set_disabled(dan_id, false))
      _ = admin.send(Server.people.set_role(dan_id, :admin))
    }

    expect outcomes.size == 2
  })
}
