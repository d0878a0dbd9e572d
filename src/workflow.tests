// A server that refused everything would keep every rule in state.stet. So this runs generated
// steps on both the server and a plain model, which says which of them have to be accepted.
import calls { Seen }
import server/scenarios { kill, start }
import ../share/change { Change }
import ../share/effect { Effect }
import ../share/ledger { Ledger }
import ../share/record { Record }
import ./decisions
import ./helpers/steps { add_posts, approval_by }
import ./helpers/users { invited, signed_in }
import ./helpers/wishes { Wish }
import ./locations
import ./main { play }
import ./records
import ./requests

with scenarios

type Action =
  | ask(Wish)
  | correct(Wish)
  | approve(newest: Bool)
  | decline(newest: Bool)
  | withdraw(newest: Bool)
  | crash

type Actions = List<Action> where it.size <= 20

// Returns how many of the actions were accepted.
fn compare_with_model(actions: [Action]) -> Int {
  ((ann, ann_id), admin, (juba, kabul)) = (invited("ann"), signed_in("admin"), add_posts())
  var ledger = Ledger {
    record: Record {},
    locations: Frozen.of(admin.send(Server.locations.all())),
  }

  var waiting = List<(Text, Change)>(), history = List<(Change, records.Verdict)>(), accepted = 0
  for action in actions {
    match action {
      :ask(wish) => {
        var hoped_for = copy ledger
        for (_, earlier) in waiting {
          hoped_for = earlier.applied_to(hoped_for) catch _ { continue }
        }

        change = wish.change(hoped_for.record, juba, kabul) else continue
        id = ann.send(Server.requests.send(change, "")) catch e {
          expect e.kind is :invalid and change.objection(hoped_for) is not none
          continue
        }

        expect change.objection(hoped_for) is none
        waiting.push((id, change))
      }
      :correct(wish) => {
        change = wish.change(ledger.record, juba, kabul) else continue
        is_new = wish is :transfer(_, _) | :visit(_) | :leave(_) | :rest(_)
        admin.send(
          Server.decisions.correct(ann_id, change, Seen.of(Effect(change, ledger)), "Why")
        ) catch e {
          expect if is_new { e.kind is :forbidden } else { change.objection(ledger) == e.message }
          continue
        }

        expect not is_new
        ledger = change.applied_to(ledger)
        history.insert(0, (change, :corrected))
      }
      :approve(newest) | :decline(newest) | :withdraw(newest) => {
        position = if newest { waiting.size - 1 } else { 0 }
        (id, change) = copy (waiting.get(position) else continue)
        if action is :approve(_) {
          admin.send(approval_by(admin, id)) catch e {
            expect change.objection(ledger) == e.message
            continue
          }

          ledger = change.applied_to(ledger)
          history.insert(0, (change, :approved))
        } else if action is :decline(_) {
          admin.send(Server.decisions.decline(ann_id, id, "No"))
          history.insert(0, (change, :declined))
        } else {
          ann.send(Server.requests.withdraw(id))
        }

        waiting.remove(position)
      }
      :crash => {
        kill()
        start([])
      }
    }

    accepted += 1
    file = ann.send(Server.records.mine())
    expect file.record == ledger.record
    expect file.waiting.map(it => (it.id, it.change)) == waiting
    expect file.history.map(it => (it.change, it.verdict)) == history
  }

  accepted
}

test "the server agrees with a plain model" (actions: Actions) {
  set_time_limit(2m)
  play(() => {
    _ = compare_with_model([Action.ask(:transfer(0, false)), :approve(true)] + actions)
  })
}

test "every kind of request can be approved, and every kind of correction made" {
  wishes: List<Wish> = [
    :transfer(0, false), :visit(2), :rest(8), :rest(16), :cancel_break, :transfer(17, true),
    :end_stay(20), :remove_stay, :visit(4), :move_visit(5), :remove_visit, :leave(2), :leave(4),
    :move_leave(5), :remove_leave,
  ]
  corrections: List<Action> = [
    :correct(:cancel_break), :correct(:end_stay(1)), :correct(:remove_stay),
    :correct(:move_visit(3)), :correct(:remove_visit), :correct(:move_leave(3)),
    :correct(:remove_leave),
  ]
  actions = wishes.flat_map(wish => [Action.ask(wish), :approve(true)]) + corrections
  play(() => { expect compare_with_model(actions) == 37 })
}

test "a request that can no longer be granted is refused, and can still be declined" {
  actions: List<Action> = [
    :ask(:transfer(0, false)), :ask(:rest(8)), :decline(false), :approve(false), :crash,
    :decline(false),
  ]
  play(() => { expect compare_with_model(actions) == 5 })
}
