import tasks
import server/scenarios
import ../share/samples { span, stay }
import ./helpers/steps { add_posts, approval, ask, grant, record_of }
import ./helpers/users { invited, invited_staff, signed_in }
import ./main { play }

with scenarios

test "an approval changes the record, a refusal doesn't, and both go in the history" {
  play(() => {
    ((ann, ann_id), (olga, _), (juba, _)) = (invited("ann"), invited("olga", :officer), add_posts())
    olga.send(approval(ask(ann, :add_stay(stay(juba, "01-01")))))
    id = ask(ann, :add_break(span("03-08", "03-14")))
    olga.send(Server.decisions.decline(ann_id, id, "No cover that week"))

    file = ann.send(Server.records.mine())
    expect file.record == Record { stays: [stay(juba, "01-01")] } and file.waiting.is_empty()
    expect file.history.map(it => "{it.verdict.name} by {it.officer}: {it.reason}")
      == ["declined by olga: No cover that week", "approved by olga: "]
  })
}

test "nobody confirms their own stay or approves their own break, whatever their role" {
  play(() => {
    ((me, my_id), (juba, _)) = (invited("me", each(:staff, :officer, :admin)), add_posts())
    for change in [Change.add_stay(stay(juba, "01-01")), :add_break(span("03-08", "03-14"))] {
      (before, id) = (record_of(me), ask(me, change))
      expect me.send(approval(id)) fails e and e.kind is :forbidden
      expect me.send(Server.decisions.decline(my_id, id, "No")) fails e and e.kind is :forbidden
      expect record_of(me) == before
      signed_in("admin").send(approval(id))
    }
  })
}

test "staff can't see the queue, or decide for a colleague" {
  play(() => {
    (ann, bo, (juba, _)) = (invited_staff("ann"), invited_staff("bo"), add_posts())
    id = ask(ann, :add_stay(stay(juba, "01-01")))
    expect bo.send(Server.decisions.queue()) fails e and e.kind is :forbidden
    expect bo.send(approval(id)) fails e and e.kind is :forbidden
  })
}

test "a break can't be approved until the stay that earns it is confirmed" {
  play(() => {
    (ann, admin, (juba, _)) = (invited_staff("ann"), signed_in("admin"), add_posts())
    stay_id = ask(ann, :add_stay(stay(juba, "01-01")))
    break_id = ask(ann, :add_break(span("03-08", "03-14")))
    expect admin.send(approval(break_id)) fails e and e.message.starts_with("Only 0%")
    admin.send(approval(stay_id))
    admin.send(approval(break_id))
    expect record_of(ann).breaks == [span("03-08", "03-14")]
  })
}

test "an approval is refused if it would now do more than the officer was shown" {
  play(() => {
    (ann, admin, (juba, kabul)) = (invited_staff("ann"), signed_in("admin"), add_posts())
    first = ask(ann, :add_stay(stay(juba, "01-01")))
    second = ask(ann, :add_stay(stay(kabul, "02-01")))
    stale = approval(second)
    admin.send(approval(first))
    expect admin.send(stale) fails e and e.code == "changed_elsewhere"
    admin.send(approval(second))
    expect record_of(ann).stays == [stay(juba, "01-01", "01-31"), stay(kabul, "02-01")]
  })
}

test "a transfer isn't approved unwarned if a return to the old posting has since been confirmed" {
  play(() => {
    (ann, admin, (juba, kabul)) = (invited_staff("ann"), signed_in("admin"), add_posts())
    grant(ann, :add_stay(stay(juba, "01-01")))
    grant(ann, :add_stay(stay(kabul, "04-01")))
    id = ask(ann, :add_stay(stay(kabul, "03-08")))
    stale = approval(id)
    grant(ann, :add_stay(stay(juba, "05-01")))
    expect admin.send(stale) fails e and e.code == "changed_elsewhere"
    admin.send(approval(id))
  })
}

test "when an approval, a refusal and a withdrawal race, just one of them happens" {
  play(() => {
    ((ann, ann_id), (olga, _)) = (invited("ann"), invited("olga", :officer))
    id = ask(ann, :add_stay(stay(add_posts().0, "01-01")))
    racers = [signed_in("admin"), olga, copy ann]
    sent = [approval(id), Server.decisions.decline(ann_id, id, "No"), Server.requests.withdraw(id)]
    simulate(only: [], () => {
      statuses = tasks.map_index(3, i => racers[i].post_call(sent[i]).status())
      expect statuses.count(status => status == 404) == 2
      expect record_of(ann).stays.is_empty() == (statuses[0] == 404)
    })
  })
}

test "two officers at once can't spend one earned break twice" {
  play(() => {
    (ann, (olga, _), (juba, kabul)) = (invited_staff("ann"), invited("olga", :officer), add_posts())
    grant(ann, :add_stay(stay(juba, "01-01")))

    // Both breaks would be earned in Kabul, but Ann then withdraws that report.
    transfer = ask(ann, :add_stay(stay(kabul, "01-02")))
    ids = [span("03-08", "03-09"), span("03-15", "03-16")].map(it => ask(ann, :add_break(it)))
    ann.send(Server.requests.withdraw(transfer))

    (officers, sent) = ([signed_in("admin"), olga], ids.map(id => approval(id)))
    simulate(only: [], () => {
      _ = tasks.map_index(2, i => officers[i].post_call(sent[i]))
      expect record_of(ann).breaks.size == 1
    })
  })
}

test "an approval is saved once, even if the server crashes or its disk fails" {
  play(() => {
    ann = invited_staff("ann")
    approving = approval(ask(ann, :add_stay(stay(add_posts().0, "01-01"))))
    same_call = signed_in("admin").with_header("idempotency-key", "k1")
    _ = simulate(() => same_call.post_call(approving))
    same_call.send(approving)
    file = ann.send(Server.records.mine())
    expect file.record.stays.size == 1 and file.history.size == 1 and file.waiting.is_empty()
  })
}

test "an officer corrects someone else's record, but can't add to it or touch their own" {
  play(() => {
    ((ann, ann_id), (olga, olga_id)) = (invited("ann"), invited("olga", :officer))
    in_juba = stay(add_posts().0, "01-01")
    for person in [copy ann, copy olga] { grant(person, :add_stay(in_juba)) }
    (removal, effect) =
      (Change.remove_stay(in_juba), Seen.of(Effect { removed: [in_juba], vacated: [in_juba] }))

    for (caller, person_id, change) in [
      (copy ann, copy ann_id, copy removal),
      (copy ann, copy olga_id, copy removal),
      (copy olga, copy olga_id, copy removal),
      (copy olga, copy ann_id, Change.add_break(span("03-08", "03-14"))),
    ] {
      expect caller.send(Server.decisions.correct(person_id, change, effect, "Why not")) fails e
        and e.kind is :forbidden
    }

    unseen = Server.decisions.correct(ann_id, removal, Seen.of(Effect {}), "Wrong person")
    expect olga.send(unseen) fails e and e.code == "changed_elsewhere"
    expect record_of(ann).stays == [in_juba]
    olga.send(Server.decisions.correct(ann_id, removal, effect, "Wrong person"))
    expect record_of(ann).stays.is_empty()
  })
}
