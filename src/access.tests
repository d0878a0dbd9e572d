import calls { Seen }
import server/access_test { Customer }
import server/scenarios { Reply, TestClient, anonymous }
import server/two_worlds
import ../share/change { Change }
import ../share/effect { Effect }
import ../share/record { Span }
import ../share/samples { day, span, stay }
import ./away
import ./decisions
import ./helpers/steps { add_location, add_posts, approval, ask, grant }
import ./helpers/users { invited, invited_staff, signed_in }
import ./locations
import ./main { play }
import ./people
import ./records
import ./requests { Note }

// This fails if a user can see or change what's another's, or use what's only for officers. It
// finds each export by itself, so only what is meant to be shared is listed.
test "each route keeps users apart" with scenarios {
  set_time_limit(5m)
  access_test.run(play_with_juba, set_up_users, [
    :shared("/_calls/account/join"),
    :shared("/_calls/reset/*"),
    :shared("/_calls/locations/all"),
    // Not `:shared`, which would let a leaver use it too.
    :shared_input("/_calls/locations/one", "id"),
    :shared_reply("/_calls/locations/one"),
  ])
}

test "an officer who is disabled or demoted can't use the ids that they had" with scenarios {
  play(() => {
    ((ann, ann_id), (olga, olga_id), (juba, _)) =
      (invited("ann"), invited("olga", :officer), add_posts())
    in_juba = stay(juba, "01-01")
    grant(ann, :add_stay(in_juba))
    id = ask(ann, :add_break(span("03-08", "03-14")))
    (approving, own_id) = (approval(id), ask(olga, :add_stay(in_juba)))
    before = olga.send(Server.records.of(ann_id))

    is_disabled = each(true, false)
    _ = signed_in("admin").send(
      if is_disabled {
        Server.people.set_disabled(olga_id, true)
      } else {
        Server.people.set_role(olga_id, :staff)
      }
    )

    effect = Seen.of(Effect { removed: [in_juba], vacated: [in_juba] })
    for reply in [
      olga.post_call(Server.records.of(ann_id)),
      olga.post_call(Server.away.for_queue()),
      olga.post_call(Server.away.for_own_break(span("03-08", "03-14"))),
      olga.post_call(approving),
      olga.post_call(Server.decisions.decline(ann_id, id, "No")),
      olga.post_call(Server.decisions.correct(ann_id, :remove_stay(in_juba), effect, "Why not")),
    ] {
      expect reply.status() == if is_disabled { 401 } else { 403 }
    }

    expect (olga.post_call(Server.requests.withdraw(own_id)).status() == 401) == is_disabled
    expect signed_in("admin").send(Server.records.of(ann_id)) == before
  })
}

// These play a scene twice, changing only a secret, and fail if any route then sends an outsider
// something different.
test "a colleague can't tell where someone is, or what they've asked for" with scenarios {
  set_time_limit(5m)
  two_worlds.run(play, worlds => {
    ((ann, ann_id), bo, (juba, kabul)) = (invited("ann"), invited_staff("bo"), add_posts())
    grant(bo, :add_stay(stay(juba, "01-01")))
    _ = worlds.secretly_either(
      owner: ann,
      outsiders: [copy bo, anonymous()],
      () => go_to(ann, juba, "03-08"),
      () => go_to(ann, kabul, "03-09"),
    )

    try_writes(bo, ann_id, juba)
  })
}

test "a colleague can't tell whether someone has any stays, requests or history" with scenarios {
  set_time_limit(5m)
  two_worlds.run(play, worlds => {
    ((ann, ann_id), bo, (juba, _)) = (invited("ann"), invited_staff("bo"), add_posts())
    grant(bo, :add_stay(stay(juba, "01-01")))
    _ = worlds.secretly(owner: ann, outsiders: [copy bo, anonymous()], () => {
      declined = ask(ann, :add_stay(stay(juba, "02-01")))
      signed_in("admin").send(Server.decisions.decline(ann_id, declined, "Wrong date"))
      go_to(ann, juba, "03-08")
    })

    try_writes(bo, ann_id, juba)
  })
}

fn go_to(person: TestClient, location_id: Str, break_day: Str) -> Reply {
  grant(person, :add_stay(stay(location_id, "01-01")))
  grant(person, :add_visit(stay(location_id, "04-01", "04-03")))
  grant(person, :add_leave(Span { first: day(break_day) + 30, last: day("04-20") }))
  person.post_call(Server.requests.send(:add_break(span(break_day, "03-14")), "To see family"))
}

test "only officers can tell what someone's email address is" with scenarios {
  set_time_limit(5m)
  two_worlds.run(play, worlds => {
    (admin, (bo, bo_id), (juba, _)) = (signed_in("admin"), invited("bo"), add_posts())
    _ = worlds.secretly_either(
      owner: admin,
      outsiders: [copy bo, anonymous()],
      () => admin.post_call(Server.people.invite("Ann", "ann@example.com", :staff)),
      () => admin.post_call(Server.people.invite("Ann", "amy@example.com", :staff)),
    )

    try_writes(bo, bo_id, juba)
  })
}

// The writes whose arguments have to agree with each other, which two_worlds can't make up.
fn try_writes(outsider: TestClient, person_id: Str, juba: Str) {
  _ = outsider.post_call(Server.requests.send(:add_stay(stay(juba, "02-01")), ""))
  in_juba = stay(juba, "01-01")
  effect = Seen.of(Effect { removed: [in_juba], vacated: [in_juba] })
  _ = outsider.post_call(
    Server.decisions.correct(person_id, :remove_stay(in_juba), effect, "Why not")
  )
  settings = Seen.of(outsider.send(Server.locations.one(juba)).settings)
  _ = outsider.post_call(Server.locations.set_cycle(juba, settings, day("03-01"), 7))
  _ = outsider.post_call(Server.locations.remove_cycle(juba, settings, day("03-01")))
}

fn play_with_juba(scene: fn()) {
  play(() => {
    _ = add_location(signed_in("admin"), "Juba", "South Sudan", 42)
    scene()
  })
}

// List what a lower role may use after `except`, so that a route that's added later is refused too.
const only_for_admins = """
  /_calls/people/* except /_calls/people/list /_calls/people/invite /_calls/people/withdraw
  /_calls/people/set_disabled
  """

const needs_an_account =
  "/_calls/* except /_calls/account/join /_calls/account/sign_in /_calls/reset/*"

// This is called for each of two users, on one server. If the test can't make an export work, it
// prints a line to add here, and a release waits for that.
fn set_up_users(name: Str) -> Customer {
  (user, signed_out, admin) = (invited_staff(name), invited_staff("old-{name}"), signed_in("admin"))
  expect signed_out.post("/_calls/sign_out", "").status() == 204
  ((clerk, _), (leaver, leaver_id)) =
    (invited("clerk-{name}", :officer), invited("left-{name}", :officer))
  juba = copy admin.send(Server.locations.all()).keys()[0]
  (gone, gone_id) = invited("gone-{name}", :admin)
  _ = admin.send(Server.people.set_disabled(gone_id, true))

  // The leaver has an id that works, which mustn't once they've left.
  _ = leaver.send(Server.locations.one(add_location(leaver, "Camp {name}", "Chad", 28)))

  grant(user, :add_stay(stay(juba, "01-01")))
  _ = ask(leaver, :add_stay(stay(juba, "01-01")))
  fill_queue(user, juba, "Sent by {name}")
  Customer {
    people: [user],
    staff: [copy admin, copy clerk],  // They may see every user's data.
    staff_only: [
      "/_calls/people/*", "/_calls/decisions/*", "/_calls/locations/add",
      "/_calls/locations/rename", "/_calls/locations/set_cycle", "/_calls/locations/remove_cycle",
      "/_calls/locations/revisions", "/_calls/records/of", "/_calls/roster/*", "/_calls/away/*",
    ],
    refused: [
      (signed_out, "/_calls/account/me"),
      (clerk, only_for_admins),
      (gone, needs_an_account),
    ],
    leavers: [(leaver, admin.new_call(Server.people.set_disabled(leaver_id, true)))],
  }
}

// Sends every kind of request, and then as many more as may wait. No request can be sent twice, and
// only a full queue lets the test see that, and try `send` as a route that works once.
fn fill_queue(user: TestClient, juba: Str, note: Note) {
  (rest, visit) = (span("03-08", "03-14"), stay(juba, "01-10", "01-12"))
  shorter = stay(juba, "01-10", "01-11")
  changes: List<Change> = [
    :add_break(rest),
    :cancel_break(rest),
    :add_visit(visit),
    :correct_visit(visit, shorter),
    :remove_visit(shorter),
    :add_leave(span("01-20", "01-22")),
    :correct_leave(span("01-20", "01-22"), span("01-20", "01-21")),
    :remove_leave(span("01-20", "01-21")),
    :correct_stay(stay(juba, "01-01"), stay(juba, "01-01", "01-09")),
    :remove_stay(stay(juba, "01-01", "01-09")),
  ]

  for change in changes { _ = ask(user, change, note: note) }
  for date in 1..=20 - changes.size {
    _ = ask(user, :add_stay(stay(juba, "07-{date.zero_pad(2)}")), note: note)
  }
}

// Older data can have such an invitation, from an admin who was then disabled.
test "an officer who is only invited doesn't count as someone who can decide" {
  is_invited = each(true, false)
  pat = Member {
    id: "pat",
    name: "pat@example.com",
    role: Role.officer.rank(),
    invited: is_invited,
  }

  expect has_decider(State {}, [pat], "ann") != is_invited
}
