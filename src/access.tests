import calls { Edit }
import server/access_test { Customer }
import server/scenarios { Reply, TestClient, anonymous }
import server/two_worlds
import ./helpers/accounts { invited, joined, named_steward, signed_in }
import ./helpers/letters {
  add_names_to, adding, make_pledge, Matter, pledging_by, post_letter, send_letter, sent_alone,
  sent_matter, settling, supporters, taking_down, wording_of,
}
import ./letter { Topic, Wording }
import ./main { play }
import ./people
import ./pledging
import ./sending { Addition }
import ./threads
import ./writing

// This finds each export by itself, and fails if one lets someone see or change what's another's,
// or use what's only for stewards.
test "each route keeps people apart" with scenarios {
  set_time_limit(5m)
  access_test.run(play, set_up_people, [
    :shared("/_calls/account/join"), :shared("/_calls/reset/*"),
    :shared("/_calls/board/*"),
    :shared("/_calls/pledging/*"),
    :shared("/_calls/takedowns/recent"),
  ])
}

// This lists what's allowed, so that a route that's added later is tried too.
const only_when_signed_in = """
  /_calls/* except /_calls/account/join /_calls/account/sign_in /_calls/reset/*
  /_calls/session /_calls/sign_out
  """

// This is called for each of two residents, on one server.
fn set_up_people(name: Str) -> Customer {
  ((resident, _), signed_out, steward) = (invited(name), joined("old-{name}"), signed_in("admin"))
  (early, _) = invited("early-{name}")
  (joined_late, to_join) = (sent_alone(early), sent_alone(early))
  expect signed_out.post("/_calls/sign_out", "").status() == 204
  (leaver, leaver_id) = invited("left-{name}")
  steward.send(Server.people.set_role(leaver_id, :steward))
  steward.send(Server.people.set_removed(leaver_id, true))
  _ = (joined("new-{name}"), joined("other-{name}"))
  draft = post_letter(resident, "A draft by {name}")
  rewording = Edit.of(wording_of("A draft by {name}"), wording_of("A better draft by {name}"))
  _ = resident.send(Server.writing.reword(draft, rewording))
  for topic in [Topic.utilities, :grounds, :park_rules, :other] {
    saved = resident.send(Server.writing.own_wording(draft))
    _ = resident.send(Server.writing.reword(draft, Edit.of(saved, Wording { ..saved, topic })))
  }

  (ready, gone) =
    (post_letter(resident, "A plea by {name}"), post_letter(resident, "A letter by {name}"))
  for id in [copy ready, copy gone] { make_pledge(resident, id, 1) }
  send_letter(resident, gone)
  resident.send(Server.threads.write(gone, "A message by {name}", true))
  resident.send(settling(gone, 1))
  for id in [copy joined_late, to_join] { make_pledge(resident, id, 2) }
  add_names_to(resident, joined_late)
  steward.send(taking_down(post_letter(resident)))
  Customer {
    people: [resident],
    staff: [copy steward],
    staff_only: ["/_calls/people/*", "/_calls/takedowns/take_down"],
    refused: [(signed_out, only_when_signed_in), (leaver, only_when_signed_in)],
  }
}

// This plays a scene twice, changing only a secret, and fails if any route then sends an outsider
// something different.
test "only a steward can tell who has an account" with scenarios {
  set_time_limit(5m)
  two_worlds.run(play, worlds => {
    (steward, (bo, _), (gil, _)) = (named_steward(), invited("bo"), invited("gil", :owner))
    _ = worlds.secretly_either(
      owner: steward,
      outsiders: [bo, gil, anonymous()],
      () => steward.post_call(Server.people.invite("Ann", "4", "ann@example.com", :resident)),
      () => steward.post_call(Server.people.invite("Amy", "5", "amy@example.com", :resident)),
    )
  })
}

test "only residents can tell that a letter has been posted" with scenarios {
  set_time_limit(5m)
  two_worlds.run(play, worlds => {
    ((ann, _), (gil, _), wyn) = (invited("ann"), invited("gil", :owner), joined("wyn"))
    _ = worlds.secretly(
      owner: ann,
      outsiders: [gil, wyn, anonymous()],
      () => ann.post_call(Server.writing.post(wording_of("Potholes"))),
    )
  })
}

test "not even a steward can tell who wrote a letter" with scenarios {
  set_time_limit(5m)
  two_worlds.run(play, worlds => {
    ((ann, _), (bo, _), (cy, _)) = (invited("ann"), invited("bo"), invited("cy"))
    _ = worlds.secretly_either(
      owner: ann,
      outsiders: [cy, named_steward()],
      () => ann.post_call(Server.writing.post(wording_of("Potholes"))),
      () => bo.post_call(Server.writing.post(wording_of("Potholes"))),
    )
  })
}

test "not even the writer or a steward can tell who pledged, or what number they chose"
    with scenarios {
  set_time_limit(5m)
  two_worlds.run(play, worlds => {
    ((ann, _), (bo, _), (cy, _)) = (invited("ann"), invited("bo"), invited("cy"))
    id = post_letter(cy)
    (by_ann, by_bo) = (pledging_by(ann, id, 5), pledging_by(bo, id, 9))
    _ = worlds.secretly_either(
      owner: ann,
      outsiders: [cy, named_steward()],
      () => ann.post_call(by_ann),
      () => bo.post_call(by_bo),
    )
  })
}

test "not even the writer or a steward can tell who took a pledge back" with scenarios {
  set_time_limit(5m)
  two_worlds.run(play, worlds => {
    ((ann, _), (bo, _), (cy, _)) = (invited("ann"), invited("bo"), invited("cy"))
    id = post_letter(cy)
    _ = worlds.secretly_either(
      owner: ann,
      outsiders: [cy, named_steward()],
      () => back_out(ann, id),
      () => back_out(bo, id),
    )
  })
}

fn back_out(supporter: TestClient, id: Str) -> Reply {
  make_pledge(supporter, id, 5)
  supporter.post_call(Server.pledging.take_back(id))
}

test "the owner can't tell that a sent letter had a pledge that wasn't met" with scenarios {
  set_time_limit(5m)
  two_worlds.run(play, worlds => {
    ((ann, _), (bo, _), (gil, _)) = (invited("ann"), invited("bo"), invited("gil", :owner))
    (first, second) = (post_letter(ann), post_letter(ann))
    (on_first, on_second) = (pledging_by(bo, first, 3), pledging_by(bo, second, 3))
    _ = worlds.secretly_either(
      owner: bo,
      outsiders: [gil],
      () => bo.post_call(on_first),
      () => bo.post_call(on_second),
    )

    make_pledge(ann, first, 1)
    send_letter(ann, first)
  })
}

test "the owner can't tell that an open letter has a pledge waiting" with scenarios {
  set_time_limit(5m)
  two_worlds.run(play, worlds => {
    ((ann, _), (bo, _), (gil, _)) = (invited("ann"), invited("bo"), invited("gil", :owner))
    id = sent_alone(ann)
    by_bo = pledging_by(bo, id, 2)
    _ = worlds.secretly(owner: bo, outsiders: [copy gil], () => bo.post_call(by_bo))
    _ = gil.post_call(by_bo)
    _ = gil.post_call(adding(Addition { id, added: 1, total: 2, waiting: 0 }))
  })
}

test "not even a signer or a steward can tell whose pledge is waiting on an open letter"
    with scenarios {
  set_time_limit(5m)
  two_worlds.run(play, worlds => {
    ((ann, _), (bo, _), (cy, _), sam) =
      (invited("ann"), invited("bo"), invited("cy"), named_steward())
    id = sent_alone(cy)
    (by_ann, by_bo) = (pledging_by(ann, id, 5), pledging_by(bo, id, 9))
    _ = worlds.secretly_either(
      owner: ann,
      outsiders: [cy, copy sam],
      () => ann.post_call(by_ann),
      () => bo.post_call(by_bo),
    )

    make_pledge(sam, id, 2)
    add_names_to(sam, id)
    for letter_id in [id, post_letter(sam)] { _ = sam.post_call(taking_down(letter_id)) }
  })
}

test "nobody else can tell which of the new signers added the names" with scenarios {
  set_time_limit(5m)
  two_worlds.run(play, worlds => {
    (sam, (gil, _)) = (named_steward(), invited("gil", :owner))
    id = sent_alone(sam)
    [ann, bo] = supporters(id, [3, 3]) else panic("two were asked for")
    (call, other) = (adding(Addition { id, added: 2, total: 3, waiting: 0 }), post_letter(sam))

    // As in `speak_up`, the pledge lets Ann tell the two worlds apart.
    _ = worlds.secretly_either(
      owner: ann,
      outsiders: [gil, copy sam],
      () => {
        make_pledge(ann, other, 5)
        ann.post_call(call)
      },
      () => {
        make_pledge(bo, other, 5)
        bo.post_call(call)
      },
    )

    for letter_id in [id, post_letter(sam)] { _ = sam.post_call(taking_down(letter_id)) }
  })
}

test "a neighbor who didn't sign can't tell what happens in the thread" with scenarios {
  set_time_limit(5m)
  two_worlds.run(play, worlds => {
    Matter { id, ann, cy, gil, .. } = sent_matter()
    sam = named_steward()
    _ = worlds.secretly(
      owner: ann,
      outsiders: [cy, copy sam],
      () => gil.post_call(Server.threads.write(id, "I'll see to it.", true)),
    )

    for letter_id in [id, post_letter(cy)] { _ = sam.post_call(taking_down(letter_id)) }
  })
}

test "the owner can't tell which signer sent a letter, or wrote without a name" with scenarios {
  set_time_limit(5m)
  two_worlds.run(play, worlds => {
    (sam, (gil, _)) = (named_steward(), invited("gil", :owner))
    (id, other) = (post_letter(sam), post_letter(sam))
    [ann, bo] = supporters(id, [2, 2]) else panic("two were asked for")
    _ = worlds.secretly_either(
      owner: ann,
      outsiders: [gil],
      () => speak_up(ann, id, other),
      () => speak_up(bo, id, other),
    )

    _ = gil.post_call(adding(Addition { id, added: 1, total: 3, waiting: 0 }))
  })
}

// Someone has to be able to tell the two worlds apart, so the signer also pledges to another
// letter.
fn speak_up(signer: TestClient, id: Str, other_id: Str) -> Reply {
  make_pledge(signer, other_id, 5)
  send_letter(signer, id)
  signer.post_call(Server.threads.write(id, "Any news?", false))
}
