// These tests break each rule in `State.rules` on purpose. The mutations never do, so nothing else
// would notice if a rule were weakened or removed.
import calls { Seen }
import server/backend { fake_user }
import ../share/groups { Needed }
import ./board
import ./letter { open_for, Support, Title, Wording }
import ./message { Author, Content }
import ./pledging { Terms }
import ./roll { Name, placeholder_name, Side }
import ./sending { Readiness }
import ./threads

// ## Sample states

// Sam is the steward, Ann, Bo and Cy are residents, and Gil is the owner. Wyn is waiting. Ann has
// written two letters. Nobody has pledged to the one about the rent, and three have to the other.
pub fn sample_state() -> State {
  var sample = State {}
  for id in ["sam", "ann", "bo", "cy"] { set_side(edit sample, id, :resident) }
  set_side(edit sample, "gil", :owner)
  set_side(edit sample, "wyn", none)
  sample.add_unsent("rent", letter_by("ann", "Rent"))
  pledges = Map.of_pairs<Text, Needed>([("ann", 2), ("bo", 2), ("cy", 4)])
  sample.add_unsent("water", UnsentLetter {
    ..letter_by("ann", "Water"),
    is_fixed: true,
    support: Support { pledges },
  })

  sample
}

// Ann and Bo have signed the letter about water, and Cy's pledge of 4 is waiting.
fn sent_state() -> State {
  var sample = sample_state()
  force_send(edit sample, ["ann", "bo"])
  sample
}

// Ann and Bo have signed. Cy and Sam could be added together, and Di would still wait.
fn ready_to_add() -> State {
  var sample = sent_state()
  set_side(edit sample, "di", :resident)
  edit_open(edit sample, it => {
    it.support.pledges["sam"] = 3
    it.support.pledges["di"] = 9
  })

  sample
}

fn letter_by(writer_id: Str, title: Title) -> UnsentLetter {
  wording = Wording { topic: :other, title, body: "Please." }
  UnsentLetter { wording, writer_id, posted_at: Moment.epoch() }
}

fn signed_by(signer_ids: [Str]) -> Map<Text, Signature> {
  Map.of(signer_ids, id => (Text(id), Signature { name: id, lot: "1" }))
}

fn said_by(author: Author, content: Content = :words("Hello.")) -> Message {
  Message { author, content, at: Moment.epoch() }
}

// ## Edits that make no checks

fn set_side(edit db: State, id: Str, side: Side?) {
  db.people.put(id, Person { name: id, lot: "1", side })
}

fn rename(edit db: State, id: Str, name: Name) {
  _ = db.people.update(id, person => { person.name = name })
}

fn mark_removed(edit db: State, id: Str) {
  _ = db.people.update(id, person => { person.is_removed = true })
}

fn edit_water(edit db: State, make_edit: fn(edit UnsentLetter)) {
  var letter = copy opened(db.unsent.get("water")) else panic("it's in the sample")
  make_edit(edit letter)
  db.put_unsent("water", letter)
}

fn edit_open(edit db: State, make_edit: fn(edit OpenLetter)) {
  var letter = copy opened(db.open.get("water")) else panic("it has been sent")
  make_edit(edit letter)
  db.put_open("water", letter)
}

fn edit_sent(edit db: State, make_edit: fn(edit SentLetter)) {
  if not db.sent.update("water", make_edit) { panic("it has been sent") }
}

// Moves the letter about water to the sent table, without any of the mutation's checks.
fn force_send(edit db: State, signer_ids: [Str]) {
  signatures = signed_by(signer_ids)
  wording = letter_by("ann", "Water").wording
  db.sent.put("water", SentLetter { wording, sent_at: Moment.epoch(), signatures })
  var support = opened(db.unsent.get("water"))?.support else Support {}
  support.pledges.retain((id, _) => not signatures.has(id))
  db.put_open("water", OpenLetter { closes_at: Moment.epoch() + open_for, support })
  db.unsent.remove("water")
}

// Adds these names, without any of the mutation's checks.
fn force_add(edit db: State, signer_ids: [Str], after_sending: Duration = 0s) {
  for id in signer_ids {
    edit_sent(edit db, it => {
      it.signatures[id] = Signature { name: id, lot: "1" }
      it.last_added_at = Moment.epoch() + after_sending
    })

    edit_open(edit db, it => _ = it.support.pledges.swap_remove(id))
  }
}

fn force_takedown(edit db: State, steward_name: Str) {
  db.takedowns.put("water", Takedown {
    topic: :other,
    steward_name,
    reason: "Old.",
    at: Moment.epoch(),
  })

  db.unsent.remove("water")
}

// ## Running the rules

// Returns the name of the first rule that the edit breaks, or "" if it's allowed.
fn broken_by(user_id: Str, make_edit: fn(edit State)) -> Text {
  broken_in(sample_state(), user_id, make_edit)
}

fn broken_in(before: State, user_id: Str, make_edit: fn(edit State)) -> Text {
  var after = copy before, tx = tx_of(user_id)
  make_edit(edit after)
  first_broken(before, after, edit tx)
}

fn broken_at(after_sending: Duration, before: State, user_id: Str, after: State) -> Text {
  var tx = saved_state.fake_tx(user_id, Moment.epoch() + after_sending, Role.member.rank())
  first_broken(before, after, edit tx)
}

fn tx_of(user_id: Str) -> saved_state.Tx {
  role = if user_id == "sam" { Role.steward } else { Role.member }
  saved_state.fake_tx(user_id, Moment.epoch(), role.rank())
}

fn first_broken(before: State, after: State, edit tx: saved_state.Tx) -> Text {
  saved_state.run_rules(before, after, edit tx)
  if tx.broken_rule is some(rule) { "{rule.text()}" } else { "" }
}

// ## The roll

test "only a steward lets someone in, or changes the roll" {
  rule = "only a steward lets someone in, or changes the roll"
  expect broken_by("di", db => set_side(edit db, "di", none)) == ""
  expect broken_by("sam", db => set_side(edit db, "wyn", :resident)) == ""
  expect broken_by("di", db => set_side(edit db, "di", :resident)) == rule
  expect broken_by(each("wyn", "ann", "gil"), db => set_side(edit db, "wyn", :resident)) == rule
  expect broken_by("gil", db => db.people.remove("ann")) == rule
  expect broken_by("ann", db => rename(edit db, "ann", "bo")) == rule
}

test "the steward's role is no use to anyone but a resident" {
  var before = sample_state()
  if each(true, false) {
    set_side(edit before, "sam", :owner)
  } else {
    mark_removed(edit before, "sam")
  }

  expect broken_in(before, "sam", db => set_side(edit db, "wyn", :resident))
    == "only a steward lets someone in, or changes the roll"
  expect broken_in(before, "sam", db => set_side(edit db, "sam", :resident))
    == "only a steward lets someone in, or changes the roll"
  expect broken_in(before, "sam", db => force_takedown(edit db, "sam"))
    == "only a steward takes a letter down, and that stays on record under their name"
}

test "nobody changes sides" {
  rule = "nobody changes sides"
  expect broken_by("sam", db => set_side(edit db, "gil", :resident)) == rule
  expect broken_by("sam", db => set_side(edit db, "ann", :owner)) == rule
  expect broken_by("sam", db => set_side(edit db, "gil", none)) == rule
}

test "no change gives two residents the same name and lot" {
  rule = "no change gives two residents the same name and lot"
  bo = Person { name: " BO", lot: "1", side: :resident }
  expect broken_by("sam", db => db.people.put(each("new", "wyn", "ann"), bo)) == rule
  expect broken_by("sam", db => {
    for id in ["ann", "cy"] { rename(edit db, id, "di") }
  }) == rule

  for allowed in [
    Person { ..bo, lot: "2" },
    Person { ..bo, side: none },
    Person { ..bo, side: :owner },
    Person { ..bo, is_removed: true },
  ] {
    expect broken_by("sam", db => db.people.put("new", allowed)) == ""
  }

  var before = sample_state()
  before.people.put("gone", Person { ..bo, is_removed: true })
  expect broken_in(before, "sam", db => db.people.put("gone", bo)) == rule
}

test "nobody who has pledged or signed is deleted from the roll" {
  rule = "nobody who has pledged or signed is deleted from the roll"
  expect broken_by("sam", db => db.people.remove(each("wyn", "gil"))) == ""
  expect broken_by("sam", db => db.people.remove("cy")) == rule
  expect broken_by("sam", db => {
    db.people.remove("cy")
    edit_water(edit db, it => _ = it.support.pledges.swap_remove("cy"))
  }) == rule

  var sent = sent_state()
  expect broken_in(sent, "sam", db => db.people.remove("bo")) == rule
  expect broken_in(sent, "sam", db => db.people.remove("cy")) == rule
  edit_open(edit sent, it => it.support.pledges.clear())
  expect broken_in(sent, "sam", db => db.people.remove("cy")) == ""
}

test "someone is deleted from the roll only along with their account" {
  var before = sample_state(), tx = tx_of("sam")
  account = members.add_account(edit tx, "di@example.com", members.no_password(), database)
  set_side(edit before, account.id, :owner)
  var after = copy before
  after.people.remove(account.id)
  expect first_broken(before, after, edit tx)
    == "someone is deleted from the roll only along with their account"
}

test "only a resident is made a steward" {
  side: Side? = each(some(Side.resident), some(:owner), none)
  var db = sample_state(), tx = tx_of("sam")
  account = members.add_account(edit tx, "di@example.com", members.no_password(), database)
  set_side(edit db, account.id, side)
  members.set_role(edit tx, account.id, Role.steward.rank(), members.allowed_by_app(), database)
  expect first_broken(db, db, edit tx)
    == if side is some(:resident) { "" } else { "only a resident is made a steward" }
}

test "whoever is removed or let back in isn't a steward" {
  var present = sample_state(), tx = tx_of("sam")
  account = members.add_account(edit tx, "di@example.com", members.no_password(), database)
  members.set_role(edit tx, account.id, Role.steward.rank(), members.allowed_by_app(), database)
  set_side(edit present, account.id, :resident)
  var removed = copy present
  mark_removed(edit removed, account.id)
  expect first_broken(removed, present, edit tx)
    == "whoever is removed or let back in isn't a steward"
}

// ## Letters

test "only a resident posts a letter, and only its writer rewords or withdraws it" {
  rule = "only a resident posts a letter, and only its writer rewords or withdraws it"
  expect broken_by("bo", db => db.put_unsent("new", letter_by("bo", "Trees"))) == ""
  expect broken_by("bo", db => db.put_unsent("new", letter_by("cy", "Trees"))) == rule
  outsider = each("gil", "wyn", "")
  expect broken_by(outsider, db => db.put_unsent("new", letter_by(outsider, "Trees"))) == rule

  expect broken_by("ann", db => db.put_unsent("rent", letter_by("ann", "Fees"))) == ""
  expect broken_by("bo", db => db.put_unsent("rent", letter_by("ann", "Fees"))) == rule
  expect broken_by("bo", db => db.put_unsent("rent", letter_by("bo", "Rent"))) == rule
  expect broken_by("ann", db => db.unsent.remove("rent")) == ""
  expect broken_by("bo", db => db.unsent.remove("rent")) == rule
}

test "a letter's wording is fixed once anyone pledges" {
  rule = "a letter's wording is fixed once anyone pledges"
  expect broken_by("ann", db => edit_water(edit db, it => { it.wording.body = "Or else." })) == rule
  expect broken_by("ann", db => edit_water(edit db, it => { it.wording.topic = :rent })) == rule
  expect broken_by("ann", db => db.put_unsent("water", letter_by("ann", "Water"))) == rule
}

test "only new words or a new pledge are saved as activity, and with the time that they came" {
  rule = "only new words or a new pledge are saved as activity, and with the time that they came"
  now = Moment.epoch()

  // Sam has no pledge, and Cy has one.
  (user_id, time) = (each("sam", "cy"), each(now, now + 1ms))
  broken = if user_id == "sam" and time == now { "" } else { rule }
  expect broken_by(user_id, db => edit_water(edit db, it => {
    it.support.pledges[user_id] = 7
    it.stirred_at = time
  })) == broken

  expect broken_in(sent_state(), user_id, db => edit_open(edit db, it => {
    it.support.pledges[user_id] = 7
    it.last_pledged_at = time
  })) == broken

  stirred = UnsentLetter { ..letter_by("ann", "Rent"), stirred_at: now }
  reworded = UnsentLetter { ..letter_by("ann", "Fees"), stirred_at: now }
  expect broken_by("ann", db => db.put_unsent("rent", reworded)) == ""
  expect broken_by("ann", db => db.put_unsent(each("rent", "new"), stirred)) == rule
  expect broken_by("ann", db => edit_water(edit db, it => { it.posted_at += 1h })) == rule

  var before = sample_state()
  before.put_unsent("rent", stirred)
  expect broken_in(before, "ann", db => db.put_unsent("rent", letter_by("ann", "Rent"))) == rule
}

test "only a steward takes a letter down, and that stays on record under their name" {
  rule = "only a steward takes a letter down, and that stays on record under their name"
  expect broken_by("sam", db => force_takedown(edit db, "sam")) == ""
  expect broken_by("ann", db => force_takedown(edit db, "ann")) == rule
  expect broken_by("sam", db => force_takedown(edit db, "ann")) == rule
  expect broken_by("sam", db => db.unsent.remove("water")) != ""

  var before = sample_state()
  force_takedown(edit before, "sam")
  expect broken_in(before, "sam", db => db.takedowns.remove("water")) == rule
}

// ## Pledges

test "nobody makes, changes or drops a neighbor's pledge" {
  rule = "nobody makes, changes or drops a neighbor's pledge"
  expect broken_by("cy", db => edit_water(edit db, it => { it.support.pledges["cy"] = 1 })) == ""
  expect broken_by("cy", db => edit_water(edit db, it => _ = it.support.pledges.swap_remove("cy")))
    == ""
  expect broken_by("ann", db => edit_water(edit db, it => {
    it.support.pledges[each("cy", "sam")] = 1
  })) == rule

  expect broken_by("sam", db => edit_water(edit db, it => _ = it.support.pledges.swap_remove("cy")))
    == rule
  expect broken_by("ann", db => db.unsent.remove("water")) == rule
}

test "a take-back is never forgotten, or made for a neighbor" {
  rule = "a take-back is never forgotten, or made for a neighbor"
  var before = sample_state()
  edit_water(edit before, it => { it.support.take_backs["cy"] = 2 })
  expect broken_in(before, "cy", db => edit_water(edit db, it => {
    it.support.take_backs["cy"] = 3
  })) == ""

  expect broken_in(before, "cy", db => edit_water(edit db, it => {
    it.support.take_backs["cy"] = 1
  })) == rule

  expect broken_in(before, "cy", db => edit_water(edit db, it => it.support.take_backs.clear()))
    == rule
  neighbor = each("cy", "ann")
  expect broken_in(before, "bo", db => edit_water(edit db, it => {
    it.support.take_backs[neighbor] = 3
  })) == rule
}

test "neighbors' pledges and take-backs are kept from a letter's sending until it closes" {
  var unsent = sample_state()
  edit_water(edit unsent, it => { it.support.take_backs["cy"] = 2 })
  var sent = copy unsent
  force_send(edit sent, ["ann", "bo"])
  var spoiled = copy sent
  harm = each(0..5)
  edit_open(edit spoiled, it => match harm {
    0 => it.support.pledges.clear()
    1 => it.support.pledges["cy"] = 3
    2 => it.support.pledges["sam"] = 3
    3 => it.support.take_backs.clear()
    else => it.support.take_backs["cy"] = 3
  })

  rule = if harm < 3 {
    "nobody makes, changes or drops a neighbor's pledge"
  } else {
    "a take-back is never forgotten, or made for a neighbor"
  }

  expect broken_at(0s, unsent, "bo", sent) == ""
  for before in [unsent, sent] { expect broken_at(0s, before, "bo", spoiled) == rule }
}

test "nobody pledges to a letter that has their name and lot" {
  rule = "nobody pledges to a letter that has their name and lot"
  var before = sent_state()

  // Sam has no pledge, and Cy has one.
  user_id = each("sam", "cy")
  rename(edit before, user_id, "ANN")
  expect broken_in(before, user_id, db => edit_open(edit db, it => {
    it.support.pledges[user_id] = 7
  })) == rule

  expect broken_in(before, user_id, db => edit_open(edit db, it => {
    _ = it.support.pledges.swap_remove(user_id)
  })) == ""
}

// ## Signing

test "a letter is open for just 30 days from its sending" {
  rule = "a letter is open for just 30 days from its sending"
  shift = each(1ms, -1ms)
  expect broken_by("bo", db => {
    db = sent_state()
    edit_open(edit db, it => { it.closes_at += shift })
  }) == rule

  expect broken_in(sent_state(), "bo", db => edit_open(edit db, it => { it.closes_at += shift }))
    == rule

  var closed = sent_state()
  closed.open.remove("water")
  expect broken_at(0s, sample_state(), "bo", closed) == rule
  expect broken_at(720h - 1ms, sent_state(), "", closed) == rule
  expect broken_at(720h, sent_state(), "", closed) == ""
  expect broken_in(closed, "bo", db => {
    db.put_open("water", OpenLetter { closes_at: Moment.epoch() + open_for, support: Support {} })
  }) == rule
}

test "a sent letter never changes, except to gain names" {
  before = sent_state()
  user_id = each("ann", "sam", "gil")
  rule = "a sent letter never changes, except to gain names"
  expect broken_in(before, user_id, db => db.sent.remove("water")) == rule
  expect broken_in(before, user_id, db => edit_sent(edit db, it => {
    _ = it.signatures.swap_remove("ann")
  })) == rule
}

test "adding names changes nothing else about a letter" {
  harm = each(0..5)
  expect broken_in(ready_to_add(), "cy", db => {
    force_add(edit db, ["cy", "sam"])
    edit_sent(edit db, it => match harm {
      0 => it.wording.body = "Or else."
      1 => it.sent_at += 1h
      2 => it.signatures["bo"].lot = "2"
      3 => _ = it.signatures.swap_remove("bo")
      else => it.last_added_at = none
    })
  }) == "a sent letter never changes, except to gain names"
}

test "every signer of a letter is named" {
  var before = sample_state()
  rename(edit before, "bo", placeholder_name)
  expect broken_in(before, "ann", db => {
    force_send(edit db, ["ann", "bo"])
    edit_sent(edit db, it => { it.signatures["bo"].name = placeholder_name })
  }) == "every signer of a letter is named"
}

test "a name appears only among as many signers as that person asked for" {
  rule = "a name appears only among as many signers as that person asked for"
  expect broken_by("bo", db => force_send(edit db, ["ann", "bo"])) == ""
  expect broken_by("bo", db => force_send(edit db, ["bo"])) == rule
  expect broken_by("bo", db => force_send(edit db, ["ann", "bo", "cy"])) == rule
  expect broken_by("bo", db => force_send(edit db, ["ann", "bo", "cy", "sam"])) == rule
  expect broken_by("bo", db => {
    db = sent_state()
    edit_sent(edit db, it => { it.signatures["bo"].name = "cy" })
  }) == rule
}

test "a name is added only by a standing pledge whose number is then met" {
  rule = "a name appears only among as many signers as that person asked for"
  expect broken_in(ready_to_add(), "cy", db => force_add(edit db, ["cy", "sam"])) == ""
  expect broken_in(ready_to_add(), "cy", db => force_add(edit db, ["cy"])) == rule
  expect broken_in(ready_to_add(), "cy", db => force_add(edit db, ["cy", "sam", "di"])) == rule
  expect broken_in(sent_state(), each("cy", "sam"), db => force_add(edit db, ["cy", "sam"])) == rule
}

test "one of the largest group sends a letter, word for word and with all their names" {
  rule = "one of the largest group sends a letter, word for word and with all their names"
  expect broken_by(each("cy", "sam", "gil"), db => force_send(edit db, ["ann", "bo"])) == rule
  expect broken_by("bo", db => {
    db = sent_state()
    edit_sent(edit db, it => { it.wording.body = "Or else." })
  }) == rule

  // Once Cy would sign with three, two names are too few.
  var before = sample_state()
  edit_water(edit before, it => { it.support.pledges["cy"] = 3 })
  expect broken_in(before, "bo", db => force_send(edit db, ["ann", "bo"])) == rule
}

test "one of the largest group adds all their names, and only while the letter is open" {
  rule = "one of the largest group adds all their names, and only while the letter is open"
  outsider = each("ann", "di", "gil", "")
  expect broken_in(ready_to_add(), outsider, db => force_add(edit db, ["cy", "sam"])) == rule
  expect broken_in(ready_to_add(), "sam", db => force_add(edit db, ["sam"])) == rule
  for (after_sending, broken) in [(720h - 1ms, ""), (720h, rule)] {
    var added = ready_to_add()
    force_add(edit added, ["cy", "sam"], after_sending)
    expect broken_at(after_sending, ready_to_add(), "cy", added) == broken
  }
}

// ## Threads

test "a message never changes" {
  var before = sent_state()
  before.add_message("water", said_by(:owner("gil")))
  expect broken_in(before, "gil", db => db.messages.remove(("water", 0)))
    == "a message never changes"
}

test "only a letter's signers and the owner write in its thread, each as themselves" {
  rule = "only a letter's signers and the owner write in its thread, each as themselves"
  sent = sent_state()
  (as_ann, as_gil) = (said_by(:signer(Signature { name: "ann", lot: "1" })), said_by(:owner("gil")))
  expect broken_in(sent, "ann", db => db.add_message("water", as_ann)) == ""
  expect broken_in(sent, "bo", db => db.add_message("water", said_by(:a_signer))) == ""
  expect broken_in(sent, "gil", db => db.add_message("water", as_gil)) == ""

  expect broken_in(sent, "bo", db => db.add_message("water", as_ann)) == rule
  expect broken_in(sent, "bo", db => db.add_message("water", said_by(:owner("bo")))) == rule
  expect broken_in(sent, "ann", db => db.add_message("water", said_by(as_ann.author, :settled)))
    == rule
  expect broken_in(sent, "gil", db => db.add_message("rent", as_gil)) == rule
  expect broken_in(sent, "gil", db => db.add_message("water", said_by(:owner("gil"), :settled)))
    == rule
  outsider = each("cy", "sam", "gil")
  expect broken_in(sent, outsider, db => db.add_message("water", said_by(:a_signer))) == rule
}

// ## Invariants

test "every pledge is a current resident's, who has a name" {
  rule = "every pledge is a current resident's, who has a name"
  expect broken_by("sam", db => mark_removed(edit db, "cy")) == rule
  expect broken_by("sam", db => {
    mark_removed(edit db, "cy")
    edit_water(edit db, it => _ = it.support.pledges.swap_remove("cy"))
  }) == ""

  expect broken_by("sam", db => rename(edit db, "cy", placeholder_name)) == rule

  expect broken_in(sent_state(), "sam", db => mark_removed(edit db, "cy")) == rule
  expect broken_in(sent_state(), "gil", db => edit_open(edit db, it => {
    it.support.pledges["gil"] = 1
  })) == rule

  // A start tests the saved rows as if they had all just been added.
  var saved = sample_state()
  edit_water(edit saved, it => { it.support.pledges[each("gil", "wyn", "nobody")] = 1 })
  expect not may_all_supporters_sign(saved) and may_all_supporters_sign(sample_state())
  expect broken_in(saved, "bo", db => edit_water(edit db, it => { it.support.pledges["bo"] = 1 }))
    == rule
}

test "a signer's number is erased" {
  rule = "a signer's number is erased"

  // Without this correction, the rule about names and lots would refuse it first.
  var corrected = sent_state()
  rename(edit corrected, "bo", "robert")
  expect broken_in(corrected, "bo", db => edit_open(edit db, it => {
    it.support.pledges["bo"] = 2
  })) == rule

  expect broken_in(ready_to_add(), "cy", db => {
    force_add(edit db, ["cy", "sam"])
    db.open = ready_to_add().open
  }) == rule
}

// ## An earlier release's rows

test "a letter that was sent with no open row is closed, and pledges to unsent ones carry on" {
  var db = sample_state()
  set_side(edit db, "di", :resident)
  (wording, now) = (letter_by("ann", "Water").wording, Moment.epoch() + 24h)
  signatures = signed_by(["ann"])
  db.sent.put("old", SentLetter { wording, sent_at: Moment.epoch(), signatures })
  db.add_message("old", said_by(:a_signer))
  edit_water(edit db, it => {
    it.support.pledges = Map.of_pairs<Text, Needed>([("bo", 1), ("cy", 3)])
  })

  (ann, bo, di) = (fake_user("ann"), fake_user("bo"), fake_user("di"))
  expect board.letter(di, db, now, "old") is :sent(signed, none) and signed.signatures.size == 1
  expect threads.messages(ann, db, "old")?.size == 1
  terms = Terms { id: "old", wording, my_number: none, my_take_backs: 0 }
  expect pledging.pledge(di, edit db, now, Seen.of(terms), 3) fails calls.CallError(e)
    and e.message.contains("has closed")

  var tx = saved_state.fake_tx("bo", now)
  sending.send(bo, edit db, edit tx, Seen.of(Readiness { id: "water", signers: 1, left_out: 1 }))
  expect board.gatherings(di, db, now)
      .map(it => (it.progress.value.pledged, it.progress.value.ready))
    == [(1, 0)]
  pledging.pledge(di, edit db, now, Seen.of(Terms { ..terms, id: "water" }), 3)
  expect board.gatherings(di, db, now)
      .map(it => (it.progress.value.pledged, it.progress.value.ready))
    == [(2, 2)]
}

test "two residents who matched under an earlier release keep their accounts and signatures" {
  var saved = sent_state()
  rename(edit saved, "ann", "bo")
  edit_sent(edit saved, it => { it.signatures["ann"].name = "bo" })
  id = each("ann", "bo")
  expect board.letter(fake_user(id), saved, Moment.epoch(), "water") is :sent(signed, _)
    and signed.is_signed_by_me
    and signed.signatures.map(it => Text(it.name)) == ["bo", "bo"]
  expect broken_in(saved, "sam", db => mark_removed(edit db, id)) == ""
  expect broken_in(saved, "sam", db => rename(edit db, id, each("bo jr.", "BO"))) == ""
}

test "an earlier release's letters go by the times that it saved" {
  var db = sample_state()
  on_day = [0, 1, 2, 3, 4, 5].map(day => Moment.epoch() + 24h * day)

  // Its pledges, such as Bo's on day 4, have no time.
  db.unsent = store.Table()
  pledges = Map.of_pairs<Text, Needed>([("bo", 5)])
  db.add_unsent("roads", UnsentLetter {
    ..letter_by("ann", "Roads"),
    posted_at: on_day[1],
    is_fixed: true,
    support: Support { pledges },
  })

  signatures = signed_by(["ann"])
  for (id, sent_at) in [("water", on_day[2]), ("rent", on_day[3])] {
    db.sent.put(id, SentLetter { wording: letter_by("ann", id).wording, sent_at, signatures })
    db.add_open(id, OpenLetter { closes_at: sent_at + open_for, support: Support { pledges } })
  }

  db.add_message("water", Message { ..said_by(:owner("gil")), at: on_day[5] })

  expect board.all(fake_user("ann"), db).unsent.map(it => it.active_at) == [on_day[1]]
  expect board.all(fake_user(each("ann", "gil")), db).sent.map(it => (copy it.id, it.active_at))
    == [("rent", on_day[3]), ("water", on_day[5])]
  expect board.gatherings(fake_user("ann"), db, on_day[5]).map(it => it.last_pledged_at)
    == [none, none]
}
