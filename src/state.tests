// These tests break each rule in `State.rules` on purpose. The mutations never do, so nothing else
// would notice if a rule were weakened or removed.
import ./roll { Side }

// Sam is the steward, Ann, Bo and Cy are residents, and Gil is the owner. Wyn is waiting.
fn sample_state() -> State {
  var sample = State {}
  for id in ["sam", "ann", "bo", "cy"] { set_side(edit sample, id, :resident) }
  set_side(edit sample, "gil", :owner)
  set_side(edit sample, "wyn", none)
  sample
}

fn set_side(edit db: State, id: Str, side: Side?) {
  db.people.put(id, Person { name: id, lot: "1", side })
}

// Returns the name of the first rule that the edit breaks, or "" if it's allowed.
fn broken_by(user_id: Str, make_edit: fn(edit State)) -> Text {
  before = sample_state()
  role = if user_id == "sam" { Role.steward } else { Role.member }
  var after = copy before, tx = saved_state.fake_tx(user_id, Moment.epoch(), role.rank())
  make_edit(edit after)
  saved_state.run_rules(before, after, edit tx)
  if tx.broken_rule is some(rule) { "{rule.text()}" } else { "" }
}

test "only a steward lets someone in, or changes the roll" {
  rule = "only a steward lets someone in, or changes the roll"
  expect broken_by("di", db => set_side(edit db, "di", none)) == ""
  expect broken_by("sam", db => set_side(edit db, "wyn", :resident)) == ""
  expect broken_by("di", db => set_side(edit db, "di", :resident)) == rule
  expect broken_by(each("wyn", "ann", "gil"), db => set_side(edit db, "wyn", :resident)) == rule
  expect broken_by("gil", db => db.people.remove("ann")) == rule
  expect broken_by("ann", db => _ = db.people.update("ann", ann => { ann.name = "bo" })) == rule
}

test "nobody changes sides" {
  rule = "nobody changes sides"
  expect broken_by("sam", db => set_side(edit db, "gil", :resident)) == rule
  expect broken_by("sam", db => set_side(edit db, "ann", :owner)) == rule
  expect broken_by("sam", db => set_side(edit db, "gil", none)) == rule
}
