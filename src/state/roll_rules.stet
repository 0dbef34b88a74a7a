// What may happen to the roll. These keep rules 1 to 3 of NOTES.md.
part of state

inline fn keep_roll_rules(before: State, after: State, edit tx: saved_state.Tx) {
  State { people, .. } = after

  // Rule 1.
  kept_roll = tx.keeps_rule(
    "only a steward lets someone in, or changes the roll",
    is_by_steward(before, after, tx) or people.all_changes(before.people, (id, was, now) => {
      id == tx.user_id and is_asking_to_join(was, now)
    }),
  )
  proved require kept_roll

  // Rule 2.
  kept_sides = tx.keeps_rule(
    "nobody changes sides",
    people.all_changes(before.people, (_, was, now) => keeps_side(was, now)),
  )
  proved require kept_sides

  // Rule 3. This isn't an invariant, since those who matched under an earlier release are left
  // alone.
  kept_identities = tx.keeps_rule(
    "no change gives two residents the same name and lot",
    people.all_changes(before.people, (id, was, now) => gains_no_namesake(id, was, now, after)),
  )
  proved require kept_identities

  // Rule 2.
  kept_participants = tx.keeps_rule(
    "nobody who has pledged or signed is deleted from the roll",
    people.all_changes(before.people, (id, was, now) => {
      not is_deleted_after_entry(was, now)
        or not (has_pledged(before, id) or has_signed(before, id))
    }),
  )
  proved require kept_participants

  // Rule 2. Otherwise they could be added again on the other side. This one is only checked as the
  // server runs, since a proof doesn't know which accounts the library has deleted.
  tx.guard_rule(
    "someone is deleted from the roll only along with their account",
    people.all_changes(before.people, (id, _, now) => {
      now is not none or tx.members.get(id) is none
    }),
  )

  // Rule 2. A proof can't follow the library's roles either, so `people.set_role` claims this
  // itself.
  tx.guard_rule("only a resident is made a steward", tx.members.new_roles().all(given => {
    not roles.is_steward(given.role) or after.standing_of(given.id) == :resident
  }))

  // Rule 1. Otherwise letting someone back in could make them a steward, though nobody had chosen
  // that.
  tx.guard_rule(
    "whoever is removed or let back in isn't a steward",
    people.all_changes(before.people, (id, was, now) => {
      not is_removed_or_restored(was, now)
        or not (tx.members.get(id) is some(member) and roles.is_steward(member.role))
    }),
  )
}

// The role alone isn't enough, so it would be no use to the owner. The first steward puts
// themselves on the roll.
fn is_by_steward(before: State, after: State, tx: saved_state.Tx) -> Bool {
  caller = if before.people.has(tx.user_id) {
    before.people.get(tx.user_id)
  } else {
    after.people.get(tx.user_id)
  }

  roles.is_steward(tx.role) and caller?.standing() == :resident
}

fn is_asking_to_join(was: Person?, now: Person?) -> Bool {
  was is none and now is some(person) and person.side is none
}

// A resident who became the owner would know what's being planned, and an owner who became a
// resident could find out.
fn keeps_side(was: Person?, now: Person?) -> Bool {
  earlier = was else return true
  later = now else return true
  earlier.side is none or later.side == earlier.side
}

// A first steward comes from the server's settings, and has to get in even if an earlier one never
// put in their name. Neither can pledge under the placeholder.
fn gains_no_namesake(id: Str, was: Person?, now: Person?, after: State) -> Bool {
  later = now else return true
  (was is none and later.name == placeholder_name)
    or roll.new_namesake(after.people, id, was, later) is none
}

// This is the harm that it rules out. Two who would sign alike after a change matched before it.
pub proof fn nobody_comes_to_count_twice(before: State, after: State, one: Text, other: Text) {
  require one != other
  require gains_no_namesake(one, before.people.row(one), after.people.row(one), after)
  require gains_no_namesake(other, before.people.row(other), after.people.row(other), after)
  claim if after.may_sign(one)
      and after.may_sign(other)
      and are_alike(after.people.row(one), after.people.row(other)) {
    are_alike(before.people.row(one), before.people.row(other))
  }
}

spec fn are_alike(one: Person?, other: Person?) -> Bool {
  one is some(a)
    and other is some(b)
    and (a.standing(), b.standing()) == (:resident, :resident)
    and Identity(a.name, a.lot) == Identity(b.name, b.lot)
}

// Someone who was never let in can't have pledged or signed.
fn is_deleted_after_entry(was: Person?, now: Person?) -> Bool {
  was is some(earlier) and earlier.side is not none and now is none
}

// These two read every letter, so they're kept for rare changes.
fn has_pledged(db: State, person_id: Str) -> Bool {
  db.unsent.all().values().any(row => opened(row)?.support.number_of(person_id) is not none)
    or db.open.all().values().any(row => opened(row)?.support.number_of(person_id) is not none)
}

fn has_signed(db: State, person_id: Str) -> Bool {
  db.sent.all().values().any(letter => letter.signatures.has(person_id))
}

fn is_removed_or_restored(was: Person?, now: Person?) -> Bool {
  was is some(earlier) and now is some(later) and later.is_removed != earlier.is_removed
}
