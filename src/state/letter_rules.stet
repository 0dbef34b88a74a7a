// What may happen to a letter's words and its activity, and who may take it off the board. These
// keep rules 4 and 5 of NOTES.md, and part of rule 1.
part of state

inline fn keep_letter_rules(before: State, after: State, edit tx: saved_state.Tx) {
  State { unsent, open, takedowns, .. } = after

  // Rule 1.
  is_resident = before.standing_of(tx.user_id) == :resident
  kept_writers = tx.keeps_rule(
    "only a resident posts a letter, and only its writer rewords or withdraws it",
    unsent.all_changes(before.unsent, (id, was, now) => {
      is_leaving_board(before, after, id)
        or (is_resident and respects_writer(opened(was), opened(now), tx.user_id))
    }),
  )
  proved require kept_writers

  // Rule 4.
  kept_wording = tx.keeps_rule(
    "a letter's wording is fixed once anyone pledges",
    unsent.all_changes(before.unsent, (_, was, now) => keeps_wording(opened(was), opened(now))),
  )
  proved require kept_wording

  // Rule 5.
  kept_activity = tx.keeps_rule(
    "only new words or a new pledge are saved as activity, and with the time that they came",
    unsent.all_changes(before.unsent, (_, was, now) => {
      is_stirred_by_activity(opened(was), opened(now), tx.now)
    })
      and open.all_changes(before.open, (_, was, now) => {
        is_dated_by_new_pledge(opened(was), opened(now), tx.now)
      }),
  )
  proved require kept_activity

  // Rule 1.
  kept_takedowns = tx.keeps_rule(
    "only a steward takes a letter down, and that stays on record under their name",
    takedowns.all_changes(before.takedowns, (id, was, now) => {
      is_by_steward(before, after, tx)
        and not unsent.has(id)
        and was is none
        and now?.steward_name == before.people.get(tx.user_id)?.name
    }),
  )
  proved require kept_takedowns
}

// A letter that's sent or taken down loses its unsent row. Each of those has rules of its own.
fn is_leaving_board(before: State, after: State, id: Str) -> Bool {
  (after.sent.has(id) and not before.sent.has(id))
    or (after.takedowns.has(id) and not before.takedowns.has(id))
}

fn respects_writer(was: UnsentLetter?, now: UnsentLetter?, user_id: Str) -> Bool {
  earlier = was else return now?.writer_id == user_id
  later = now else return earlier.writer_id == user_id
  later.writer_id == earlier.writer_id
    and (later.wording == earlier.wording or earlier.writer_id == user_id)
}

// The letter's type says that one with a pledge `is_fixed`.
fn keeps_wording(was: UnsentLetter?, now: UnsentLetter?) -> Bool {
  earlier = was else return true
  later = now else return true
  not earlier.is_fixed or (later.is_fixed and later.wording == earlier.wording)
}

// Its time can't be moved by anything else, or be put back when a pledge goes.
fn is_stirred_by_activity(was: UnsentLetter?, now: UnsentLetter?, time: Moment) -> Bool {
  later = now else return true
  earlier = was else return later.stirred_at is none
  later.posted_at == earlier.posted_at
    and (later.stirred_at == earlier.stirred_at
      or (later.stirred_at == time
        and (later.wording != earlier.wording or gains_pledge(earlier.support, later.support))))
}

fn is_dated_by_new_pledge(was: OpenLetter?, now: OpenLetter?, time: Moment) -> Bool {
  later = now else return true
  earlier = was else return later.last_pledged_at is none
  later.last_pledged_at == earlier.last_pledged_at
    or (later.last_pledged_at == time and gains_pledge(earlier.support, later.support))
}

fn gains_pledge(earlier: Support, later: Support) -> Bool {
  later.pledges.any((id, _) => not earlier.pledges.has(id))
}
