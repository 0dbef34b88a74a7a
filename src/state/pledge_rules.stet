// What may happen to pledges and take-backs, before a letter is sent and after. These keep rules 6
// to 8 of NOTES.md, along with `State.invariants`.
part of state

inline fn keep_pledge_rules(before: State, after: State, edit tx: saved_state.Tx) {
  // Rule 6.
  kept_pledges = tx.keeps_rule(
    "nobody makes, changes or drops a neighbor's pledge",
    all_support_changes(before, after, (id, was, now) => {
      respects_pledges(was, now, id, tx.user_id, after)
    }),
  )
  proved require kept_pledges

  // Rule 7.
  kept_take_backs = tx.keeps_rule(
    "a take-back is never forgotten, or made for a neighbor",
    all_support_changes(before, after, (_, was, now) => keeps_take_backs(was, now, tx.user_id)),
  )
  proved require kept_take_backs

  // Rule 8.
  kept_to_one_name = tx.keeps_rule(
    "nobody pledges to a letter that has their name and lot",
    after.open.all_changes(before.open, (id, was, now) => {
      offers_no_second_name(opened(was)?.support, opened(now)?.support, id, tx.user_id, before)
    }),
  )
  proved require kept_to_one_name
}

// Puts a rule to each letter whose pledges may have changed, from its posting until it closes. As
// it's sent, its open row carries on from its unsent one. This leaves out a row that goes as its
// letter is sent, is taken down or closes, since each of those has rules of its own.
inline fn all_support_changes(
  before: State,
  after: State,
  rule: fn(Str, Support?, Support?) -> Bool,
) -> Bool {
  after.unsent.all_changes(before.unsent, (id, was, now) => {
    (now is none and is_leaving_board(before, after, id))
      or rule(id, opened(was)?.support, opened(now)?.support)
  })
    and after.open.all_changes(before.open, (id, was, now) => {
      earlier = if was is none { support_in(before, id) } else { opened(was)?.support }
      now is none or rule(id, earlier, opened(now)?.support)
    })
}

fn support_in(db: State, id: Str) -> Support? {
  if db.sent.has(id) {
    opened(db.open.get(id))?.support
  } else {
    opened(db.unsent.get(id))?.support
  }
}

fn respects_pledges(
  was: Support?,
  now: Support?,
  letter_id: Str,
  user_id: Str,
  after: State,
) -> Bool {
  (earlier, later) = (pledges_to(was), pledges_to(now))
  none_is_forged = later.all((id, needed) => id == user_id or earlier.get(id) == needed)
  sent = after.sent.get(letter_id)
  none_is_lost = earlier.all((id, _) => {
    id == user_id
      or later.has(id)
      or is_signer(sent, id)
      or after.people.get(id)?.is_removed == true
  })

  none_is_forged and none_is_lost
}

// If a count went down, an old screen would be up to date again. If a neighbor could raise it, they
// could make a pledge fail.
fn keeps_take_backs(was: Support?, now: Support?, user_id: Str) -> Bool {
  earlier = was else return true
  later = now else return true
  earlier.take_backs.all((id, count) => later.take_backs_by(id) >= count)
    and later.take_backs.all((id, count) => id == user_id or earlier.take_backs_by(id) == count)
}

// They may still take back a pledge that they had, or leave it as it is.
fn offers_no_second_name(
  was: Support?,
  now: Support?,
  letter_id: Str,
  user_id: Str,
  before: State,
) -> Bool {
  needed = now?.number_of(user_id)
  needed is none or needed == was?.number_of(user_id) or not before.has_name_on(letter_id, user_id)
}

fn pledges_to(support: Support?) -> Pledges { support?.pledges else Pledges() }
