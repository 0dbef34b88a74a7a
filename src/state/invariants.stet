// What `State.invariants` asks of the pledges in every saved row, whichever build saved it.
part of state

// It's enough to read the letters that changed, unless someone can no longer sign or this is a
// start.
inline fn leaves_only_signers(before: State, after: State) -> Bool {
  State { people, unsent, open, .. } = after

  all_still_sign = people.all_changes(before.people, (_, was, now) => not loses_signature(was, now))
  if not all_still_sign or before.people.size() == 0 { return may_all_supporters_sign(after) }
  unsent.all_changes(before.unsent, (_, _, now) => has_only_signers(opened(now)?.support, after))
    and open.all_changes(before.open, (_, _, now) => has_only_signers(opened(now)?.support, after))
}

inline fn leaves_no_pledge_by_signer(before: State, after: State) -> Bool {
  if before.people.size() == 0 { return are_all_free_of_signers(after) }
  after.open.all_changes(before.open, (id, _, _) => is_free_of_signers(after, id))
    and after.sent.all_changes(before.sent, (id, _, _) => is_free_of_signers(after, id))
}

fn loses_signature(was: Person?, now: Person?) -> Bool {
  was?.may_sign() == true and now?.may_sign() != true
}

fn has_only_signers(support: Support?, after: State) -> Bool {
  pledges_to(support).all((id, _) => after.may_sign(id))
}

fn has_no_pledge_by_signer(open: OpenLetter?, sent: SentLetter?) -> Bool {
  pledges_to(open?.support).all((id, _) => not is_signer(sent, id))
}

fn is_free_of_signers(db: State, id: Str) -> Bool {
  claim result == every person_id: Text {
    db.open_row(id)?.support.number_of(person_id) is none or not db.has_signature(id, person_id)
  }

  has_no_pledge_by_signer(opened(db.open.get(id)), db.sent.get(id))
}

// These two read every letter, so they're kept for rare changes.
fn are_all_free_of_signers(db: State) -> Bool {
  claim result == db.has_erased_numbers()

  db.open.all().keys().all(id => is_free_of_signers(db, id))
}

fn may_all_supporters_sign(db: State) -> Bool {
  claim result == db.may_all_sign()

  db.unsent.all().keys().all(id => has_only_signers(opened(db.unsent.get(id))?.support, db))
    and db.open.all().keys().all(id => has_only_signers(opened(db.open.get(id))?.support, db))
}
