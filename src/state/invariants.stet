// What's true of the pledges in every saved row, whichever build saved it. These keep parts of
// rules 8 and 11 of NOTES.md.
part of state

inline fn keep_invariants(before: State, after: State, edit checks: saved_state.Checks) {
  State { people, unsent, sent, open, .. } = after

  // Rule 8. It's enough to read the letters that changed, unless someone can no longer sign or this
  // is a start.
  all_still_sign = people.all_changes(before.people, (_, was, now) => not loses_signature(was, now))
  only_signers = if all_still_sign and before.people.size() > 0 {
    unsent.all_changes(before.unsent, (_, _, now) => has_only_signers(opened(now)?.support, after))
      and open.all_changes(
        before.open,
        (_, _, now) => has_only_signers(opened(now)?.support, after),
      )
  } else {
    may_all_supporters_sign(after)
  }

  checks.guard_rule("every pledge is a current resident's, who has a name", only_signers)

  // So the proofs may count on valid rows, whichever release saved them.
  prove if only_signers and before.people.size() == 0 { after.may_all_sign() }
  proved require if before.is_valid() and checks.have_passed() { after.may_all_sign() }

  // Rule 11, since a signer who still had a pledge could be named again.
  only_unnamed = if before.people.size() > 0 {
    open.all_changes(before.open, (id, _, _) => is_free_of_signers(after, id))
      and sent.all_changes(before.sent, (id, _, _) => is_free_of_signers(after, id))
  } else {
    are_all_free_of_signers(after)
  }

  checks.guard_rule("a signer's number is erased", only_unnamed)
  proved require if before.is_valid() and checks.have_passed() { after.has_erased_numbers() }
}

fn loses_signature(was: Person?, now: Person?) -> Bool {
  was?.may_sign() == true and now?.may_sign() != true
}

fn has_only_signers(support: Support?, after: State) -> Bool {
  pledges_to(support).all((id, _) => after.may_sign(id))
}

fn has_no_pledge_by_signer(open: OpenLetter?, sent: SentLetter?) -> Bool {
  pledges_to(open?.support).all((id, _) => not is_signer(sent, id))
}

fn is_free_of_signers(db: State, id: Str) -> Bool {
  claim result == every person_id: Text {
    db.open_row(id)?.support.number_of(person_id) is none or not db.has_signature(id, person_id)
  }

  has_no_pledge_by_signer(opened(db.open.get(id)), db.sent.get(id))
}

// These two read every letter, so they're kept for rare changes.
fn are_all_free_of_signers(db: State) -> Bool {
  claim result == db.has_erased_numbers()

  db.open.all().keys().all(id => is_free_of_signers(db, id))
}

fn may_all_supporters_sign(db: State) -> Bool {
  claim result == db.may_all_sign()

  db.unsent.all().keys().all(id => has_only_signers(opened(db.unsent.get(id))?.support, db))
    and db.open.all().keys().all(id => has_only_signers(opened(db.open.get(id))?.support, db))
}
