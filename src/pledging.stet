// Making a pledge, changing it and taking it back, before a letter is sent and while it's open.
import calls { Seen }
import server/backend { Now, User }
import ../share/groups { Needed }
import ./access
import ./letter { Support, Wording }
import ./state { State }

// What a supporter had in front of them. It has their own part, so that a pledge from an old screen
// can't undo a more careful one, or a take-back.
pub data Terms { id: Text, wording: Wording, my_number: Needed?, my_take_backs: Int }

export mutation pledge(user: User, edit db: State, now: Now, seen: Seen<Terms>, needed: Needed) {
  // The number that's saved is the one that they chose, for the words that they read.
  spec terms = seen.value
  claim if succeeds {
    db.support_for(terms.id)?.number_of(user.id) == needed
      and db.wording_of(terms.id) == terms.wording
  }

  claim touches_only(terms.id, old db, db)
  claim spares_neighbors(user.id, old db.support_for(terms.id), db.support_for(terms.id))

  // It leaves their own take-backs alone too.
  claim identical(db.support_for(terms.id)?.take_backs, (old db.support_for(terms.id))?.take_backs)

  // A new pledge is activity. `State.rules` says that a change of number isn't.
  claim if succeeds and old db.support_for(terms.id)?.number_of(user.id) is none {
    if db.sent.has(terms.id) {
      db.open_row(terms.id)?.last_pledged_at == now
    } else {
      db.unsent_row(terms.id)?.stirred_at == now
    }
  }

  // It's refused if they've taken one back since their screen was drawn. Nothing that a neighbor
  // pledges or takes back comes into it, and nor does whether the letter has been sent meanwhile.
  claim succeeds
    == old (db.may_sign(user.id)
      and db.awaits(user.id, terms.id, now)
      and not db.has_name_on(terms.id, user.id)
      and db.wording_of(terms.id) == terms.wording
      and db.support_for(terms.id) is some(shown)
      and shown.number_of(user.id) == terms.my_number
      and shown.take_backs_by(user.id) == terms.my_take_backs)

  (supporter, id) = (access.resident(db, user), seen.value.id)
  access.check_may_pledge(db, supporter, id)
  var (wording, support) = access.letter_to_pledge(db, supporter, id, now)
  my_number = support.number_of(supporter.id)
  seen.check_unchanged(
    Terms { id, wording, my_number, my_take_backs: support.take_backs_by(supporter.id) },
    message: "The letter or your pledge has just changed. Read it again, and then pledge.",
  )

  support.pledges[supporter.id] = needed
  prove support.pledges.has(supporter.id)  // for the rule that only a new pledge is activity
  put_support(
    edit db,
    supporter,
    id,
    support,
    pledged_at: if my_number is none { now } else { none },
  )
}

// This is always the cautious thing to do, so it doesn't matter how old their screen is.
export mutation take_back(user: User, edit db: State, now: Now, id: Text) {
  claim if succeeds { db.support_for(id)?.number_of(user.id) is none }
  claim touches_only(id, old db, db)
  claim spares_neighbors(user.id, old db.support_for(id), db.support_for(id))

  // It outdates every screen that they had, even if the pledge that they mean hasn't arrived yet.
  claim if succeeds {
    old db.support_for(id) is some(earlier)
      and db.support_for(id) is some(later)
      and later.take_backs_by(user.id) > earlier.take_backs_by(user.id)
  }

  // Nothing stops a resident from backing out while their name could still go on the letter.
  claim succeeds == old (db.standing_of(user.id) == :resident and db.awaits(user.id, id, now))

  supporter = access.resident(db, user)
  var (_, support) = access.letter_to_pledge(db, supporter, id, now)
  support.pledges.swap_remove(supporter.id)
  support.take_backs[supporter.id] = support.take_backs_by(supporter.id) + 1
  put_support(edit db, supporter, id, support)
}

// Someone who has left can't be counted on to stand with the others.
pub fn erase_pledges_by(edit db: State, steward: access.Steward, leaver_id: Str) {
  claim identical(db.people, old db.people)
  claim every id: Text { differs_only_by(leaver_id, id, old db, db) }
  claim every id: Text { not db.has_pledge(id, leaver_id) }

  ids = db.ids_with_support()
  for done, id in ids {
    invariant every i in 0..done { not db.has_pledge(ids[i], leaver_id) }
    invariant every other: Text { differs_only_by(leaver_id, other, old db, db) }

    erase_pledge(edit db, steward, id, leaver_id)
  }
}

fn erase_pledge(edit db: State, steward: access.Steward, id: Str, leaver_id: Str) {
  claim touches_only(id, old db, db) and identical(db.people, old db.people)
  claim differs_only_by(leaver_id, id, old db, db) and not db.has_pledge(id, leaver_id)

  var support = access.support(db, steward.resident, id)
  if support.pledges.swap_remove(leaver_id) is not none {
    put_support(edit db, steward.resident, id, support)
  }
}

// Saves a letter's pledges in whichever row holds them. `pledged_at` is only for a new pledge.
fn put_support(
  edit db: State,
  resident: access.Resident,
  id: Str,
  take support: Support,
  pledged_at: Moment? = none,
) {
  if db.sent.has(id) {
    var letter = access.find_open(db, resident, id) else panic("its pledges have just been read")
    letter.support = support
    if pledged_at is some(time) { letter.last_pledged_at = time }
    db.put_open(id, letter)
  } else {
    var letter = access.find_unsent(db, resident, id) else panic("its pledges have just been read")
    if not support.pledges.is_empty() { letter.is_fixed = true }
    letter.support = support
    if pledged_at is some(time) { letter.stirred_at = time }
    db.put_unsent(id, letter)
  }
}

// ## What the claims mean

// No other letter's pledges change, and no name is added by itself.
spec fn touches_only(id: Str, before: State, after: State) -> Bool {
  after.unsent.differs_only_at(before.unsent, id)
    and after.open.differs_only_at(before.open, id)
    and identical(after.sent, before.sent)
}

// Everyone else's pledge and take-backs are as they were.
spec fn spares_neighbors(user_id: Str, was: Support?, now: Support?) -> Bool {
  earlier = was else return now is none
  later = now else return false
  every id: Text {
    id == user_id
      or (later.pledges.get(id) == earlier.pledges.get(id)
        and later.take_backs.get(id) == earlier.take_backs.get(id))
  }
}

// The letter is as it was, except that it may have lost the leaver's pledge.
spec fn differs_only_by(leaver_id: Str, id: Str, before: State, after: State) -> Bool {
  (was, now) = (before.unsent_row(id), after.unsent_row(id))
  (was_open, now_open) = (before.open_row(id), after.open_row(id))
  (now?.wording, now?.writer_id, now?.is_fixed) == (was?.wording, was?.writer_id, was?.is_fixed)
    and (now?.posted_at, now?.stirred_at) == (was?.posted_at, was?.stirred_at)
    and now_open?.closes_at == was_open?.closes_at
    and now_open?.last_pledged_at == was_open?.last_pledged_at
    and loses_at_most(leaver_id, was?.support, now?.support)
    and loses_at_most(leaver_id, was_open?.support, now_open?.support)
}

spec fn loses_at_most(leaver_id: Str, was: Support?, now: Support?) -> Bool {
  earlier = was else return now is none
  later = now else return false
  identical(later.take_backs, earlier.take_backs) and every id: Text {
    later.pledges.get(id) == earlier.pledges.get(id)
      or (id == leaver_id and not later.pledges.has(id))
  }
}
