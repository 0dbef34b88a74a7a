// Making a pledge, changing it and taking it back, before a letter is sent and while it's open.
import calls { Seen }
import server/backend { Now, User }
import ../share/groups { Needed }
import ./access
import ./letter { OpenLetter, Support, UnsentLetter, Wording }
import ./state { State }

// What a supporter had in front of them. It has their own part, so that a pledge from an old screen
// can't undo a more careful one, or a take-back.
pub data Terms { id: Text, wording: Wording, my_number: Needed?, my_take_backs: Int }

export mutation pledge(user: User, edit db: State, now: Now, seen: Seen<Terms>, needed: Needed) {
  // The number that's saved is the one that they chose, for the words that they read.
  spec terms = seen.value
  claim if succeeds {
    db.support_for(terms.id)?.number_of(user.id) == needed
      and db.wording_of(terms.id) == terms.wording
  }

  claim touches_only(terms.id, old db, db)
  claim spares_neighbors(user.id, old db.support_for(terms.id), db.support_for(terms.id))

  // It leaves their own take-backs alone too.
  claim identical(db.support_for(terms.id)?.take_backs, (old db.support_for(terms.id))?.take_backs)

  // A new pledge is activity. `State.rules` says that a change of number isn't.
  claim if succeeds and old db.support_for(terms.id)?.number_of(user.id) is none {
    if db.sent.has(terms.id) {
      db.open_row(terms.id)?.last_pledged_at == now
    } else {
      db.unsent_row(terms.id)?.stirred_at == now
    }
  }

  // It's refused if they've taken one back since their screen was drawn. Nothing that a neighbor
  // pledges or takes back comes into it, and nor does whether the letter has been sent meanwhile.
  claim succeeds
    == old (db.may_sign(user.id)
      and db.awaits(user.id, terms.id, now)
      and not db.has_name_on(terms.id, user.id)
      and db.wording_of(terms.id) == terms.wording
      and db.support_for(terms.id) is some(shown)
      and shown.number_of(user.id) == terms.my_number
      and shown.take_backs_by(user.id) == terms.my_take_backs)

  (supporter, id) = (access.resident(db, user), seen.value.id)
  access.check_may_pledge(db, supporter, id)
  edit_support(edit db, supporter, id, now, (wording, edit support) => {
    seen.check_unchanged(
      Terms {
        id,
        wording,
        my_number: support.number_of(supporter.id),
        my_take_backs: support.take_backs_by(supporter.id),
      },
      message: "The letter or your pledge has just changed. Read it again, and then pledge.",
    )

    support.pledges[supporter.id] = needed
  })
}

// This is always the cautious thing to do, so it doesn't matter how old their screen is.
export mutation take_back(user: User, edit db: State, now: Now, id: Text) {
  claim if succeeds { db.support_for(id)?.number_of(user.id) is none }
  claim touches_only(id, old db, db)
  claim spares_neighbors(user.id, old db.support_for(id), db.support_for(id))

  // It outdates every screen that they had, even if the pledge that they mean hasn't arrived yet.
  claim if succeeds {
    old db.support_for(id) is some(earlier)
      and db.support_for(id) is some(later)
      and later.take_backs_by(user.id) > earlier.take_backs_by(user.id)
  }

  // Nothing stops a resident from backing out while their name could still go on the letter.
  claim succeeds == old (db.standing_of(user.id) == :resident and db.awaits(user.id, id, now))

  supporter = access.resident(db, user)
  edit_support(edit db, supporter, id, now, (_, edit support) => {
    support.pledges.swap_remove(supporter.id)
    support.take_backs[supporter.id] = support.take_backs_by(supporter.id) + 1
  })
}

fn edit_support(
  edit db: State,
  supporter: access.Resident,
  id: Str,
  now: Moment,
  change: fn(Wording, edit Support) fails calls.CallError,
) {
  if db.sent.has(id) {
    var (sent, open) = access.open_letter(db, supporter, id, now)
    had_pledge = open.support.pledges.has(supporter.id)
    change(sent.wording, edit open.support)
    if open.support.pledges.has(supporter.id) and not had_pledge { open.last_pledged_at = now }
    db.put_open(id, open)
  } else {
    var letter = access.unsent(db, supporter, id), support = letter.support
    had_pledge = support.pledges.has(supporter.id)
    change(letter.wording, edit support)
    if support.pledges.has(supporter.id) and not had_pledge { letter.stirred_at = now }
    is_fixed = letter.is_fixed or not support.pledges.is_empty()
    db.put_unsent(id, UnsentLetter { ..letter, is_fixed, support })
  }
}

// No other letter's pledges change, and no name is added by itself.
spec fn touches_only(id: Str, before: State, after: State) -> Bool {
  after.unsent.differs_only_at(before.unsent, id)
    and after.open.differs_only_at(before.open, id)
    and identical(after.sent, before.sent)
}

// Everyone else's pledge and take-backs are as they were.
spec fn spares_neighbors(user_id: Str, was: Support?, now: Support?) -> Bool {
  earlier = was else return now is none
  later = now else return false
  every id: Text {
    id == user_id
      or (later.pledges.get(id) == earlier.pledges.get(id)
        and later.take_backs.get(id) == earlier.take_backs.get(id))
  }
}

// Someone who has left can't be counted on to stand with the others.
pub fn erase_pledges_by(edit db: State, steward: access.Steward, leaver_id: Str) {
  erase_from_unsent(edit db, steward, leaver_id)
  erase_from_open(edit db, steward, leaver_id)
}

fn erase_from_unsent(edit db: State, steward: access.Steward, leaver_id: Str) {
  claim identical(db.people, old db.people)
  claim every id: Text {
    differs_only_by(leaver_id, old db.unsent_row(id), db.unsent_row(id))
  }

  claim if succeeds {
    every id: Text { db.unsent_row(id)?.support.number_of(leaver_id) is none }
  }

  ids = db.unsent.all().keys()
  for done, id in ids {
    invariant every i in 0..done { db.unsent_row(ids[i])?.support.number_of(leaver_id) is none }
    invariant every other: Text {
      differs_only_by(leaver_id, old db.unsent_row(other), db.unsent_row(other))
    }

    var letter = access.unsent(db, steward.resident, id)
    if letter.support.pledges.swap_remove(leaver_id) is not none { db.put_unsent(id, letter) }
  }
}

fn erase_from_open(edit db: State, steward: access.Steward, leaver_id: Str) {
  claim identical(db.people, old db.people)
  claim every id: Text {
    open_differs_only_by(leaver_id, old db.open_row(id), db.open_row(id))
  }

  claim every id: Text { db.open_row(id)?.support.number_of(leaver_id) is none }

  ids = db.open.all().keys()
  for done, id in ids {
    invariant every i in 0..done { db.open_row(ids[i])?.support.number_of(leaver_id) is none }
    invariant every other: Text {
      open_differs_only_by(leaver_id, old db.open_row(other), db.open_row(other))
    }

    var letter = access.find_open(db, steward.resident, id) else panic("it has just been listed")
    if letter.support.pledges.swap_remove(leaver_id) is not none { db.put_open(id, letter) }
  }
}

// The letter is as it was, except that it may have lost the leaver's pledge.
spec fn differs_only_by(leaver_id: Str, was: UnsentLetter?, now: UnsentLetter?) -> Bool {
  earlier = was else return now is none
  later = now else return false
  (later.wording, later.writer_id, later.is_fixed, later.posted_at, later.stirred_at)
      == (
        earlier.wording,
        earlier.writer_id,
        earlier.is_fixed,
        earlier.posted_at,
        earlier.stirred_at,
      )
    and loses_at_most(leaver_id, earlier.support, later.support)
}

spec fn open_differs_only_by(leaver_id: Str, was: OpenLetter?, now: OpenLetter?) -> Bool {
  earlier = was else return now is none
  later = now else return false
  (later.closes_at, later.last_pledged_at) == (earlier.closes_at, earlier.last_pledged_at)
    and loses_at_most(leaver_id, earlier.support, later.support)
}

spec fn loses_at_most(leaver_id: Str, earlier: Support, later: Support) -> Bool {
  identical(later.take_backs, earlier.take_backs) and every id: Text {
    later.pledges.get(id) == earlier.pledges.get(id)
      or (id == leaver_id and not later.pledges.has(id))
  }
}
