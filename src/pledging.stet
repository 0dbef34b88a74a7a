// Making a pledge, changing it and taking it back.
import calls { Seen }
import server/backend { User }
import ../share/groups { Needed }
import ./access
import ./letter { OpenLetter, Support, UnsentLetter, Wording }
import ./state { State }

// What a supporter had in front of them. It has their own part, so that a pledge from an old screen
// can't undo a more careful one, or a take-back.
pub data Terms { id: Text, wording: Wording, my_number: Needed?, my_take_backs: Int }

export mutation pledge(user: User, edit db: State, seen: Seen<Terms>, needed: Needed) {
  // The number that's saved is the one that they chose, for the words that they read.
  claim if succeeds {
    db.unsent_row(seen.value.id) is some(saved)
      and saved.number_of(user.id) == needed
      and saved.wording == seen.value.wording
  }

  claim db.unsent.differs_only_at(old db.unsent, seen.value.id)
  claim spares_neighbors(user.id, old db.unsent_row(seen.value.id), db.unsent_row(seen.value.id))

  // It's refused if they've taken one back since their screen was drawn. Nothing that a neighbor
  // pledges or takes back comes into it.
  spec terms = seen.value
  claim succeeds
    == old (db.may_sign(user.id)
      and not db.sent.has(terms.id)
      and db.unsent_row(terms.id) is some(shown)
      and shown.wording == terms.wording
      and shown.number_of(user.id) == terms.my_number
      and shown.take_backs_by(user.id) == terms.my_take_backs)

  (supporter, id) = (access.resident(db, user), seen.value.id)
  access.check_may_pledge(db, supporter)
  var letter = access.unsent(db, supporter, id)
  seen.check_unchanged(
    Terms {
      id,
      wording: letter.wording,
      my_number: letter.number_of(supporter.id),
      my_take_backs: letter.take_backs_by(supporter.id),
    },
    message: "The letter or your pledge has just changed. Read it again, and then pledge.",
  )

  letter.is_fixed = true
  letter.pledges[supporter.id] = needed
  db.put_unsent(id, letter)
}

// This is always the cautious thing to do, so it doesn't matter how old their screen is.
export mutation take_back(user: User, edit db: State, id: Text) {
  claim if succeeds { db.unsent_row(id)?.number_of(user.id) is none }
  claim db.unsent.differs_only_at(old db.unsent, id)
  claim spares_neighbors(user.id, old db.unsent_row(id), db.unsent_row(id))

  // It outdates every screen that they had, even if the pledge that they mean hasn't arrived yet.
  claim if succeeds {
    old db.unsent_row(id) is some(was)
      and db.unsent_row(id) is some(now)
      and now.take_backs_by(user.id) > was.take_backs_by(user.id)
  }

  // Nothing stops a resident from backing out before the letter is sent.
  claim succeeds
    == old (db.standing_of(user.id) == :resident and db.unsent.has(id) and not db.sent.has(id))

  supporter = access.resident(db, user)
  var letter = access.unsent(db, supporter, id)
  letter.pledges.swap_remove(supporter.id)
  letter.take_backs[supporter.id] = letter.take_backs_by(supporter.id) + 1
  db.put_unsent(id, letter)
}

// Everyone else's pledge and take-backs are as they were.
spec fn spares_neighbors(user_id: Str, was: UnsentLetter?, now: UnsentLetter?) -> Bool {
  earlier = was else return now is none
  later = now else return false
  every id: Text {
    id == user_id
      or (later.pledges.get(id) == earlier.pledges.get(id)
        and later.take_backs.get(id) == earlier.take_backs.get(id))
  }
}

// Someone who has left can't be counted on to stand with the others.
pub fn erase_pledges_by(edit db: State, steward: access.Steward, leaver_id: Str) {
  erase_from_unsent(edit db, steward, leaver_id)
  erase_from_open(edit db, steward, leaver_id)
}

fn erase_from_unsent(edit db: State, steward: access.Steward, leaver_id: Str) {
  claim identical(db.people, old db.people)
  claim every id: Text {
    differs_only_by(leaver_id, old db.unsent_row(id), db.unsent_row(id))
  }

  claim if succeeds {
    every id: Text { db.unsent_row(id)?.number_of(leaver_id) is none }
  }

  ids = db.unsent.all().keys()
  for done, id in ids {
    invariant every i in 0..done { db.unsent_row(ids[i])?.number_of(leaver_id) is none }
    invariant every other: Text {
      differs_only_by(leaver_id, old db.unsent_row(other), db.unsent_row(other))
    }

    var letter = access.unsent(db, steward.resident, id)
    if letter.pledges.swap_remove(leaver_id) is not none { db.put_unsent(id, letter) }
  }
}

fn erase_from_open(edit db: State, steward: access.Steward, leaver_id: Str) {
  claim identical(db.people, old db.people)
  claim every id: Text {
    open_differs_only_by(leaver_id, old db.open_row(id), db.open_row(id))
  }

  claim every id: Text { db.open_row(id)?.support.number_of(leaver_id) is none }

  ids = db.open.all().keys()
  for done, id in ids {
    invariant every i in 0..done { db.open_row(ids[i])?.support.number_of(leaver_id) is none }
    invariant every other: Text {
      open_differs_only_by(leaver_id, old db.open_row(other), db.open_row(other))
    }

    var letter = access.find_open(db, steward.resident, id) else panic("it has just been listed")
    if letter.support.pledges.swap_remove(leaver_id) is not none { db.put_open(id, letter) }
  }
}

// The letter is as it was, except that it may have lost the leaver's pledge.
spec fn differs_only_by(leaver_id: Str, was: UnsentLetter?, now: UnsentLetter?) -> Bool {
  earlier = was else return now is none
  later = now else return false
  (later.wording, later.writer_id, later.is_fixed)
      == (earlier.wording, earlier.writer_id, earlier.is_fixed)
    and loses_at_most(leaver_id, earlier.support(), later.support())
}

spec fn open_differs_only_by(leaver_id: Str, was: OpenLetter?, now: OpenLetter?) -> Bool {
  earlier = was else return now is none
  later = now else return false
  later.closes_at == earlier.closes_at and loses_at_most(leaver_id, earlier.support, later.support)
}

spec fn loses_at_most(leaver_id: Str, earlier: Support, later: Support) -> Bool {
  identical(later.take_backs, earlier.take_backs) and every id: Text {
    later.pledges.get(id) == earlier.pledges.get(id)
      or (id == leaver_id and not later.pledges.has(id))
  }
}
