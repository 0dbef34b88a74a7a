// Making a pledge, changing it and taking it back.
import calls { Seen }
import server/backend { User }
import ../share/groups { Needed }
import ./access
import ./letter { UnsentLetter, Wording }
import ./state { State }

// What a supporter had in front of them. It has their number so that a pledge from an old screen
// can't undo a more careful one.
pub data Terms { id: Text, wording: Wording, my_number: Needed? }

export mutation pledge(user: User, edit db: State, seen: Seen<Terms>, needed: Needed) {
  // The number that's saved is the one that they chose, for the words that they read.
  claim if succeeds {
    db.unsent_row(seen.value.id) is some(saved)
      and saved.number_of(user.id) == needed
      and saved.wording == seen.value.wording
  }

  claim db.unsent.differs_only_at(old db.unsent, seen.value.id)

  (supporter, id) = (access.resident(db, user), seen.value.id)
  access.check_may_pledge(db, supporter)
  var letter = access.unsent(db, supporter, id)
  seen.check_unchanged(
    Terms { id, wording: letter.wording, my_number: letter.number_of(supporter.id) },
    message: "The letter or your pledge has just changed. Read it again, and then pledge.",
  )

  letter.is_fixed = true
  letter.pledges[supporter.id] = needed
  db.put_unsent(id, letter)
}

// This is always the cautious thing to do, so it doesn't matter how old their screen is.
export mutation take_back(user: User, edit db: State, id: Text) {
  claim if succeeds { db.unsent_row(id)?.number_of(user.id) is none }
  claim db.unsent.differs_only_at(old db.unsent, id)

  // Nothing stops a resident from backing out before the letter is sent.
  claim succeeds
    == old (db.standing_of(user.id) == :resident and db.unsent.has(id) and not db.sent.has(id))

  supporter = access.resident(db, user)
  var letter = access.unsent(db, supporter, id)
  letter.pledges.swap_remove(supporter.id)
  db.put_unsent(id, letter)
}

// Someone who has left can't be counted on to stand with the others.
pub fn erase_pledges_by(edit db: State, steward: access.Steward, leaver_id: Str) {
  claim identical(db.people, old db.people)
  claim every id: Text {
    differs_only_by(leaver_id, old db.unsent_row(id), db.unsent_row(id))
  }

  claim if succeeds {
    every id: Text { db.unsent_row(id)?.number_of(leaver_id) is none }
  }

  ids = db.unsent.all().keys()
  for done, id in ids {
    invariant every i in 0..done { db.unsent_row(ids[i])?.number_of(leaver_id) is none }
    invariant every other: Text {
      differs_only_by(leaver_id, old db.unsent_row(other), db.unsent_row(other))
    }

    var letter = access.unsent(db, steward.resident, id)
    if letter.pledges.swap_remove(leaver_id) is not none { db.put_unsent(id, letter) }
  }
}

// The letter is as it was, except that it may have lost the leaver's pledge.
spec fn differs_only_by(leaver_id: Str, was: UnsentLetter?, now: UnsentLetter?) -> Bool {
  earlier = was else return now is none
  later = now else return false
  (later.wording, later.writer_id, later.is_fixed)
      == (earlier.wording, earlier.writer_id, earlier.is_fixed)
    and every id: Text {
      later.pledges.get(id) == earlier.pledges.get(id)
        or (id == leaver_id and not later.pledges.has(id))
    }
}
