// Putting a letter on the board, and what its writer can still do with it.
import calls { Edit }
import codec
import server/backend { Now, User }
import ./access
import ./letter { UnsentLetter, Wording }
import ./state { State }

// Nobody can tell who is flooding the board, so there has to be a limit.
const max_unsent_per_writer = 10

export mutation post(user: User, edit db: State, now: Now, wording: Wording) -> Text {
  // Writing a letter isn't pledging to it.
  claim if succeeds {
    db.unsent_row(result) is some(posted)
      and posted.wording == wording
      and posted.support.pledges.is_empty()
  }

  writer = access.resident(db, user)
  if access.notices(db, user).count(notice => notice.is_mine) >= max_unsent_per_writer {
    fail calls.invalid("You have {max_unsent_per_writer} letters on the board, which is the limit.")
  }

  db.spend(writer.id, :letters, 1, now)

  // The store's own ids count up, so their gaps would tell the owner about unsent letters.
  id = codec.hex(Random.bytes(12))
  db.add_unsent(id, UnsentLetter { wording, writer_id: writer.id, posted_at: now })
  id
}

export query own_wording(user: User, db: State, id: Text) -> Wording {
  access.own_letter(db, access.resident(db, user), id).wording
}

export mutation reword(
  user: User,
  edit db: State,
  now: Now,
  id: Text,
  change: Edit<Wording>,
) -> Wording {
  // New words are activity. `State.rules` says that the same words aren't.
  claim if succeeds and (old db.unsent_row(id))?.wording != result {
    db.unsent_row(id) is some(saved) and saved.wording == result and saved.stirred_at == now
  }

  letter = access.own_letter(db, access.resident(db, user), id)
  if letter.is_fixed {
    fail calls.invalid("Someone has pledged to this letter, so its wording is fixed.")
  }

  wording = change.over(letter.wording)
  if wording != letter.wording {
    db.put_unsent(id, UnsentLetter { ..letter, wording, stirred_at: now })
  }

  wording
}

export mutation withdraw(user: User, edit db: State, id: Text) {
  letter = access.own_letter(db, access.resident(db, user), id)
  if not letter.support.pledges.is_empty() {
    fail calls.invalid("This letter has pledges, so it can't be withdrawn.")
  }

  db.unsent.remove(id)
}
