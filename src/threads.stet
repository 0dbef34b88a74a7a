// The thread between a sent letter's signers and the owner.
import calls { Seen }
import server/backend { Now, Tx, User }
import ./access
import ./message { Author, Content, Message, MessageText }
import ./news
import ./state { State }

pub data ShownMessage { author: Author, content: Content, at: Moment }

// It's none for someone who isn't part of it, and for a letter that hasn't been sent.
export query messages(user: User, db: State, id: Text) -> List<ShownMessage>? {
  // Each message is shown under the name that it was saved with, or under none.
  claim if succeeds and result is some(shown) {
    access.thread(db, user, id) is some(saved)
      and shown.map(it => it.author) == saved.map(it => it.author)
  }

  thread = try access.thread(db, user, id)
  thread.map(it => ShownMessage { author: it.author, content: it.content, at: it.at })
}

// The owner is always named.
export mutation write(
  user: User,
  edit db: State,
  edit tx: Tx,
  id: Text,
  text: MessageText,
  with_name: Bool,
) {
  // It adds one message, in their words. That has a signer's name only if they asked for it.
  spec place = old db.messages.count_under(id)
  claim db.messages.differs_only_at(old db.messages, (id, place))
  claim if succeeds {
    db.message_row(id, place) is some(saved)
      and saved.content == :words(text)
      and (saved.author is :a_signer) == (db.standing_of(user.id) == :resident and not with_name)
  }

  named = access.thread_author(db, user, id)
  author = if named is :signer(_) and not with_name { Author.a_signer } else { named }
  db.spend(user.id, :messages, text.size, tx.now)
  db.add_message(id, Message { author, content: :words(text), at: tx.now })
  if named is :owner(_) {
    news.tell_signers(db, edit tx, id, :owner_wrote)
  } else {
    news.tell_owners(db, edit tx, id, :signers_wrote)
  }
}

// How far a signer had read when they chose to call the matter settled.
pub data Position { id: Text, message_count: Int }

export mutation settle(user: User, edit db: State, now: Now, seen: Seen<Position>) {
  claim before State.add_message(_, _, added) {
    added.author is :a_signer and added.content is :settled
  }

  id = seen.value.id
  if access.thread_author(db, user, id) is :owner(_) {
    fail calls.forbidden("Only the signers can say that a matter is settled.")
  }

  seen.check_unchanged(
    Position { id, message_count: db.messages.count_under(id) },
    message: "There's a new message. Read that first.",
  )

  db.spend(user.id, :messages, 0, now)
  db.add_message(id, Message { author: :a_signer, content: :settled, at: now })
}
