// Proofs that the queries keep secrets. Each asks a query, changes a secret, and asks again.
// Nothing calls these functions. access.tests tries the same on every route, including the
// mutations.
import calls { CallError }
import error
import server/backend { Now, User }
import ../share/groups
import ./account
import ./board
import ./letter { UnsentLetter }
import ./notice { Notice }
import ./state { State }
import ./takedowns
import ./threads
import ./writing
import ./access

// A refusal can give a secret away too.
type Outcome<T> = replied(T) | refused(CallError) | broke(error.Error)

fn outcome<T>(ask: fn() -> T fails CallError | error.Error) -> Outcome<T> {
  reply = ask() catch failure {
    match failure {
      CallError(refusal) => return :refused(refusal)
      error.Error(fault) => return :broke(fault)
    }
  }

  :replied(reply)
}

// Whatever the unsent letters and their pledges are, the owner is told the same. So is anyone else
// who isn't a resident.
pub fn owner_learns_nothing(
  edit db: State,
  take other: State,
  user: User,
  now: Now,
  id: Text,
) -> ProofOnly<Bool> fails nothing {
  claim result

  if db.standing_of(user.id) == :resident { return proof_only(true) }
  before = replies(db, user, now, id)
  db.unsent = take other.unsent
  db.takedowns = take other.takedowns
  after = replies(db, user, now, id)
  proof_only(identical(before, after))
}

data Replies {
  me: Outcome<account.Me>,
  all: Outcome<board.Board>,
  letter: Outcome<board.Letter>,
  park: Outcome<board.Park>,
  messages: Outcome<List<threads.ShownMessage>?>,
  own_wording: Outcome<letter.Wording>,
  takedowns: Outcome<List<takedowns.ShownTakedown>>,
}

fn replies(db: State, user: User, now: Now, id: Text) -> Replies {
  Replies {
    me: outcome(() => account.me(user, db)),
    all: outcome(() => board.all(user, db)),
    letter: outcome(() => board.letter(user, db, id)),
    park: outcome(() => board.park(user, db)),
    messages: outcome(() => threads.messages(user, db, id)),
    own_wording: outcome(() => writing.own_wording(user, db, id)),
    takedowns: outcome(() => takedowns.recent(user, db, now)),
  }
}

// All that a resident may know of an unsent letter is the same in these two. Another neighbor may
// have written it, and others may have pledged, with other numbers.
fn looks_alike(letter: UnsentLetter, other: UnsentLetter, reader_id: Str) -> Bool {
  (other.wording, other.posted_at, other.is_fixed)
      == (letter.wording, letter.posted_at, letter.is_fixed)
    and other.pledges.size == letter.pledges.size
    and groups.largest_size(other.pledges) == groups.largest_size(letter.pledges)
    and other.number_of(reader_id) == letter.number_of(reader_id)
    and (other.writer_id == reader_id) == (letter.writer_id == reader_id)
}

// A resident learns the two counts and their own part, and no more.
pub fn neighbor_learns_only_counts(
  edit db: State,
  user: User,
  now: Now,
  asked_id: Text,
  id: Text,
  other: UnsentLetter,
) -> ProofOnly<Bool> fails nothing {
  claim result

  resident = access.resident(db, user) catch _ { return proof_only(true) }
  letter = access.unsent(db, resident, id) catch _ { return proof_only(true) }
  if not looks_alike(letter, other, user.id) { return proof_only(true) }

  before = replies(db, user, now, asked_id)
  spec was = db
  db.put_unsent(id, other)
  prove identical(db.unsent.entries().map(row => row.0), was.unsent.entries().map(row => row.0))
  proof notices_look_alike(was, db, user, id)
  after = replies(db, user, now, asked_id)
  proof_only(identical(before, after))
}

// The prover can't tell by itself that walks of two tables agree.
proof fn notices_look_alike(one: State, other: State, user: User, id: Text) {
  require identical(one.people, other.people) and other.unsent.differs_only_at(one.unsent, id)
  require identical(
    other.unsent.entries().map(row => row.0),
    one.unsent.entries().map(row => row.0),
  )
  require one.unsent_row(id) is some(a)
    and other.unsent_row(id) is some(b)
    and looks_alike(a, b, user.id)
  claim if access.notices(one, user) returns first and access.notices(other, user) returns second {
    identical(first, second)
  }

  prove identical(one.unsent.all().keys(), other.unsent.all().keys())
  prove identical(
    Notice(id, one.unsent_row(id) else never, user.id),
    Notice(id, other.unsent_row(id) else never, user.id),
  )
}
