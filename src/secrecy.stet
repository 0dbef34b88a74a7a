// Proofs that the replies keep secrets. Each makes a call, changes a secret, and makes it again.
// Nothing calls these functions. access.tests tries the same on every route of a running server.
import calls { CallError, Edit, Seen }
import error
import server/backend { Now, Staff, Tx, User }
import server/members
import ../share/groups
import ./access
import ./account
import ./board
import ./gathering { Gathering }
import ./letter { OpenLetter, Support, UnsentLetter, Wording }
import ./message { MessageText }
import ./notice { Notice }
import ./people
import ./pledging
import ./sending
import ./state { State }
import ./takedowns
import ./threads
import ./writing

// A refusal can give a secret away too.
type Outcome<T> = replied(T) | refused(CallError) | broke(error.Error)

fn outcome<T>(ask: fn() -> T fails CallError | error.Error) -> Outcome<T> {
  reply = ask() catch failure {
    match failure {
      CallError(refusal) => return :refused(refusal)
      error.Error(fault) => return :broke(fault)
    }
  }

  :replied(reply)
}

// ## Queries

// Every query. secrecy.tests fails if the server has a route that it doesn't know of, and a row
// that's added here won't compile until `reply_to` calls its query.
table Query   | route: Str {
  me          | "account/me"
  board       | "board/all"
  gatherings  | "board/gatherings"
  letter      | "board/letter"
  park        | "board/park"
  accounts    | "people/list"
  takedowns   | "takedowns/recent"
  messages    | "threads/messages"
  own_wording | "writing/own_wording"
}

// The queries' arguments. `everyone` is the library's list of accounts.
data Inputs { now: Now, id: Text, everyone: List<members.Member> }

type Reply =
  | me(account.Me)
  | board(board.Board)
  | gatherings(List<Gathering>)
  | letter(board.Letter)
  | park(board.Park)
  | accounts(List<people.Account>)
  | takedowns(List<takedowns.ShownTakedown>)
  | messages(List<threads.ShownMessage>?)
  | own_wording(letter.Wording)

fn reply_to(query: Query, db: State, user: User, staff: Staff, inputs: Inputs) -> Outcome<Reply> {
  outcome(() => match query {
    :me => Reply.me(account.me(user, db))
    :board => :board(board.all(user, db))
    :gatherings => :gatherings(board.gatherings(user, db, inputs.now))
    :letter => :letter(board.letter(user, db, inputs.now, inputs.id))
    :park => :park(board.park_for(user, db, inputs.everyone))
    :accounts => :accounts(people.accounts(staff, db, inputs.everyone))
    :takedowns => :takedowns(takedowns.recent(user, db, inputs.now))
    :messages => :messages(threads.messages(user, db, inputs.id))
    :own_wording => :own_wording(writing.own_wording(user, db, inputs.id))
  })
}

// Whatever the unsent letters are, and the pledges to those or to sent ones, the owner is told the
// same. So is anyone else who isn't a resident.
pub fn owner_learns_nothing(
  edit db: State,
  take other: State,
  query: Query,
  user: User,
  staff: Staff,
  inputs: Inputs,
) -> ProofOnly<Bool> fails nothing {
  claim result

  if db.standing_of(user.id) == :resident { return proof_only(true) }
  before = reply_to(query, db, user, staff, inputs)
  db.unsent = take other.unsent
  db.open = take other.open
  db.takedowns = take other.takedowns
  after = reply_to(query, db, user, staff, inputs)
  proof_only(identical(before, after))
}

// The owner can't tell who else has an account, or who is waiting, either.
pub fn owner_learns_no_accounts(
  edit db: State,
  take other: State,
  query: Query,
  user: User,
  staff: Staff,
  inputs: Inputs,
  other_accounts: List<members.Member>,
) -> ProofOnly<Bool> fails nothing {
  claim result

  if db.standing_of(user.id) == :resident or staff.id != user.id { return proof_only(true) }
  if other.people.get(user.id) != db.people.get(user.id) { return proof_only(true) }
  before = reply_to(query, db, user, staff, inputs)
  spec was = db
  db.people = take other.people
  proof sent_letters_look_alike(was, db, user)
  after = reply_to(query, db, user, staff, Inputs { ..inputs, everyone: other_accounts })
  proof_only(identical(before, after))
}

// The list is made in a loop, which the prover has to be taken through a letter at a time.
proof fn sent_letters_look_alike(one: State, other: State, user: User) {
  require identical(one.sent, other.sent) and identical(one.messages, other.messages)
  require identical(one.people.row(user.id), other.people.row(user.id))
  claim if access.signed_letters(one, user) returns first
      and access.signed_letters(other, user) returns second {
    identical(first, second)
  }

  prove every id: Text {
    if access.signed_letter(one, user, id) returns first
        and access.signed_letter(other, user, id) returns second {
      identical(first, second)
    }
  }
}

// The two counts and the reader's own part are the same in these two, on a letter with this many
// names. Others may have pledged, with other numbers, or taken pledges back.
fn pledges_look_alike(one: Support, other: Support, named: Size, reader_id: Str) -> Bool {
  other.pledges.size == one.pledges.size
    and groups.largest_size(other.pledges, named) == groups.largest_size(one.pledges, named)
    and other.number_of(reader_id) == one.number_of(reader_id)
    and other.take_backs_by(reader_id) == one.take_backs_by(reader_id)
}

// All that a resident may know of an unsent letter is the same in these two. Another neighbor may
// have written it.
fn looks_alike(letter: UnsentLetter, other: UnsentLetter, reader_id: Str) -> Bool {
  (other.wording, other.posted_at, other.stirred_at, other.is_fixed)
      == (letter.wording, letter.posted_at, letter.stirred_at, letter.is_fixed)
    and pledges_look_alike(letter.support, other.support, 0, reader_id)
    and (other.writer_id == reader_id) == (letter.writer_id == reader_id)
}

// A resident learns the two counts, the time of the last activity and their own part, and no more.
pub fn neighbor_learns_only_counts(
  edit db: State,
  query: Query,
  user: User,
  staff: Staff,
  inputs: Inputs,
  id: Text,
  other: UnsentLetter,
) -> ProofOnly<Bool> fails nothing {
  claim result

  resident = access.resident(db, user) catch _ { return proof_only(true) }
  letter = access.unsent(db, resident, id) catch _ { return proof_only(true) }
  if not looks_alike(letter, other, user.id) { return proof_only(true) }

  before = reply_to(query, db, user, staff, inputs)
  spec was = db
  db.put_unsent(id, other)
  prove identical(db.unsent.entries().map(row => row.0), was.unsent.entries().map(row => row.0))
  prove identical(Notice(id, letter, user.id), Notice(id, other, user.id))
  proof notices_look_alike(was, db, user, id)
  after = reply_to(query, db, user, staff, inputs)
  proof_only(identical(before, after))
}

// The prover can't tell by itself that walks of two tables agree.
proof fn notices_look_alike(one: State, other: State, user: User, id: Text) {
  require identical(one.people, other.people) and other.unsent.differs_only_at(one.unsent, id)
  require identical(
    other.unsent.entries().map(row => row.0),
    one.unsent.entries().map(row => row.0),
  )
  require one.unsent_row(id) is some(a)
    and other.unsent_row(id) is some(b)
    and looks_alike(a, b, user.id)
  claim if access.notices(one, user) returns first and access.notices(other, user) returns second {
    identical(first, second)
  }

  prove identical(one.unsent.all().keys(), other.unsent.all().keys())
  prove identical(
    Notice(id, one.unsent_row(id) else never, user.id),
    Notice(id, other.unsent_row(id) else never, user.id),
  )
}

// The same goes for an open letter, which has this many names.
fn open_looks_alike(letter: OpenLetter, other: OpenLetter, named: Size, reader_id: Str) -> Bool {
  (other.closes_at, other.last_pledged_at) == (letter.closes_at, letter.last_pledged_at)
    and pledges_look_alike(letter.support, other.support, named, reader_id)
}

pub fn neighbor_learns_only_counts_after_sending(
  edit db: State,
  query: Query,
  user: User,
  staff: Staff,
  inputs: Inputs,
  id: Text,
  other: OpenLetter,
) -> ProofOnly<Bool> fails nothing {
  claim result

  resident = access.resident(db, user) catch _ { return proof_only(true) }
  letter = access.find_open(db, resident, id) else return proof_only(true)
  named = db.sent.get(id)?.signatures.size else 0
  if not open_looks_alike(letter, other, named, user.id) { return proof_only(true) }

  before = reply_to(query, db, user, staff, inputs)
  spec was = db
  db.put_open(id, other)
  prove identical(db.open.entries().map(row => row.0), was.open.entries().map(row => row.0))
  proof gatherings_look_alike(was, db, user, id, inputs.now)
  proof sent_letters_look_alike(was, db, user)
  after = reply_to(query, db, user, staff, inputs)
  proof_only(identical(before, after))
}

proof fn gatherings_look_alike(one: State, other: State, user: User, id: Text, now: Moment) {
  require identical(one.people, other.people) and identical(one.sent, other.sent)
  require other.open.differs_only_at(one.open, id)
  require identical(other.open.entries().map(row => row.0), one.open.entries().map(row => row.0))
  require one.open_row(id) is some(a)
    and other.open_row(id) is some(b)
    and open_looks_alike(a, b, one.sent.row(id)?.signatures.size else 0, user.id)
  claim if access.gatherings(one, user, now) returns first
      and access.gatherings(other, user, now) returns second {
    identical(first, second)
  }

  prove identical(one.open.all().keys(), other.open.all().keys())
  prove every any_id: Text {
    if access.gathering(one, user, any_id, now) returns first
        and access.gathering(other, user, any_id, now) returns second {
      identical(first, second)
    }
  }
}

// ## Mutations

// Every mutation that takes a `User` and the State. The rest are for stewards, or about passwords.
pub table Mutation | route: Str {
  pledge           | "pledging/pledge"
  take_back        | "pledging/take_back"
  add_names        | "sending/add_names"
  send             | "sending/send"
  write            | "threads/write"
  settle           | "threads/settle"
  post             | "writing/post"
  reword           | "writing/reword"
  withdraw         | "writing/withdraw"
}

// Their arguments.
data Form {
  now: Now,
  id: Text,
  terms: Seen<pledging.Terms>,
  needed: groups.Needed,
  readiness: Seen<sending.Readiness>,
  addition: Seen<sending.Addition>,
  text: MessageText,
  with_name: Bool,
  position: Seen<threads.Position>,
  wording: Wording,
  change: Edit<Wording>,
}

type Answer = done | posted(id: Text) | reworded(Wording)

fn answer_to(mutation: Mutation, edit db: State, edit tx: Tx, user: User, form: Form) -> Answer {
  match mutation {
    :pledge => pledging.pledge(user, edit db, form.now, form.terms, form.needed)
    :take_back => pledging.take_back(user, edit db, form.now, form.id)
    :add_names => sending.add_names(user, edit db, edit tx, form.addition)
    :send => sending.send(user, edit db, edit tx, form.readiness)
    :write => threads.write(user, edit db, edit tx, form.id, form.text, form.with_name)
    :settle => threads.settle(user, edit db, form.now, form.position)
    :post => return :posted(writing.post(user, edit db, form.now, form.wording))
    :reword => return :reworded(writing.reword(user, edit db, form.now, form.id, form.change))
    :withdraw => writing.withdraw(user, edit db, form.id)
  }

  :done
}

// Whatever the unsent letters and the pledges to sent ones are, the owner gets the same answer or
// refusal from a mutation, and it leaves the same rows for them to read.
pub fn owner_learns_nothing_by_trying(
  edit db: State,
  take other: State,
  mutation: Mutation,
  tx: Tx,
  user: User,
  form: Form,
) -> ProofOnly<Bool> fails nothing {
  claim result

  if db.standing_of(user.id) == :resident { return proof_only(true) }

  // Only these two get as far as a thread, and the prover needs each to be a case of its own.
  if mutation is :settle {
    return ends_alike(:settle, edit db, take other, tx, user, form)
  }

  if mutation is :write {
    return ends_alike(:write, edit db, take other, tx, user, form)
  }

  ends_alike(mutation, edit db, take other, tx, user, form)
}

fn ends_alike(
  mutation: Mutation,
  edit db: State,
  take other: State,
  tx: Tx,
  user: User,
  form: Form,
) -> ProofOnly<Bool> {
  (first_answer, first) = dry_run(mutation, copy db, copy tx, user, form)
  db.unsent = take other.unsent
  db.open = take other.open
  db.takedowns = take other.takedowns
  (second_answer, second) = dry_run(mutation, copy db, copy tx, user, form)
  proof_only(
    identical(first_answer, second_answer)
      and identical(first.people, second.people)
      and identical(first.sent, second.sent)
      and identical(first.messages, second.messages)
  )
}

fn dry_run(
  mutation: Mutation,
  take db: State,
  take tx: Tx,
  user: User,
  form: Form,
) -> (Outcome<Answer>, State) {
  // allow(lost-edit): a dry run saves nothing.
  answer = outcome(() => answer_to(mutation, edit db, edit tx, user, form))
  (answer, db)
}
