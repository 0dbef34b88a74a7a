// Who may see and do what. Queries and mutations get their rows from these functions, and don't
// test the user themselves.
import calls
import server/backend { Staff, Tx, User }
import server/members
import server/private_rows
import ../share/groups { Pledges }
import ./gathering { Gathering }
import ./letter { OpenLetter, SentLetter, Support, Takedown, UnsentLetter, Wording }
import ./message { Author, Message }
import ./notice { Notice }
import ./roll { Person, Standing }
import ./signed { SignedLetter }
import ./state { all_residents, State }

const already_named = "Your name is already on this letter."

// ## Who is calling

// A caller who is a resident. Only this module can make one, so an export can't skip the check, or
// ask as someone else.
pub check Resident { pub readonly id: Text }

// This comes before any letter is looked up, so its refusal tells the owner nothing.
pub fn resident(db: State, user: User) -> Resident {
  claim succeeds == (db.standing_of(user.id) == :resident)
  claim if succeeds { result.id == user.id }

  match db.standing_of(user.id) {
    :resident => Resident { id: user.id }
    :owner => fail calls.forbidden("Only residents can do that.")
    :waiting | :removed => fail calls.forbidden("A steward has to let you in first.")
  }
}

// A caller who has the steward's role, and is a resident too. Accounts and their roles are the
// library's, and the roll is ours, so this doesn't count on the two agreeing.
pub check Steward { pub readonly resident: Resident }

pub fn steward(db: State, _staff: Staff, tx: Tx) -> Steward {
  if db.standing_of(tx.user_id) != :resident { fail calls.forbidden("Only residents can do that.") }
  Steward { resident: Resident { id: tx.user_id } }
}

// ## The roll

// This is all that someone may see while they wait to be let in.
pub fn own_entry(db: State, user: User) -> Person {
  db.people.get(user.id) else panic("every account is on the roll")
}

// Anyone but a resident gets 0, since even this would tell the owner something. Someone who is
// invited is on the roll already, and only the library's list says whether they've accepted.
pub fn head_count(db: State, user: User, everyone: [members.Member], standing: Standing) -> Int {
  if db.standing_of(user.id) != :resident { return 0 }
  everyone.count(member => not member.invited and db.standing_of(member.id) == standing)
}

pub fn check_may_list_accounts(db: State, staff: Staff) {
  claim succeeds == (db.standing_of(staff.id) == :resident)

  if db.standing_of(staff.id) != :resident { fail calls.forbidden("Only residents can do that.") }
}

// Only a steward may look someone else up.
pub fn entry(db: State, _steward: Steward, person_id: Str) -> Person {
  db.people.get(person_id) else fail calls.not_found("That person is no longer on the list.")
}

pub fn newcomer(db: State, steward: Steward, person_id: Str) -> Person {
  person = entry(db, steward, person_id)
  if person.side is not none { fail calls.invalid("They have already been let in.") }
  person
}

// Refuses a steward who would delete someone who has a pledge or a signature.
pub fn check_never_took_part(db: State, steward: Steward, person_id: Str) {
  claim if succeeds {
    every id: Text {
      not db.has_pledge(id, person_id) and not db.has_signature(id, person_id)
    }
  }

  has_signed = db.sent.all().values().any(letter => letter.signatures.has(person_id))
  has_pledged =
    db.ids_with_support().any(id => support(db, steward.resident, id).pledges.has(person_id))
  if has_signed or has_pledged { fail calls.invalid("They have already accepted.") }
}

// ## Unsent letters

// This is the only way into an unsent letter's row.
pub fn find_unsent(db: State, _resident: Resident, id: Str) -> UnsentLetter? {
  claim identical(result, db.unsent_row(id))

  stored = try db.unsent.get(id)
  copy stored.read(private_rows.read_as(all_residents)) else panic("it was saved for them")
}

pub fn unsent(db: State, resident: Resident, id: Str) -> UnsentLetter {
  if db.sent.has(id) { fail calls.invalid("This letter has already been sent.") }
  find_unsent(db, resident, id) else fail calls.not_found("That letter isn't on the board.")
}

pub fn notice(db: State, user: User, id: Str) -> Notice? {
  if db.standing_of(user.id) != :resident { return none }
  Notice(id, try find_unsent(db, Resident { id: user.id }, id), user.id)
}

pub fn notices(db: State, user: User) -> List<Notice> {
  // A resident is given every unsent letter, just as they'd see it if they opened it.
  spec ids = db.unsent.all().keys()
  claim result.size == if db.standing_of(user.id) == :resident { ids.size } else { 0 }
  claim every i in 0..result.size {
    db.unsent_row(ids[i]) is some(letter) and identical(result[i], Notice(ids[i], letter, user.id))
  }

  if db.standing_of(user.id) != :resident { return [] }
  db.unsent.all().keys().map(id => notice(db, user, id) else panic("it has just been listed"))
}

pub fn own_letter(db: State, writer: Resident, id: Str) -> UnsentLetter {
  letter = unsent(db, writer, id)
  if letter.writer_id != writer.id {
    fail calls.forbidden("Only the letter's writer can do that.")
  }

  letter
}

// ## Takedowns

pub fn takedowns(db: State, user: User) -> List<Takedown> {
  if db.standing_of(user.id) is :resident { db.takedowns.all().values() } else { [] }
}

// ## Sent letters

pub fn signed_letter(db: State, user: User, id: Str) -> SignedLetter? {
  // Its status would give away part of its thread.
  claim if result?.status is not none { thread(db, user, id) is not none }

  // So would the time of its last message.
  claim if result is some(signed) and thread(db, user, id) is none {
    signed.active_at == signed.sent_at or signed.active_at == signed.last_added_at
  }

  // They're told that their name and lot are on it just when that would stop them from pledging.
  claim if result is some(signed) { signed.has_my_name == db.has_name_on(id, user.id) }

  reader = try db.people.get(user.id)
  if reader.standing() is :waiting | :removed { return none }
  SignedLetter(id, try db.sent.get(id), user.id, reader, thread(db, user, id))
}

pub fn signed_letters(db: State, user: User) -> List<SignedLetter> {
  // Anyone who has been let in is given every sent letter, just as they'd see it if they opened it.
  spec ids = db.sent.all().keys()
  claim result.size == if db.standing_of(user.id) is :resident | :owner { ids.size } else { 0 }
  claim every i in 0..result.size { identical(signed_letter(db, user, ids[i]), some(result[i])) }

  if db.standing_of(user.id) is :waiting | :removed { return [] }
  db.sent.all().keys().map(id => signed_letter(db, user, id) else panic("it has just been listed"))
}

// ## Open letters

// This is the only way into an open letter's row, which may still be there just after it closes.
pub fn find_open(db: State, _resident: Resident, id: Str) -> OpenLetter? {
  claim identical(result, db.open_row(id))

  stored = try db.open.get(id)
  copy stored.read(private_rows.read_as(all_residents)) else panic("it was saved for them")
}

// A sent letter that this resident could still sign.
pub fn open_letter(
  db: State,
  resident: Resident,
  id: Str,
  now: Moment,
) -> (SentLetter, OpenLetter) {
  claim succeeds == (db.sent.has(id) and db.awaits(resident.id, id, now))
  claim if succeeds {
    identical(db.sent.row(id), some(result.0)) and identical(db.open_row(id), some(result.1))
  }

  sent = db.sent.get(id) else fail calls.not_found("That letter hasn't been sent.")
  if sent.signatures.has(resident.id) { fail calls.invalid(already_named) }
  if find_open(db, resident, id) is some(open) and now < open.closes_at { return (sent, open) }
  fail calls.invalid("This letter has closed, and takes no more pledges or names.")
}

pub fn gathering(db: State, user: User, id: Str, now: Moment) -> Gathering? {
  // Only residents are shown it, and only until the letter closes, whether or not it's erased yet.
  claim (result is not none) == (db.standing_of(user.id) == :resident and db.is_open(id, now))

  if db.standing_of(user.id) != :resident { return none }
  letter = try find_open(db, Resident { id: user.id }, id)
  if now >= letter.closes_at { return none }
  Gathering(id, letter, (try db.sent.get(id)).signatures.size, user.id)
}

// This has a none for each letter that has closed and is yet to be erased.
pub fn gatherings(db: State, user: User, now: Moment) -> List<Gathering?> {
  // A resident is given every open letter, just as they'd see it if they opened it.
  spec ids = db.open.all().keys()
  claim result.size == if db.standing_of(user.id) == :resident { ids.size } else { 0 }
  claim every i in 0..result.size { identical(gathering(db, user, ids[i], now), result[i]) }

  if db.standing_of(user.id) != :resident { return [] }
  db.open.all().keys().map(id => gathering(db, user, id, now))
}

// ## Pledges, before sending and after

pub fn check_may_pledge(db: State, supporter: Resident, id: Str) {
  claim succeeds == (db.may_sign(supporter.id) and not db.has_name_on(id, supporter.id))

  if not db.may_sign(supporter.id) {
    fail calls.invalid("Put in your own name under People before you pledge.")
  }

  if db.has_name_on(id, supporter.id) { fail calls.invalid(already_named) }
}

// The words and the pledges of a letter that this resident could still sign.
pub fn letter_to_pledge(db: State, resident: Resident, id: Str, now: Moment) -> (Wording, Support) {
  if db.sent.has(id) {
    (sent, open) = open_letter(db, resident, id, now)
    return (sent.wording, open.support)
  }

  letter = unsent(db, resident, id)
  (letter.wording, letter.support)
}

// The pledges to a letter that has an unsent row or an open one.
pub fn support(db: State, resident: Resident, id: Str) -> Support {
  match (db.sent.has(id), find_unsent(db, resident, id), find_open(db, resident, id)) {
    (false, some(letter), none) => letter.support
    (true, none, some(letter)) => letter.support
    else => panic("sending a letter swaps its unsent row for an open one")
  }
}

// ## Signing

pub fn check_may_send(sender: Resident, group: Pledges) {
  claim succeeds == group.has(sender.id)

  if not group.has(sender.id) {
    fail calls.forbidden("Only someone whose number is met can send this letter.")
  }
}

pub fn check_may_add(adder: Resident, group: Pledges) {
  claim succeeds == group.has(adder.id)

  if not group.has(adder.id) {
    fail calls.forbidden("Only someone whose number is met can add names to this letter.")
  }
}

// ## Threads

// Who the user is in a letter's thread, or none if they aren't part of it.
fn part_in_thread(db: State, user: User, id: Str) -> Author? {
  letter = try db.sent.get(id)
  person = try db.people.get(user.id)
  match person.standing() {
    :resident => Author.signer(try letter.signatures.get(user.id))
    :owner => Author.owner(person.name)
    :waiting | :removed => none
  }
}

pub fn thread_author(db: State, user: User, id: Str) -> Author {
  part_in_thread(db, user, id)
    else fail calls.forbidden("Only a sent letter's signers and the owner can write in its thread.")
}

pub fn thread(db: State, user: User, id: Str) -> List<Message>? {
  spec standing = db.standing_of(user.id)
  claim (result is not none)
    == (db.sent.row(id) is some(letter)
      and (standing == :owner or (standing == :resident and letter.signatures.has(user.id))))
  claim if result is some(messages) { identical(messages, saved_messages(db, id)) }

  _ = try part_in_thread(db, user, id)
  saved_messages(db, id)
}

// main.stet says that only `thread` may use this.
fn saved_messages(db: State, id: Str) -> List<Message> {
  reader = private_rows.read_as(id)
  db.messages.all().under(id).values().filter_map(stored => copy stored.read(reader))
}
