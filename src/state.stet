// What the server saves. Rows are held in memory, and each change is synced to a log on disk before
// the reply is sent. The rules that every change has to pass are listed at the end.
import calls
import server/members
import server/private_rows { Private }
import server/saved_state
import server/store
import ../share/groups { Pledges }
import ./allowance { Allowance, Spent }
import ./letter {
  open_for, OpenLetter, SentLetter, Signature, Support, Takedown, UnsentLetter, Wording,
}
import ./message { Message }
import ./roles { Role }
import ./roll { Identity, Person, placeholder_name, Standing }

part state/settings, state/specs
part state/roll_rules, state/letter_rules, state/pledge_rules, state/signing_rules
part state/thread_rules, state/invariants

pub type State {
  pub people: store.Table<Text, Person> = store.Table(),                 // by account id
  pub unsent: store.Table<Text, Private<UnsentLetter>> = store.Table(),  // by letter id
  pub sent: store.Table<Text, SentLetter> = store.Table(),               // by the same id
  pub takedowns: store.Table<Text, Takedown> = store.Table(),            // by the same id

  // By the same id. Every letter gets a row here as it's sent, even if no pledge is left waiting.
  pub open: store.Table<Text, Private<OpenLetter>, store.InMemory, OpenIndexes> = store.Table(),

  // The key is the letter's id and the message's place in its thread. The letter is the row's
  // owner. Only `add_message` writes here.
  pub readonly messages: store.Table<(Text, Int), Private<Message>> = store.Table(),

  // By account id and allowance. Saving this would show who wrote an unnamed message.
  spent: store.Table<(Text, Text), Spent, store.Unsaved> = store.Table(),
}

pub State is store.Tables

pub data OpenIndexes { closes: store.Due }

pub OpenIndexes is store.Indexes<Text, Private<OpenLetter>> {
  fn add_keys(edit self, _id: Text, row: Private<OpenLetter>) {
    @closes.add(row.read_for_index(@closes).closes_at)
  }
}

pub fn State.standing_of(self, person_id: Str) -> Standing {
  claim result == (@people.row(person_id)?.standing() else :removed)

  @people.get(person_id)?.standing() else :removed
}

pub fn State.may_sign(self, person_id: Str) -> Bool {
  claim result == (@people.row(person_id)?.may_sign() == true)

  @people.get(person_id)?.may_sign() == true
}

pub fn State.signature_of(self, person_id: Str) -> Signature? {
  // Sending and its rule both call this, so only these would notice a mistake in it.
  claim (result is not none) == @may_sign(person_id)
  claim if result is some(signature) {
    @people.row(person_id) is some(signer)
      and (signature.name, signature.lot) == (signer.name, signer.lot)
  }

  person = try @people.get(person_id)
  if person.may_sign() { Signature { name: person.name, lot: person.lot } } else { none }
}

// Whether this resident's name and lot are on a sent letter, whichever account put them there.
pub fn State.has_name_on(self, letter_id: Str, person_id: Str) -> Bool {
  claim result
    == (@sent.row(letter_id) is some(letter)
      and @people.row(person_id) is some(person)
      and person.standing() == :resident
      and any _, signature in letter.signatures {
        Identity(person.name, person.lot).matches(signature.name, signature.lot)
      })

  @sent.get(letter_id) is some(letter)
    and @people.get(person_id) is some(person)
    and letter.has_name_of(person)
}

// Unsent letters, and the pledges to open ones, belong to the residents together.
pub const all_residents = "residents"

// Every letter that has a row for its pledges.
pub fn State.ids_with_support(self) -> List<Text> { @unsent.all().keys() + @open.all().keys() }

pub fn State.add_unsent(edit self, id: Str, take letter: UnsentLetter) {
  @unsent.insert(id, Private(all_residents, letter))
}

pub fn State.put_unsent(edit self, id: Str, take letter: UnsentLetter) {
  @unsent.put(id, Private(all_residents, letter))
}

pub fn State.add_open(edit self, id: Str, take letter: OpenLetter) {
  claim if succeeds { identical(@open_row(id), some(letter)) }

  @open.insert(id, Private(all_residents, letter))
}

pub fn State.put_open(edit self, id: Str, take letter: OpenLetter) {
  @open.put(id, Private(all_residents, letter))
}

pub fn State.add_message(edit self, letter_id: Str, take message: Message) {
  @messages.insert((letter_id, @messages.count_under(letter_id)), Private(letter_id, message))
}

pub fn State.spend(edit self, user_id: Str, kind: Allowance, amount: Int, now: Moment) {
  claim succeeds == old @can_spend(user_id, kind, amount, now)

  // Nobody uses up a neighbor's allowance.
  claim @spent.differs_only_at(old @spent, (user_id, kind.name))

  total = allowance.after_adding(@spent.get((user_id, kind.name)), kind, amount, now)
    else fail calls.invalid(
      "That's all the {kind.name} that you can {kind.verb} for now. Try tomorrow."
    )

  @spent.put((user_id, kind.name), total)
}

pub State is saved_state.Stored {
  keeps_members = true
  keeps_jobs = true
  staff_role = Role.steward.rank()

  // This runs after every change, and nothing is saved if a rule is broken. Each subject has a file
  // in state/, as it has a heading in NOTES.md, and a comment there gives each rule's number.
  //
  // A `keeps_rule` is followed by a `proved require`, which has `stet prove` show that no mutation
  // can break it, even one that's added later. A `guard_rule` isn't proved. A rule is put to each
  // row that the change touches, where `was` is none for one that's being added, and `now` for one
  // that's being removed.
  fn rules(before: State, after: State, edit tx: saved_state.Tx) {
    // A new table won't compile until it's listed here.
    State { people: _, unsent: _, sent: _, takedowns: _, open: _, messages: _, spent: _ } = after

    keep_roll_rules(before, after, edit tx)
    keep_letter_rules(before, after, edit tx)
    keep_pledge_rules(before, after, edit tx)
    keep_signing_rules(before, after, edit tx)
    keep_thread_rules(before, after, edit tx)

    // `invariants` would refuse a change that left a pledge behind. This shows that none tries to.
    if not tx.skips_proof {
      proved require if before.is_valid() { after.is_valid() }
    }
  }

  // These are true of the rows themselves. A release also tests them on the rows that it starts
  // with, such as a backup's.
  fn invariants(before: State, after: State, edit checks: saved_state.Checks) {
    // Rule 8.
    only_signers = leaves_only_signers(before, after)
    checks.guard_rule("every pledge is a current resident's, who has a name", only_signers)

    // So the proofs may count on valid rows, whichever release saved them.
    prove if only_signers and before.people.size() == 0 { after.may_all_sign() }
    proved require if before.is_valid() and checks.have_passed() { after.may_all_sign() }

    // Rule 11, since a signer who still had a pledge could be named again.
    checks.guard_rule("a signer's number is erased", leaves_no_pledge_by_signer(before, after))
    proved require if before.is_valid() and checks.have_passed() { after.has_erased_numbers() }
  }
}

// The rules have to look inside private rows, and can't show them to anyone.
fn opened<T>(row: Private<T>?) -> read T? {
  stored = try row
  stored.read(private_rows.read_as(stored.owner))
}
