// What the server saves. Rows are held in memory, and each change is synced to a log on disk before
// the reply is sent. rules.stet says what each rule means.
import calls
import server/members
import server/private_rows { Private }
import server/saved_state
import server/store
import ./allowance { Addition, Spent }
import ./letter { OpenLetter, SentLetter, Signature, Support, Takedown, UnsentLetter, Wording }
import ./message { Message }
import ./roles { Role }
import ./roll { Identity, Person, Standing }
import ./rules

part state/settings, state/specs

pub type State {
  pub people: store.Table<Text, Person> = store.Table(),                 // by account id
  pub unsent: store.Table<Text, Private<UnsentLetter>> = store.Table(),  // by letter id
  pub sent: store.Table<Text, SentLetter> = store.Table(),               // by the same id
  pub takedowns: store.Table<Text, Takedown> = store.Table(),            // by the same id

  // By the same id. Every letter gets a row here as it's sent, even if no pledge is left waiting.
  pub open: store.Table<Text, Private<OpenLetter>, store.InMemory, OpenIndexes> = store.Table(),

  // The key is the letter's id and the message's place in its thread. The letter is the row's
  // owner. Only `add_message` writes here.
  pub readonly messages: store.Table<(Text, Int), Private<Message>> = store.Table(),

  // By account id and kind of addition. Saving this would show who wrote an unnamed message.
  spent: store.Table<(Text, Text), Spent, store.Unsaved> = store.Table(),
}

pub State is store.Tables

pub data OpenIndexes { closes: store.Due }

pub OpenIndexes is store.Indexes<Text, Private<OpenLetter>> {
  fn add_keys(edit self, _id: Text, row: Private<OpenLetter>) {
    @closes.add(row.read_for_index(@closes).closes_at)
  }
}

pub fn State.standing_of(self, person_id: Str) -> Standing {
  claim result == (@people.row(person_id)?.standing() else :removed)

  @people.get(person_id)?.standing() else :removed
}

pub fn State.may_sign(self, person_id: Str) -> Bool {
  claim result == (@people.row(person_id)?.may_sign() == true)

  @people.get(person_id)?.may_sign() == true
}

pub fn State.signature_of(self, person_id: Str) -> Signature? {
  // Sending and its rule both call this, so only these would notice a mistake in it.
  claim (result is not none) == @may_sign(person_id)
  claim if result is some(signature) {
    @people.row(person_id) is some(signer)
      and (signature.name, signature.lot) == (signer.name, signer.lot)
  }

  person = try @people.get(person_id)
  if person.may_sign() { Signature { name: person.name, lot: person.lot } } else { none }
}

// Whether this resident's name and lot are on a sent letter, whichever account put them there.
pub fn State.has_name_on(self, letter_id: Str, person_id: Str) -> Bool {
  claim result
    == (@sent.row(letter_id) is some(letter)
      and @people.row(person_id) is some(person)
      and person.standing() == :resident
      and any _, signature in letter.signatures {
        Identity(person.name, person.lot).matches(signature.name, signature.lot)
      })

  @sent.get(letter_id) is some(letter)
    and @people.get(person_id) is some(person)
    and letter.has_name_of(person)
}

// Unsent letters, and the pledges to open ones, belong to the residents together.
pub const all_residents = "residents"

// Every letter that has a row for its pledges.
pub fn State.ids_with_support(self) -> List<Text> { @unsent.all().keys() + @open.all().keys() }

pub fn State.add_unsent(edit self, id: Str, take letter: UnsentLetter) {
  @unsent.insert(id, Private(all_residents, letter))
}

pub fn State.put_unsent(edit self, id: Str, take letter: UnsentLetter) {
  @unsent.put(id, Private(all_residents, letter))
}

pub fn State.add_open(edit self, id: Str, take letter: OpenLetter) {
  claim if succeeds { identical(@open_row(id), some(letter)) }

  @open.insert(id, Private(all_residents, letter))
}

pub fn State.put_open(edit self, id: Str, take letter: OpenLetter) {
  @open.put(id, Private(all_residents, letter))
}

pub fn State.add_message(edit self, letter_id: Str, take message: Message) {
  @messages.insert((letter_id, @messages.count_under(letter_id)), Private(letter_id, message))
}

pub fn State.spend(edit self, user_id: Str, kind: Addition, amount: Int, now: Moment) {
  claim succeeds == old @can_spend(user_id, kind, amount, now)

  // Nobody uses up a neighbor's allowance.
  claim @spent.differs_only_at(old @spent, (user_id, kind.name))

  total = allowance.after_adding(@spent.get((user_id, kind.name)), kind, amount, now)
    else fail calls.invalid(
      "That's all the {kind.name} that you can {kind.verb} for now. Try tomorrow."
    )

  @spent.put((user_id, kind.name), total)
}

pub State is saved_state.Stored {
  keeps_members = true
  keeps_jobs = true
  staff_role = Role.steward.rank()

  // This runs after every change, and nothing is saved if a rule is broken. Each `proved require`
  // has `stet prove` show that no mutation can break its rule, even one that's added later. A
  // `guard_rule` isn't proved.
  fn rules(before: State, after: State, edit tx: saved_state.Tx) {
    // A new table won't compile until it's listed here.
    State { people, unsent, sent, takedowns, open, messages, spent: _ } = after

    // The role alone isn't enough, so it would be no use to the owner. The first steward puts
    // themselves on the roll.
    caller = if before.people.has(tx.user_id) {
      before.people.get(tx.user_id)
    } else {
      people.get(tx.user_id)
    }

    is_steward = roles.is_steward(tx.role) and caller?.standing() == :resident

    kept_roll = tx.keeps_rule(
      "only a steward lets someone in, or changes the roll",
      is_steward or people.all_changes(before.people, (id, was, now) => {
        id == tx.user_id and rules.is_asking_to_join(was, now)
      }),
    )
    proved require kept_roll

    kept_sides = tx.keeps_rule(
      "nobody changes sides",
      people.all_changes(before.people, (_, was, now) => rules.keeps_side(was, now)),
    )
    proved require kept_sides

    // This isn't an invariant, since those who matched under an earlier release are left alone.
    kept_identities = tx.keeps_rule(
      "no change gives two residents the same name and lot",
      people.all_changes(
        before.people,
        (id, was, now) => rules.gains_no_namesake(id, was, now, after),
      ),
    )
    proved require kept_identities

    kept_participants = tx.keeps_rule(
      "nobody who has pledged or signed is deleted from the roll",
      people.all_changes(before.people, (id, was, now) => {
        not rules.is_deleted_after_entry(was, now)
          or not (has_pledged(before, id) or has_signed(before, id))
      }),
    )
    proved require kept_participants

    // Otherwise they could be added again on the other side. This one is only checked as the server
    // runs, since a proof doesn't know which accounts the library has deleted.
    tx.guard_rule(
      "someone is deleted from the roll only along with their account",
      people.all_changes(before.people, (id, _, now) => {
        now is not none or tx.members.get(id) is none
      }),
    )

    // A proof can't follow the library's roles either, so `people.set_role` claims this itself.
    tx.guard_rule("only a resident is made a steward", tx.members.new_roles().all(given => {
      not roles.is_steward(given.role) or after.standing_of(given.id) == :resident
    }))

    // Otherwise letting someone back in could make them a steward, though nobody had chosen that.
    tx.guard_rule(
      "whoever is removed or let back in isn't a steward",
      people.all_changes(before.people, (id, was, now) => {
        not rules.is_removed_or_restored(was, now)
          or not (tx.members.get(id) is some(member) and roles.is_steward(member.role))
      }),
    )

    is_resident = before.standing_of(tx.user_id) == :resident
    kept_writers = tx.keeps_rule(
      "only a resident posts a letter, and only its writer rewords or withdraws it",
      unsent.all_changes(before.unsent, (id, was, now) => {
        rules.is_leaving_board(before, after, id)
          or (is_resident and rules.respects_writer(opened(was), opened(now), tx.user_id))
      }),
    )
    proved require kept_writers

    kept_wording = tx.keeps_rule(
      "a letter's wording is fixed once anyone pledges",
      unsent.all_changes(
        before.unsent,
        (_, was, now) => rules.keeps_wording(opened(was), opened(now)),
      ),
    )
    proved require kept_wording

    kept_pledges = tx.keeps_rule(
      "nobody makes, changes or drops a neighbor's pledge",
      all_support_changes(before, after, (id, was, now) => {
        rules.respects_pledges(was, now, id, tx.user_id, after)
      }),
    )
    proved require kept_pledges

    kept_take_backs = tx.keeps_rule(
      "a take-back is never forgotten, or made for a neighbor",
      all_support_changes(
        before,
        after,
        (_, was, now) => rules.keeps_take_backs(was, now, tx.user_id),
      ),
    )
    proved require kept_take_backs

    kept_to_one_name = tx.keeps_rule(
      "nobody pledges to a letter that has their name and lot",
      open.all_changes(before.open, (id, was, now) => {
        rules.offers_no_second_name(
          opened(was)?.support,
          opened(now)?.support,
          id,
          tx.user_id,
          before,
        )
      }),
    )
    proved require kept_to_one_name

    kept_open = tx.keeps_rule(
      "a letter is open for just 30 days from its sending",
      open.all_changes(before.open, (id, was, now) => {
        if was is none {
          not before.sent.has(id) and rules.opens_as_sent(opened(now), sent.get(id), tx.now)
        } else {
          rules.keeps_closing_time(opened(was), opened(now), before.sent.get(id), tx.now)
        }
      })
        and sent.all_changes(before.sent, (id, was, _) => {
          was is not none or (open.has(id) and not before.open.has(id))
        }),
    )
    proved require kept_open

    kept_sent = tx.keeps_rule(
      "a sent letter never changes, except to gain names",
      sent.all_changes(before.sent, (_, was, now) => rules.only_gains_names(was, now, tx.now)),
    )
    proved require kept_sent

    kept_names = tx.keeps_rule(
      "every signer of a letter is named",
      sent.all_changes(before.sent, (_, was, now) => rules.names_every_signer(was, now)),
    )
    proved require kept_names

    kept_conditions = tx.keeps_rule(
      "a name appears only among as many signers as that person asked for",
      sent.all_changes(before.sent, (id, was, now) => {
        rules.meets_conditions(support_in(before, id), was, now, before)
      }),
    )
    proved require kept_conditions

    kept_sending = tx.keeps_rule(
      "one of the largest group sends a letter, word for word and with all their names",
      sent.all_changes(before.sent, (id, was, now) => {
        was is not none
          or (not unsent.has(id)
            and rules.is_sent_by_group(opened(before.unsent.get(id)), now, tx.user_id))
      }),
    )
    proved require kept_sending

    kept_adding = tx.keeps_rule(
      "one of the largest group adds all their names, and only while the letter is open",
      sent.all_changes(before.sent, (id, was, now) => {
        was is none
          or rules.is_added_by_group(opened(before.open.get(id)), was, now, tx.user_id, tx.now)
      }),
    )
    proved require kept_adding

    kept_activity = tx.keeps_rule(
      "only new words or a new pledge are saved as activity, and with the time that they came",
      unsent.all_changes(before.unsent, (_, was, now) => {
        rules.is_stirred_by_activity(opened(was), opened(now), tx.now)
      })
        and open.all_changes(before.open, (_, was, now) => {
          rules.is_dated_by_new_pledge(opened(was), opened(now), tx.now)
        }),
    )
    proved require kept_activity

    kept_takedowns = tx.keeps_rule(
      "only a steward takes a letter down, and that stays on record under their name",
      takedowns.all_changes(before.takedowns, (id, was, now) => {
        is_steward
          and not unsent.has(id)
          and was is none
          and now?.steward_name == before.people.get(tx.user_id)?.name
      }),
    )
    proved require kept_takedowns

    kept_messages =
      tx.keeps_rule("a message never changes", messages.all_old_rows(before.messages, _ => false))
    proved require kept_messages

    kept_threads = tx.keeps_rule(
      "only a letter's signers and the owner write in its thread, each as themselves",
      messages.all_changes(before.messages, (key, _, now) => {
        rules.is_own_message(opened(now), before.sent.get(key.0), tx.user_id, before)
      }),
    )
    proved require kept_threads

    // `invariants` would refuse a change that left a pledge behind. This shows that none tries to.
    if not tx.skips_proof {
      proved require if before.is_valid() { after.is_valid() }
    }
  }

  // These are true of the rows themselves. A release also tests them on the rows that it starts
  // with, such as a backup's.
  fn invariants(before: State, after: State, edit checks: saved_state.Checks) {
    State { people, unsent, sent, open, .. } = after

    // It's enough to read the letters that changed, unless someone can no longer sign or this is a
    // start.
    all_still_sign =
      people.all_changes(before.people, (_, was, now) => not rules.loses_signature(was, now))
    only_signers = if all_still_sign and before.people.size() > 0 {
      unsent.all_changes(
        before.unsent,
        (_, _, now) => rules.has_only_signers(opened(now)?.support, after),
      )
        and open.all_changes(
          before.open,
          (_, _, now) => rules.has_only_signers(opened(now)?.support, after),
        )
    } else {
      may_all_supporters_sign(after)
    }

    checks.guard_rule("every pledge is a current resident's, who has a name", only_signers)

    // So the proofs may count on valid rows, whichever release saved them.
    prove if only_signers and before.people.size() == 0 { after.may_all_sign() }
    proved require if before.is_valid() and checks.have_passed() { after.may_all_sign() }

    only_unnamed = if before.people.size() > 0 {
      open.all_changes(before.open, (id, _, _) => is_free_of_signers(after, id))
        and sent.all_changes(before.sent, (id, _, _) => is_free_of_signers(after, id))
    } else {
      are_all_free_of_signers(after)
    }

    checks.guard_rule("a signer's number is erased", only_unnamed)
    proved require if before.is_valid() and checks.have_passed() { after.has_erased_numbers() }
  }
}

// Puts a rule to each letter whose pledges may have changed, from its posting until it closes. As
// it's sent, its open row carries on from its unsent one. This leaves out a row that goes as its
// letter is sent, is taken down or closes, since each of those has rules of its own.
inline fn all_support_changes(
  before: State,
  after: State,
  rule: fn(Str, Support?, Support?) -> Bool,
) -> Bool {
  after.unsent.all_changes(before.unsent, (id, was, now) => {
    (now is none and rules.is_leaving_board(before, after, id))
      or rule(id, opened(was)?.support, opened(now)?.support)
  })
    and after.open.all_changes(before.open, (id, was, now) => {
      earlier = if was is none { support_in(before, id) } else { opened(was)?.support }
      now is none or rule(id, earlier, opened(now)?.support)
    })
}

fn support_in(db: State, id: Str) -> Support? {
  if db.sent.has(id) {
    opened(db.open.get(id))?.support
  } else {
    opened(db.unsent.get(id))?.support
  }
}

fn is_free_of_signers(db: State, id: Str) -> Bool {
  claim result == every person_id: Text {
    db.open_row(id)?.support.number_of(person_id) is none or not db.has_signature(id, person_id)
  }

  rules.has_no_pledge_by_signer(opened(db.open.get(id)), db.sent.get(id))
}

// These four read every letter, so they're kept for rare changes.
fn are_all_free_of_signers(db: State) -> Bool {
  claim result == db.has_erased_numbers()

  db.open.all().keys().all(id => is_free_of_signers(db, id))
}

fn may_all_supporters_sign(db: State) -> Bool {
  claim result == db.may_all_sign()

  db.unsent.all().keys().all(id => rules.has_only_signers(opened(db.unsent.get(id))?.support, db))
    and db.open.all().keys().all(id => rules.has_only_signers(opened(db.open.get(id))?.support, db))
}

fn has_pledged(db: State, person_id: Str) -> Bool {
  db.unsent.all().values().any(row => opened(row)?.support.number_of(person_id) is not none)
    or db.open.all().values().any(row => opened(row)?.support.number_of(person_id) is not none)
}

fn has_signed(db: State, person_id: Str) -> Bool {
  db.sent.all().values().any(letter => letter.signatures.has(person_id))
}

// The rules have to look inside private rows, and can't show them to anyone.
fn opened<T: Copy + Owned>(row: Private<T>?) -> T? {
  stored = try row
  copy try stored.read(private_rows.read_as(stored.owner))
}
