// The words that claims use for the tables. None of this is built into the server.
part of state

// ## What's in a private row

pub spec fn State.unsent_row(self, id: Str) -> UnsentLetter? { opened(@unsent.row(id)) }

pub spec fn State.open_row(self, id: Str) -> OpenLetter? { opened(@open.row(id)) }

pub spec fn State.message_row(self, letter_id: Str, place: Int) -> Message? {
  opened(@messages.row((letter_id, place)))
}

// ## How a letter stands

// These two follow a letter from before its sending to after.
pub spec fn State.wording_of(self, id: Str) -> Wording? {
  if @sent.has(id) { @sent.row(id)?.wording } else { @unsent_row(id)?.wording }
}

pub spec fn State.support_for(self, id: Str) -> Support? {
  if @sent.has(id) { @open_row(id)?.support } else { @unsent_row(id)?.support }
}

pub spec fn State.is_open(self, id: Str, now: Moment) -> Bool {
  @sent.has(id) and @open_row(id) is some(letter) and now < letter.closes_at
}

pub spec fn State.has_pledge(self, id: Str, person_id: Str) -> Bool {
  @unsent_row(id)?.support.number_of(person_id) is not none
    or @open_row(id)?.support.number_of(person_id) is not none
}

pub spec fn State.has_signature(self, id: Str, person_id: Str) -> Bool {
  @sent.row(id)?.signatures.has(person_id) == true
}

// It's unsent, or else it's open and they haven't signed it.
pub spec fn State.awaits(self, person_id: Str, id: Str, now: Moment) -> Bool {
  sent = @sent.row(id) else return @unsent.has(id)
  @is_open(id, now) and not sent.signatures.has(person_id)
}

// ## Allowances

pub spec fn State.can_spend(self, user_id: Str, kind: Allowance, amount: Int, now: Moment) -> Bool {
  allowance.after_adding(@spent.row((user_id, kind.name)), kind, amount, now) is not none
}

// ## Valid rows

// A pledge by someone who has left, has no name or has signed already would swell the counts, and
// its group couldn't sign.
pub spec fn State.is_valid(self) -> Bool { @may_all_sign() and @has_erased_numbers() }

spec fn State.may_all_sign(self) -> Bool {
  (every letter_id: Text, person_id: Text {
    if @unsent_row(letter_id)?.support.number_of(person_id) is not none { @may_sign(person_id) }
  })
    and (every letter_id: Text, person_id: Text {
      if @open_row(letter_id)?.support.number_of(person_id) is not none { @may_sign(person_id) }
    })
}

spec fn State.has_erased_numbers(self) -> Bool {
  every letter_id: Text, person_id: Text {
    @open_row(letter_id)?.support.number_of(person_id) is none
      or not @has_signature(letter_id, person_id)
  }
}

pub proof fn new_state_is_valid() { claim State {}.is_valid() }
