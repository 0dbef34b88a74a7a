// When a name may go on a letter, and until when. These keep rules 9 to 11 of NOTES.md, and parts
// of rules 4 and 8.
part of state

inline fn keep_signing_rules(before: State, after: State, edit tx: saved_state.Tx) {
  State { unsent, sent, open, .. } = after

  // Rule 11.
  kept_open = tx.keeps_rule(
    "a letter is open for just 30 days from its sending",
    open.all_changes(before.open, (id, was, now) => {
      if was is none {
        not before.sent.has(id) and opens_as_sent(opened(now), sent.get(id), tx.now)
      } else {
        keeps_closing_time(opened(was), opened(now), before.sent.get(id), tx.now)
      }
    })
      and sent.all_changes(before.sent, (id, was, _) => {
        was is not none or (open.has(id) and not before.open.has(id))
      }),
  )
  proved require kept_open

  // Rule 11.
  kept_sent = tx.keeps_rule(
    "a sent letter never changes, except to gain names",
    sent.all_changes(before.sent, (_, was, now) => only_gains_names(was, now, tx.now)),
  )
  proved require kept_sent

  // Rule 8.
  kept_names = tx.keeps_rule(
    "every signer of a letter is named",
    sent.all_changes(before.sent, (_, was, now) => names_every_signer(was, now)),
  )
  proved require kept_names

  // Rule 9.
  kept_conditions = tx.keeps_rule(
    "a name appears only among as many signers as that person asked for",
    sent.all_changes(before.sent, (id, was, now) => {
      meets_conditions(support_in(before, id), was, now, before)
    }),
  )
  proved require kept_conditions

  // Rules 4 and 10.
  kept_sending = tx.keeps_rule(
    "one of the largest group sends a letter, word for word and with all their names",
    sent.all_changes(before.sent, (id, was, now) => {
      was is not none
        or (not unsent.has(id) and is_sent_by_group(opened(before.unsent.get(id)), now, tx.user_id))
    }),
  )
  proved require kept_sending

  // Rules 10 and 11.
  kept_adding = tx.keeps_rule(
    "one of the largest group adds all their names, and only while the letter is open",
    sent.all_changes(before.sent, (id, was, now) => {
      was is none or is_added_by_group(opened(before.open.get(id)), was, now, tx.user_id, tx.now)
    }),
  )
  proved require kept_adding
}

fn opens_as_sent(open: OpenLetter?, sent: SentLetter?, time: Moment) -> Bool {
  sent?.sent_at == time and open?.closes_at == time + open_for
}

// Its row may only go once the 30 days are over.
fn keeps_closing_time(was: OpenLetter?, now: OpenLetter?, sent: SentLetter?, time: Moment) -> Bool {
  later = now else return sent is some(letter) and time >= letter.sent_at + open_for
  later.closes_at == was?.closes_at
}

fn only_gains_names(was: SentLetter?, now: SentLetter?, time: Moment) -> Bool {
  earlier = was else return now?.last_added_at is none
  later = now else return false
  (later.wording, later.sent_at) == (earlier.wording, earlier.sent_at)
    and earlier.signatures.all((id, signature) => later.signatures.get(id) == signature)
    and later.signatures.size > earlier.signatures.size
    and later.last_added_at == time
}

// A signature that names nobody would leave the others with less company than they asked for.
fn names_every_signer(was: SentLetter?, now: SentLetter?) -> Bool {
  letter = now else return false
  letter.signatures.all((id, signature) => is_signer(was, id) or signature.name != placeholder_name)
}

// This is the harm that must never happen, so it doesn't rely on how the group was found.
fn meets_conditions(pledged: Support?, was: SentLetter?, now: SentLetter?, before: State) -> Bool {
  support = pledged else return false
  letter = now else return false
  letter.signatures.all((id, signature) => {
    is_signer(was, id)
      or (support.pledges.get(id) is some(needed)
        and needed <= letter.signatures.size
        and before.signature_of(id) == signature)
  })
}

fn is_sent_by_group(unsent: UnsentLetter?, sent: SentLetter?, sender_id: Str) -> Bool {
  pledged = unsent else return false
  letter = sent else return false
  letter.wording == pledged.wording
    and letter.signatures.size == groups.largest_size(pledged.support.pledges)
    and letter.signatures.has(sender_id)
}

fn is_added_by_group(
  open: OpenLetter?,
  was: SentLetter?,
  now: SentLetter?,
  adder_id: Str,
  time: Moment,
) -> Bool {
  pledged = open else return false
  earlier = was else return false
  later = now else return false
  named = earlier.signatures.size
  time < pledged.closes_at
    and later.signatures.size == named + groups.largest_size(pledged.support.pledges, named)
    and later.signatures.has(adder_id)
    and not earlier.signatures.has(adder_id)
}

fn is_signer(letter: SentLetter?, person_id: Str) -> Bool {
  letter?.signatures.has(person_id) == true
}
