// What may happen to one row in one change. `State.rules` puts these to every row that a change
// touches. `was` is none for a row that's being added, and `now` for one that's being removed.
import ../share/groups { Pledges }
import ./letter { open_for, OpenLetter, SentLetter, Support, UnsentLetter }
import ./message { Message }
import ./roll { Identity, Person, placeholder_name }
import ./state { State }

// ## The roll

pub fn is_asking_to_join(was: Person?, now: Person?) -> Bool {
  was is none and now is some(person) and person.side is none
}

// A resident who became the owner would know what's being planned, and an owner who became a
// resident could find out.
pub fn keeps_side(was: Person?, now: Person?) -> Bool {
  earlier = was else return true
  later = now else return true
  earlier.side is none or later.side == earlier.side
}

// Someone who was never let in can't have pledged or signed.
pub fn is_deleted_after_entry(was: Person?, now: Person?) -> Bool {
  was is some(earlier) and earlier.side is not none and now is none
}

pub fn is_removed_or_restored(was: Person?, now: Person?) -> Bool {
  was is some(earlier) and now is some(later) and later.is_removed != earlier.is_removed
}

// A first steward comes from the server's settings, and has to get in even if an earlier one never
// put in their name. Neither can pledge under the placeholder.
pub fn gains_no_namesake(id: Str, was: Person?, now: Person?, after: State) -> Bool {
  later = now else return true
  (was is none and later.name == placeholder_name)
    or roll.new_namesake(after.people, id, was, later) is none
}

// This is the harm that it rules out. Two who would sign alike after a change matched before it.
pub proof fn nobody_comes_to_count_twice(before: State, after: State, one: Text, other: Text) {
  require one != other
  require gains_no_namesake(one, before.people.row(one), after.people.row(one), after)
  require gains_no_namesake(other, before.people.row(other), after.people.row(other), after)
  claim if after.may_sign(one)
      and after.may_sign(other)
      and are_alike(after.people.row(one), after.people.row(other)) {
    are_alike(before.people.row(one), before.people.row(other))
  }
}

spec fn are_alike(one: Person?, other: Person?) -> Bool {
  one is some(a)
    and other is some(b)
    and (a.standing(), b.standing()) == (:resident, :resident)
    and Identity(a.name, a.lot) == Identity(b.name, b.lot)
}

pub fn loses_signature(was: Person?, now: Person?) -> Bool {
  was?.may_sign() == true and now?.may_sign() != true
}

// ## Unsent letters

pub fn respects_writer(was: UnsentLetter?, now: UnsentLetter?, user_id: Str) -> Bool {
  earlier = was else return now?.writer_id == user_id
  later = now else return earlier.writer_id == user_id
  later.writer_id == earlier.writer_id
    and (later.wording == earlier.wording or earlier.writer_id == user_id)
}

// The letter's type says that one with a pledge `is_fixed`.
pub fn keeps_wording(was: UnsentLetter?, now: UnsentLetter?) -> Bool {
  earlier = was else return true
  later = now else return true
  not earlier.is_fixed or (later.is_fixed and later.wording == earlier.wording)
}

// ## Pledges, before sending and after

pub fn respects_pledges(
  was: Support?,
  now: Support?,
  letter_id: Str,
  user_id: Str,
  after: State,
) -> Bool {
  (earlier, later) = (pledges_to(was), pledges_to(now))
  none_is_forged = later.all((id, needed) => id == user_id or earlier.get(id) == needed)
  sent = after.sent.get(letter_id)
  none_is_lost = earlier.all((id, _) => {
    id == user_id
      or later.has(id)
      or is_signer(sent, id)
      or after.people.get(id)?.is_removed == true
  })

  none_is_forged and none_is_lost
}

// If a count went down, an old screen would be up to date again. If a neighbor could raise it, they
// could make a pledge fail.
pub fn keeps_take_backs(was: Support?, now: Support?, user_id: Str) -> Bool {
  earlier = was else return true
  later = now else return true
  earlier.take_backs.all((id, count) => later.take_backs_by(id) >= count)
    and later.take_backs.all((id, count) => id == user_id or earlier.take_backs_by(id) == count)
}

// They may still take back a pledge that they had, or leave it as it is.
pub fn offers_no_second_name(
  was: Support?,
  now: Support?,
  letter_id: Str,
  user_id: Str,
  before: State,
) -> Bool {
  needed = now?.number_of(user_id)
  needed is none or needed == was?.number_of(user_id) or not before.has_name_on(letter_id, user_id)
}

pub fn has_only_signers(support: Support?, after: State) -> Bool {
  pledges_to(support).all((id, _) => after.may_sign(id))
}

fn pledges_to(support: Support?) -> Pledges { support?.pledges else Pledges() }

fn is_signer(letter: SentLetter?, person_id: Str) -> Bool {
  letter?.signatures.has(person_id) == true
}

// A letter that's sent or taken down loses its unsent row. Each of those has rules of its own.
pub fn is_leaving_board(before: State, after: State, id: Str) -> Bool {
  (after.sent.has(id) and not before.sent.has(id))
    or (after.takedowns.has(id) and not before.takedowns.has(id))
}

// ## Activity

// Its time can't be moved by anything else, or be put back when a pledge goes.
pub fn is_stirred_by_activity(was: UnsentLetter?, now: UnsentLetter?, time: Moment) -> Bool {
  later = now else return true
  earlier = was else return later.stirred_at is none
  later.posted_at == earlier.posted_at
    and (later.stirred_at == earlier.stirred_at
      or (later.stirred_at == time
        and (later.wording != earlier.wording or gains_pledge(earlier.support, later.support))))
}

pub fn is_dated_by_new_pledge(was: OpenLetter?, now: OpenLetter?, time: Moment) -> Bool {
  later = now else return true
  earlier = was else return later.last_pledged_at is none
  later.last_pledged_at == earlier.last_pledged_at
    or (later.last_pledged_at == time and gains_pledge(earlier.support, later.support))
}

fn gains_pledge(earlier: Support, later: Support) -> Bool {
  later.pledges.any((id, _) => not earlier.pledges.has(id))
}

// ## Opening and closing

pub fn opens_as_sent(open: OpenLetter?, sent: SentLetter?, time: Moment) -> Bool {
  sent?.sent_at == time and open?.closes_at == time + open_for
}

// Its row may only go once the 30 days are over.
pub fn keeps_closing_time(
  was: OpenLetter?,
  now: OpenLetter?,
  sent: SentLetter?,
  time: Moment,
) -> Bool {
  later = now else return sent is some(letter) and time >= letter.sent_at + open_for
  later.closes_at == was?.closes_at
}

// ## Signing

pub fn only_gains_names(was: SentLetter?, now: SentLetter?, time: Moment) -> Bool {
  earlier = was else return now?.last_added_at is none
  later = now else return false
  (later.wording, later.sent_at) == (earlier.wording, earlier.sent_at)
    and earlier.signatures.all((id, signature) => later.signatures.get(id) == signature)
    and later.signatures.size > earlier.signatures.size
    and later.last_added_at == time
}

// This is the harm that must never happen, so it doesn't rely on how the group was found.
pub fn meets_conditions(
  pledged: Support?,
  was: SentLetter?,
  now: SentLetter?,
  before: State,
) -> Bool {
  support = pledged else return false
  letter = now else return false
  letter.signatures.all((id, signature) => {
    is_signer(was, id)
      or (support.pledges.get(id) is some(needed)
        and needed <= letter.signatures.size
        and before.signature_of(id) == signature)
  })
}

// A signature that names nobody would leave the others with less company than they asked for.
pub fn names_every_signer(was: SentLetter?, now: SentLetter?) -> Bool {
  letter = now else return false
  letter.signatures.all((id, signature) => is_signer(was, id) or signature.name != placeholder_name)
}

pub fn is_sent_by_group(unsent: UnsentLetter?, sent: SentLetter?, sender_id: Str) -> Bool {
  pledged = unsent else return false
  letter = sent else return false
  letter.wording == pledged.wording
    and letter.signatures.size == groups.largest_size(pledged.support.pledges)
    and letter.signatures.has(sender_id)
}

pub fn is_added_by_group(
  open: OpenLetter?,
  was: SentLetter?,
  now: SentLetter?,
  adder_id: Str,
  time: Moment,
) -> Bool {
  pledged = open else return false
  earlier = was else return false
  later = now else return false
  named = earlier.signatures.size
  time < pledged.closes_at
    and later.signatures.size == named + groups.largest_size(pledged.support.pledges, named)
    and later.signatures.has(adder_id)
    and not earlier.signatures.has(adder_id)
}

pub fn has_no_pledge_by_signer(open: OpenLetter?, sent: SentLetter?) -> Bool {
  pledges_to(open?.support).all((id, _) => not is_signer(sent, id))
}

// ## Threads

pub fn is_own_message(added: Message?, sent: SentLetter?, user_id: Str, before: State) -> Bool {
  message = added else return false
  letter = sent else return false
  user = before.people.get(user_id) else return false
  match message.author {
    :a_signer => user.standing() is :resident and letter.signatures.has(user_id)
    :signer(signature) => user.standing() is :resident
      and letter.signatures.get(user_id) == signature
      and message.content is :words(_)
    :owner(name) => user.standing() is :owner and name == user.name and message.content is :words(_)
  }
}
