// Sending a letter, and adding names to it while it's open. Names appear at no other time.
import calls { Seen }
import server/backend { Tx, User }
import ../share/groups { Pledges }
import ./access
import ./letter { open_for, OpenLetter, SentLetter, Signature, Support, UnsentLetter }
import ./news
import ./state { State }

// What the sender was told would happen.
pub data Readiness { id: Text, signers: Int, left_out: Int }

// The unsent letter's row is dropped, and with it who wrote the letter and the signers' numbers.
// The other pledges wait for more names.
export mutation send(user: User, edit db: State, edit tx: Tx, seen: Seen<Readiness>) {
  // Anyone in the group can send it, unless their screen is out of date.
  spec readiness = seen.value
  claim if old db.unsent_row(readiness.id) is some(pledged)
      and old db.standing_of(user.id) == :resident
      and not old db.sent.has(readiness.id)
      and groups.largest_group(pledged.support.pledges).has(user.id)
      and readiness.signers == groups.largest_size(pledged.support.pledges)
      and readiness.signers + readiness.left_out == pledged.support.pledges.size {
    succeeds
  }

  // It goes with as many names as they were told.
  claim if succeeds {
    db.sent.row(readiness.id)?.signatures.size == readiness.signers
  }

  claim if succeeds { keeps_the_rest(old db, db, readiness.id) }

  (sender, id) = (access.resident(db, user), seen.value.id)
  letter = access.unsent(db, sender, id)
  group = groups.largest_group(letter.support.pledges)
  access.check_may_send(sender, group)
  seen.check_unchanged(
    Readiness { id, signers: group.size, left_out: letter.support.pledges.size - group.size },
    message: "The pledges have just changed, so nothing was sent. Check the count, and try again.",
  )

  signatures = with_signatures(db, Map(), group)
  db.sent.insert(id, SentLetter { wording: letter.wording, sent_at: tx.now, signatures })
  db.add_open(id, OpenLetter {
    closes_at: tx.now + open_for,
    support: without(letter.support, group),
  })

  db.unsent.remove(id)
  news.tell_owners(db, edit tx, id, :letter_arrived)
  news.tell_signers(db, edit tx, id, :letter_went)
}

// What whoever adds names was told would happen.
pub data Addition { id: Text, added: Int, total: Int, waiting: Int }

export mutation add_names(user: User, edit db: State, edit tx: Tx, seen: Seen<Addition>) {
  // Anyone in the group can add its names while the letter is open, unless a count has changed.
  // Nobody else can.
  spec asked = seen.value
  claim succeeds
    == old (db.standing_of(user.id) == :resident
      and db.awaits(user.id, asked.id, tx.now)
      and db.sent.row(asked.id) is some(signed)
      and db.open_row(asked.id) is some(pledged)
      and groups.largest_group(pledged.support.pledges, signed.signatures.size).has(user.id)
      and asked.added == groups.largest_size(pledged.support.pledges, signed.signatures.size)
      and asked.total == signed.signatures.size + asked.added
      and asked.added + asked.waiting == pledged.support.pledges.size)

  // It then has as many names as they were told, and its thread is left alone.
  claim if succeeds { db.sent.row(asked.id)?.signatures.size == asked.total }
  claim identical(db.messages, old db.messages)

  // The other pledges go on waiting, and for no longer than before.
  claim db.open.differs_only_at(old db.open, asked.id)
  claim db.sent.differs_only_at(old db.sent, asked.id)
  claim if succeeds {
    keeps_the_rest(old db, db, asked.id)
      and db.open_row(asked.id)?.closes_at == (old db.open_row(asked.id))?.closes_at
  }

  (adder, id) = (access.resident(db, user), seen.value.id)
  var (letter, open) = access.open_letter(db, adder, id, tx.now)
  group = groups.largest_group(open.support.pledges, letter.signatures.size)
  access.check_may_add(adder, group)
  seen.check_unchanged(
    Addition {
      id,
      added: group.size,
      total: letter.signatures.size + group.size,
      waiting: open.support.pledges.size - group.size,
    },
    message: "The pledges have just changed, so no names were added. Check the counts, and try again.",
  )

  letter.signatures = with_signatures(db, letter.signatures, group)
  letter.last_added_at = tx.now
  db.sent.put(id, letter)
  db.put_open(id, OpenLetter { ..open, support: without(open.support, group) })
  news.tell_owners(db, edit tx, id, :names_arrived)
  news.tell(db, edit tx, group.keys(), id, :name_added)
}

// The new signers' numbers are erased. Every other pledge, and every take-back, is as it was.
spec fn keeps_the_rest(before: State, after: State, id: Str) -> Bool {
  earlier = before.support_for(id) else return false
  later = after.open_row(id)?.support else return false
  identical(later.take_backs, earlier.take_backs) and every person_id: Text {
    is_new = after.has_signature(id, person_id) and not before.has_signature(id, person_id)
    later.pledges.get(person_id) == if is_new { none } else { earlier.pledges.get(person_id) }
  }
}

// Saved rows are always valid, so `with_signatures` finds a name for everyone in the group, and
// none of them has signed already.
pub proof fn whole_group_can_sign(db: State, id: Str, support: Support, named: Size) {
  require db.is_valid() and db.support_for(id) == some(support)
  claim every signer_id, _ in groups.largest_group(support.pledges, named) {
    db.signature_of(signer_id) is not none and not db.has_signature(id, signer_id)
  }
}

fn with_signatures(
  db: State,
  take earlier: Map<Text, Signature>,
  group: Pledges,
) -> Map<Text, Signature> {
  claim result.size == earlier.size + group.size
  claim every id: Text {
    if group.has(id) {
      not earlier.has(id) and result.has(id) and result.get(id) == db.signature_of(id)
    } else {
      result.get(id) == earlier.get(id)
    }
  }

  var signatures = earlier
  for id, _ in group {
    if signatures.has(id) { panic("a signer has no pledge") }
    signatures[id] = db.signature_of(id) else panic("whoever has a pledge may sign")
  }

  signatures
}

// What's left once the group has signed.
fn without(support: Support, group: Pledges) -> Support {
  claim identical(result.take_backs, support.take_backs)
  claim every id: Text {
    result.pledges.get(id) == if group.has(id) { none } else { support.pledges.get(id) }
  }

  Support { ..support, pledges: support.pledges.filter((id, _) => not group.has(id)) }
}
