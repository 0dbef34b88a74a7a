// Sending a letter, which is when its first names appear.
import calls { Seen }
import server/backend { Tx, User }
import ../share/groups { Pledges }
import ./access
import ./letter { open_for, OpenLetter, SentLetter, Signature, Support, UnsentLetter }
import ./news
import ./state { State }

// What the sender was told would happen.
pub data Readiness { id: Text, signers: Int, left_out: Int }

// The unsent letter's row is dropped, and with it who wrote the letter and the signers' numbers.
// The other pledges wait for more names.
export mutation send(user: User, edit db: State, edit tx: Tx, seen: Seen<Readiness>) {
  // Anyone in the group can send it, unless their screen is out of date.
  spec readiness = seen.value
  claim if old db.unsent_row(readiness.id) is some(pledged)
      and old db.standing_of(user.id) == :resident
      and not old db.sent.has(readiness.id)
      and groups.largest_group(pledged.pledges).has(user.id)
      and readiness.signers == groups.largest_size(pledged.pledges)
      and readiness.signers + readiness.left_out == pledged.pledges.size {
    succeeds
  }

  // It goes with as many names as they were told.
  claim if succeeds {
    db.sent.row(readiness.id)?.signatures.size == readiness.signers
  }

  (sender, id) = (access.resident(db, user), seen.value.id)
  letter = access.unsent(db, sender, id)
  group = groups.largest_group(letter.pledges)
  access.check_may_send(sender, group)
  seen.check_unchanged(
    Readiness { id, signers: group.size, left_out: letter.pledges.size - group.size },
    message: "The pledges have just changed, so nothing was sent. Check the count, and try again.",
  )

  signatures = signatures_of(db, group)
  db.sent.insert(id, SentLetter { wording: letter.wording, sent_at: tx.now, signatures })
  db.add_open(id, OpenLetter {
    closes_at: tx.now + open_for,
    support: without(letter.support(), group),
  })

  db.unsent.remove(id)
  news.tell_owners(db, edit tx, id, :letter_arrived)
  news.tell_signers(db, edit tx, id, :letter_went)
}

// Saved rows are always valid, so `signatures_of` finds a name for everyone in the group.
pub proof fn whole_group_can_sign(db: State, id: Str, letter: UnsentLetter) {
  require db.is_valid() and db.unsent_row(id) == some(letter)
  claim every signer_id, _ in groups.largest_group(letter.pledges) {
    db.signature_of(signer_id) is not none
  }
}

fn signatures_of(db: State, group: Pledges) -> Map<Text, Signature> {
  claim result.size == group.size
  claim every id: Text { result.has(id) == group.has(id) }
  claim every id, signature in result { db.signature_of(id) == signature }

  var signatures = Map<Text, Signature>()
  for id, _ in group {
    signatures[id] = db.signature_of(id) else panic("whoever has a pledge may sign")
  }

  signatures
}

// What's left once the group has signed.
fn without(support: Support, group: Pledges) -> Support {
  Support { ..support, pledges: support.pledges.filter((id, _) => not group.has(id)) }
}
