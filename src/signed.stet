// A sent letter, as the owner or a resident sees it.
import unicode
import ./letter { SentLetter, Signature, Wording }
import ./message { Message, Status }
import ./roll { Person }

pub data SignedLetter {
  key id: Text,
  wording: Wording,
  sent_at: Moment,
  last_added_at: Moment?,
  active_at: Moment,  // leaving out pledges, and a thread that the reader isn't part of
  signatures: List<Signature>,
  is_signed_by_me: Bool,
  has_my_name: Bool,  // and lot, though perhaps from another account
  status: Status?,    // none for someone who isn't part of its thread
}

// `thread` is none if the reader isn't part of it.
pub fn SignedLetter.new(
  id: Str,
  letter: SentLetter,
  reader_id: Str,
  reader: Person,
  thread: List<Message>?,
) -> SignedLetter {
  // Showing only some of the names would leave the rest with less company than they asked for.
  claim is_permutation(result.signatures, letter.signatures.values())

  // They're saved in the order that they came in, which would show who went first.
  claim every i in 1..result.signatures.size {
    sort_key(result.signatures[i - 1]) <= sort_key(result.signatures[i])
  }

  signatures = letter.signatures.values().sorted_by(sort_key)
  SignedLetter {
    id,
    wording: letter.wording,
    sent_at: letter.sent_at,
    last_added_at: letter.last_added_at,
    active_at: last_activity(letter, thread else []),
    signatures,
    is_signed_by_me: letter.signatures.has(reader_id),
    has_my_name: letter.has_name_of(reader),
    status: thread.map(messages => message.status_of(messages)),
  }
}

fn last_activity(letter: SentLetter, messages: [Message]) -> Moment {
  // Something happened then, and nothing has since.
  claim result == letter.sent_at
    or result == letter.last_added_at
    or messages.any(it => it.at == result)
  claim result >= letter.sent_at and messages.all(it => result >= it.at)
  claim if letter.last_added_at is some(added_at) { result >= added_at }

  var latest = max(letter.sent_at, letter.last_added_at else letter.sent_at)
  for said in messages { latest = max(latest, said.at) }
  latest
}

fn sort_key(signature: Signature) -> (Text, Text, Text) {
  // No two different signatures tie, so none are left in the order that they were saved in.
  claim (result.1, result.2) == (Text(signature.name), Text(signature.lot))

  (unicode.lower(signature.name), Text(signature.name), Text(signature.lot))
}
