// A sent letter, as the owner or a resident sees it.
import unicode
import ./letter { SentLetter, Signature, Wording }
import ./message { Status }

pub data SignedLetter {
  key id: Text,
  wording: Wording,
  sent_at: Moment,
  last_added_at: Moment?,
  signatures: List<Signature>,
  is_signed_by_me: Bool,
  status: Status?,  // none for someone who isn't part of its thread
}

pub fn SignedLetter.new(
  id: Str,
  letter: SentLetter,
  reader_id: Str,
  status: Status?,
) -> SignedLetter {
  // Showing only some of the names would leave the rest with less company than they asked for.
  claim is_permutation(result.signatures, letter.signatures.values())

  // They're saved in the order that they came in, which would show who went first.
  claim every i in 1..result.signatures.size {
    sort_key(result.signatures[i - 1]) <= sort_key(result.signatures[i])
  }

  signatures = letter.signatures.values().sorted_by(sort_key)
  SignedLetter {
    id,
    wording: letter.wording,
    sent_at: letter.sent_at,
    last_added_at: letter.last_added_at,
    signatures,
    is_signed_by_me: letter.signatures.has(reader_id),
    status,
  }
}

fn sort_key(signature: Signature) -> (Text, Text, Text) {
  // No two different signatures tie, so none are left in the order that they were saved in.
  claim (result.1, result.2) == (Text(signature.name), Text(signature.lot))

  (unicode.lower(signature.name), Text(signature.name), Text(signature.lot))
}
