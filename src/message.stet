// What's said in a sent letter's thread, as it's saved.
import ./letter { Signature }

pub type MessageText = Text
  where not it.is_blank() and it.char_count() <= 3_000, "Write up to 3,000 characters."

// Speaking up in the thread could single a signer out, so they needn't give their name. Then it
// isn't in the message at all.
pub type Author = a_signer | signer(Signature) | owner(name: Text)

pub type Content = words(MessageText) | settled

pub data Message { author: Author, content: Content, at: Moment }

pub type Status = waiting_for_owner | answered | settled

// The signers decide whether a matter is settled, so the owner's last word doesn't reopen it.
pub fn status_of(messages: [Message]) -> Status {
  from_signers = messages.last_where(message => message.author is not :owner(_))
  if from_signers?.content is some(:settled) { return :settled }
  if messages.last()?.author is some(:owner(_)) { :answered } else { :waiting_for_owner }
}
