// Reading the mail that a scene's server has sent.
import server/scenarios { Checkpoint, becomes_true, last_as_reply, wait }

// A mailbox is a whole address, or just what comes before "@example.com".
pub fn address_of(mailbox: Str) -> Text {
  if mailbox.has('@') { mailbox } else { "{mailbox}@example.com" }
}

// Returns the code in the newest mail to them, which starts with that or with a link that ends in
// it.
pub fn mailed_code(name: Str, since: Checkpoint) -> Text {
  to_them: Text = "MAIL {address_of(name.lower_ascii())}"
  expect becomes_true(20s, () => not since.outgoing_calls(to_them).is_empty())
  line = copy last_as_reply(since.outgoing_calls(to_them)).body.lines()[0]
  Text(line.cut('#').1 else line)
}

// Lists a name for each mail that has gone to them.
pub fn mailed(since: Checkpoint) -> List<Text> {
  wait(1m)
  names: List<Text> = ["admin", "ann", "bo", "cy", "di", "ed", "flo", "gil", "max", "wyn"]
  names.flat_map(name => since.outgoing_calls("MAIL {name}@example.com").map(_ => copy name))
}

pub fn last_mail(name: Str, since: Checkpoint) -> Text {
  copy last_as_reply(since.outgoing_calls("MAIL {name}@example.com")).body
}
