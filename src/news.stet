// Email that tells the owner and the signers to come and look. Others may read a mailbox, so
// there's never mail about an unsent letter, and none has a name, a subject or a message's text.
import json { Json }
import server/backend { Tx }
import server/jobs
import ./delivery
import ./mail_settings { Mailer }
import ./state { database, State }

pub table Event  | subject: Str {
  letter_arrived | "Residents have sent you a letter"
  letter_went    | "A letter that you pledged to has been sent, with your name"
  signers_wrote  | "Residents have written about their letter"
  owner_wrote    | "The owner has answered a letter that you signed"
  names_arrived  | "Names have been added to a letter from residents"
  name_added     | "Your name has been added to a letter that you pledged to"
}

Event is Json { is_saved = true }

data News { person_id: Text, letter_id: Text, event: Event }
News is Json { is_saved = true }

data NewsQueue {}

NewsQueue is jobs.Queue {
  name = "news"
  Value = News
}

pub fn tell_owners(db: State, edit tx: Tx, letter_id: Str, event: Event) {
  proved require db.sent.has(letter_id)

  owner_ids = db.people.all().keys().filter(id => db.standing_of(id) is :owner)
  tell(db, edit tx, owner_ids, letter_id, event)
}

pub fn tell_signers(db: State, edit tx: Tx, letter_id: Str, event: Event) {
  letter = db.sent.get(letter_id) else return
  tell(db, edit tx, letter.signatures.keys(), letter_id, event)
}

// Mail is only about a letter that has been sent, and only for the owner and its signers.
pub fn tell(db: State, edit tx: Tx, person_ids: [Text], letter_id: Str, event: Event) {
  proved require db.sent.row(letter_id) is some(letter)
    and every id in person_ids { letter.signatures.has(id) or db.standing_of(id) == :owner }

  for person_id in person_ids {
    NewsQueue {}.add(edit tx, letter_id, News { person_id, letter_id, event })
  }
}

// Sends the news until the server stops. `account_mail` logs what's wrong with the settings.
pub fn send_all() {
  mailer = mail_settings.mailer() catch _ { return }
  NewsQueue {}.run_calls(database, :one_peer, job => send_one(mailer, job))
}

fn send_one(mailer: Mailer, job: jobs.Job<News>) {
  member = database.members().get(job.value.person_id) else return
  if member.disabled { return }
  link: Href = "{mailer.site_url}/letters/{job.value.letter_id}"
  subject = job.value.event.subject
  text: Text = "{subject}. Sign in to read it:\n\n{link}\n"
  delivery.send_to_member(mailer, job.idempotency_key, member, subject, text)
}
