// Email that tells a resident what a steward has done to their account. Nothing here is given the
// State, so no mail can depend on who has pledged.
import json { Json }
import server/backend { Tx }
import server/jobs
import ./delivery
import ./mail_settings { Mailer }
import ./roll { listing_text, Person }
import ./state { database }

data Listing { name: Text, lot: Text }
Listing is Json { is_saved = true }

type Change = removed | let_back_in | corrected(was: Listing, now: Listing)
Change is Json { is_saved = true }

// The names are those at the time, so that a later change can't cover this one up.
data RollNews { person_id: Text, steward_name: Text, change: Change }
RollNews is Json { is_saved = true }

data RollNewsQueue {}

RollNewsQueue is jobs.Queue {
  name = "roll_news"
  Value = RollNews
}

// Call this whenever a steward changes someone's entry. It only queues the mail, so the change
// stands even if that can't be sent.
pub fn tell(edit tx: Tx, steward_name: Str, person_id: Str, was: Person, now: Person) {
  if person_id == tx.user_id or tx.members.get(person_id)?.invited == true { return }
  change = change_to_tell(was, now) else return
  RollNewsQueue {}.add(edit tx, person_id, RollNews { person_id, steward_name, change })
}

fn change_to_tell(was: Person, now: Person) -> Change? {
  // No change to a resident's entry is passed over, and the owner's side is told of none.
  claim if was.side == now.side {
    (result is not none) == (was.side == some(:resident) and was != now)
  }

  if was.side != some(:resident) { return none }
  if now.is_removed != was.is_removed {
    return if now.is_removed { Change.removed } else { Change.let_back_in }
  }

  (earlier, later) =
    (Listing { name: was.name, lot: was.lot }, Listing { name: now.name, lot: now.lot })
  if later == earlier { none } else { Change.corrected(earlier, later) }
}

// Sends the mail until the server stops. `account_mail` logs what's wrong with the settings.
pub fn send_all() {
  mailer = mail_settings.mailer() catch _ { return }

  // This keeps "let back in" from overtaking "removed", unless the relay puts that one off.
  one_at_a_time = jobs.Options { max_concurrent_per_owner: 1 }
  RollNewsQueue {}.run_calls(
    database,
    :one_peer,
    job => send_one(mailer, job),
    options: one_at_a_time,
  )
}

// Unlike news of a letter, this goes to someone who has been removed too.
fn send_one(mailer: Mailer, job: jobs.Job<RollNews>) {
  member = database.members().get(job.value.person_id) else return
  (subject, text) = words_for(job.value.steward_name, job.value.change)
  delivery.send_to_member(
    mailer,
    job.idempotency_key,
    member,
    subject,
    "{text}\n\n{mailer.site_url}\n",
  )
}

fn words_for(steward_name: Str, change: Change) -> (Text, Text) {
  match change {
    :removed => (
      "A steward has removed you from the board",
      "{steward_name} removed you from the board, as steward. Any pledges of yours are erased.",
    )
    :let_back_in => (
      "A steward has let you back in to the board",
      "{steward_name} let you back in to the board, as steward.",
    )
    :corrected(was, now) => (
      "A steward has changed your name or lot",
      """
        {steward_name} changed your name or lot on the board, as steward.

        Before: {listing_text(was.name, was.lot)}
        Now: {listing_text(now.name, now.lot)}
        """,
    )
  }
}
