// A steward can take an unsent letter off the board, as when it's abusive or out of date. That
// could be misused, so it's always done in the open.
import calls { Seen }
import server/backend { Now, Staff, Tx, User }
import ./access
import ./letter { Reason, Takedown, Topic, Wording }
import ./state { State }

// What the steward had read.
pub data Objection { id: Text, wording: Wording }

export mutation take_down(
  staff: Staff,
  edit db: State,
  edit tx: Tx,
  seen: Seen<Objection>,
  reason: Reason,
) {
  (steward, id) = (access.steward(db, staff, tx), seen.value.id)
  wording = access.unsent(db, steward.resident, id).wording
  seen.check_unchanged(Objection { id, wording })
  steward_name = access.entry(db, steward, steward.resident.id).name
  db.takedowns.insert(id, Takedown { topic: wording.topic, steward_name, reason, at: tx.now })
  db.unsent.remove(id)
}

pub data ShownTakedown { topic: Topic, steward_name: Text, reason: Text, at: Moment }

const shown_for = 720h  // 30 days

// The newest come first.
export query recent(user: User, db: State, now: Now) -> List<ShownTakedown> {
  access.takedowns(db, user)
    .filter(it => now < it.at + shown_for)
    .sorted_by(it => -it.at.ms())
    .map(it => ShownTakedown {
      topic: it.topic,
      steward_name: it.steward_name,
      reason: it.reason,
      at: it.at,
    })
}
