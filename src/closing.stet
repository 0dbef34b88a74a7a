// The end of a sent letter's 30 days.
import server/jobs
import server/saved_state { Tx }
import ./letter { open_for }
import ./state { database, State }

// Erases each letter's pledges and take-backs as it closes, until the server stops. This may run
// late, so whatever shows or uses them checks the time for itself.
pub fn erase_when_due() {
  jobs.when_due(database, db => db.open.times(it => it.closes), erase)
}

fn erase(edit db: State, edit tx: Tx, id: Str) {
  letter = db.sent.get(id) else panic("an open letter has been sent")
  if tx.now < letter.sent_at + open_for { panic("a letter isn't due before it closes") }
  db.open.remove(id)
}
