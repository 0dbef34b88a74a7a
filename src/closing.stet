// The end of a sent letter's 30 days.
import server/jobs
import server/saved_state { Tx }
import ./state { database, State }

// Erases each letter's pledges and take-backs as it closes, until the server stops. This may run
// late, so whatever shows or uses them checks the time for itself.
pub fn erase_when_due() {
  jobs.when_due(database, db => db.open.times(it => it.closes), erase)
}

fn erase(edit db: State, edit _tx: Tx, id: Str) { db.open.remove(id) }
