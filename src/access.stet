// Who may see and do what. Queries and mutations get their rows from these functions, and don't
// test the user themselves.
import calls
import server/backend { Staff, User }
import ./roll { Person }
import ./state { State }

// This is all that someone may see while they wait to be let in.
pub fn own_entry(db: State, user: User) -> Person {
  db.people.get(user.id) else panic("every account is on the roll")
}

// Only a steward may look someone else up.
pub fn entry(db: State, _steward: Staff, person_id: Str) -> Person {
  db.people.get(person_id) else fail calls.not_found("That person is no longer on the list.")
}

pub fn newcomer(db: State, steward: Staff, person_id: Str) -> Person {
  person = entry(db, steward, person_id)
  if person.side is not none { fail calls.invalid("They have already been let in.") }
  person
}
