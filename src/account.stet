// Joining, signing in, and a user's own account.
import server/backend { Password, Session, User }
import ./access
import ./account_mail
import ./roles
import ./roll { Lot, Name, Person, Standing }
import ./state { database, State }

pub data Me { name: Text, lot: Text, standing: Standing, is_steward: Bool }

export query me(user: User, db: State) -> Me {
  person = access.own_entry(db, user)
  Me {
    name: person.name,
    lot: person.lot,
    standing: person.standing(),
    is_steward: roles.is_steward(user.role),
  }
}

// The page calls this twice: the first call mails a code, and the second brings it. Without that, a
// stranger could take a resident's address, and be let in by a steward who goes by it.
export mutation join(
  edit session: Session,
  name: Name,
  lot: Lot,
  email: Text,
  password: Password,
  code: Text?,
) by anyone {
  safe to repeat

  account_mail.check_can_send()
  backend.sign_up_with_code(edit session, email, password, code, database, (draft, user) => {
    draft.state.people.insert(user.id, Person { name, lot: roll.tidy_lot(lot) })
  })
}

export mutation sign_in(edit session: Session, email: Text, password: Password) by anyone {
  safe to repeat

  backend.sign_in(edit session, email, password, database)
}

export mutation change_password(
  edit session: Session,
  user: User,
  old_password: Password,
  new_password: Password,
) {
  backend.change_password(edit session, user, old_password, new_password, database, (_, _) => {})
}
