// Reading letters.
import server/backend { User }
import ./access
import ./notice { Notice }
import ./state { State }

// The newest letters come first.
pub data Board { unsent: List<Notice> }

export query all(user: User, db: State) -> Board {
  notices = access.notices(db, user)
  Board { unsent: notices.sorted_by(notice => -notice.posted_at.ms()) }
}

export query letter(user: User, db: State, id: Text) -> Notice {
  Notice(id, access.unsent(db, access.resident(db, user), id), user.id)
}

export query resident_count(user: User, db: State) -> Int { access.resident_count(db, user) }
