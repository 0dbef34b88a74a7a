// Reading letters.
import calls
import server/backend { Now, User }
import server/members
import ./access
import ./gathering { Gathering }
import ./notice { Notice }
import ./signed { SignedLetter }
import ./state { database, State }

// The newest letters come first. The page orders each list by activity, and leaves ties like this.
pub data Board { unsent: List<Notice>, sent: List<SignedLetter> }

// A sent letter has a gathering while it's open, unless it's the owner who is looking.
pub type Letter = unsent(Notice) | sent(signed: SignedLetter, gathering: Gathering?)

export query all(user: User, db: State) -> Board {
  Board {
    unsent: access.notices(db, user).sorted_by(notice => -notice.posted_at.ms()),
    sent: access.signed_letters(db, user).sorted_by(signed => -signed.sent_at.ms()),
  }
}

// A page repeats a query that takes the time every two seconds, so this is apart from `all`, which
// has every letter's words.
export query gatherings(user: User, db: State, now: Now) -> List<Gathering> {
  access.gatherings(db, user, now).filter_map(it => it)
}

// For the owner, an unsent letter is the same as one that doesn't exist.
export query letter(user: User, db: State, now: Now, id: Text) -> Letter {
  if access.signed_letter(db, user, id) is some(signed) {
    return :sent(signed, access.gathering(db, user, id, now))
  }

  :unsent(access.notice(db, user, id) else fail calls.not_found("That letter isn't on the board."))
}

pub data Park { resident_count: Int, has_owner: Bool }

export query park(user: User) -> Park {
  claim if succeeds { park_for returned result }

  park_for(user, database.state(), database.members().list().items)
}

// This is apart from the query so that secrecy.stet can call it.
pub fn park_for(user: User, db: State, everyone: [members.Member]) -> Park {
  Park {
    resident_count: access.head_count(db, user, everyone, :resident),
    has_owner: access.head_count(db, user, everyone, :owner) > 0,
  }
}
