// What stewards do to other people's accounts. A steward can demote or remove another, but not
// themselves, so one is always left.
//
// Nothing here sets a password or an address, since whoever can do that can sign in as anyone, and
// read their pledges. People choose their own passwords, by a link that's mailed to them.
import calls { Edit }
import fields
import server/backend { After, Staff, Tx }
import server/members
import server/password_reset
import ./access
import ./account_mail
import ./pledging
import ./roles { Role }
import ./roll { Lot, Name, Person, placeholder_name, Side, Standing }
import ./roll_news
import ./state { database, State }

// If the role went to whoever joined first, the owner could take over a new server. If no steward
// can sign in, a new ADMIN_EMAIL adds another, who can then remove the old ones.
pub fn add_first_steward() {
  members.add_admin_from_env_with(
    "ADMIN_EMAIL",
    "ADMIN_PASSWORD",
    database,
    Role.steward.rank(),
    (draft, steward) => {
      if not roles.is_steward(draft.tx.role) { panic("this change is the new steward's own") }
      draft.state.people.insert(steward.id, Person {
        name: placeholder_name,
        lot: "",
        side: :resident,
      })
    },
  )
}

pub data Account {
  key id: Text,
  name: Name,
  lot: Lot,
  email: Text,
  standing: Standing,
  is_steward: Bool,
  is_invited: Bool,
  is_me: Bool,
}

pub Account is fields.Fields

pub data Details { name: Name, lot: Lot }

export query list(staff: Staff) -> List<Account> {
  claim if succeeds { accounts returned result }

  accounts(staff, database.state(), database.members().list().items)
}

// This is apart from the query so that secrecy.stet can call it.
pub fn accounts(staff: Staff, db: State, everyone: [members.Member]) -> List<Account> {
  claim succeeds == (db.standing_of(staff.id) == :resident)

  access.check_may_list_accounts(db, staff)
  everyone.filter_map(member => {
    person = try db.people.get(member.id)
    Account {
      id: member.id,
      name: person.name,
      lot: person.lot,
      email: member.name,
      standing: person.standing(),
      is_steward: roles.is_steward(member.role),
      is_invited: member.invited,
      is_me: member.id == staff.id,
    }
  })
}

// Adds someone, and mails them a link. Until they've used it, inviting them again sends a new one.
// Checking the mail settings needs a port, which a transaction can't use. So this returns `After`,
// and Invitation's `save` is the transaction.
export mutation invite(
  _: Staff,
  name: Name,
  lot: Lot,
  email: Text,
  side: Side,
) -> After<Invitation, ()> {
  account_mail.check_can_send()
  check_is_named(name)
  After(Invitation { email, person: Person { name, lot: roll.tidy_lot(lot), side } })
}

data Invitation { email: Text, person: Person }
  where not person.is_removed and person.name != placeholder_name

Invitation is backend.Change {
  fn save(self, staff: Staff, edit db: State, edit tx: Tx) {
    _ = access.steward(db, staff, tx)
    member = password_reset.invite(edit tx, @email, members.as_staff(staff), database)
    if db.people.get(member.id) is some(invited) and invited.side != @person.side {
      fail calls.invalid(
        "That address was invited on the other side. Cancel that invitation first."
      )
    }

    put_unless_namesake(edit db, member.id, @person)
  }
}

// Removes someone who hasn't accepted, which ends their link and frees their address.
export mutation cancel_invitation(staff: Staff, edit db: State, edit tx: Tx, id: Text) {
  steward = access.steward(db, staff, tx)
  members.withdraw_invitation(edit tx, id, members.as_staff(staff), database)

  // That has refused anyone who could ever sign in. It has to come first, or a steward could find
  // out who has pledged from which refusal they got.
  access.check_never_took_part(db, steward, id)
  db.people.remove(id)
}

export mutation set_role(staff: Staff, edit db: State, edit tx: Tx, id: Text, role: Role) {
  // Nobody changes sides, so whoever has the role stays off the owner's.
  claim before members.set_role(_, given_id, rank, _, _) {
    rank < Role.steward.rank() or (old db).standing_of(given_id) == :resident
  }

  _ = access.steward(db, staff, tx)
  if role is :steward and db.standing_of(id) != :resident {
    fail calls.invalid("Only a resident can be a steward.")
  }

  members.set_role(edit tx, id, role.rank(), members.as_staff(staff), database)
}

// Someone who is removed, as when they move out, is signed out and can't sign in.
export mutation set_removed(staff: Staff, edit db: State, edit tx: Tx, id: Text, is_removed: Bool) {
  steward = access.steward(db, staff, tx)
  person = access.entry(db, steward, id)
  if is_removed {
    members.disable(edit tx, id, members.as_staff(staff), database)
  } else {
    members.enable(edit tx, id, members.as_staff(staff), database)
  }

  // Someone whom an earlier release removed may still have the role as they come back.
  if is_removed != person.is_removed { set_role(staff, edit db, edit tx, id, :member) }
  change_and_mail(edit db, edit tx, steward, id, Person { ..person, is_removed })
  if is_removed { pledging.erase_pledges_by(edit db, steward, id) }
}

// This is the only time that a side is chosen for someone who asked to join.
export mutation let_in(staff: Staff, edit db: State, edit tx: Tx, id: Text, side: Side) {
  newcomer = access.newcomer(db, access.steward(db, staff, tx), id)
  put_unless_namesake(edit db, id, Person { ..newcomer, side })
}

// This deletes their account, so they can ask again if it was a mistake.
export mutation turn_away(staff: Staff, edit db: State, edit tx: Tx, id: Text) {
  _ = access.newcomer(db, access.steward(db, staff, tx), id)
  members.remove_account(edit tx, id, members.as_staff(staff), database)
  db.people.remove(id)
}

// Turns away those of them who are still waiting, and returns how many that was. Someone who asks
// again has a new id, so a list from an old screen can't have them.
export mutation turn_away_several(
  staff: Staff,
  edit db: State,
  edit tx: Tx,
  ids: List<Text>,
) -> Int {
  // Nobody else's entry is touched, such as that of someone who has been let in meanwhile.
  claim if succeeds {
    every id: Text {
      is_turned_away = ids.has(id) and old db.standing_of(id) == :waiting
      db.people.row(id) == if is_turned_away { none } else { old db.people.row(id) }
    }
  }

  _ = access.steward(db, staff, tx)
  var count = 0
  for id in ids {
    if db.standing_of(id) != :waiting { continue }
    turn_away(staff, edit db, edit tx, id)
    count += 1
  }

  count
}

// People can't change their own name or lot, or they could sign as a neighbor.
export mutation correct(
  staff: Staff,
  edit db: State,
  edit tx: Tx,
  id: Text,
  change: Edit<Details>,
) -> Details {
  steward = access.steward(db, staff, tx)
  person = access.entry(db, steward, id)
  var details = change.over(Details { name: person.name, lot: person.lot })
  check_is_named(details.name)
  details.lot = roll.tidy_lot(details.lot)
  change_and_mail(edit db, edit tx, steward, id, Person {
    ..person,
    name: details.name,
    lot: details.lot,
  })

  details
}

// A resident is told of whatever a steward changes in their entry. If the change is refused, the
// mail is dropped with it.
fn change_and_mail(edit db: State, edit tx: Tx, steward: access.Steward, id: Str, changed: Person) {
  steward_name = access.entry(db, steward, steward.resident.id).name
  roll_news.tell(edit tx, steward_name, id, access.entry(db, steward, id), changed)
  put_unless_namesake(edit db, id, changed)
}

// Someone with two accounts would count as two neighbors.
fn put_unless_namesake(edit db: State, id: Str, person: Person) {
  // Only the roll decides this, or a refusal could tell a steward who has pledged.
  claim succeeds == old (roll.new_namesake(db.people, id, db.people.row(id), person) is none)

  if roll.new_namesake(db.people, id, db.people.get(id), person) is some(other) {
    fail calls.invalid(
      "Another resident, or someone who's invited, already has that name and lot: {roll.listing_text(other.name, other.lot)}."
    )
  }

  db.people.put(id, person)
}

// This doesn't depend on whether they've pledged, or the refusal would tell a steward that.
fn check_is_named(name: Name) {
  claim succeeds == (name != placeholder_name)

  if name == placeholder_name {
    fail calls.invalid("Enter a real name, to sign letters with.")
  }
}
