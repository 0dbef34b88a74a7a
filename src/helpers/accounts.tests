// The people in a scene, and what a steward does to their accounts.
import calls { Edit }
import test_tabs { BrowserTab }
import server/scenarios { Reply, TestClient, anonymous, as_user, checkpoint }
import ../account
import ../people { Details }
import ../reset
import ../roll { Side }
import ./mailboxes { address_of, mailed_code }

// `Server.FILE.NAME(…)` makes the call that the page would. A client's `send` sends it and returns
// the result, or fails as it would on the page. `post_call` returns the whole reply.
pub fn joined(name: Str, lot: Str = "1") -> TestClient { joined_at(name, name, lot) }

pub fn joined_at(mailbox: Str, name: Str, lot: Str) -> TestClient {
  since = checkpoint()
  _ = post_join(mailbox, name, lot, none)
  as_user(mailbox).with_login(post_join(mailbox, name, lot, mailed_code(mailbox, since)))
}

pub fn post_join(mailbox: Str, name: Str, lot: Str, code: Text?) -> Reply {
  anonymous().post_call(Server.account.join(name, lot, address_of(mailbox), "a-password", code))
}

// The settings in `play` add a steward, who is `signed_in("admin")`.
pub fn signed_in(name: Str) -> TestClient {
  signing_in = Server.account.sign_in("{name}@example.com", "a-password")
  as_user(name).with_login(anonymous().post_call(signing_in))
}

pub fn sign_in_by_form(tab: BrowserTab, name: Str, password: Str) {
  tab.type("Email", "{name}@example.com")
  tab.type("Password", password)
  tab.click("Sign in")
}

// Returns someone whom the first steward has invited, and their account's id.
pub fn invited(name: Str, side: Side = :resident, lot: Str = "1") -> (TestClient, Text) {
  invited_at(name, name, lot, side)
}

// The other helpers then know them by `mailbox`, which is their address up to the @.
pub fn invited_at(mailbox: Str, name: Str, lot: Str, side: Side = :resident) -> (TestClient, Text) {
  (steward, since) = (signed_in("admin"), checkpoint())
  steward.send(Server.people.invite(name, lot, "{mailbox.lower_ascii()}@example.com", side))
  anonymous().send(Server.reset.set_password(mailed_code(mailbox, since), "a-password"))
  (signed_in(mailbox), id_of(steward, mailbox))
}

pub fn id_of(steward: TestClient, name: Str) -> Text {
  (everyone, email) = (steward.send(Server.people.list()), "{name.lower_ascii()}@example.com")
  copy (everyone.first_where(it => it.email == email) else panic("not listed")).id
}

// Returns the first steward, once they've put in their name, so that they can pledge.
pub fn named_steward() -> TestClient {
  steward = signed_in("admin")
  correct(steward, id_of(steward, "admin"), ("Steward", ""), ("Sam", "22"))
  steward
}

pub fn correct(steward: TestClient, id: Str, was: (Str, Str), now: (Str, Str)) {
  change = Edit.of(Details { name: was.0, lot: was.1 }, Details { name: now.0, lot: now.1 })
  _ = steward.send(Server.people.correct(id, change))
}

// This erases their pledges, and signs them out.
pub fn remove_and_let_back_in(steward: TestClient, name: Str) {
  id = id_of(steward, name)
  for is_removed in [true, false] { steward.send(Server.people.set_removed(id, is_removed)) }
}

// Sam Fox is the steward, and Gil Ott is the owner. Ann Lee, Bo Day and Cy Orr have lots 1 to 3.
pub data Cast { sam: TestClient, gil: TestClient, ann: TestClient, bo: TestClient, cy: TestClient }

pub fn full_cast() -> Cast {
  sam = signed_in("admin")
  correct(sam, id_of(sam, "admin"), ("Steward", ""), ("Sam Fox", "22"))
  Cast {
    sam,
    gil: invited_at("gil", "Gil Ott", "", :owner).0,
    ann: invited_at("ann", "Ann Lee", "1").0,
    bo: invited_at("bo", "Bo Day", "2").0,
    cy: invited_at("cy", "Cy Orr", "3").0,
  }
}
