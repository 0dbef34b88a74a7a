// Scenes get their users from `joined`, `signed_in` and `join_by_form`, and from people.tests.
import test_tabs { BrowserTab, css, open_tab }
import server/scenarios {
  Checkpoint, Reply, TestClient, anonymous, as_user, becomes_true, checkpoint, last_as_reply,
}
import ./main { play }

// `Server.FILE.NAME(…)` makes the call that the page would. A client's `send` sends it and returns
// the result, or fails as it would on the page. `post_call` returns the whole reply.
pub fn joined(name: Str, lot: Str = "1") -> TestClient { joined_at(name, name, lot) }

pub fn joined_at(mailbox: Str, name: Str, lot: Str) -> TestClient {
  since = checkpoint()
  _ = post_join(mailbox, name, lot, none)
  as_user(mailbox).with_login(post_join(mailbox, name, lot, mailed_code(mailbox, since)))
}

// A mailbox is a whole address, or just what comes before "@example.com".
fn address_of(mailbox: Str) -> Text {
  if mailbox.has('@') { mailbox } else { "{mailbox}@example.com" }
}

fn post_join(mailbox: Str, name: Str, lot: Str, code: Text?) -> Reply {
  anonymous().post_call(Server.account.join(name, lot, address_of(mailbox), "a-password", code))
}

// Returns the code in the newest mail to them, which starts with that or with a link that ends in
// it.
pub fn mailed_code(name: Str, since: Checkpoint) -> Text {
  to_them: Text = "MAIL {address_of(name.lower_ascii())}"
  expect becomes_true(20s, () => not since.outgoing_calls(to_them).is_empty())
  line = copy last_as_reply(since.outgoing_calls(to_them)).body.lines()[0]
  Text(line.cut('#').1 else line)
}

// The settings in `play` add a steward, who is `signed_in("admin")`.
pub fn signed_in(name: Str) -> TestClient {
  signing_in = Server.account.sign_in("{name}@example.com", "a-password")
  as_user(name).with_login(anonymous().post_call(signing_in))
}

pub fn join_by_form(tab: BrowserTab, name: Str) {
  tab.click("Ask to join")
  tab.type("Email", "{name}@example.com")
  tab.type("Full name", name)
  tab.type("Lot number", "14")
  tab.type("Password", "a-password")
  since = checkpoint()
  tab.click("Join")
  tab.type("Code", mailed_code(name, since))
  tab.click("Join")
}

pub fn sign_in_by_form(tab: BrowserTab, name: Str, password: Str) {
  tab.type("Email", "{name}@example.com")
  tab.type("Password", password)
  tab.click("Sign in")
}

test "signing in takes the right password, which its owner can change" with scenarios, test_tabs {
  play(() => {
    (_, tab) = (joined("ann"), open_tab("/"))
    sign_in_by_form(tab, "ann", "a-wrong-one")
    expect tab.is_visible("Those details don't match an account.")
    sign_in_by_form(tab, "ann", "a-password")
    tab.visit("/account")
    tab.type("Current password", "a-password")
    tab.type("New password", "another-password")
    tab.click("Change password")
    expect tab.is_visible("Your password has been changed.")
  })
}

test "nobody joins without the code that was mailed to their address" with scenarios {
  play(() => {
    since = checkpoint()
    _ = post_join("ann", "Ann", "1", none)
    expect post_join("bo", "Bo", "2", mailed_code("ann", since)).contains("That code is wrong")
    expect anonymous().send(Server.account.sign_in("bo@example.com", "a-password")) fails _
  })
}

test "someone who asks to join is told to wait, and a sign-out clears every tab"
    with scenarios, test_tabs {
  play(() => {
    tab = open_tab("/")
    join_by_form(tab, "ann")
    expect tab.is_visible("A steward will let you in")
    open_tab("/account").click("Sign out")
    expect tab.is_visible("Sign in") and not tab.is_visible("A steward will let you in")
  })
}

test "a visitor can try the idea on made-up neighbors" with scenarios, test_tabs {
  play(() => {
    tab = open_tab("/")
    expect tab.has_text(css(".example"), "would see 3 names: June, Rosa, Walt.")
    tab.click("Mae, who will sign if 5 do")
    expect tab.has_text(css(".example"), "would see 5 names: Hector, June, Mae, Rosa, Walt.")
    expect tab.count(css(".example .lit")) == 5
    tab.click("Walt, who will sign if 3 do")
    expect tab.has_text(css(".example"), "Nobody's number is met")
  })
}
