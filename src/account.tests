import test_tabs { BrowserTab, css, open_tab }
import server/scenarios { anonymous, checkpoint }
import ./helpers/accounts { joined, post_join, sign_in_by_form }
import ./helpers/mailboxes { mailed_code }
import ./main { play }

fn join_by_form(tab: BrowserTab, name: Str) {
  tab.click("Ask to join")
  tab.type("Email", "{name}@example.com")
  tab.type("Full name", name)
  tab.type("Lot number", "14")
  tab.type("Password", "a-password")
  since = checkpoint()
  tab.click("Join")
  tab.type("Code", mailed_code(name, since))
  tab.click("Join")
}

test "signing in takes the right password, which its owner can change" with scenarios, test_tabs {
  play(() => {
    (_, tab) = (joined("ann"), open_tab("/"))
    sign_in_by_form(tab, "ann", "a-wrong-one")
    expect tab.is_visible("Those details don't match an account.")
    sign_in_by_form(tab, "ann", "a-password")
    tab.visit("/account")
    tab.type("Current password", "a-password")
    tab.type("New password", "another-password")
    tab.click("Change password")
    expect tab.is_visible("Your password has been changed.")
  })
}

test "nobody joins without the code that was mailed to their address" with scenarios {
  play(() => {
    since = checkpoint()
    _ = post_join("ann", "Ann", "1", none)
    expect post_join("bo", "Bo", "2", mailed_code("ann", since)).contains("That code is wrong")
    expect anonymous().send(Server.account.sign_in("bo@example.com", "a-password")) fails _
  })
}

test "someone who asks to join is told to wait, and a sign-out clears every tab"
    with scenarios, test_tabs {
  play(() => {
    tab = open_tab("/")
    join_by_form(tab, "ann")
    expect tab.is_visible("A steward will let you in")
    open_tab("/account").click("Sign out")
    expect tab.is_visible("Sign in") and not tab.is_visible("A steward will let you in")
  })
}

test "a visitor can try the idea on made-up neighbors" with scenarios, test_tabs {
  play(() => {
    tab = open_tab("/")
    expect tab.has_text(css(".example"), "would see 3 names: June, Rosa, Walt.")
    tab.click("Mae, who will sign if 5 do")
    expect tab.has_text(css(".example"), "would see 5 names: Hector, June, Mae, Rosa, Walt.")
    expect tab.count(css(".example .lit")) == 5
    tab.click("Walt, who will sign if 3 do")
    expect tab.has_text(css(".example"), "Nobody's number is met")
  })
}
