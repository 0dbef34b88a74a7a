import test_tabs { BrowserTab, css }
import server/scenarios { anonymous, kill, start, wait }
import ./board
import ./helpers/accounts { invited, invited_at, joined, named_steward }
import ./helpers/letters { make_pledge, post_letter, wording_of }
import ./helpers/scenes { buttons_on }
import ./main { play }

test "a letter is posted once, even if it's sent again after the server is killed" with scenarios {
  play(() => {
    (ann, _) = invited("ann")
    same_call = ann.with_header("idempotency-key", "k1")
    id = post_letter(same_call)
    kill()
    start([])
    expect post_letter(same_call) == id
    expect ann.send(Server.board.all()).unsent.size == 1
  })
}

test "only a resident can post a letter" with scenarios {
  play(() => {
    expect post_letter(anonymous()) fails e and e.kind is :signed_out
    expect post_letter(joined("wyn")) fails e and e.message == "A steward has to let you in first."
    expect post_letter(invited("gil", :owner).0) fails e
      and e.message == "Only residents can do that."
  })
}

test "only its writer can reword or withdraw a letter" with scenarios {
  play(() => {
    ((ann, _), (bo, _)) = (invited("ann"), invited("bo"))
    id = post_letter(ann)
    rewording = Server.writing.reword(id, Edit.of(wording_of("Potholes"), wording_of("Ruts")))
    expect bo.send(rewording) fails e and e.message == "Only the letter's writer can do that."
    expect bo.send(Server.writing.withdraw(id)) fails e and e.kind is :forbidden
    _ = ann.send(rewording)
    expect bo.send(Server.board.all()).unsent[0].wording.title == "Ruts"
    ann.send(Server.writing.withdraw(id))
    expect bo.send(Server.board.all()).unsent.is_empty()
  })
}

test "one resident can't have more than ten letters on the board" with scenarios {
  play(() => {
    ((ann, _), (bo, _)) = (invited("ann"), invited("bo"))
    for number in 1..=10 { _ = post_letter(ann, "Letter {number}") }
    expect post_letter(ann) fails e and e.message.contains("You have 10 letters")
    _ = post_letter(bo)
  })
}

// ## Through the page

test "a resident writes a letter, rewords it and withdraws it" with scenarios, test_tabs {
  play(() => {
    tab = invited("ann").0.open_tab("/")
    tab.click("Write a letter")
    tab.type("Topic", "utilities")
    tab.type("Subject", "Brown water")
    tab.type("Letter", " ")
    tab.click("Show it to my neighbors")
    expect tab.is_visible("Write up to 5,000 characters.") and tab.value("Subject") == "Brown water"
    tab.type("Letter", "Please test it.")
    tab.click("Show it to my neighbors")
    expect tab.texts(css(".paper .topic")) == ["Water, sewer and power"]

    tab.click("Reword")
    tab.type("Letter", "Please test it by May.")
    tab.click("Save")
    expect tab.texts(css(".paper .body")) == ["Please test it by May."]
    tab.click("Withdraw")
    tab.click("Withdraw it")
    expect tab.address() == "/"
      and tab.has_text(css(".empty"), "No unsent letter is gathering names.")
  })
}

test "a writer is warned before they give away their own lot" with scenarios, test_tabs {
  play(() => {
    tab = invited("ann", lot: "14").0.open_tab("/write")
    tab.type("Letter", "The drain by lot 15 is blocked.")
    expect tab.count(css(".alert")) == 0
    tab.type("Letter", "The drain by lot 14 is blocked.")
    expect tab.has_text(css(".alert"), "This mentions your lot")
  })
}

test "a writer who signs their draft is warned, and may still post it" with scenarios, test_tabs {
  play(() => {
    tab = invited_at("ann", "Ann Lee", "1").0.open_tab("/write")
    tab.type("Subject", "The new fee")
    for innocent in ["Ann Leeds", "Joann Lee at lot 14", "Ann Leeño"] {
      tab.type("Letter", innocent)
      expect tab.count(css(".alert")) == 0
    }

    tab.type("Letter", "Lot 1—the end")
    expect tab.has_text(css(".alert"), "This mentions your lot")
    for ending in ["—Ann Lee", "–Ann Lee", "“Ann Lee”", "Ann Lee…", "*Ann Lee*", "Ann Lee/Lot 1"] {
      tab.type("Letter", "It's unfair.\n{ending}")
      expect tab.has_text(css(".alert"), "This mentions your name")
    }

    tab.click("Show it to my neighbors")
    expect tab.texts(css(".paper .body")) == ["It's unfair. Ann Lee/Lot 1"]
  })
}

test "a neighbor sees untouched letters by their posting, and none of their writer's tools"
    with scenarios, test_tabs {
  play(() => {
    (ann, _) = invited("ann")
    for title in ["Rent", "Trees", "Lights"] {
      _ = post_letter(ann, title)
      wait(1m)
    }

    tab = invited("bo").0.open_tab("/")
    expect tab.texts(css(".notice h2")) == ["Lights", "Trees", "Rent"]
    tab.click("Trees")
    expect not tab.is_visible("Reword") and not tab.screen().contains("ann")
  })
}

test "a letter's address is above its subject, so that its own greeting is the only one"
    with scenarios, test_tabs {
  play(() => {
    (ann, _) = invited("ann")
    id = ann.send(Server.writing.post(Wording { ..wording_of("Potholes"), body: "Dear Mr. Hale," }))
    tab = ann.open_tab("/letters/{id}")
    expect tab.texts(css(".paper hgroup > *")) == ["To the owner of the park,", "Potholes"]
    expect tab.texts(css(".letter-text")) == ["Dear Mr. Hale,"]
  })
}

// ## What a browser's history keeps

const secret_words = ["hale", "late", "fees", "unfair"]

fn is_discreet(tab: BrowserTab) -> Bool {
  kept = "{tab.title()} {tab.address()}".lower_ascii()
  not secret_words.any(word => kept.contains(word))
}

test "an unsent letter's subject is on its page, and never in the tab's title or address"
    with scenarios, test_tabs {
  play(() => {
    tab = invited("Ann").0.open_tab("/write")
    tab.type("Subject", "Mr. Hale's late fees")
    tab.type("Letter", "They're unfair.")
    for control in ["Show it to my neighbors", "All letters", "Mr. Hale's late fees", "Reword"] {
      tab.click(control)
      expect is_discreet(tab)
    }

    tab.type("Letter", "They're unfair, and too high.")
    tab.click("Save")
    expect tab.texts(css(".paper h1")) == ["Mr. Hale's late fees"] and is_discreet(tab)
    for control in [
      "Pledge privately",
      "Start a new letter from these words",
      "Show it to my neighbors",
      "Your account",
      "Sign out",
    ] {
      tab.click(control)
      expect is_discreet(tab)
    }
  })
}

// This finds the screens by itself, so it covers any that are added later.
test "no screen that a letter leads to has its words in the title or the address"
    with scenarios, test_tabs {
  set_time_limit(3m)
  (is_writer, is_pledged) = (each(true, false), each(false, true))
  play(() => {
    (sam, (ann, _)) = (named_steward(), invited("Ann"))
    wording = Wording { topic: :rent, title: "Mr. Hale's late fees", body: "They're unfair." }
    (id, reader) = (ann.send(Server.writing.post(wording)), if is_writer { ann } else { sam })
    if is_pledged { make_pledge(reader, id, 1) }

    var screens: List<Text> = ["/", "/letters/{id}"], done = 0
    tab = reader.open_tab("/")
    while done < screens.size {
      screen = copy screens[done]
      tab.visit(screen)

      // The writer's tools come last, and a pledge would take some away.
      for control in buttons_on(tab).reversed() {
        tab.visit(screen)
        expect is_discreet(tab)
        if tab.count(control) != 1 or tab.is_disabled(control) { continue }
        tab.click(control)
        expect is_discreet(tab)
        if tab.address().contains(id) and not screens.has(tab.address()) {
          screens.push(tab.address())
        }
      }

      done += 1
    }

    expect screens.has("/letters/{id}/copy") == is_pledged
    expect screens.has("/letters/{id}/edit") == (is_writer and not is_pledged)
  })
}
