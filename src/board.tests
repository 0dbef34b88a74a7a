import test_tabs { css }
import server/scenarios { anonymous, becomes_true, checkpoint, wait }
import ../share/groups { Needed }
import ./helpers/accounts { id_of, invited, joined, named_steward, signed_in }
import ./helpers/letters {
  adding, counts, gathering_for, make_pledge, Matter, pledging_by, post_letter, send_letter,
  sent_matter, supporters,
}
import ./helpers/mailboxes { mailed_code }
import ./main { play }
import ./people
import ./pledging
import ./reset
import ./sending { Addition }

test "every resident sees an open letter's counts and their own pledge, and nobody else does"
    with scenarios {
  play(() => {
    Matter { id, ann, cy, gil, .. } = sent_matter()
    for (reader, number) in [(ann, 0), (signed_in("admin"), 0), (cy, 9)] {
      shown = gathering_for(reader, id) else panic("it's open")
      expect counts(reader, id) == (1, 0) and not shown.may_add
      expect shown.progress.value.my_number == Needed.of(number)
    }

    expect gathering_for(gil, id) is none
    expect joined("wyn").send(Server.board.gatherings()).is_empty()
  })
}

test "a reply has the counts and the reader's own part beside the letter's other fields"
    with scenarios {
  play(() => {
    cy = sent_matter().cy
    make_pledge(cy, post_letter(cy), 1)
    expect cy.post_call(Server.board.all()).body.contains(
      `"is_fixed":true,"pledged":1,"ready":1,"my_number":1,"my_take_backs":0,"may_send":true}`
    )
    expect cy.post_call(Server.board.gatherings()).body
      .ends_with(`Z","pledged":1,"ready":0,"my_number":9,"my_take_backs":0,"may_add":false}]`)
  })
}

test "someone who is waiting to be let in can't read even a sent letter" with scenarios {
  play(() => {
    (id, wyn) = (post_letter(signed_in("admin")), joined("wyn"))
    send_letter(supporters(id, [1])[0], id)
    expect wyn.send(Server.board.all()).sent.is_empty()
    expect wyn.send(Server.board.letter(id)) fails e and e.kind is :not_found
  })
}

test "only residents are counted, and only they are told the count" with scenarios {
  play(() => {
    (sam, (gil, _), wyn) = (signed_in("admin"), invited("gil", :owner), joined("wyn"))
    _ = (invited("ann"), invited("bo"))
    sam.send(Server.people.set_removed(id_of(sam, "bo"), true))
    expect sam.send(Server.board.park()) == Park { resident_count: 2, has_owner: true }
    for outsider in [gil, wyn] {
      expect outsider.send(Server.board.park()).resident_count == 0
    }
  })
}

test "an invitation isn't an account until it's accepted" with scenarios, test_tabs {
  play(() => {
    (sam, (ann, _), (bo, _)) = (named_steward(), invited("Ann"), invited("Bo", lot: "2"))
    (id, since) = (post_letter(bo), checkpoint())
    sam.send(Server.people.invite("Gil", "", "gil@example.com", :owner))
    sam.send(Server.people.invite("Cy", "3", "cy@example.com", :resident))
    make_pledge(bo, id, 1)
    (chooser, sender, steward) =
      (ann.open_tab("/letters/{id}"), bo.open_tab("/letters/{id}"), sam.open_tab("/"))
    chooser.type("Signers needed, counting you", "4")
    expect chooser.has_text(css(".pledge"), "The board has only 3 residents so far")
    expect sender.has_text(css(".ready"), "The owner has no account yet.")
    expect steward.texts(css(".reminders"))
      == ["The owner hasn't accepted their invitation yet. Go to People"]

    for name in ["gil", "cy"] {
      anonymous().send(Server.reset.set_password(mailed_code(name, since), "a-password"))
    }

    expect becomes_true(15s, () => chooser.count(css(".alert")) == 0)
    expect becomes_true(15s, () => not sender.has_text(css(".ready"), "no account"))
    expect becomes_true(15s, () => steward.count(css(".reminders")) == 0)
  })
}

test "a steward is reminded until one of the owner's side has an account, and again if none has"
    with scenarios, test_tabs {
  play(() => {
    (sam, (_, gil_id)) = (named_steward(), invited("gil", :owner))
    sam.send(Server.people.invite("Max", "", "max@example.com", :owner))
    expect sam.open_tab("/").count(css(".reminders")) == 0
    sam.send(Server.people.set_removed(gil_id, true))
    expect sam.open_tab("/").has_text(css(".reminders"), "hasn't accepted")
    sam.send(Server.people.cancel_invitation(id_of(sam, "max")))
    expect sam.open_tab("/").has_text(css(".reminders"), "needs an invitation")
  })
}

test "a card offers Send only to the group, and shows others their own number"
    with scenarios, test_tabs {
  play(() => {
    (zed, _) = invited("zed")
    id = post_letter(zed)
    [ann, _, cy] = supporters(id, [2, 2, 7]) else panic("three were asked for")
    expect ann.open_tab("/").texts(css(".notice .badge")) == ["You can send this"]
    expect cy.open_tab("/").texts(css(".notice .badge")) == ["You'll sign if 7 do"]
    tab = zed.open_tab("/")
    expect tab.count(css(".notice .badge")) == 0
    expect tab.texts(css(".notice .tally p")) == ["3 pledges, 2 ready to sign"]
  })
}

test "a sent letter's row says until when it's open, and shows each resident their own part"
    with scenarios, test_tabs {
  play(() => {
    Matter { id, ann, cy, .. } = sent_matter()
    (di, _) = invited("di")
    make_pledge(di, id, 3)
    expect di.open_tab("/").texts(css(".gathering .badge"))
      == ["You'll sign if 3 do", "You can add names"]
    expect cy.open_tab("/").texts(css(".gathering .badge")) == ["You'll sign if 9 do"]
    tab = ann.open_tab("/")
    expect tab.count(css(".gathering .badge")) == 0
    expect tab.has_text(css(".gathering"), "Open until Mar 31, 2027, 9:00")
    expect tab.texts(css(".tally p")) == ["2 pledged but not yet named, 1 could be added now"]
  })
}

test "the owner's screens and mail, and a printed copy, are the same with pledges waiting or none"
    with scenarios, test_tabs {
  has_pledges = each(false, true)
  play(() => {
    (id, _) = (post_letter(signed_in("admin")), invited("gil", :owner))
    [ann, bo, cy] = ["Ann", "Bo", "Cy"].map(name => invited(name).0) else panic("there are three")
    (since, by_gil) = (checkpoint(), pledging_by(ann, id, 1))
    if has_pledges { make_pledge(bo, id, 5) }
    make_pledge(ann, id, 1)
    for step in 0..4 {
      match step {
        0 => send_letter(ann, id)
        1 => if has_pledges { make_pledge(cy, id, 2) }
        2 => if has_pledges { cy.send(Server.pledging.take_back(id)) }
        else => wait(721h)
      }

      gil = signed_in("gil")
      addition = adding(Addition { id, added: 1, total: 2, waiting: 1 })
      for call in [copy by_gil, Server.pledging.take_back(id), addition] {
        expect gil.send(call) fails e and e.message == "Only residents can do that."
      }

      office = gil.open_tab("/")
      expect office.texts(css("main")) == [inbox]
      office.click("Potholes")
      expect office.texts(css("main")) == ["All letters {sheet} {empty_thread} Print a copy"]

      // style.css leaves the rest off the paper.
      printer = signed_in("bo").open_tab("/letters/{id}")
      expect printer.texts(css(".with-aside > :not(aside)")) == [sheet]
      for tab in [office, printer] { tab.close() }
      wait(1m)
      expect since.outgoing_calls("MAIL gil@").map(mail => copy mail.body.lines()[0])
        == ["Residents have sent you a letter. Sign in to read it:"]
    }
  })
}

const inbox = "Letters from residents Open a letter to read it and answer its signers. Potholes Roads and lighting 1 signer Last activity Mar 1, 2027 Sent Mar 1, 2027 Waiting for you"
const sheet = "Roads and lighting Sent Mar 1, 2027 To the owner of the park, Potholes Please see to this before the winter. Signed by 1 resident Ann Lot 1"
const empty_thread = "Thread Only the signers and the owner can read this. Waiting for you Nobody has written yet. Your message Send message"
