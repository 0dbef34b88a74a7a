import calls { Edit, ExportCall }
import test_tabs { BoundingBox, BrowserTab, css, open_blank_tab }
import server/scenarios { anonymous, becomes_true, kill, start, wait }
import ./helpers/accounts {
  correct, full_cast, id_of, invited, invited_at, joined, joined_at, named_steward,
  remove_and_let_back_in, sign_in_by_form, signed_in,
}
import ./helpers/letters {
  add_names_to, counts, make_pledge, Matter, names_on, notice_for, pledging_by, post_letter,
  progress_for, send_letter, sent_alone, sent_matter, supporters, taking_down, terms_for,
  wording_of,
}
import ./helpers/scenes { buttons_on, tables_that_mention }
import ./main { play }
import ./people
import ./threads
import ./writing

test "the counts follow each pledge as it's made, changed and taken back" with scenarios {
  play(() => {
    sam = named_steward()
    id = post_letter(sam)
    [ann, bo, _] = supporters(id, [3, 3, 4]) else panic("three were asked for")
    expect counts(sam, id) == (3, 0)
    make_pledge(sam, id, 4)
    expect counts(sam, id) == (4, 4)
    make_pledge(ann, id, 5)
    expect counts(sam, id) == (4, 0)
    make_pledge(bo, id, 1)
    expect counts(sam, id) == (4, 1)
    bo.send(Server.pledging.take_back(id))
    expect counts(sam, id) == (3, 0)
    expect progress_for(ann, id).my_number == 5 and progress_for(bo, id).my_number is none
  })
}

test "the wording stays fixed after the only pledge is taken back" with scenarios {
  play(() => {
    ((ann, _), (bo, _)) = (invited("ann"), invited("bo"))
    id = post_letter(ann)
    rewording = Server.writing.reword(id, Edit.of(wording_of("Potholes"), wording_of("Ruts")))
    make_pledge(bo, id, 10)
    expect ann.send(rewording) fails e and e.message.contains("so its wording is fixed")
    expect ann.send(Server.writing.withdraw(id)) fails e and e.message.contains("has pledges")

    bo.send(Server.pledging.take_back(id))
    expect ann.send(rewording) fails e and e.message.contains("so its wording is fixed")
    ann.send(Server.writing.withdraw(id))
  })
}

test "nobody pledges to words that they haven't seen" with scenarios {
  play(() => {
    ((ann, _), (bo, _)) = (invited("ann"), invited("bo"))
    id = post_letter(ann)
    late = pledging_by(bo, id, 10)
    _ = ann.send(Server.writing.reword(id, Edit.of(wording_of("Potholes"), wording_of("Strike"))))
    expect bo.send(late) fails e and e.message.contains("Read it again")
    expect not notice_for(bo, id).is_fixed
  })
}

test "a pledge that arrives late doesn't undo a more careful one" with scenarios {
  play(() => {
    (ann, _) = invited("ann")
    id = post_letter(ann)
    late = pledging_by(ann, id, 2)
    make_pledge(ann, id, 10)
    expect ann.send(late) fails e and e.code == "changed_elsewhere"
    expect progress_for(ann, id).my_number == 10
  })
}

test "a pledge that was held up is refused after a take-back, and a fresh one isn't"
    with scenarios {
  play(() => {
    ((phone, _), (bo, _)) = (invited("Ann"), invited("Bo", lot: "2"))
    (computer, id) = (signed_in("Ann"), post_letter(bo))
    held_up = pledging_by(phone, id, 2)
    make_pledge(computer, id, 2)
    computer.send(Server.pledging.take_back(id))
    if each(false, true) {
      kill()
      start([])
    }

    expect phone.send(held_up) fails e and e.message.contains("Read it again")
    make_pledge(bo, id, 2)
    expect counts(bo, id) == (1, 0)
    expect send_letter(bo, id) fails e and e.kind is :forbidden

    make_pledge(phone, id, 2)
    expect counts(bo, id) == (2, 2)
    send_letter(bo, id)
    expect names_on(bo, id) == ["Ann", "Bo"]
  })
}

test "a neighbor's take-back doesn't stop a pledge from a screen that was open" with scenarios {
  play(() => {
    ((ann, _), (bo, _)) = (invited("Ann"), invited("Bo", lot: "2"))
    id = post_letter(bo)
    from_open_screen = pledging_by(ann, id, 3)
    make_pledge(bo, id, 2)
    bo.send(Server.pledging.take_back(id))
    ann.send(from_open_screen)
    expect progress_for(ann, id).my_number == 3
  })
}

test "the record of a take-back goes when its letter closes, or is withdrawn or taken down"
    with scenarios {
  play(() => {
    (sam, (ann, ann_id)) = (named_steward(), invited("ann"))
    id = post_letter(sam)
    make_pledge(ann, id, 2)
    ann.send(Server.pledging.take_back(id))
    expect tables_that_mention(ann_id) == ["people", "unsent"]
    match each("send", "withdraw", "take down") {
      "send" => {
        make_pledge(sam, id, 1)
        send_letter(sam, id)
        expect tables_that_mention(ann_id) == ["open", "people"]
        wait(721h)
      }
      "withdraw" => sam.send(Server.writing.withdraw(id))
      else => sam.send(taking_down(id))
    }

    expect tables_that_mention(ann_id) == ["people"]
  })
}

test "only a resident can pledge" with scenarios {
  play(() => {
    (ann, _) = invited("ann")
    call = pledging_by(ann, post_letter(ann), 1)
    expect anonymous().send(call) fails e and e.kind is :signed_out
    expect joined("wyn").send(call) fails e and e.kind is :forbidden
    expect invited("gil", :owner).0.send(call) fails e and e.kind is :forbidden
  })
}

test "a first steward who hasn't put in their name is no company for a neighbor" with scenarios {
  play(() => {
    sam = signed_in("admin")
    id = post_letter(sam)
    [ann] = supporters(id, [2]) else panic("one was asked for")
    expect make_pledge(sam, id, 2) fails e and e.message.contains("Put in your own name")
    expect counts(ann, id) == (1, 0)
    make_pledge(named_steward(), id, 2)
    expect counts(ann, id) == (2, 2)
  })
}

test "someone who is removed loses every pledge, even if they're let back in" with scenarios {
  play(() => {
    (sam, (zed, _)) = (named_steward(), invited("zed"))
    letters = [post_letter(sam), post_letter(sam)]
    for id in letters {
      make_pledge(sam, id, 2)
      make_pledge(zed, id, 2)
    }

    remove_and_let_back_in(sam, "zed")
    for id in letters { expect counts(sam, id) == (1, 0) }
  })
}

// ## Once the letter is sent

test "a pledge to an open letter is made, changed and taken back, and adds no name by itself"
    with scenarios {
  play(() => {
    sam = named_steward()
    id = post_letter(sam)
    [ann, bo] = supporters(id, [1, 3]) else panic("two were asked for")
    send_letter(ann, id)
    expect counts(ann, id) == (1, 0)
    make_pledge(sam, id, 4)
    expect counts(ann, id) == (2, 0)
    make_pledge(sam, id, 3)
    expect counts(ann, id) == (2, 2) and names_on(ann, id) == ["Ann"]
    bo.send(Server.pledging.take_back(id))
    expect counts(ann, id) == (1, 0) and progress_for(bo, id).my_number is none
  })
}

test "a sending neither revives a pledge that was taken back, nor stops one from an open screen"
    with scenarios {
  play(() => {
    ((phone, _), (bo, _), (cy, _)) =
      (invited("Ann"), invited("Bo", lot: "2"), invited("Cy", lot: "3"))
    (computer, id) = (signed_in("Ann"), post_letter(bo))
    held_up = pledging_by(phone, id, 2)
    make_pledge(computer, id, 2)
    computer.send(Server.pledging.take_back(id))
    from_open_screen = pledging_by(cy, id, 3)
    make_pledge(bo, id, 1)
    send_letter(bo, id)
    kill()
    start([])

    expect phone.send(held_up) fails e and e.message.contains("Read it again")
    cy.send(from_open_screen)
    expect counts(bo, id) == (1, 0)
    make_pledge(phone, id, 2)
    expect counts(bo, id) == (2, 2)
  })
}

test "a signer who comes back with a new account can't be a second name on that letter"
    with scenarios, test_tabs {
  play(() => {
    (sam, (gil, _)) = (named_steward(), invited("Gil", :owner))
    ((ann, _), (bo, bo_id), (cy, _)) = (
      invited_at("ann", "Ann Lee", "1"),
      invited_at("bo", "Bo Day", "2"),
      invited_at("cy", "Cy Orr", "3"),
    )

    water = post_letter(ann, "Water")
    make_pledge(ann, water, 3)
    make_pledge(bo, water, 1)
    send_letter(bo, water)
    sam.send(Server.people.set_removed(bo_id, true))
    new_bo = joined_at("new-bo", "bo  day", "2")
    sam.send(Server.people.let_in(id_of(sam, "new-bo"), :resident))

    expect make_pledge(new_bo, water, 1) fails e
      and e.message == "Your name is already on this letter."
    expect counts(ann, water) == (1, 0)
    tab = new_bo.open_tab("/letters/{water}")
    expect tab.texts(css(".own-part h2")) == ["Your name is already on this"]
    expect tab.count(css(".pledge, .ready, .thread")) == 0
    expect new_bo.send(Server.threads.messages(water)) is none
    expect new_bo.send(Server.threads.write(water, "It's me.", true)) fails e
      and e.kind is :forbidden
    for other in [post_letter(ann), sent_alone(cy)] { make_pledge(new_bo, other, 5) }

    make_pledge(cy, water, 3)
    add_names_to(cy, water)
    expect names_on(gil, water) == ["Ann Lee", "Bo Day", "Cy Orr"]
  })
}

test "someone who is corrected to a signer's name and lot can only take their pledge back"
    with scenarios, test_tabs {
  play(() => {
    (sam, (bo, bo_id), (rob, rob_id)) =
      (named_steward(), invited("Bo", lot: "2"), invited("Rob", lot: "2"))
    id = sent_alone(bo)
    make_pledge(rob, id, 9)
    tab = rob.open_tab("/letters/{id}")
    if each(false, true) { tab.click("Change my number") }
    sam.send(Server.people.set_removed(bo_id, true))
    correct(sam, rob_id, ("Rob", "2"), ("Bo", "2"))
    wait(15s)

    expect make_pledge(rob, id, 2) fails e and e.message == "Your name is already on this letter."
    expect tab.has_text(css(".pledge"), "could put your name on the letter twice")
    expect tab.texts(css(".pledge :is(h2, button)")) == ["You'll sign if 9 do", "Take it back"]
    tab.click("Take it back")
    expect counts(sam, id) == (0, 0) and tab.count(css(".pledge")) == 0
  })
}

test "a namesake at another lot can pledge, and so can a neighbor at the signer's lot"
    with scenarios, test_tabs {
  play(() => {
    id = sent_alone(invited_at("bo", "Bo Day", "2").0)
    (name, lot) = each(("Bo Day", "5"), ("Bo Day Jr.", "2"))
    tab = invited_at("other", name, lot).0.open_tab("/letters/{id}")
    expect tab.texts(css(".own-part h2")) == ["Your name isn't on this"]
    tab.click("Pledge privately")
    expect tab.is_visible("You'll sign if 10 do")
  })
}

// ## Late pledges, against a plain model

type Who = Int where 0 <= it <= 1
type UnmetNumber = Int where 4 <= it <= 5  // so that Sam's sending names neither of them
type Step = pledge(Who, UnmetNumber) | take_back(Who) | leave_and_return(Who) | restart | send

// A pledge that's on its way, with how many steps had been taken and what its screen showed.
data HeldUp { who: Who, steps_taken: Int, shown: Int?, call: ExportCall<()> }

// A pledge is held up from every screen that either of them is ever shown.
test "a late pledge counts unless its maker has since taken one back, or has another number" (
  drawn: List<Step>,
) with scenarios {
  set_time_limit(2m)
  steps = drawn[..min(drawn.size, 8)]
  play(() => {
    (sam, names) = (named_steward(), ["Ann", "Bo"])
    id = post_letter(sam)
    var clients = names.map(name => invited(name).0), numbers: List<Int?> = [none, none]
    var held = List<HeldUp>()
    for steps_taken, step in steps {
      for who in 0..2 {
        call = pledging_by(clients[who], id, 6)
        held.push(HeldUp { who, steps_taken, shown: numbers[who], call })
      }

      match step {
        :pledge(who, needed) => {
          make_pledge(clients[who], id, needed)
          numbers[who] = needed
        }
        :take_back(who) => {
          clients[who].send(Server.pledging.take_back(id))
          numbers[who] = none
        }
        :leave_and_return(who) => {
          remove_and_let_back_in(sam, names[who])
          clients[who] = signed_in(names[who])
          numbers[who] = none
        }
        :restart => {
          kill()
          start([])
        }
        :send => {
          if names_on(sam, id) is not none { continue }
          make_pledge(sam, id, 1)
          send_letter(sam, id)
        }
      }
    }

    for late in held {
      if steps[late.steps_taken..].has(:take_back(late.who)) or late.shown != numbers[late.who] {
        expect clients[late.who].send(late.call) fails e and e.message.contains("Read it again")
      } else {
        clients[late.who].send(late.call)
        numbers[late.who] = 6
      }

      expect terms_for(clients[late.who], id).my_number == numbers[late.who]
    }
  })
}

// ## Through the page

test "a resident pledges, sees their number met, raises it and takes it back"
    with scenarios, test_tabs {
  play(() => {
    id = post_letter(signed_in("admin"))
    _ = supporters(id, [3, 3, 9])
    tab = invited("Zed", lot: "7B").0.open_tab("/letters/{id}")
    expect tab.texts(css(".tally p")) == ["3 pledges, not enough yet"]
    expect tab.has_text(css(".pledge"), "The board has only 5 residents so far")
    tab.type("Signers needed, counting you", "5")
    expect tab.count(css(".alert")) == 0

    tab.type("Signers needed, counting you", "4")
    tab.click("One fewer")
    expect tab.has_text(css(".pledge"), "at least 2 others. You'd sign as Zed, Lot 7B.")
    tab.click("Pledge privately")
    expect tab.is_visible("You'll sign if 3 do")
      and tab.has_text(css(".pledge"), "Your number is met.")
    expect tab.texts(css(".tally p")) == ["4 pledges, 3 ready to sign"]
    expect (tab.count(css(".house")), tab.count(css(".house.lit"))) == (4, 3)

    tab.click("Change my number")
    tab.click("One more")
    tab.click("Save my number")
    expect tab.is_visible("You'll sign if 4 do") and tab.has_text(css(".pledge"), "isn't met yet")
    expect tab.count(css(".house.lit")) == 0
    tab.click("Take it back")
    expect tab.is_visible("Your pledge is gone.")
    expect tab.texts(css(".tally p")) == ["3 pledges, not enough yet"]
    expect tab.value("Signers needed, counting you") == ""
      and tab.has_text(css(".pledge"), "Choose how many signers there have to be")
  })
}

test "the form says what each number means, before sending and after" with scenarios, test_tabs {
  play(() => {
    Matter { id: sent, ann, .. } = sent_matter()
    (unsent, (di, _)) = (post_letter(ann), invited("Di"))
    for (id, number, meaning) in [
      (copy unsent, "", "Choose how many signers there have to be, from 1 to 999, counting you."),
      (copy unsent, "1", "Your name may be the only one on the letter."),
      (copy unsent, "2", "Your name appears only with at least 1 other."),
      (copy unsent, "3", "Your name appears only with at least 2 others."),
      (copy sent, "1", "The letter has enough names for that, so yours may be the only new one."),
      (copy sent, "3", "The letter has enough names for that, so yours may be the only new one."),
      (copy sent, "4", "Your name appears only with at least 3 others, counting the 2 on it now."),
    ] {
      tab = di.open_tab("/letters/{id}")
      tab.type("Signers needed, counting you", number)
      expect tab.texts(css(".pledge form > p")) == ["{meaning} You'd sign as Di, Lot 1."]
    }

    // Someone who has left may be on a sent letter, and still counts.
    for (id, verb) in [(unsent, "would"), (sent, "may")] {
      expect di.open_tab("/letters/{id}").texts(css(".pledge .alert"))
        == ["The board has only 5 residents so far, so more {verb} have to join."]
    }
  })
}

test "a letter's page draws up to 60 houses, and counts the rest" with scenarios, test_tabs {
  set_time_limit(2m)
  play(() => {
    ann = full_cast().ann
    id = post_letter(ann, "Water")
    for (from, to, rest) in [(0, 60, ""), (60, 62, "+2")] {
      for i in from..to { make_pledge(invited("Neighbor{i}").0, id, 10) }
      tab = ann.open_tab("/letters/{id}")
      expect (tab.count(css(".house")), tab.count(css(".house.lit"))) == (60, 60)
      expect tab.texts(css(".street small")).join("") == rest
      expect tab.texts(css(".tally p")) == ["{to} pledges, {to} ready to sign"]
      tab.close()
    }
  })
}

test "a number that's out of range is explained, and nothing is pledged" with scenarios, test_tabs {
  play(() => {
    sam = named_steward()
    id = post_letter(sam)
    tab = sam.open_tab("/letters/{id}")
    tab.type("Signers needed, counting you", each("0", "1000"))
    tab.click("Pledge privately")
    expect tab.has_text(css(".pledge"), "Choose a number from 1 to 999.")
    expect counts(sam, id) == (0, 0)
  })
}

test "someone whose letter is reworded as they read is stopped once" with scenarios, test_tabs {
  play(() => {
    sam = signed_in("admin")
    id = post_letter(sam)
    tab = invited("bo").0.open_tab("/letters/{id}")
    _ = sam.send(Server.writing.reword(id, Edit.of(wording_of("Potholes"), wording_of("Strike"))))
    expect becomes_true(15s, () => tab.is_visible("Strike"))
    tab.click("Pledge privately")
    expect tab.has_text(css("body"), "has changed since") and counts(sam, id) == (0, 0)
    tab.click("Pledge privately")
    expect counts(sam, id) == (1, 0)
  })
}

test "a phone whose pledge came too late says to read the letter again, and can then pledge"
    with scenarios, test_tabs {
  play(() => {
    (ann, _) = invited("ann")
    id = post_letter(ann)
    phone = ann.open_tab("/letters/{id}", browser: "phone")
    computer = signed_in("ann").open_tab("/letters/{id}")
    phone.set_network(:late_request(5s))
    phone.click("Pledge privately")
    computer.click("Pledge privately")
    computer.click("Take it back")
    phone.set_network(:ok)
    wait(1m)
    expect phone.has_text(css("body"), "Read it again") and counts(ann, id) == (0, 0)
    phone.click("Pledge privately")
    expect phone.is_visible("You'll sign if 10 do") and counts(ann, id) == (1, 0)

    // The screen that took it back is up to date.
    phone.click("Take it back")
    phone.type("Signers needed, counting you", "10")
    phone.click("Pledge privately")
    expect counts(ann, id) == (1, 0)
  })
}

test "a pledge is made once, whatever the network does" with scenarios, test_tabs {
  play(() => {
    sam = named_steward()
    tab = sam.open_tab("/letters/{post_letter(sam)}")
    tab.set_network(each(:lost_request(1), :lost_reply(1), :repeat(5s)))
    tab.click("Pledge privately")
    wait(45s)
    expect not tab.is_visible("Reword") and not tab.is_visible("Withdraw")
    tab.click("All letters")
    expect tab.texts(css(".notice .tally p")) == ["1 pledge, not enough yet"]
    expect tab.texts(css(".notice .badge")) == ["You'll sign if 10 do"]
  })
}

test "a resident pledges to an open letter, changes their number and takes it back"
    with scenarios, test_tabs {
  play(() => {
    id = sent_alone(named_steward())
    _ = supporters(id, [3, 9])
    tab = invited("Zed", lot: "7B").0.open_tab("/letters/{id}")
    expect tab.has_text(css(".gathering"), "Until Mar 31, 2027")
    expect tab.texts(css(".tally p")) == ["2 pledged but not yet named, 0 could be added now"]
    tab.type("Signers needed, counting you", "2")
    expect tab.has_text(css(".pledge"), "yours may be the only new one")
    tab.click("One more")
    expect tab.has_text(css(".pledge"), "at least 2 others, counting the 1 on it now.")
    tab.click("Pledge privately")
    expect tab.is_visible("You'll sign if 3 do")
      and tab.has_text(css(".pledge"), "can now add your name")
    expect tab.texts(css(".tally p")) == ["3 pledged but not yet named, 2 could be added now"]

    tab.click("Change my number")
    tab.click("One more")
    tab.click("Save my number")
    expect tab.is_visible("You'll sign if 4 do") and tab.has_text(css(".pledge"), "isn't met yet")
    tab.click("Take it back")
    expect tab.texts(css(".tally p")) == ["2 pledged but not yet named, 0 could be added now"]
  })
}

test "a number that's being chosen outlasts a neighbor's sending, and so does the warning"
    with scenarios, test_tabs {
  play(() => {
    (sam, (cy, _)) = (named_steward(), invited("Cy"))
    id = post_letter(sam)
    tab = cy.open_tab("/letters/{id}")
    tab.type("Signers needed, counting you", "30")
    warning = "Your pledge lasts 30 days past the letter's sending. If your name is added in that time, the owner may notice which names are new."
    expect tab.is_visible(warning)
    make_pledge(sam, id, 1)
    send_letter(sam, id)
    wait(15s)
    expect tab.is_visible("Signed by 1 resident") and tab.is_visible(warning)
    tab.click("Pledge privately")
    expect progress_for(cy, id).my_number == 30 and tab.is_visible(warning)
  })
}

// ## Backing out

// Touches the middle of a part of the screen, whatever is there now.
fn tap_at(phone: BrowserTab, spot: BoundingBox) {
  page = phone.bounding_box(css("html"))
  (x, y) = (spot.x + spot.width / 2.0, spot.y + spot.height / 2.0)
  phone.finger_down(css("html"), x - page.x, y - page.y)
  phone.finger_up()
}

test "a second tap where “Take it back” was makes no pledge, on any phone and after any gap"
    with scenarios, test_tabs {
  set_time_limit(3m)
  (width, height) = each((320, 568), (360, 640), (390, 844))
  play(() => {
    (sam, (ann, _)) = (named_steward(), invited("Ann"))
    neighbors = List.filled_by(11, i => invited("Neighbor{i}", lot: "{i + 2}").0)
    tab = open_blank_tab()
    tab.add_touch_screen()
    tab.resize(width, height)
    tab.visit("/")
    sign_in_by_form(tab, "ann", "a-password")
    for gap in [200ms, 700ms, 2s, 10s] {
      id = post_letter(sam)
      make_pledge(ann, id, 25)
      tab.visit("/letters/{id}")
      tab.hover("Take it back")
      spot = tab.bounding_box("Take it back")
      for pause in [gap, 1s] {
        tap_at(tab, spot)
        wait(pause)
      }

      expect progress_for(ann, id).my_number is none
      for neighbor in neighbors[..9] { make_pledge(neighbor, id, 10) }
      expect counts(ann, id) == (9, 0)
      expect send_letter(neighbors[0], id) fails e and e.kind is :forbidden

      tab.type("Signers needed, counting you", "10")
      tab.click("Pledge privately")
      expect counts(ann, id) == (10, 10)
    }
  })
}

// Where a stray tap lands depends on the screen and on the letter, so no button may be able to.
test "once a pledge is taken back, no one button makes another, however often it's pressed"
    with scenarios, test_tabs {
  set_time_limit(3m)
  (is_sent, needed) = (each(false, true), each(1, 10, 25))
  way_back = each("stay", "reload", "by the board")
  play(() => {
    (sam, (ann, _)) = (named_steward(), invited("Ann"))
    id = if is_sent { sent_alone(sam) } else { post_letter(sam) }
    var tried = Set<Text>()
    loop {
      make_pledge(ann, id, needed)
      tab = ann.open_tab("/letters/{id}")
      tab.click("Take it back")
      if way_back == "reload" { tab.reload() }
      if way_back == "by the board" {
        for link in ["All letters", "Potholes"] { tab.click(link) }
      }

      button = copy buttons_on(tab).first_where(it => not tried.has(it)) else break
      for _ in 0..3 {
        wait(1s)
        if buttons_on(tab).has(button) and tab.is_enabled(button) { tab.click(button) }
        expect terms_for(ann, id).my_number is none
      }

      tried.add(button)
      tab.close()
    }

    expect tried.has("Pledge privately")
  })
}
