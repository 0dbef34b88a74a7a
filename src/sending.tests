import calls { ExportCall }
import tasks
import test_tabs { css, role }
import server/scenarios { TestClient, anonymous, becomes_true, checkpoint, kill, start, wait }
import ./board
import ./helpers/accounts {
  Cast, correct, full_cast, id_of, invited, invited_at, joined, named_steward,
  remove_and_let_back_in, signed_in,
}
import ./helpers/letters {
  add_names_to, adding, addition_for, counts, gathering_for, make_pledge, names_on, notice_for,
  pledging_by, post_letter, progress_for, send_letter, sending_by, sent_alone, supporters,
  terms_for, wording_of,
}
import ./helpers/mailboxes { last_mail, mailed }
import ./main { play }
import ./people
import ./pledging

test "a letter goes with just the names of the largest group" with scenarios {
  play(() => {
    (sam, (gil, _)) = (signed_in("admin"), invited("gil", :owner))
    id = post_letter(sam)
    neighbors = supporters(id, [4, 1, 6, 4, 2])
    expect names_on(gil, id) is none
    send_letter(neighbors[each(0, 1, 3, 4)], id)
    for reader in [gil, copy sam, copy neighbors[2]] {
      expect names_on(reader, id) == ["Ann", "Bo", "Di", "Ed"]
    }

    board = sam.send(Server.board.all())
    expect board.unsent.is_empty() and board.sent[0].wording == wording_of("Potholes")
  })
}

test "nobody outside the group can send a letter, not even its writer" with scenarios {
  play(() => {
    sam = signed_in("admin")
    id = post_letter(sam)
    neighbors = supporters(id, [2, 2, 9])
    call = sending_by(sam, id)
    for outsider in [copy sam, copy neighbors[2], invited("gil", :owner).0, joined("wyn")] {
      expect outsider.send(call) fails e and e.kind is :forbidden
    }

    expect anonymous().send(call) fails e and e.kind is :signed_out
    expect names_on(sam, id) is none
  })
}

test "a Send from an old screen is refused once the group has changed" with scenarios {
  play(() => {
    id = post_letter(signed_in("admin"))
    [ann, bo, cy] = supporters(id, [1, 3, 3]) else panic("three were asked for")
    (by_ann, by_bo) = (sending_by(ann, id), sending_by(bo, id))
    cy.send(Server.pledging.take_back(id))
    expect bo.send(by_bo) fails e and e.message.contains("whose number is met")
    expect ann.send(by_ann) fails e and e.message.contains("nothing was sent")
    send_letter(ann, id)
    expect names_on(ann, id) == ["Ann"]
  })
}

test "a letter that has gone can't be signed twice, unsigned or sent again" with scenarios {
  play(() => {
    sam = signed_in("admin")
    id = post_letter(sam)
    [ann, bo] = supporters(id, [2, 2]) else panic("two were asked for")
    (late_pledge, late_send) = (pledging_by(sam, id, 1), sending_by(bo, id))
    send_letter(ann, id)
    expect bo.send(late_send) fails e and e.message == "This letter has already been sent."
    for call in [late_pledge, Server.pledging.take_back(id)] {
      expect bo.send(call) fails e and e.message == "Your name is already on this letter."
    }

    sam.send(Server.people.set_removed(id_of(sam, "bo"), true))
    expect names_on(ann, id) == ["Ann", "Bo"]
  })
}

test "if one leaves as two others send, it goes with all three names or not at all" with scenarios {
  first = each(0..3)
  play(() => {
    simulate(only: [], () => {
      id = post_letter(signed_in("admin"))
      three = supporters(id, [3, 3, 3])
      calls = [sending_by(three[0], id), sending_by(three[1], id), Server.pledging.take_back(id)]
      order = [first, (first + 1) % 3, (first + 2) % 3]
      worked = tasks.map_index(3, i => three[order[i]].post_call(calls[order[i]]).status() == 200)
      expect worked.count(it => it) == 1
      if worked.find(true) == order.find(2) {
        expect names_on(three[0], id) is none
      } else {
        expect names_on(three[0], id) == ["Ann", "Bo", "Cy"]
      }
    })
  })
}

test "if one is removed as they pledge and another sends, no pledge of theirs is left behind"
    with scenarios {
  first = each(0..3)
  play(() => {
    simulate(only: [], () => {
      sam = signed_in("admin")
      (water, rent) = (post_letter(sam), post_letter(sam))
      [ann, bo] = supporters(water, [2, 2]) else panic("two were asked for")
      make_pledge(ann, rent, 1)
      clients = [copy ann, copy bo, copy sam]
      calls = [
        sending_by(ann, water),
        pledging_by(bo, rent, 2),
        Server.people.set_removed(id_of(sam, "bo"), true),
      ]
      order = [first, (first + 1) % 3, (first + 2) % 3]
      statuses = tasks.map_index(3, i => clients[order[i]].post_call(calls[order[i]]).status())
      [sent, pledged, removed] =
        [0, 1, 2].map(who => statuses[(who + 3 - first) % 3]) else panic("three were made")
      expect sent is 200 | 403 and pledged is 200 | 401 and removed == 200
      if sent == 200 {
        expect names_on(ann, water) == ["Ann", "Bo"]
      } else {
        expect notice_for(ann, water).progress.value.pledged == 1
      }

      expect progress_for(ann, rent).pledged == 1
      send_letter(ann, rent)
      expect names_on(ann, rent) == ["Ann"]
    })
  })
}

test "a letter is sent once, even if the server crashes or its disk fails" with scenarios {
  set_time_limit(2m)
  play(() => {
    id = post_letter(signed_in("admin"))
    ann = copy supporters(id, [2, 2, 5])[0]
    (same_call, call) = (ann.with_header("idempotency-key", "send"), sending_by(ann, id))
    _ = simulate(() => same_call.post_call(call))
    same_call.send(call)
    expect names_on(ann, id) == ["Ann", "Bo"] and ann.send(Server.board.all()).unsent.is_empty()
  })
}

// ## Adding names

test "those who waited are added together, and only they and the owner are mailed" with scenarios {
  play(() => {
    (id, (gil, _)) = (post_letter(signed_in("admin")), invited("gil", :owner))
    [ann, bo, _, _] = supporters(id, [5, 2, 5, 2]) else panic("four were asked for")
    (_, (flo, _)) = (invited("Ed", lot: "5"), invited("Flo", lot: "6"))
    make_pledge(flo, id, 9)
    send_letter(bo, id)
    expect names_on(gil, id) == ["Bo", "Di"] and counts(ann, id) == (3, 0)

    wait(24h)
    since = checkpoint()
    make_pledge(signed_in("Ed"), id, 4)
    expect counts(ann, id) == (4, 3)
    asked = addition_for(ann, id)
    expect asked == Addition { id, added: 3, total: 5, waiting: 1 }
    expect flo.send(adding(asked)) fails e and e.message.contains("whose number is met")
    expect bo.send(adding(asked)) fails e and e.message == "Your name is already on this letter."
    expect gil.send(adding(asked)) fails e and e.message == "Only residents can do that."
    expect mailed(since) == []

    ann.send(adding(asked))
    expect names_on(gil, id) == ["Ann", "Bo", "Cy", "Di", "Ed"]
    expect counts(ann, id) == (1, 0) and progress_for(flo, id).my_number == 9
    expect mailed(since) == ["ann", "cy", "ed", "gil"]
    expect last_mail("gil", since).lines() == [
      "Names have been added to a letter from residents. Sign in to read it:",
      "",
      "https://app.example/letters/{id}",
    ]
    expect last_mail("cy", since).lines()[0]
      == "Your name has been added to a letter that you pledged to. Sign in to read it:"
  })
}

test "an addition is refused if a count has changed, or if the names are already on"
    with scenarios {
  play(() => {
    (id, (gil, _)) = (post_letter(signed_in("admin")), invited("gil", :owner))
    [ann, bo, cy] = supporters(id, [1, 5, 5]) else panic("three were asked for")
    ((di, _), since) = (invited("Di", lot: "4"), checkpoint())
    send_letter(ann, id)
    for supporter in [copy bo, copy cy] { make_pledge(supporter, id, 3) }
    (by_bo, by_cy) = (addition_for(bo, id), addition_for(cy, id))
    expect by_bo == Addition { id, added: 2, total: 3, waiting: 0 } and by_cy == by_bo

    make_pledge(di, id, 9)
    again = addition_for(bo, id)
    expect again == Addition { ..by_bo, waiting: 1 }
    for stale in [by_bo, Addition { ..again, added: 1 }, Addition { ..again, total: 4 }] {
      expect bo.send(adding(stale)) fails e and e.message.contains("no names were added")
    }

    bo.send(adding(again))
    for call in [adding(by_cy), Server.pledging.take_back(id)] {
      expect cy.send(call) fails e and e.message == "Your name is already on this letter."
    }

    expect names_on(gil, id) == ["Ann", "Bo", "Cy"]
    expect mailed(since) == ["ann", "bo", "cy", "gil", "gil"]
  })
}

test "a removed signer still counts, and each signs with their name and lot at that moment"
    with scenarios {
  play(() => {
    sam = named_steward()
    id = post_letter(sam)
    send_letter(supporters(id, [2, 2, 5, 5])[0], id)
    for name in ["Cy", "Di"] { make_pledge(signed_in(name), id, 4) }
    expect counts(sam, id) == (2, 2)
    sam.send(Server.people.set_removed(id_of(sam, "ann"), true))
    expect counts(sam, id) == (2, 2)
    remove_and_let_back_in(sam, "di")
    expect counts(sam, id) == (1, 0)

    correct(sam, id_of(sam, "bo"), ("Bo", "2"), ("Bo Lee", "2"))
    correct(sam, id_of(sam, "cy"), ("Cy", "3"), ("Cy Ray", "8"))
    (ed, _) = invited("Ed", lot: "5")
    make_pledge(ed, id, 1)
    expect counts(sam, id) == (2, 2)
    add_names_to(ed, id)
    expect sam.send(Server.board.all()).sent[0].signatures.map(it => Text("{it.name} {it.lot}"))
      == ["Ann 1", "Bo 2", "Cy Ray 8", "Ed 5"]
  })
}

test "if one backs out as two others add names, all three are added once or none is"
    with scenarios {
  first = each(0..3)
  play(() => {
    simulate(only: [], () => {
      id = sent_alone(named_steward())
      three = supporters(id, [4, 4, 4])
      call = adding(addition_for(three[0], id))
      calls = [copy call, call, Server.pledging.take_back(id)]
      order = [first, (first + 1) % 3, (first + 2) % 3]
      worked = tasks.map_index(3, i => three[order[i]].post_call(calls[order[i]]).status() == 200)
      expect worked.count(it => it) == 1
      if worked.find(true) == order.find(2) {
        expect names_on(three[0], id) == ["Sam"] and counts(three[0], id) == (2, 0)
      } else {
        expect names_on(three[0], id) == ["Ann", "Bo", "Cy", "Sam"]
          and counts(three[0], id) == (0, 0)
      }
    })
  })
}

test "names are added once, even if the server crashes or its disk fails" with scenarios {
  set_time_limit(2m)
  play(() => {
    id = sent_alone(named_steward())
    ann = copy supporters(id, [3, 3, 9])[0]
    (same_call, call) = (ann.with_header("idempotency-key", "add"), adding(addition_for(ann, id)))
    _ = simulate(() => same_call.post_call(call))
    same_call.send(call)
    expect names_on(ann, id) == ["Ann", "Bo", "Sam"] and counts(ann, id) == (1, 0)
  })
}

// ## Against a plain model

type Who = Int where 0 <= it <= 3
type SmallNumber = Int where 1 <= it <= 5
type Step = pledge(Who, SmallNumber) | take_back(Who) | leave_and_return(Who)

// Tries each size from the largest down. Someone who hasn't pledged has the number 0.
fn plain_group(numbers: [Int], named: Int = 0) -> List<Int> {
  for size in reverse 1..=numbers.size {
    willing = List.filled_by(numbers.size, i => i).filter(i => 0 < numbers[i] <= named + size)
    if willing.size >= size { return willing }
  }

  []
}

test "after any steps, just the model's group can send, and is named" (
  steps: List<Step>,
  sender: Who,
) with scenarios {
  set_time_limit(2m)
  play(() => {
    (sam, names) = (signed_in("admin"), ["Ann", "Bo", "Cy", "Di"])
    id = post_letter(sam)
    var numbers = [2, 3, 4, 5], clients = supporters(id, numbers)
    for step in steps[..min(steps.size, 12)] {
      match step {
        :pledge(who, needed) => {
          make_pledge(clients[who], id, needed)
          numbers[who] = needed
        }
        :take_back(who) => {
          clients[who].send(Server.pledging.take_back(id))
          numbers[who] = 0
        }
        :leave_and_return(who) => {
          remove_and_let_back_in(sam, names[who])
          clients[who] = signed_in(names[who])
          numbers[who] = 0
        }
      }
    }

    (group, notice) = (plain_group(numbers), notice_for(clients[sender], id))
    expect counts(clients[sender], id) == (numbers.count(number => number > 0), group.size)
    expect notice.may_send == group.has(sender)
    if group.has(sender) {
      send_letter(clients[sender], id)
      expect names_on(sam, id) == group.map(who => Text(names[who]))
    } else {
      expect send_letter(clients[sender], id) fails e and e.kind is :forbidden
    }
  })
}

type LaterStep =
  | pledge(Who, SmallNumber)
  | take_back(Who)
  | leave_and_return(Who)
  | add(Who)
  | wait_15_days
  | restart

test "after any steps on a sent letter, its names, counts and mail are the model's" (
  steps: List<LaterStep>,
) with scenarios {
  set_time_limit(3m)
  play(() => {
    (id, names) = (sent_alone(named_steward()), ["Ann", "Bo", "Cy", "Di"])
    var numbers = [2, 3, 5, 6], signed = [false; 4], days = 0, clients = supporters(id, numbers)
    for step in steps[..min(steps.size, 10)] {
      group = if days < 30 { plain_group(numbers, 1 + signed.count(it => it)) } else { [] }
      match step {
        :pledge(who, needed) => {
          call = pledging_by(clients[who], id, needed)
          if is_accepted(clients[who], call, signed[who], days) { numbers[who] = needed }
        }
        :take_back(who) => {
          call = Server.pledging.take_back(id)
          if is_accepted(clients[who], call, signed[who], days) { numbers[who] = 0 }
        }
        :leave_and_return(who) => {
          remove_and_let_back_in(signed_in("admin"), names[who])
          clients[who] = signed_in(names[who])
          numbers[who] = 0
        }
        :add(who) => {
          call = adding(Addition {
            id,
            added: group.size,
            total: 1 + signed.count(it => it) + group.size,
            waiting: numbers.count(number => number > 0) - group.size,
          })

          wait(1m)  // so that earlier mail has gone
          since = checkpoint()
          if not signed[who] and days < 30 and not group.has(who) {
            expect clients[who].send(call) fails e and e.kind is :forbidden
          } else if is_accepted(clients[who], call, signed[who], days) {
            for member in group { (signed[member], numbers[member]) = (true, 0) }
          }

          expect mailed(since)
            == if group.has(who) { group.map(it => names[it].lower_ascii()) } else { [] }
        }
        :wait_15_days => {
          wait(360h)
          days += 15
          clients = names.map(name => signed_in(name))
        }
        :restart => {
          kill()
          start([])
        }
      }

      signers = List.filled_by(4, i => i).filter(i => signed[i]).map(i => Text(names[i])) + ["Sam"]
      expect names_on(clients[0], id) == signers
      ready = plain_group(numbers, signers.size)
      for who, client in clients {
        shown = gathering_for(client, id)
        expect (shown is none) == (days >= 30)
        if shown is some(it) {
          progress = it.progress.value
          expect (progress.pledged, progress.ready)
            == (numbers.count(number => number > 0), ready.size)
          expect (progress.my_number else 0) == numbers[who] and it.may_add == ready.has(who)
        }
      }
    }
  })
}

// Makes the call, which has to be refused just if they've signed or the letter has closed.
fn is_accepted(client: TestClient, call: ExportCall<()>, has_signed: Bool, days: Int) -> Bool {
  if has_signed {
    expect client.send(call) fails e and e.message.contains("already on this letter")
  } else if days >= 30 {
    expect client.send(call) fails e and e.message.contains("has closed")
  } else {
    client.send(call)
  }

  not has_signed and days < 30
}

// ## Through the page

test "a signer is told who'd be left off, sends, and the owner's page fills in"
    with scenarios, test_tabs {
  play(() => {
    id = post_letter(signed_in("admin"))
    (neighbors, (abe, _)) = (supporters(id, [3, 9, 2, 6]), invited("abe", lot: "7B"))
    make_pledge(abe, id, 3)
    office = invited("gil", :owner).0.open_tab("/")
    (left_off, tab) = (neighbors[1].open_tab("/letters/{id}"), abe.open_tab("/"))
    expect office.is_visible("No letters have been sent to you.")
    expect not left_off.is_visible("Send to the owner") and tab.is_visible("You can send this")

    tab.click("Potholes")
    expect tab.has_text(css(".ready"), "You and 2 neighbors can sign together.")
    tab.click("Send to the owner")
    expect tab.is_visible("Send it to the owner with 3 names?")
    expect tab.has_text(css("dialog"), "2 neighbors are waiting for more signers")
    tab.click("Send it")
    expect tab.is_visible("You signed this")
    expect becomes_true(15s, () => left_off.is_visible("Your name isn't on this"))

    expect becomes_true(15s, () => office.texts(css(".facts")) == ["3 signers"])
    expect office.texts(css(".dates > *")) == ["Last activity Mar 1, 2027", "Sent Mar 1, 2027"]
    office.click("Potholes")
    expect office.is_visible("Signed by 3 residents")
    expect office.texts(css(".signatures span")) == ["abe", "Ann", "Cy"]
    expect office.texts(css(".signatures small")) == ["Lot 7B", "Lot 1", "Lot 3"]
    tab.click("All letters")
    expect tab.texts(css(".facts")) == ["3 signers, including you"]
    expect tab.texts(css(".dates > *")) == ["Last activity Mar 1, 2027", "Sent Mar 1, 2027"]
  })
}

test "nothing is sent if the group shrinks while the sender is being asked"
    with scenarios, test_tabs {
  play(() => {
    id = post_letter(signed_in("admin"))
    [ann, bo] = supporters(id, [1, 2]) else panic("two were asked for")
    tab = ann.open_tab("/letters/{id}")
    expect tab.has_text(css(".ready"), "The owner has no account yet.")
    tab.click("Send to the owner")
    bo.send(Server.pledging.take_back(id))
    wait(each(0s, 15s))
    tab.click("Send it")
    expect names_on(ann, id) is none and tab.has_text(css("body"), "so nothing was sent")
  })
}

test "a question about sending goes once a neighbor has sent it, even if they could now add names"
    with scenarios, test_tabs {
  play(() => {
    id = post_letter(signed_in("admin"))
    [ann, bo] = supporters(id, [1, 2]) else panic("two were asked for")
    tab = bo.open_tab("/letters/{id}")
    tab.click("Send to the owner")
    tab.set_network(:offline)
    make_pledge(bo, id, 3)
    send_letter(ann, id)
    make_pledge(bo, id, 2)
    tab.set_network(:ok)
    wait(1m)
    expect tab.has_text(css("body"), "changed before you could answer")
    expect not tab.is_visible(role(:button, "Send it")) and tab.is_visible("Add my name")
  })
}

test "the owner's link to an unsent letter leads nowhere" with scenarios, test_tabs {
  play(() => {
    id = post_letter(signed_in("admin"))
    tab = invited("gil", :owner).0.open_tab("/letters/{id}")
    expect tab.is_visible("That letter isn't on the board.")
  })
}

test "someone who was left off starts a new letter from the same words" with scenarios, test_tabs {
  play(() => {
    id = post_letter(signed_in("admin"))
    [ann, bo] = supporters(id, [1, 5]) else panic("two were asked for")
    send_letter(ann, id)
    tab = bo.open_tab("/letters/{id}")
    tab.click("Start a new letter from these words")
    tab.click("Show it to my neighbors")
    again = copy ann.send(Server.board.all()).unsent[0]
    expect again.wording == wording_of("Potholes") and not again.is_fixed
    expect again.progress.value.pledged == 0
  })
}

test "someone in the group confirms the counts and adds the names, and the letter has both dates"
    with scenarios, test_tabs {
  play(() => {
    (id, (gil, _)) = (post_letter(signed_in("admin")), invited("gil", :owner))
    send_letter(supporters(id, [5, 2, 5, 2, 9, 9])[1], id)
    expect gil.open_tab("/letters/{id}").texts(css(".paper > header .muted"))
      == ["Sent Mar 1, 2027"]
    wait(24h)
    make_pledge(signed_in("Ed"), id, 4)
    [tab, left_off, office] = ["Ann", "Flo", "gil"].map(
      name => signed_in(name).open_tab("/letters/{id}")
    ) else panic("there are three")
    expect left_off.count(css(".ready")) == 0
    expect tab.has_text(css(".ready"), "You and 2 neighbors can sign together.")
    tab.click("Add our names")
    expect tab.is_visible("Add 3 more names, making 5 in all?")
    expect tab.has_text(css("dialog"), "1 neighbor would still be waiting")
    tab.click("Add them")
    expect tab.is_visible("You signed this") and tab.count(css(".pledge")) == 0
    expect tab.has_text(css(".thread"), "Whoever signs later can read all of it.")

    wait(15s)
    expect left_off.texts(css(".tally p")) == ["1 pledged but not yet named, 0 could be added now"]
    expect left_off.is_visible("You'll sign if 9 do")
    for reader in [tab, left_off, office] {
      expect reader.texts(css(".signatures span")) == ["Ann", "Bo", "Cy", "Di", "Ed"]
      expect reader.texts(css(".paper > header .muted"))
        == ["Sent Mar 1, 2027 · Names last added Mar 2, 2027"]
    }
  })
}

test "those who confirm too late are told why no names were added" with scenarios, test_tabs {
  play(() => {
    id = sent_alone(named_steward())
    [first, second] =
      supporters(id, [3, 3]).map(it => it.open_tab("/letters/{id}")) else panic("there are two")
    for tab in [copy first, copy second] {
      tab.click("Add our names")
      expect tab.is_visible("Add 2 more names, making 3 in all?")
      expect tab.has_text(css("dialog"), "Nobody would still be waiting.")
    }

    make_pledge(invited("Di").0, id, 9)
    wait(each(0s, 15s))
    first.click("Add them")
    expect first.has_text(css("body"), "so no names were added")
    wait(15s)
    first.click("Add our names")
    expect first.has_text(css("dialog"), "1 neighbor would still be waiting")

    // A page that hears of the addition first takes its question away, and says so.
    has_confirmed = each(true, false)
    if has_confirmed {
      second.set_network(:late_request(5s))
      second.click("Add them")
    }

    first.click("Add them")
    expect first.texts(css(".signatures span")) == ["Ann", "Bo", "Sam"]
    second.set_network(:ok)
    wait(6s)
    told = if has_confirmed { "already on this letter" } else { "changed before you could answer" }
    expect second.has_text(css("body"), told) and second.is_visible("You signed this")
  })
}

test "someone who takes a pledge back just too late is told that their name is on the letter"
    with scenarios, test_tabs {
  play(() => {
    id = sent_alone(named_steward())
    [ann, bo] = supporters(id, [3, 3]) else panic("two were asked for")
    tab = bo.open_tab("/letters/{id}")
    tab.set_network(:late_request(5s))
    if each(true, false) {
      tab.click("Take it back")
    } else {
      tab.click("Change my number")
      tab.click("Save my number")
    }

    add_names_to(ann, id)
    tab.set_network(:ok)
    wait(6s)
    expect tab.has_text(css("body"), "Your name is already on this letter.")
    expect not tab.is_visible("Your pledge is gone.")
  })
}

test "“Not yet” sends and adds nothing, and someone with no lot signs without one"
    with scenarios, test_tabs {
  play(() => {
    Cast { gil, ann, bo, .. } = full_cast()
    (id, (di, _)) = (post_letter(ann, "Water"), invited_at("di", "Di Poe", ""))
    tab = di.open_tab("/letters/{id}")
    expect tab.has_text(css(".pledge"), "You'd sign as Di Poe.")
    tab.type("Signers needed, counting you", "1")
    tab.click("Pledge privately")
    expect tab.texts(css(".ready > *"))
      == ["Ready to send", "You can send this now, with only your name.", "Send to the owner"]
    tab.click("Send to the owner")
    expect tab.is_visible("Send it to the owner with 1 name?")
    expect tab.is_visible("It can't be taken back. It stays open to more names for 30 days.")
    tab.click("Not yet")
    expect gil.send(Server.board.all()).sent.is_empty() and terms_for(di, id).my_number == 1
    for button in ["Send to the owner", "Send it"] { tab.click(button) }
    expect tab.texts(css(".signatures li > *")) == ["Di Poe"]

    make_pledge(bo, id, 2)
    later = bo.open_tab("/letters/{id}")
    expect later.texts(css(".ready > *"))
      == ["Ready to add", "You can add your name now. It would be the only new one.", "Add my name"]
    for button in ["Add my name", "Not yet"] { later.click(button) }
    expect names_on(gil, id) == ["Di Poe"] and terms_for(bo, id).my_number == 2
    for button in ["Add my name", "Add it"] { later.click(button) }
    expect names_on(gil, id) == ["Bo Day", "Di Poe"]
  })
}
