import tasks
import test_tabs { css }
import server/scenarios { TestClient, anonymous, becomes_true, kill, start, wait }
import ./board
import ./helpers/accounts { Cast, correct, full_cast, id_of, invited, joined, signed_in }
import ./helpers/letters {
  add_names_to, counts, make_pledge, Matter, post_letter, sent_alone, sent_matter, settling,
  supporters,
}
import ./letter { Signature }
import ./main { play }
import ./message { Status }

fn authors(reader: TestClient, id: Str) -> List<Author> {
  (reader.send(Server.threads.messages(id)) else []).map(message => copy message.author)
}

fn status_for(reader: TestClient) -> Status? { reader.send(Server.board.all()).sent[0].status }

test "signers write with or without their names, and the thread outlasts a restart" with scenarios {
  play(() => {
    Matter { id, ann, bo, gil, .. } = sent_matter()
    gil.send(Server.threads.write(id, "Which road?", false))
    ann.send(Server.threads.write(id, "The east one.", false))
    bo.send(Server.threads.write(id, "By the mailboxes.", true))
    kill()
    start([])
    by_bo = Author.signer(Signature { name: "Bo", lot: "2" })
    for reader in [ann, bo, gil] {
      expect authors(reader, id) == [:owner("Gil"), :a_signer, by_bo]
    }
  })
}

test "nobody else can read or write in a thread, not even the letter's writer" with scenarios {
  play(() => {
    Matter { id, ann, cy, .. } = sent_matter()
    ann.send(Server.threads.write(id, "Any news?", false))
    for outsider in [cy, signed_in("admin"), joined("wyn")] {
      expect outsider.send(Server.threads.messages(id)) is none
      expect outsider.send(Server.threads.write(id, "Me too.", false)) fails e
        and e.kind is :forbidden
      expect outsider.send(settling(id, 1)) fails e and e.kind is :forbidden
    }

    expect anonymous().send(Server.threads.messages(id)) fails e and e.kind is :signed_out
  })
}

test "messages that are written at once are all kept, each with just the name that was asked for"
    with scenarios {
  play(() => {
    Matter { id, ann, bo, gil, .. } = sent_matter()
    wait(1m)  // so that the mail has gone
    simulate(only: [], () => {
      (writers, with_name) = ([copy ann, copy bo, copy gil], [false, true, false])
      _ = tasks.map_index(3, i => writers[i].send(Server.threads.write(id, "{i}", with_name[i])))
      thread = gil.send(Server.threads.messages(id)) else []
      expect thread.size == 3
      expected: [Author] = [:a_signer, :signer(Signature { name: "Bo", lot: "2" }), :owner("Gil")]
      for i, author in expected {
        expect thread.any(it => it.author == author and it.content == :words("{i}"))
      }
    })
  })
}

test "a signer's message is unnamed unless they tick the box" with scenarios, test_tabs {
  play(() => {
    Matter { id, ann, gil, .. } = sent_matter()
    tab = ann.open_tab("/letters/{id}")
    tab.type("Your message", "Any news?")
    tab.click("Send message")
    expect gil.open_tab("/letters/{id}").texts(css(".message strong")) == ["One of the signers"]
  })
}

test "a letter has no thread until it's sent" with scenarios {
  play(() => {
    id = post_letter(signed_in("admin"))
    for person in supporters(id, [1]) + [invited("gil", :owner).0] {
      expect person.send(Server.threads.messages(id)) is none
      expect person.send(Server.threads.write(id, "Hello?", true)) fails e and e.kind is :forbidden
    }
  })
}

test "only a signer who has read the whole thread settles a matter, or reopens it" with scenarios {
  play(() => {
    Matter { id, ann, bo, cy, gil } = sent_matter()
    expect status_for(gil) == :waiting_for_owner
    gil.send(Server.threads.write(id, "It's done.", true))
    expect status_for(ann) == :answered and status_for(cy) is none
    expect gil.send(settling(id, 1)) fails e and e.message.contains("Only the signers")
    expect ann.send(settling(id, 0)) fails e and e.message.contains("There's a new message.")
    ann.send(settling(id, 1))
    gil.send(Server.threads.write(id, "Glad to hear it.", true))
    expect status_for(bo) == :settled
    bo.send(Server.threads.write(id, "It has washed out again.", false))
    expect status_for(gil) == :waiting_for_owner
  })
}

test "a pledge gives no way into the thread, and a late signer has all of it as it stands"
    with scenarios {
  play(() => {
    ((ann, _), (bo, _), (gil, _)) =
      (invited("Ann"), invited("Bo", lot: "2"), invited("Gil", :owner))
    id = sent_alone(ann)
    gil.send(Server.threads.write(id, "It's done.", true))
    ann.send(settling(id, 1))
    make_pledge(bo, id, 2)
    expect counts(bo, id) == (1, 1)
    expect bo.send(Server.threads.messages(id)) is none and status_for(bo) is none
    writing = Server.threads.write(id, "Not by my lot.", false)
    expect bo.send(writing) fails e and e.kind is :forbidden

    add_names_to(bo, id)
    expect authors(bo, id) == [:owner("Gil"), :a_signer] and status_for(bo) == :settled
    bo.send(writing)
    expect authors(gil, id) == [:owner("Gil"), :a_signer, :a_signer]
    expect status_for(gil) == :waiting_for_owner
  })
}

test "the owner can't bury a thread in messages" with scenarios {
  play(() => {
    Matter { id, ann, gil, .. } = sent_matter()
    text = MessageText.of("😀".repeat(3_000)) else panic("it's the longest")
    for _ in 0..100 { _ = gil.post_call(Server.threads.write(id, text, true)) }
    expect authors(ann, id).size <= 10
    ann.send(Server.threads.write(id, "Please stop.", false))
  })
}

// ## Through the page

test "the owner and a signer talk it over, and the signer settles it" with scenarios, test_tabs {
  play(() => {
    Matter { id, ann, cy, gil, .. } = sent_matter()
    (office, tab) = (gil.open_tab("/"), ann.open_tab("/letters/{id}"))
    expect office.texts(css(".badge")) == ["Waiting for you"]
    expect tab.texts(css(".badge")) == ["Waiting for the owner"]
    office.click("Potholes")
    office.type("Your message", "Which road?")
    office.click("Send message")
    expect office.is_visible("You've answered") and not office.is_visible("Mark as settled")
    expect becomes_true(15s, () => tab.is_visible("The owner has answered"))

    tab.click(css("[name=with_name]"))
    for text in ["The east one.", "It's getting worse."] {
      tab.type("Your message", text)
      tab.click("Send message")
    }

    tab.click("Mark as settled")
    expect becomes_true(15s, () => office.is_visible("Settled"))
    expect office.texts(css(".message strong"))
      == ["Gil, for the park", "Ann, Lot 1", "One of the signers"]
    expect office.texts(css(".message p"))
      == ["Which road?", "The east one.", "It's getting worse."]
    expect cy.open_tab("/letters/{id}").count(css(".thread")) == 0
  })
}

test "a message is added once, whatever the network does" with scenarios, test_tabs {
  play(() => {
    Matter { id, ann, .. } = sent_matter()
    tab = ann.open_tab("/letters/{id}")
    tab.type("Your message", "Any news?")
    tab.set_network(each(:lost_request(1), :lost_reply(1), :repeat(5s)))
    tab.click("Send message")
    wait(45s)
    expect tab.texts(css(".message p")) == ["Any news?"] and tab.value("Your message") == ""
  })
}

test "a signer writes under the name that they signed with, and the owner under their name now"
    with scenarios, test_tabs {
  play(() => {
    Cast { sam, gil, ann, .. } = full_cast()
    id = sent_alone(ann, "Water")
    gil.send(Server.threads.write(id, "Which tap?", true))
    correct(sam, id_of(sam, "ann"), ("Ann Lee", "1"), ("Ann Ray", "4"))
    correct(sam, id_of(sam, "gil"), ("Gil Ott", ""), ("Gil Hale", ""))
    ann.send(Server.threads.write(id, "All of them.", true))
    gil.send(Server.threads.write(id, "I'll see to it.", true))
    expect ann.open_tab("/letters/{id}").texts(css(".message strong"))
      == ["Gil Ott, for the park", "Ann Lee, Lot 1", "Gil Hale, for the park"]
  })
}
