import test_tabs { css }
import server/scenarios { checkpoint, kill, last_as_reply, set_peer, start, wait }
import ./helpers/accounts {
  Cast, correct, full_cast, id_of, invited, invited_at, joined, named_steward, signed_in,
}
import ./helpers/letters {
  make_pledge, Matter, post_letter, progress_for, send_letter, sent_alone, sent_matter, supporters,
}
import ./helpers/mailboxes { last_mail, mailed }
import ./main { play }
import ./people
import ./threads

test "nobody is mailed until a letter is sent, and then just its signers and the owner"
    with scenarios {
  play(() => {
    (id, _) = (post_letter(signed_in("admin")), invited("gil", :owner))
    [ann, bo, _] = supporters(id, [2, 5, 9]) else panic("three were asked for")
    _ = joined("wyn")
    since = checkpoint()
    make_pledge(bo, id, 2)
    _ = post_letter(ann)
    expect mailed(since) == []

    send_letter(ann, id)
    expect mailed(since) == ["ann", "bo", "gil"]
    expect last_as_reply(since.outgoing_calls("MAIL gil@example.com")).body.lines() == [
      "Residents have sent you a letter. Sign in to read it:",
      "",
      "https://app.example/letters/{id}",
    ]
  })
}

test "a message is announced to the other side, but not to someone who was removed" with scenarios {
  play(() => {
    Matter { id, ann, gil, .. } = sent_matter()
    wait(1m)
    asked = checkpoint()
    ann.send(Server.threads.write(id, "Any news?", false))
    expect mailed(asked) == ["gil"]

    sam = signed_in("admin")
    sam.send(Server.people.set_removed(id_of(sam, "bo"), true))
    wait(1m)  // so that the mail about that has gone
    answered = checkpoint()
    gil.send(Server.threads.write(id, "Next week.", true))
    expect mailed(answered) == ["ann"]
  })
}

test "all of the owner's side are mailed, and one's answer is the others' too"
    with scenarios, test_tabs {
  play(() => {
    Cast { gil, ann, .. } = full_cast()
    (manager, _) = invited_at("max", "Max Roy", "", :owner)
    sent = checkpoint()
    id = sent_alone(ann, "Water")
    expect mailed(sent) == ["ann", "gil", "max"]

    answered = checkpoint()
    gil.send(Server.threads.write(id, "Which tap?", true))
    expect mailed(answered) == ["ann"]
    expect manager.open_tab("/").texts(css(".badge")) == ["You've answered"]

    asked = checkpoint()
    ann.send(Server.threads.write(id, "All of them.", false))
    expect mailed(asked) == ["gil", "max"]
    expect manager.open_tab("/").texts(css(".badge")) == ["Waiting for you"]
  })
}

// ## A steward's changes

test "a resident is told who removed them, in the same words with or without a pledge"
    with scenarios {
  play(() => {
    (sam, (ann, ann_id), (_, bo_id)) = (named_steward(), invited("Ann"), invited("Bo", lot: "2"))
    _ = (invited("cy"), invited("gil", :owner))
    make_pledge(ann, post_letter(ann), 5)
    removed = checkpoint()
    for id in [copy ann_id, bo_id] { sam.send(Server.people.set_removed(id, true)) }
    expect mailed(removed) == ["ann", "bo"]
    expect last_mail("ann", removed) == last_mail("bo", removed)
    expect last_mail("ann", removed).lines()[0]
      == "Sam removed you from the board, as steward. Any pledges of yours are erased."

    again = checkpoint()
    sam.send(Server.people.set_removed(ann_id, true))
    expect mailed(again) == []
    sam.send(Server.people.set_removed(ann_id, false))
    expect mailed(again) == ["ann"]
    expect last_mail("ann", again).lines()[0] == "Sam let you back in to the board, as steward."
  })
}

test "a resident is told of a correction, but the steward and the owner aren't" with scenarios {
  play(() => {
    (sam, (ann, ann_id), (_, gil_id)) = (named_steward(), invited("Ann"), invited("Gil", :owner))
    id = post_letter(invited("Bo", lot: "2").0)
    make_pledge(ann, id, 5)
    corrected = checkpoint()
    correct(sam, ann_id, ("Ann", "1"), ("Ann Lee", "4"))
    expect mailed(corrected) == ["ann"] and progress_for(ann, id).my_number == 5
    expect last_mail("ann", corrected).lines()[..4] == [
      "Sam changed your name or lot on the board, as steward.",
      "",
      "Before: Ann, lot 1",
      "Now: Ann Lee, lot 4",
    ]

    later = checkpoint()
    correct(sam, ann_id, ("Ann Lee", "4"), ("Ann Lee", "Lot 4"))
    correct(sam, id_of(sam, "admin"), ("Sam", "22"), ("Sam", "23"))
    correct(sam, gil_id, ("Gil", "1"), ("Gil Park", ""))
    sam.send(Server.people.set_removed(gil_id, true))
    expect mailed(later) == []
  })
}

test "changes stand while mail is down, and are told afterward under the names at the time"
    with scenarios {
  play(() => {
    (sam, (_, id)) = (named_steward(), invited("Ann"))
    set_peer("smtp", :down)
    sam.send(Server.people.set_removed(id, true))
    correct(sam, id, ("Ann", "1"), ("Ann Lee", ""))
    correct(sam, id_of(sam, "admin"), ("Sam", "22"), ("Someone", "22"))
    wait(1h)
    kill()
    start([])
    expect sam.send(Server.people.list())
      .any(it => it.name == "Ann Lee" and it.standing is :removed)

    mended = checkpoint()
    set_peer("smtp", :ok)
    wait(1h)
    expect mended.outgoing_calls("MAIL").map(mail => mail.body.lines()).sorted() == [
      [
        "Sam changed your name or lot on the board, as steward.",
        "",
        "Before: Ann, lot 1",
        "Now: Ann Lee, with no lot",
        "",
        "https://app.example",
      ],
      [
        "Sam removed you from the board, as steward. Any pledges of yours are erased.",
        "",
        "https://app.example",
      ],
    ]
  })
}

test "a steward can't stop the mail by choosing an odd name" with scenarios {
  name = each("A\r\n.\r\nQUIT", "A\rB", "A\u{0}B", "😀".repeat(80))
  play(() => {
    (sam, (_, id), since) = (named_steward(), invited("Ann"), checkpoint())
    correct(sam, id, ("Ann", "1"), (name, "4"))
    expect mailed(since).count(it => it == "ann") == 1
    expect last_mail("ann", since).contains(", lot 4")
  })
}
