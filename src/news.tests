import server/scenarios { Checkpoint, checkpoint, last_as_reply, wait }
import ./account { joined, signed_in }
import ./main { play }
import ./people { id_of, invited }
import ./pledging { make_pledge, supporters }
import ./sending { send_letter }
import ./threads { Matter, sent_matter }
import ./writing { post_letter }

// Lists a name for each mail that has gone to them.
fn mailed(since: Checkpoint) -> List<Text> {
  wait(1m)
  names: List<Text> = ["admin", "ann", "bo", "cy", "gil", "wyn"]
  names.flat_map(name => since.outgoing_calls("MAIL {name}@example.com").map(_ => copy name))
}

test "nobody is mailed until a letter is sent, and then just its signers and the owner"
    with scenarios {
  play(() => {
    (id, _) = (post_letter(signed_in("admin")), invited("gil", :owner))
    [ann, bo, _] = supporters(id, [2, 5, 9]) else panic("three were asked for")
    _ = joined("wyn")
    since = checkpoint()
    make_pledge(bo, id, 2)
    _ = post_letter(ann)
    expect mailed(since) == []

    send_letter(ann, id)
    expect mailed(since) == ["ann", "bo", "gil"]
    expect last_as_reply(since.outgoing_calls("MAIL gil@example.com")).body.lines() == [
      "Residents have sent you a letter. Sign in to read it:",
      "",
      "https://app.example/letters/{id}",
    ]
  })
}

test "a message is announced to the other side, but not to someone who was removed" with scenarios {
  play(() => {
    Matter { id, ann, gil, .. } = sent_matter()
    wait(1m)
    asked = checkpoint()
    ann.send(Server.threads.write(id, "Any news?", false))
    expect mailed(asked) == ["gil"]

    (sam, answered) = (signed_in("admin"), checkpoint())
    sam.send(Server.people.set_removed(id_of(sam, "bo"), true))
    gil.send(Server.threads.write(id, "Next week.", true))
    expect mailed(answered) == ["ann"]
  })
}
