import server/scenarios { TestClient, wait }
import ./letter { Body, Wording }
import ./main { play }
import ./message { MessageText }
import ./people { invited, named_steward }
import ./pledging { make_pledge }
import ./sending { names_on, send_letter }
import ./threads { Matter, sent_matter }
import ./writing { post_letter }
import ./board

// Returns how many they get to write, out of 60.
fn messages_written(writer: TestClient, id: Str, size: Int) -> Int {
  text = MessageText.of("a".repeat(size)) else panic("it fits")
  List
    .filled_by(60, _ => writer.post_call(Server.threads.write(id, text, false)).status())
    .count(status => status == 200)
}

test "each account has 50 short messages a day, or 33 of the longest" with scenarios {
  play(() => {
    Matter { id, ann, bo, gil, .. } = sent_matter()
    expect messages_written(gil, id, 3_000) == 33
    expect messages_written(ann, id, 1) == 50
    expect ann.send(Server.threads.write(id, "Hello?", true)) fails e
      and e.message == "That's all the messages that you can send for now. Try tomorrow."
    expect messages_written(bo, id, 2_000) == 50

    // She can still send a letter.
    other_id = post_letter(ann)
    make_pledge(ann, other_id, 1)
    send_letter(ann, other_id)

    wait(23h)
    expect messages_written(ann, id, 1) == 0
    wait(1h)
    expect messages_written(ann, id, 1) == 50
  })
}

test "one resident can send 19 of the longest letters in a day, and another signer the next"
    with scenarios {
  play(() => {
    Matter { bo, cy, .. } = sent_matter()
    body = Body.of("a".repeat(5_000)) else panic("it's the longest")
    for number in 1..=20 {
      id = bo.send(Server.writing.post(Wording { topic: :rent, title: "Rent", body }))
      for signer in [copy bo, copy cy] { make_pledge(signer, id, 2) }
      if number == 20 {
        expect send_letter(bo, id) fails e and e.message.contains("Try tomorrow.")
      }

      send_letter(if number < 20 { bo } else { cy }, id)
      expect names_on(bo, id) == ["Bo", "Cy"]
    }
  })
}

test "anyone in the group can send, however many letters they've sent that day" with scenarios {
  play(() => {
    (sam, (ann, _), (bo, _)) = (named_steward(), invited("Ann"), invited("Bo", lot: "2"))
    for writer in [copy ann, bo, sam] {
      for _ in 0..20 {
        id = post_letter(writer)
        make_pledge(ann, id, 1)
        send_letter(ann, id)
      }
    }

    expect ann.send(Server.board.all()).sent.size == 60
  })
}
