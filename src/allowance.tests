import calls { Seen }
import tasks
import server/scenarios { TestClient, wait }
import ./board
import ./helpers/accounts { invited, named_steward }
import ./helpers/letters { make_pledge, Matter, post_letter, send_letter, sent_matter, wording_of }
import ./letter { Body, Wording }
import ./main { play }
import ./message { MessageText }
import ./takedowns { Objection }
import ./threads
import ./writing

// Returns how many they get to write, out of 60.
fn messages_written(writer: TestClient, id: Str, size: Int) -> Int {
  text = MessageText.of("a".repeat(size)) else panic("it fits")
  List
    .filled_by(60, _ => writer.post_call(Server.threads.write(id, text, false)).status())
    .count(status => status == 200)
}

test "each account has 50 short messages a day, or 33 of the longest" with scenarios {
  play(() => {
    Matter { id, ann, bo, gil, .. } = sent_matter()
    expect messages_written(gil, id, 3_000) == 33
    expect messages_written(ann, id, 1) == 50
    expect ann.send(Server.threads.write(id, "Hello?", true)) fails e
      and e.message == "That's all the messages that you can send for now. Try tomorrow."
    expect messages_written(bo, id, 2_000) == 50

    // She can still send a letter.
    other_id = post_letter(ann)
    make_pledge(ann, other_id, 1)
    send_letter(ann, other_id)

    wait(23h)
    expect messages_written(ann, id, 1) == 0
    wait(1h)
    expect messages_written(ann, id, 1) == 50
  })
}

test "a resident posts 20 letters a day, however long they are and whatever becomes of them"
    with scenarios {
  play(() => {
    (sam, (ann, _)) = (named_steward(), invited("Ann"))
    body = Body.of("😀".repeat(5_000)) else panic("it's the longest")
    wording = Wording { topic: :rent, title: "Rent", body }
    for number in 0..20 {
      id = ann.send(Server.writing.post(wording))
      match number % 3 {
        0 => ann.send(Server.writing.withdraw(id))
        1 => sam.send(Server.takedowns.take_down(Seen.of(Objection { id, wording }), "Again."))
        else => {
          make_pledge(ann, id, 1)
          send_letter(ann, id)
        }
      }
    }

    expect post_letter(ann) fails e
      and e.message == "That's all the letters that you can post for now. Try tomorrow."
  })
}

test "a post that's refused isn't counted, and posts at once don't get past the limit"
    with scenarios {
  play(() => {
    (ann, _) = invited("Ann")
    ids = List.filled_by(10, _ => post_letter(ann))
    for _ in 0..10 {
      expect post_letter(ann) fails e and e.message.contains("You have 10 letters")
    }

    for id in ids { ann.send(Server.writing.withdraw(id)) }
    for _ in 0..8 { ann.send(Server.writing.withdraw(post_letter(ann))) }
    simulate(only: [], () => {
      call = Server.writing.post(wording_of("Potholes"))
      expect tasks.map_index(3, _ => ann.post_call(call).status()).sorted() == [200, 200, 400]
    })
  })
}

test "anyone in the group can send, however many letters they've sent that day" with scenarios {
  play(() => {
    (sam, (ann, _), (bo, _)) = (named_steward(), invited("Ann"), invited("Bo", lot: "2"))
    for writer in [copy ann, bo, sam] {
      for _ in 0..20 {
        id = post_letter(writer)
        make_pledge(ann, id, 1)
        send_letter(ann, id)
        wait(1m)
      }

      expect post_letter(writer) fails e and e.message.contains("Try tomorrow.")
    }

    expect ann.send(Server.board.all()).sent.size == 60

    // It's an hour since her first, and 40 minutes since her last.
    wait(22h + 59m)
    expect post_letter(ann) fails e and e.message.contains("Try tomorrow.")
    wait(1m)
    _ = post_letter(ann)
  })
}
