import calls { Seen }
import tasks
import server/scenarios { TestClient, checkpoint, wait }
import ./board
import ./helpers/accounts { invited, named_steward }
import ./helpers/letters {
  make_pledge, Matter, post_letter, send_letter, sent_matter, settling, wording_of,
}
import ./letter { Body, Wording }
import ./main { play }
import ./message { MessageText }
import ./pledging { Terms }
import ./secrecy { Mutation }
import ./sending { Addition, Readiness }
import ./takedowns { Objection }
import ./threads
import ./writing

// Returns how many they get to write, out of 60.
fn messages_written(writer: TestClient, id: Str, size: Int) -> Int {
  text = MessageText.of("a".repeat(size)) else panic("it fits")
  List
    .filled_by(60, _ => writer.post_call(Server.threads.write(id, text, false)).status())
    .count(status => status == 200)
}

test "each account has 50 short messages a day, or 33 of the longest" with scenarios {
  play(() => {
    Matter { id, ann, bo, gil, .. } = sent_matter()
    expect messages_written(gil, id, 3_000) == 33
    expect messages_written(ann, id, 1) == 50
    expect ann.send(Server.threads.write(id, "Hello?", true)) fails e
      and e.message == "That's all the messages that you can send for now. Try tomorrow."
    expect messages_written(bo, id, 2_000) == 50

    // She can still send a letter.
    other_id = post_letter(ann)
    make_pledge(ann, other_id, 1)
    send_letter(ann, other_id)

    wait(23h)
    expect messages_written(ann, id, 1) == 0
    wait(1h)
    expect messages_written(ann, id, 1) == 50
  })
}

test "a resident posts 20 letters a day, however long they are and whatever becomes of them"
    with scenarios {
  play(() => {
    (sam, (ann, _)) = (named_steward(), invited("Ann"))
    body = Body.of("😀".repeat(5_000)) else panic("it's the longest")
    wording = Wording { topic: :rent, title: "Rent", body }
    for number in 0..20 {
      id = ann.send(Server.writing.post(wording))
      match number % 3 {
        0 => ann.send(Server.writing.withdraw(id))
        1 => sam.send(Server.takedowns.take_down(Seen.of(Objection { id, wording }), "Again."))
        else => {
          make_pledge(ann, id, 1)
          send_letter(ann, id)
        }
      }
    }

    expect post_letter(ann) fails e
      and e.message == "That's all the letters that you can post for now. Try tomorrow."
  })
}

test "a post that's refused isn't counted, and posts at once don't get past the limit"
    with scenarios {
  play(() => {
    (ann, _) = invited("Ann")
    ids = List.filled_by(10, _ => post_letter(ann))
    for _ in 0..10 {
      expect post_letter(ann) fails e and e.message.contains("You have 10 letters")
    }

    for id in ids { ann.send(Server.writing.withdraw(id)) }
    for _ in 0..8 { ann.send(Server.writing.withdraw(post_letter(ann))) }
    simulate(only: [], () => {
      call = Server.writing.post(wording_of("Potholes"))
      expect tasks.map_index(3, _ => ann.post_call(call).status()).sorted() == [200, 200, 400]
    })
  })
}

test "anyone in the group can send, however many letters they've sent that day" with scenarios {
  play(() => {
    (sam, (ann, _), (bo, _)) = (named_steward(), invited("Ann"), invited("Bo", lot: "2"))
    for writer in [copy ann, bo, sam] {
      for _ in 0..20 {
        id = post_letter(writer)
        make_pledge(ann, id, 1)
        send_letter(ann, id)
        wait(1m)
      }

      expect post_letter(writer) fails e and e.message.contains("Try tomorrow.")
    }

    expect ann.send(Server.board.all()).sent.size == 60

    // It's an hour since her first, and 40 minutes since her last.
    wait(22h + 59m)
    expect post_letter(ann) fails e and e.message.contains("Try tomorrow.")
    wait(1m)
    _ = post_letter(ann)
  })
}

// ## Floods

// Adds what it can with this mutation. A new one won't compile until it's listed here.
fn try_to_add(flooder: TestClient, mutation: Mutation, thread_id: Str, round: Int, text: Str) {
  wording = Wording { topic: :other, title: "Again", body: Body.of(text) else panic("it fits") }
  match mutation {
    :post => _ = flooder.post_call(Server.writing.post(wording))
    :send => {
      id = flooder.send(Server.writing.post(wording)) catch _ { return }
      terms = Terms { id, wording, my_number: none, my_take_backs: 0 }
      flooder.send(Server.pledging.pledge(Seen.of(terms), 1))
      _ = flooder.post_call(Server.sending.send(Seen.of(Readiness { id, signers: 1, left_out: 0 })))
    }
    :add_names => {
      terms = Terms {
        id: thread_id,
        wording: wording_of("Potholes"),
        my_number: none,
        my_take_backs: 0,
      }

      _ = flooder.post_call(Server.pledging.pledge(Seen.of(terms), 1))
      addition = Addition { id: thread_id, added: 1, total: 3 + round, waiting: 1 }
      _ = flooder.post_call(Server.sending.add_names(Seen.of(addition)))
    }
    :write => {
      words = MessageText.of(text) else panic("it fits")
      _ = flooder.post_call(Server.threads.write(thread_id, words, false))
    }
    :settle => _ = flooder.post_call(settling(thread_id, round))
    :pledge | :take_back | :reword | :withdraw => {}  // These add no words for others to load.
  }
}

// Sent letters and messages are never erased, so whatever a flood adds has to be loaded for good.
test "no account can quickly add much to what others have to load, or to their mail"
    with scenarios {
  set_time_limit(2m)
  (mutation, text) = (Mutation.all[each(0..Mutation.all.size)], each("a", "😀".repeat(3_000)))
  play(() => {
    Matter { id, ann, bo, gil, .. } = sent_matter()
    wait(1m)
    (flooder, since) = (if each(true, false) { copy gil } else { copy bo }, checkpoint())
    for round in 0..80 { try_to_add(flooder, mutation, id, round, text) }
    wait(2m)

    for (name, reader) in [("ann", ann), ("gil", gil)] {
      (board, thread) =
        (reader.post_call(Server.board.all()), reader.post_call(Server.threads.messages(id)))
      expect board.status() == 200 and thread.status() == 200
      expect board.body.size + thread.body.size <= 250_000
      expect reader.send(Server.board.all()).sent.size <= 60
      expect (reader.send(Server.threads.messages(id)) else []).size <= 60
      expect since.outgoing_calls("MAIL {name}@example.com").size <= 60
    }
  })
}
