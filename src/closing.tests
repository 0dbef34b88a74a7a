import server/scenarios { checkpoint, kill, move_clock, set_disk_fault, start, stored_rows, wait }
import ./account { signed_in }
import ./board { gathering_for }
import ./main { play }
import ./people { id_of }
import ./pledging { supporters, tables_that_mention }
import ./sending { send_letter }
import ./writing { post_letter }

test "unmet pledges outlast the sending, and are erased after 30 days with no visit and no mail"
    with scenarios {
  play(() => {
    sam = signed_in("admin")
    id = post_letter(sam)
    send_letter(supporters(id, [1, 9])[0], id)
    (ann_id, bo_id) = (id_of(sam, "ann"), id_of(sam, "bo"))
    expect tables_that_mention(id_of(sam, "admin")) == ["people"]
    expect tables_that_mention(ann_id) == ["people", "sent"]
    wait(719h)
    expect tables_that_mention(bo_id) == ["open", "people"]

    since = checkpoint()
    if each(false, true) {
      kill()
      wait(81h)
      start([])
    } else {
      wait(1h)
    }

    wait(1h)
    expect tables_that_mention(bo_id) == ["people"] and stored_rows("open").is_empty()
    expect since.outgoing_calls("MAIL").is_empty()
  })
}

test "someone who is removed loses their pledge to an open letter" with scenarios {
  play(() => {
    sam = signed_in("admin")
    id = post_letter(sam)
    send_letter(supporters(id, [1, 9, 9])[0], id)
    sam.send(Server.people.set_removed(id_of(sam, "bo"), true))
    expect tables_that_mention(id_of(sam, "bo")) == ["people"]
    expect tables_that_mention(id_of(sam, "cy")) == ["open", "people"]
  })
}

pub fn wait_until(time: Moment) { wait(Duration.from_ms(time.ms() - checkpoint().at)) }

test "nothing is shown from the moment of closing, even if it can't be erased yet" with scenarios {
  play(() => {
    id = post_letter(signed_in("admin"))
    send_letter(supporters(id, [1, 9])[0], id)
    wait(719h)
    bo = signed_in("bo")
    closes_at = (gathering_for(bo, id) else panic("it's open")).closes_at
    expect closes_at == bo.send(Server.board.all()).sent[0].sent_at + 720h
    set_disk_fault(:full)
    wait_until(closes_at - 1s)
    expect gathering_for(bo, id)?.my_number == 9
    wait(1s)
    expect gathering_for(bo, id) is none and stored_rows("open").size == 1
  })
}
