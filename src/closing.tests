import test_tabs { css }
import server/scenarios { checkpoint, kill, set_disk_fault, start, stored_rows, wait }
import ./board
import ./helpers/accounts { id_of, invited, signed_in }
import ./helpers/letters {
  add_names_to, adding, addition_for, counts, gathering_for, make_pledge, names_on, pledging_by,
  post_letter, progress_for, send_letter, supporters,
}
import ./helpers/scenes { tables_that_mention, wait_until }
import ./main { play }
import ./people
import ./pledging
import ./threads

test "unmet pledges outlast the sending, and are erased after 30 days with no visit and no mail"
    with scenarios {
  play(() => {
    sam = signed_in("admin")
    id = post_letter(sam)
    send_letter(supporters(id, [1, 9])[0], id)
    (ann_id, bo_id) = (id_of(sam, "ann"), id_of(sam, "bo"))
    expect tables_that_mention(id_of(sam, "admin")) == ["people"]
    expect tables_that_mention(ann_id) == ["people", "sent"]
    wait(719h)
    expect tables_that_mention(bo_id) == ["open", "people"]

    since = checkpoint()
    if each(false, true) {
      kill()
      wait(81h)
      start([])
    } else {
      wait(1h)
    }

    wait(1h)
    expect tables_that_mention(bo_id) == ["people"] and stored_rows("open").is_empty()
    expect since.outgoing_calls("MAIL").is_empty()
  })
}

test "someone who is removed loses their pledge to an open letter" with scenarios {
  play(() => {
    sam = signed_in("admin")
    id = post_letter(sam)
    send_letter(supporters(id, [1, 9, 9])[0], id)
    sam.send(Server.people.set_removed(id_of(sam, "bo"), true))
    expect tables_that_mention(id_of(sam, "bo")) == ["people"]
    expect tables_that_mention(id_of(sam, "cy")) == ["open", "people"]
  })
}

test "nothing is shown from the moment of closing, even if it can't be erased yet" with scenarios {
  play(() => {
    id = post_letter(signed_in("admin"))
    send_letter(supporters(id, [1, 9])[0], id)
    wait(719h)
    bo = signed_in("bo")
    closes_at = (gathering_for(bo, id) else panic("it's open")).closes_at
    expect closes_at == bo.send(Server.board.all()).sent[0].sent_at + 720h
    set_disk_fault(:full)
    wait_until(closes_at - 1s)
    expect progress_for(bo, id).my_number == 9
    wait(1s)
    expect gathering_for(bo, id) is none and stored_rows("open").size == 1
  })
}

test "a late addition doesn't extend the 30 days, and nothing of those who waited is kept"
    with scenarios {
  play(() => {
    id = post_letter(signed_in("admin"))
    send_letter(supporters(id, [1, 9, 9])[0], id)
    (_, _, (flo, _)) = (invited("Di", lot: "4"), invited("Ed", lot: "5"), invited("Flo", lot: "6"))
    make_pledge(signed_in("Bo"), id, 2)
    make_pledge(flo, id, 9)
    flo.send(Server.pledging.take_back(id))
    sent_at = flo.send(Server.board.all()).sent[0].sent_at

    wait_until(sent_at + 719h)
    [sam, bo, cy, di, ed] =
      ["admin", "Bo", "Cy", "Di", "Ed"].map(name => signed_in(name)) else panic("there are five")
    add_names_to(bo, id)
    make_pledge(di, id, 3)
    expect counts(di, id) == (2, 1)
    (by_di, by_ed) = (adding(addition_for(di, id)), pledging_by(ed, id, 1))

    wait_until(sent_at + 720h)
    for (late, call) in [(di, by_di), (ed, by_ed), (copy cy, Server.pledging.take_back(id))] {
      expect late.send(call) fails e and e.message.contains("has closed")
    }

    expect names_on(cy, id) == ["Ann", "Bo"] and gathering_for(cy, id) is none
    bo.send(Server.threads.write(id, "Any news?", false))
    wait(1h)
    for name in ["cy", "di", "flo"] { expect tables_that_mention(id_of(sam, name)) == ["people"] }
  })
}

test "a page that's open as the letter closes drops the counts, and its question"
    with scenarios, test_tabs {
  play(() => {
    id = post_letter(signed_in("admin"))
    ann = copy supporters(id, [1, 9])[0]
    send_letter(ann, id)
    wait_until(ann.send(Server.board.all()).sent[0].sent_at + 720h - 30s)
    bo = signed_in("bo")
    make_pledge(bo, id, 2)
    tab = bo.open_tab("/letters/{id}")
    tab.click("Add my name")
    expect tab.is_visible("Add 1 more name, making 2 in all?")
    wait(35s)
    expect tab.has_text(css("body"), "changed before you could answer")
    expect tab.count(css(".gathering, .pledge, .ready, .tally")) == 0
    expect tab.has_text(css(".own-part"), "It has closed") and names_on(bo, id) == ["Ann"]
  })
}
