import calls { Edit, ExportCall }
import server/scenarios { TestClient, anonymous }
import ./account { joined, signed_in }
import ./main { play }
import ./notice { Notice }
import ./people { invited }
import ./writing { post_letter, wording_of }
import ./board

pub fn notice_for(resident: TestClient, id: Str) -> Notice {
  resident.send(Server.board.letter(id))
}

// The call that their page would make, if it were up to date.
pub fn pledging(supporter: TestClient, id: Str, needed: Int) -> ExportCall<()> {
  notice = notice_for(supporter, id)
  terms = Terms { id, wording: notice.wording, my_number: notice.my_number }
  Server.pledging.pledge(Seen.of(terms), needed)
}

pub fn make_pledge(supporter: TestClient, id: Str, needed: Int) {
  supporter.send(pledging(supporter, id, needed))
}

// Adds a resident for each number, and has them pledge it. They're Ann at lot 1, Bo at 2 and so on.
pub fn supporters(id: Str, numbers: [Int]) -> List<TestClient> {
  names = ["Ann", "Bo", "Cy", "Di", "Ed", "Flo"]
  var clients = List<TestClient>()
  for i, needed in numbers {
    clients.push(invited(names[i], lot: "{i + 1}").0)
    make_pledge(clients[i], id, needed)
  }

  clients
}

fn counts(resident: TestClient, id: Str) -> (Int, Int) {
  notice = notice_for(resident, id)
  (notice.pledged, notice.ready)
}

test "the counts follow each pledge as it's made, changed and taken back" with scenarios {
  play(() => {
    sam = signed_in("admin")
    id = post_letter(sam)
    [ann, bo, _] = supporters(id, [3, 3, 4]) else panic("three were asked for")
    expect counts(sam, id) == (3, 0)
    make_pledge(sam, id, 4)
    expect counts(sam, id) == (4, 4)
    make_pledge(ann, id, 5)
    expect counts(sam, id) == (4, 0)
    make_pledge(bo, id, 1)
    expect counts(sam, id) == (4, 1)
    bo.send(Server.pledging.take_back(id))
    expect counts(sam, id) == (3, 0)
    expect notice_for(ann, id).my_number == 5 and notice_for(bo, id).my_number is none
  })
}

test "the wording stays fixed after the only pledge is taken back" with scenarios {
  play(() => {
    ((ann, _), (bo, _)) = (invited("ann"), invited("bo"))
    id = post_letter(ann)
    rewording = Server.writing.reword(id, Edit.of(wording_of("Potholes"), wording_of("Ruts")))
    make_pledge(bo, id, 10)
    expect ann.send(rewording) fails e and e.message.contains("so its wording is fixed")
    expect ann.send(Server.writing.withdraw(id)) fails e and e.message.contains("has pledges")

    bo.send(Server.pledging.take_back(id))
    expect ann.send(rewording) fails e and e.message.contains("so its wording is fixed")
    ann.send(Server.writing.withdraw(id))
  })
}

test "nobody pledges to words that they haven't seen" with scenarios {
  play(() => {
    ((ann, _), (bo, _)) = (invited("ann"), invited("bo"))
    id = post_letter(ann)
    late = pledging(bo, id, 10)
    _ = ann.send(Server.writing.reword(id, Edit.of(wording_of("Potholes"), wording_of("Strike"))))
    expect bo.send(late) fails e and e.message.contains("Read it again")
    expect not notice_for(bo, id).is_fixed
  })
}

test "a pledge that arrives late doesn't undo a more careful one" with scenarios {
  play(() => {
    (ann, _) = invited("ann")
    id = post_letter(ann)
    late = pledging(ann, id, 2)
    make_pledge(ann, id, 10)
    expect ann.send(late) fails e and e.code == "changed_elsewhere"
    expect notice_for(ann, id).my_number == 10
  })
}

test "only a resident can pledge" with scenarios {
  play(() => {
    (ann, _) = invited("ann")
    call = pledging(ann, post_letter(ann), 1)
    expect anonymous().send(call) fails e and e.kind is :signed_out
    expect joined("wyn").send(call) fails e and e.kind is :forbidden
    expect invited("gil", :owner).0.send(call) fails e and e.kind is :forbidden
  })
}

test "someone who is removed loses every pledge, even if they're let back in" with scenarios {
  play(() => {
    (sam, (zed, zed_id)) = (signed_in("admin"), invited("zed"))
    letters = [post_letter(sam), post_letter(sam)]
    for id in letters {
      make_pledge(sam, id, 2)
      make_pledge(zed, id, 2)
    }

    sam.send(Server.people.set_removed(zed_id, true))
    sam.send(Server.people.set_removed(zed_id, false))
    for id in letters { expect counts(sam, id) == (1, 0) }
  })
}
