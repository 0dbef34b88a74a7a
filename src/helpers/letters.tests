// What people do with letters in a scene, and what they're shown of them.
import calls { ExportCall, Seen }
import server/scenarios { TestClient }
import ../board
import ../gathering { Gathering }
import ../letter { Wording }
import ../notice { Notice }
import ../pledging { Terms }
import ../progress { Progress }
import ../sending { Addition, Readiness }
import ../takedowns { Objection }
import ../threads { Position }
import ../writing
import ./accounts { invited, signed_in }

// ## Posting and taking down

pub fn wording_of(title: Str) -> Wording {
  Wording { topic: :roads, title, body: "Please see to this before the winter." }
}

// Returns the letter's id.
pub fn post_letter(writer: TestClient, title: Str = "Potholes") -> Text {
  writer.send(Server.writing.post(wording_of(title)))
}

pub fn taking_down(
  id: Str,
  title: Str = "Potholes",
  reason: Str = "It's been fixed.",
) -> ExportCall<()> {
  Server.takedowns.take_down(Seen.of(Objection { id, wording: wording_of(title) }), reason)
}

// ## Reading

pub fn notice_for(resident: TestClient, id: Str) -> Notice {
  :unsent(notice) = resident.send(Server.board.letter(id)) else panic("it has been sent")
  notice
}

// What they're shown of a sent letter's pledges, which the board and the letter have to agree on.
pub fn gathering_for(reader: TestClient, id: Str) -> Gathering? {
  :sent(_, gathering) = reader.send(Server.board.letter(id)) else panic("it hasn't been sent")
  expect reader.send(Server.board.gatherings()).first_where(it => it.id == id) == gathering
  gathering
}

// What they're shown of the pledges to an unsent or open letter.
pub fn progress_for(resident: TestClient, id: Str) -> Progress {
  match resident.send(Server.board.letter(id)) {
    :unsent(notice) => notice.progress.value
    :sent(_, _) => (gathering_for(resident, id) else panic("it has closed")).progress.value
  }
}

// How many have pledged and aren't yet named, and how many could sign now.
pub fn counts(resident: TestClient, id: Str) -> (Int, Int) {
  progress = progress_for(resident, id)
  (progress.pledged, progress.ready)
}

// The names on a letter, or none if it hasn't been sent.
pub fn names_on(reader: TestClient, id: Str) -> List<Text>? {
  signed = try reader.send(Server.board.all()).sent.first_where(it => it.id == id)
  signed.signatures.map(signature => Text(signature.name))
}

// ## Pledging

pub fn terms_for(supporter: TestClient, id: Str) -> Terms {
  (wording, progress) = match supporter.send(Server.board.letter(id)) {
    :unsent(notice) => (notice.wording, some(notice.progress.value))
    :sent(signed, gathering) => (signed.wording, gathering?.progress.value)
  }

  Terms {
    id,
    wording,
    my_number: progress?.my_number,
    my_take_backs: progress?.my_take_backs else 0,
  }
}

// The call that their page would make, if it were up to date.
pub fn pledging_by(supporter: TestClient, id: Str, needed: Int) -> ExportCall<()> {
  Server.pledging.pledge(Seen.of(terms_for(supporter, id)), needed)
}

pub fn make_pledge(supporter: TestClient, id: Str, needed: Int) {
  supporter.send(pledging_by(supporter, id, needed))
}

// Adds a resident for each number, and has them pledge it. They're Ann at lot 1, Bo at 2 and so on.
pub fn supporters(id: Str, numbers: [Int]) -> List<TestClient> {
  names = ["Ann", "Bo", "Cy", "Di", "Ed", "Flo"]
  var clients = List<TestClient>()
  for i, needed in numbers {
    clients.push(invited(names[i], lot: "{i + 1}").0)
    make_pledge(clients[i], id, needed)
  }

  clients
}

// ## Sending and adding names

// The call that their page would make, if it were up to date.
pub fn sending_by(sender: TestClient, id: Str) -> ExportCall<()> {
  shown = notice_for(sender, id).progress.value
  readiness = Readiness { id, signers: shown.ready, left_out: shown.pledged - shown.ready }
  Server.sending.send(Seen.of(readiness))
}

pub fn send_letter(sender: TestClient, id: Str) { sender.send(sending_by(sender, id)) }

// Returns the id of a letter that they've posted, and sent with only their name.
pub fn sent_alone(sender: TestClient, title: Str = "Potholes") -> Text {
  id = post_letter(sender, title)
  make_pledge(sender, id, 1)
  send_letter(sender, id)
  id
}

// What their page would ask them to confirm before adding names, if it were up to date.
pub fn addition_for(adder: TestClient, id: Str) -> Addition {
  :sent(signed, some(gathering)) = adder.send(Server.board.letter(id)) else panic("it isn't open")
  (pledged, added) = (gathering.progress.value.pledged, gathering.progress.value.ready)
  Addition { id, added, total: signed.signatures.size + added, waiting: pledged - added }
}

pub fn adding(addition: Addition) -> ExportCall<()> { Server.sending.add_names(Seen.of(addition)) }

pub fn add_names_to(adder: TestClient, id: Str) { adder.send(adding(addition_for(adder, id))) }

// ## Threads

// Ann and Bo have signed the letter, Cy's pledge wasn't met, and Gil is the owner.
pub data Matter { id: Text, ann: TestClient, bo: TestClient, cy: TestClient, gil: TestClient }

pub fn sent_matter() -> Matter {
  (id, (gil, _)) = (post_letter(signed_in("admin")), invited("Gil", :owner))
  [ann, bo, cy] = supporters(id, [2, 2, 9]) else panic("three were asked for")
  send_letter(ann, id)
  Matter { id, ann, bo, cy, gil }
}

pub fn settling(id: Str, message_count: Int) -> ExportCall<()> {
  Server.threads.settle(Seen.of(Position { id, message_count }))
}
