import tasks
import test_tabs { BrowserTab, css }
import server/scenarios { Checkpoint, TestClient, anonymous, becomes_true, checkpoint, start, wait }
import ./account
import ./board { Park }
import ./helpers/accounts {
  Cast, correct, full_cast, id_of, invited, invited_at, joined, joined_at, named_steward,
  remove_and_let_back_in, signed_in,
}
import ./helpers/letters { make_pledge, post_letter, progress_for }
import ./helpers/mailboxes { mailed_code }
import ./main { play }
import ./reset
import ./state { sample_state }

fn choose(tab: BrowserTab, name: Str, item: Str) {
  tab.click("Change {name}")
  tab.click(item)
}

test "a steward invites a resident, makes them a steward, undoes that, and removes them"
    with scenarios, test_tabs {
  play(() => {
    (tab, since) = (signed_in("admin").open_tab("/"), checkpoint())
    tab.click("People")
    tab.click("Invite someone")
    tab.type("Their name", "ann")
    tab.type("Their email", "ann@example.com")
    tab.click("Send the invitation")
    anonymous().send(Server.reset.set_password(mailed_code("ann", since), "a-password"))

    ann = signed_in("ann")
    choose(tab, "ann", "Make a steward")
    tab.click("Make them a steward")
    expect ann.send(Server.people.list()).size == 2
    choose(tab, "ann", "End their turn as steward")
    expect ann.send(Server.people.list()) fails e and e.kind is :forbidden
    choose(tab, "ann", "Remove from the board")
    tab.click("Remove them")
    expect ann.send(Server.people.list()) fails e and e.kind is :signed_out
  })
}

test "a resident or the owner who opens People is refused, and shown the way back"
    with scenarios, test_tabs {
  play(() => {
    Cast { gil, ann, .. } = full_cast()
    for outsider in [ann, gil] {
      tab = outsider.open_tab("/people")
      expect tab.texts(css("main > *"))
        == ["You don't have permission to do that.", "Go to the letters"]
      tab.click("Go to the letters")
      expect tab.address() == "/"
    }
  })
}

test "the owner can't be made a steward, or invited again as a resident" with scenarios {
  play(() => {
    steward = signed_in("admin")
    steward.send(Server.people.invite("Gil", "", "gil@example.com", :owner))
    expect steward.send(Server.people.set_role(id_of(steward, "gil"), :steward)) fails e
      and e.message == "Only a resident can be a steward."
    expect steward.send(Server.people.invite("Gil", "3", "gil@example.com", :resident)) fails e
      and e.message.contains("invited on the other side")
  })
}

test "naming the owner's address in the settings doesn't make them a steward" with scenarios {
  play(() => {
    _ = invited("gil", :owner)
    start(["ADMIN_EMAIL=gil@example.com"])
    me = signed_in("gil").send(Server.account.me())
    expect me.standing is :owner and not me.is_steward
  })
}

test "a steward can remove another, even the first, but not themselves" with scenarios {
  play(() => {
    ((ann, ann_id), first) = (invited("ann"), signed_in("admin"))
    first.send(Server.people.set_role(ann_id, :steward))
    ann.send(Server.people.set_removed(id_of(ann, "admin"), true))
    expect first.send(Server.people.list()) fails e and e.kind is :signed_out
    expect ann.send(Server.people.set_removed(ann_id, true)) fails e and e.kind is :forbidden
  })
}

test "if two stewards demote or remove each other at once, one is left" with scenarios {
  is_removal = each(true, false)
  play(() => {
    simulate(only: [], () => {
      ((ann, ann_id), sam) = (invited("ann"), signed_in("admin"))
      sam.send(Server.people.set_role(ann_id, :steward))
      (stewards, targets) = ([copy sam, copy ann], [ann_id, id_of(sam, "admin")])
      _ = tasks.map_index(
        2,
        i => stewards[i].post_call(
          if is_removal {
            Server.people.set_removed(targets[i], true)
          } else {
            Server.people.set_role(targets[i], :member)
          }
        ),
      )

      expect stewards.count(it => it.post_call(Server.people.list()).status() == 200) == 1
    })
  })
}

test "a steward who is removed and let back in is just a resident" with scenarios, test_tabs {
  play(() => {
    ((_, ann_id), sam) = (invited("ann"), signed_in("admin"))
    sam.send(Server.people.set_role(ann_id, :steward))
    sam.send(Server.people.set_removed(ann_id, true))
    choose(sam.open_tab("/people"), "ann", "Let back in")
    ann = signed_in("ann")
    expect ann.send(Server.account.me()).standing is :resident
    expect ann.send(Server.people.set_removed(id_of(sam, "admin"), true)) fails e
      and e.kind is :forbidden

    // A second press, from an old screen, doesn't undo a later choice.
    sam.send(Server.people.set_role(ann_id, :steward))
    sam.send(Server.people.set_removed(ann_id, false))
    expect ann.send(Server.account.me()).is_steward
  })
}

test "a steward lets newcomers in on either side, or turns them away" with scenarios, test_tabs {
  play(() => {
    (ann, gil, mal) =
      (joined("ann", "14").open_tab("/"), joined("gil", ""), joined("mal", "Lot 14"))
    tab = signed_in("admin").open_tab("/people")
    tab.click("Let ann in")
    tab.click("Let them in as a resident")
    expect becomes_true(15s, () => not ann.is_visible("A steward will let you in"))
    expect tab.is_visible("Lot 14 already has an account: ann.")

    tab.click("gil is the owner")
    tab.click("Let them in as the owner")
    expect gil.send(Server.account.me()).standing is :owner
    tab.click("Turn mal away")
    tab.click("Turn them away")
    expect mal.send(Server.account.me()) fails e and e.kind is :signed_out
    expect tab.texts(css("tbody .badge")) == ["Resident", "Owner", "Steward"]
  })
}

test "a newcomer's row tells an account at their lot from an invitation" with scenarios, test_tabs {
  play(() => {
    (sam, _, _) = (named_steward(), invited("Ann", lot: "14"), joined("mal", "14"))
    sam.send(Server.people.invite("Cy", "14", "cy@example.com", :resident))
    expect sam.open_tab("/people").texts(css(".newcomer .warning"))
      == ["Lot 14 already has an account: Ann.", "Lot 14 already has an unanswered invitation: Cy."]
  })
}

test "a second steward's late decision about a newcomer is refused" with scenarios {
  play(() => {
    (steward, ann) = (signed_in("admin"), joined("ann"))
    id = id_of(steward, "ann")
    expect ann.send(Server.people.let_in(id, :resident)) fails e and e.kind is :forbidden
    steward.send(Server.people.let_in(id, :resident))
    for late in [Server.people.let_in(id, :owner), Server.people.turn_away(id)] {
      expect steward.send(late) fails e and e.message == "They have already been let in."
    }
  })
}

test "a steward turns away all who were shown, but not one let in meanwhile or one who asked since"
    with scenarios, test_tabs {
  is_already_asked = each(true, false)
  play(() => {
    (sam, (flo, flo_id)) = (named_steward(), invited("flo"))
    sam.send(Server.people.set_role(flo_id, :steward))
    _ = ["ann", "bo", "cy", "di", "ed"].map(name => joined(name))
    tab = sam.open_tab("/people")
    expect tab.is_disabled("Turn away those selected")
    tab.click("Select all rows shown")
    if is_already_asked { tab.click("Turn away those selected") }
    flo.send(Server.people.let_in(id_of(flo, "cy"), :resident))
    _ = joined("wyn")
    wait(15s)
    if not is_already_asked { tab.click("Turn away those selected") }
    expect tab.is_visible(
      if is_already_asked { "Turn 5 people away?" } else { "Turn 4 people away?" }
    )
    tab.click("Turn them away")
    expect tab.is_visible("You've turned 4 people away.")
    expect tab.texts(css(".newcomer strong")) == ["wyn"] and not tab.is_checked("Select wyn")
    expect sam.send(Server.people.list()).map(it => (Text(it.name), it.standing))
      == [("Sam", :resident), ("flo", :resident), ("cy", :resident), ("wyn", :waiting)]
  })
}

test "a steward keeps one of a long waiting list, and can think better of clearing the rest"
    with scenarios, test_tabs {
  play(() => {
    for number in 1..=30 { _ = joined("mal{number}") }
    tab = signed_in("admin").open_tab("/people")
    tab.click("Select mal2")
    tab.click("Turn away those selected")
    expect tab.is_visible("Turn 1 person away?")
    tab.click("Cancel")
    expect tab.count(css(".newcomer")) == 30

    tab.click("Select all rows shown")
    tab.click("Select mal29")
    tab.click("Turn away those selected")
    expect tab.is_visible("Turn 29 people away?")
    tab.click("Turn them away")
    expect tab.texts(css(".newcomer strong")) == ["mal29"]

    tab.click("Select mal29")
    tab.click("Turn away those selected")
    tab.click("Turn them away")
    expect tab.is_visible("You've turned 1 person away.") and tab.count(css(".newcomer")) == 0
  })
}

test "turning several away spares someone who was turned away meanwhile and has asked again"
    with scenarios {
  play(() => {
    (sam, ann, _) = (signed_in("admin"), joined("ann"), joined("bo"))
    ticked: List<Text> = [id_of(sam, "ann"), id_of(sam, "bo"), id_of(sam, "ann")]
    expect ann.send(Server.people.turn_away_several(ticked)) fails e and e.kind is :forbidden
    sam.send(Server.people.turn_away(id_of(sam, "bo")))
    wait(1m)
    bo = joined("bo")
    expect sam.send(Server.people.turn_away_several(ticked)) == 1
    expect ann.send(Server.account.me()) fails e and e.kind is :signed_out
    expect bo.send(Server.account.me()).standing is :waiting
  })
}

test "someone who is let in as several are turned away is a resident, or else is gone"
    with scenarios {
  first = each(0, 1)
  play(() => {
    ((cy, cy_id), sam, ann, _) = (invited("cy"), signed_in("admin"), joined("ann"), joined("bo"))
    sam.send(Server.people.set_role(cy_id, :steward))
    (ann_id, bo_id) = (id_of(sam, "ann"), id_of(sam, "bo"))
    replies = simulate(only: [], () => tasks.map_index(2, i => if i == first {
      cy.post_call(Server.people.let_in(ann_id, :resident))
    } else {
      sam.post_call(Server.people.turn_away_several([ann_id, bo_id]))
    }))

    if replies[first].status() == 200 {
      expect replies[1 - first].body == "1" and ann.send(Server.account.me()).standing is :resident
    } else {
      expect replies[first].status() == 404 and replies[1 - first].body == "2"
      expect ann.send(Server.account.me()) fails e and e.kind is :signed_out
    }
  })
}

test "the first steward puts in their own name and lot" with scenarios, test_tabs {
  play(() => {
    steward = signed_in("admin")
    tab = steward.open_tab("/people")
    choose(tab, "Steward", "Correct the name or lot")
    tab.type("Lot number", "#22")
    tab.click("Save")
    expect tab.has_text(css("dialog"), "Enter a real name")
    tab.type("Full name", "Sam Okafor")
    tab.click("Save")
    me = steward.send(Server.account.me())
    expect (me.name, me.lot) == ("Sam Okafor", "22")
  })
}

test "nobody is given the placeholder for a name, whether or not they've pledged" with scenarios {
  play(() => {
    (steward, (ann, id)) = (signed_in("admin"), invited("ann"))
    if each(true, false) { make_pledge(ann, post_letter(ann), 5) }
    change = Edit.of(Details { name: "ann", lot: "1" }, Details { name: "Steward", lot: "1" })
    expect steward.send(Server.people.correct(id, change)) fails e
      and e.message.contains("Enter a real name")
    expect steward.send(Server.people.invite("Steward", "2", "bo@example.com", :resident)) fails e
      and e.message.contains("Enter a real name")
  })
}

test "a steward's board lists what's waiting for them, until it's done" with scenarios, test_tabs {
  play(() => {
    (steward, _, _) = (signed_in("admin"), joined("ann"), joined("gil", ""))
    tab = steward.open_tab("/")
    expect tab.has_text(
      css(".reminders"),
      "2 people are waiting to be let in. Put in your own name",
    )
    expect tab.has_text(css(".reminders"), "The owner needs an invitation")

    steward.send(Server.people.let_in(id_of(steward, "ann"), :resident))
    steward.send(Server.people.let_in(id_of(steward, "gil"), :owner))
    _ = named_steward()
    expect becomes_true(15s, () => tab.count(css(".reminders")) == 0)
  })
}

test "inviting someone who has an account changes nothing, and nor does a late cancellation"
    with scenarios {
  play(() => {
    (steward, (ann, id)) = (signed_in("admin"), invited("ann", lot: "14"))
    expect steward.send(Server.people.invite("Amy", "9", "ann@example.com", :resident)) fails e
      and e.kind is :invalid
    expect steward.send(Server.people.cancel_invitation(id)) fails e and e.kind is :invalid
    me = ann.send(Server.account.me())
    expect (me.name, me.lot, me.standing) == ("ann", "14", :resident)
  })
}

test "canceling an invitation ends its link, and frees the address for the other side"
    with scenarios {
  play(() => {
    (steward, since) = (named_steward(), checkpoint())
    make_pledge(steward, post_letter(steward), 5)
    steward.send(Server.people.invite("Gil", "3", "gil@example.com", :resident))
    code = mailed_code("gil", since)
    steward.send(Server.people.cancel_invitation(id_of(steward, "gil")))
    expect steward.send(Server.board.park()).resident_count == 1
    expect anonymous().send(Server.reset.set_password(code, "a-password")) fails _
    expect invited("gil", :owner).0.send(Server.account.me()).standing is :owner
  })
}

test "someone who is removed before they accept needs a new invitation" with scenarios {
  play(() => {
    (steward, since) = (named_steward(), checkpoint())
    steward.send(Server.people.invite("Cy", "3", "cy@example.com", :resident))
    code = mailed_code("cy", since)
    remove_and_let_back_in(steward, "cy")
    expect anonymous().send(Server.reset.set_password(code, "a-password")) fails e
      and e.code == "bad-link"
    expect steward.send(Server.board.park()).resident_count == 1
    _ = invited("Cy")
    expect steward.send(Server.board.park()).resident_count == 2
  })
}

test "a late cancellation is refused in the same words, whether or not they've pledged"
    with scenarios {
  play(() => {
    (steward, (ann, id)) = (signed_in("admin"), invited("ann"))
    (letter_id, cancellation) = (post_letter(steward), Server.people.cancel_invitation(id))
    refusal = steward.post_call(cancellation)
    make_pledge(ann, letter_id, 5)
    expect steward.post_call(cancellation).body == refusal.body
    expect progress_for(ann, letter_id).my_number == 5
  })
}

// ## Reading who is asking

const marias: List<Text> = ["maria.hernandez1958@mail.example", "maria.hernandez1958@park.example"]

// None of these is cut off, or has to be scrolled to sideways.
fn all_fit(tab: BrowserTab, selector: Str, width: Int) -> Bool {
  not tab.overflows_horizontally(css("html, {selector}"))
    and tab.bounding_boxes(css(selector)).all(it => it.x >= 0.0 and it.x + it.width <= F64(width))
}

test "on a phone, a steward can read each newcomer's whole address and warning, and is asked by it"
    with scenarios, test_tabs {
  width = each(320, 360, 390)
  play(() => {
    (sam, _) = (named_steward(), invited_at("ann", "Ann Lee", "1"))
    long: Text = "{"w".repeat(47)}@mail.example"
    for address in marias { _ = joined_at(address, "Maria Hernandez", "114") }
    _ = joined_at(long, "Walt Way", "1")
    tab = sam.open_tab("/people")
    tab.resize(width, 640)
    for words in marias + [long, "Lot 1 already has an account: Ann Lee."] {
      expect tab.count(css(".newcomer"), showing: words) == 1
    }

    expect all_fit(tab, ".newcomer > div, .newcomer :is(strong, small)", width)
    tab.click(css(".newcomer:nth-child(2) button", text: "Let in as a resident"))
    expect tab.has_text(css("dialog"), marias[1]) and all_fit(tab, "dialog, dialog p", width)
    tab.click("Let them in as a resident")
    expect sam.send(Server.people.list()).filter(it => marias.has(it.email)).map(it => it.standing)
      == [:waiting, :resident]
  })
}

// Whatever shares a line with this mark may be drawn backward.
const reversing_mark = "\u{202e}"

fn shows_as_confirmed(tab: BrowserTab, place: Str, address: Str, width: Int) -> Bool {
  parts: Text = "{place} :is(h2, p, small, strong)"
  lines = tab.texts(css(parts)).filter(line => line.contains(address))
  not lines.is_empty()
    and lines.all(line => not line.contains(reversing_mark))
    and all_fit(tab, "{place}, {parts}", width)
}

test "whatever a newcomer types, their address is whole and the right way round at any width"
    with scenarios, test_tabs {
  set_time_limit(3m)
  longest: Text = "{"w".repeat(64)}@{"{"m".repeat(60)}.".repeat(3)}museum"
  (address, name, lot) = each(
    (longest, "W".repeat(80), "W".repeat(12)),
    ("elpmaxe.liam@htims.de", "Ed Smith{reversing_mark}", "7 · {reversing_mark}"),
    ("a@b.example", "{reversing_mark}A", ""),
  )

  play(() => {
    sam = named_steward()
    for i in 0..3 {
      sam.send(Server.people.invite("{"M".repeat(79)}{i}", lot, "m{i}@example.com", :resident))
    }

    _ = joined_at(address, name, lot)
    tab = sam.open_tab("/people")
    for width in [320, 414, 600, 768, 1_000, 1_280] {
      tab.resize(width, 640)
      expect shows_as_confirmed(tab, ".newcomer", address, width)
      for button in ["Let in as a resident", "This is the owner"] {
        tab.click(css(".newcomer button", text: button))
        expect shows_as_confirmed(tab, "dialog", address, width)
        tab.click("Cancel")
      }
    }

    // The table may scroll, but doesn't cut it short either.
    tab.click(css(".newcomer button", text: "Let in as a resident"))
    tab.click("Let them in as a resident")
    for width in [320, 768, 1_280] {
      tab.resize(width, 640)
      cell = css("td", showing: address)
      expect tab.count(cell) == 1 and not tab.overflows_horizontally(cell)
    }
  })
}

// ## Two accounts with one name and lot

const bo_is_taken =
  "Another resident, or someone who's invited, already has that name and lot: Bo Day, lot 2."

test "a steward can't give a second resident Bo's name and lot, until Bo is removed"
    with scenarios {
  play(() => {
    (sam, (bo, bo_id)) = (named_steward(), invited_at("bo", "Bo Day", "2"))
    if each(false, true) { make_pledge(bo, post_letter(sam), 5) }
    second = joined_at("second", "Bo Day", "2")
    expect second.send(Server.account.me()).standing is :waiting

    wait(1m)
    (everyone, since) = (sam.send(Server.people.list()), checkpoint())
    letting_in = Server.people.let_in(id_of(sam, "second"), :resident)
    renaming = Edit.of(Details { name: "Sam", lot: "22" }, Details { name: "Bo Day", lot: "2" })
    expect sam.send(letting_in) fails e and e.message == bo_is_taken
    expect sam.send(Server.people.invite("BO DAY", "Lot 2", "b@example.com", :resident)) fails e
      and e.message == bo_is_taken
    expect sam.send(Server.people.correct(id_of(sam, "admin"), renaming)) fails e
      and e.message == bo_is_taken
    wait(1m)
    expect sam.send(Server.people.list()) == everyone and since.outgoing_calls("MAIL").is_empty()

    for _ in 0..2 {
      sam.send(Server.people.invite("Bo Day Jr.", "2", "jr@example.com", :resident))
    }

    sam.send(Server.people.invite("Bo Day", "5", "five@example.com", :resident))
    sam.send(Server.people.set_removed(bo_id, true))
    sam.send(letting_in)
    expect second.send(Server.account.me()).standing is :resident

    wait(1m)
    later = checkpoint()
    expect sam.send(Server.people.set_removed(bo_id, false)) fails e and e.message == bo_is_taken
    wait(1m)
    expect later.outgoing_calls("MAIL").is_empty()
    expect anonymous().send(Server.account.sign_in("bo@example.com", "a-password")) fails _
  })
}

test "a steward's screen gives the reason for refusing a second Bo" with scenarios, test_tabs {
  play(() => {
    (sam, (_, gone_id)) = (named_steward(), invited_at("gone", "bo day", "2"))
    sam.send(Server.people.set_removed(gone_id, true))
    sam.send(Server.people.invite("Bo Day", "2", "bo@example.com", :resident))
    _ = joined_at("second", "BO DAY", "2")
    tab = sam.open_tab("/people")
    match each("let in", "let back in", "invite", "correct") {
      "let in" => for button in ["Let BO DAY in", "Let them in as a resident"] { tab.click(button) }
      "let back in" => choose(tab, "bo day", "Let back in")
      "invite" => {
        tab.click("Invite someone")
        tab.type("Their name", "Bo Day")
        tab.type("Their lot, if they have one", "#2")
        tab.type("Their email", "third@example.com")
        tab.click("Send the invitation")
      }
      else => {
        choose(tab, "Sam", "Correct the name or lot")
        tab.type("Full name", "Bo Day")
        tab.type("Lot number", "lot 2")
        tab.click("Save")
      }
    }

    expect tab.has_text(css("body"), bo_is_taken)
  })
}

test "if two stewards let in two of the same name and lot at once, one gets in" with scenarios {
  play(() => {
    ((cy, cy_id), sam) = (invited("cy"), named_steward())
    sam.send(Server.people.set_role(cy_id, :steward))
    newcomers = ["first", "second"].map(mailbox => joined_at(mailbox, "Bo Day", "2"))
    (stewards, ids) = ([copy sam, cy], [id_of(sam, "first"), id_of(sam, "second")])
    replies = simulate(
      only: [],
      () => tasks.map_index(2, i => stewards[i].post_call(Server.people.let_in(ids[i], :resident))),
    )

    expect replies.count(it => it.status() == 200) == 1
    expect replies.count(it => it.contains("already has that name and lot")) == 1
    expect newcomers.count(it => it.send(Server.account.me()).standing is :resident) == 1
  })
}

test "of two who matched under an earlier release, either can be kept, corrected or removed" {
  bo = Person { name: "Bo Day", lot: "2", side: :resident }
  var db = sample_state()
  for id in ["first", "second"] { db.people.put(id, bo) }
  id = each("first", "second")
  for kept in [bo, Person { ..bo, name: "BO DAY" }] { put_unless_namesake(edit db, id, kept) }
  put_unless_namesake(
    edit db,
    id,
    each(Person { ..bo, name: "Bo Day Jr." }, Person { ..bo, is_removed: true }),
  )
  expect put_unless_namesake(edit db, id, bo) fails e and e.message == bo_is_taken
}

test "a new address in the settings adds a steward, though the first has yet to put in their name"
    with scenarios {
  play(() => {
    start(["ADMIN_EMAIL=flo@example.com"])
    expect signed_in("flo").send(Server.people.list()).map(it => (Text(it.name), it.is_steward))
      == [("Steward", true), ("Steward", true)]
  })
}

// ## Against a plain model

type Who = ann | bo | cy

type Step =
  | invite(Who, Side)
  | accept(Who)
  | cancel_invitation(Who)
  | let_in(Who, Side)
  | turn_away(Who)
  | turn_away_several(List<Who>)
  | set_removed(Who, Bool)
  | set_role(Who, Role)
  | correct(Who, is_renamed: Bool, has_moved: Bool)

data Entry {
  side: Side?,
  is_invited: Bool = false,
  has_link: Bool = false,  // Removing someone ends their link, and they need a new invitation.
  is_removed: Bool = false,
  is_steward: Bool = false,
  has_pledged: Bool = false,
  is_renamed: Bool = false,
  has_moved: Bool = false,
}

fn details_for(who: Who, is_renamed: Bool, has_moved: Bool) -> Details {
  Details {
    name: if is_renamed { "Lee" } else { who.name },
    lot: if has_moved { "4" } else { "1" },
  }
}

// Takes the step in the model, and returns whether it's allowed.
fn take_plainly(edit entries: Map<Who, Entry>, step: Step) -> Bool {
  var next = copy entries
  if not take_whatever_their_names(edit next, step) { return false }
  residents = next
    .filter((_, it) => plain_standing(it) is :resident)
    .map((who, it) => details_for(who, it.is_renamed, it.has_moved))
  if residents.any(one => residents.count(other => other == one) > 1) { return false }
  entries = next
  true
}

fn take_whatever_their_names(edit entries: Map<Who, Entry>, step: Step) -> Bool {
  match step {
    :invite(who, side) => {
      entry = copy entries.get_or_insert(who, Entry { side, is_invited: true })
      if not entry.is_invited or entry.side != some(side) or entry.is_removed { return false }
      entries[who] = Entry { ..entry, has_link: true, is_renamed: false, has_moved: false }
    }
    :accept(who) if entries.get(who)?.has_link == true => entries[who] = Entry {
      ..entries[who],
      is_invited: false,
      has_link: false,
    }
    :cancel_invitation(who) if entries.get(who)?.is_invited == true => _ = entries.swap_remove(who)
    :let_in(who, side) if entries.has(who) and entries[who].side is none => entries[who].side = side
    :turn_away(who) if entries.has(who) and entries[who].side is none =>
      _ = entries.swap_remove(who)
    :turn_away_several(ticked) =>
      entries.retain((who, entry) => not ticked.has(who) or plain_standing(entry) != :waiting)
    :set_removed(who, is_removed) if entries.has(who) => {
      entries[who].is_removed = is_removed
      if is_removed {
        entries[who] = Entry {
          ..entries[who],
          has_link: false,
          has_pledged: false,
          is_steward: false,
        }
      }
    }
    :set_role(who, role)
      if entries.has(who) and (role is :member or plain_standing(entries[who]) is :resident) =>
        entries[who].is_steward = role is :steward
    :correct(who, is_renamed, has_moved) if entries.has(who) => entries[who] = Entry {
      ..entries[who],
      is_renamed,
      has_moved,
    }
    else => return false
  }

  true
}

// This goes by what became of their entry, whichever step did it.
fn is_owed_mail(was: Entry?, now: Entry?) -> Bool {
  earlier = was else return false
  later = now else return false
  earlier.side == some(:resident)
    and not earlier.is_invited
    and (later.is_removed, later.is_renamed, later.has_moved)
      != (earlier.is_removed, earlier.is_renamed, earlier.has_moved)
}

// For each mail to them but an invitation, says whether it names the steward.
fn mails_naming_sam(name: Str, since: Checkpoint) -> List<Bool> {
  since.outgoing_calls("MAIL {name}@example.com")
    .filter(mail => not mail.body.contains("/reset#"))
    .map(mail => mail.body.contains("Sam"))
}

fn plain_standing(entry: Entry) -> Standing {
  match (entry.is_removed, entry.side) {
    (true, _) => :removed
    (false, none) => :waiting
    (false, some(:resident)) => :resident
    (false, some(:owner)) => :owner
  }
}

fn account_of(steward: TestClient, who: Who) -> Account? {
  copy steward.send(Server.people.list()).first_where(it => it.email == "{who.name}@example.com")
}

// Returns the reply's status.
fn take_really(sam: TestClient, step: Step) -> Int {
  reply = match step {
    :invite(who, side) =>
      sam.post_call(Server.people.invite(who.name, "1", "{who.name}@example.com", side))
    :accept(who) => anonymous().post_call(Server.reset.set_password(last_code(who), "a-password"))
    :cancel_invitation(who) => sam.post_call(Server.people.cancel_invitation(id_for(sam, who)))
    :let_in(who, side) => sam.post_call(Server.people.let_in(id_for(sam, who), side))
    :turn_away(who) => sam.post_call(Server.people.turn_away(id_for(sam, who)))
    :turn_away_several(ticked) =>
      sam.post_call(Server.people.turn_away_several(ticked.map(who => id_for(sam, who))))
    :set_removed(who, is_removed) =>
      sam.post_call(Server.people.set_removed(id_for(sam, who), is_removed))
    :set_role(who, role) => sam.post_call(Server.people.set_role(id_for(sam, who), role))
    :correct(who, is_renamed, has_moved) => {
      now = details_for(who, is_renamed, has_moved)
      was = account_of(sam, who).map(it => Details { name: it.name, lot: it.lot }) else now
      sam.post_call(Server.people.correct(id_for(sam, who), Edit.of(was, now)))
    }
  }

  reply.status()
}

// The code in their latest invitation, if they've had one.
fn last_code(who: Who) -> Text {
  mails = Checkpoint {}.outgoing_calls("MAIL {who.name}@example.com")
  link = mails.flat_map(mail => mail.body.lines()).last_where(line => line.contains("/reset#"))
  Text(link?.cut('#').1 else "none")
}

fn id_for(steward: TestClient, who: Who) -> Text { account_of(steward, who)?.id else "gone" }

// A step that broke a rule would get 500, so this also tries the rules that aren't proved.
test "whatever a steward does, the roll, the counts and the mail agree with a plain model" (
  steps: List<Step>,
) with scenarios {
  set_time_limit(2m)
  play(() => {
    (sam, (ann, _), _) = (named_steward(), invited("ann"), joined("bo"))
    letter_id = post_letter(sam)
    make_pledge(ann, letter_id, 1)
    var entries = Map.of_pairs<Who, Entry>([
      (:ann, Entry { side: :resident, has_pledged: true }),
      (:bo, Entry { side: none }),
    ])

    for step in steps[..min(steps.size, 16)] {
      (earlier, since) = (copy entries, checkpoint())
      status = take_really(sam, step)
      if take_plainly(edit entries, step) {
        expect status == 200
      } else {
        expect 400 <= status < 500
      }

      wait(10s)
      expect mails_naming_sam("admin", since) == []
      for who in Who.all {
        expect mails_naming_sam(who.name, since)
          == if is_owed_mail(earlier.get(who), entries.get(who)) { [true] } else { [] }
        expect account_of(sam, who).map(it => (it.standing, it.is_invited, it.is_steward))
          == entries.get(who).map(it => (plain_standing(it), it.is_invited, it.is_steward))
      }

      expect progress_for(sam, letter_id).pledged == entries.count((_, it) => it.has_pledged)
      accounts = entries.values().filter(it => not it.is_invited and not it.is_removed)
      expect sam.send(Server.board.park()) == Park {
        resident_count: 1 + accounts.count(it => it.side == some(:resident)),
        has_owner: accounts.any(it => it.side == some(:owner)),
      }
    }
  })
}
