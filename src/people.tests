import test_tabs { BrowserTab, css }
import server/scenarios { TestClient, anonymous, becomes_true, checkpoint, start }
import ./account { joined, mailed_code, signed_in }
import ./main { play }
import ./people
import ./pledging { make_pledge, notice_for }
import ./reset
import ./writing { post_letter }
import ./board

// Returns someone whom the first steward has invited, and their account's id.
pub fn invited(name: Str, side: Side = :resident, lot: Str = "1") -> (TestClient, Text) {
  (steward, since) = (signed_in("admin"), checkpoint())
  steward.send(Server.people.invite(name, lot, "{name.lower_ascii()}@example.com", side))
  anonymous().send(Server.reset.set_password(mailed_code(name, since), "a-password"))
  (signed_in(name), id_of(steward, name))
}

pub fn id_of(steward: TestClient, name: Str) -> Text {
  (everyone, email) = (steward.send(Server.people.list()), "{name.lower_ascii()}@example.com")
  copy (everyone.first_where(it => it.email == email) else panic("not listed")).id
}

fn choose(tab: BrowserTab, name: Str, item: Str) {
  tab.click("Change {name}")
  tab.click(item)
}

test "a steward invites a resident, makes them a steward, undoes that, and removes them"
    with scenarios, test_tabs {
  play(() => {
    (tab, since) = (signed_in("admin").open_tab("/"), checkpoint())
    tab.click("People")
    tab.click("Invite someone")
    tab.type("Their name", "ann")
    tab.type("Their email", "ann@example.com")
    tab.click("Send the invitation")
    anonymous().send(Server.reset.set_password(mailed_code("ann", since), "a-password"))

    ann = signed_in("ann")
    choose(tab, "ann", "Make a steward")
    tab.click("Make them a steward")
    expect ann.send(Server.people.list()).size == 2
    choose(tab, "ann", "End their turn as steward")
    expect ann.send(Server.people.list()) fails e and e.kind is :forbidden
    choose(tab, "ann", "Remove from the board")
    tab.click("Remove them")
    expect ann.send(Server.people.list()) fails e and e.kind is :signed_out
  })
}

test "the owner can't be made a steward, or invited again as a resident" with scenarios {
  play(() => {
    steward = signed_in("admin")
    steward.send(Server.people.invite("Gil", "", "gil@example.com", :owner))
    expect steward.send(Server.people.set_role(id_of(steward, "gil"), :steward)) fails e
      and e.message == "Only a resident can be a steward."
    expect steward.send(Server.people.invite("Gil", "3", "gil@example.com", :resident)) fails e
      and e.message.contains("invited on the other side")
  })
}

test "naming the owner's address in the settings doesn't make them a steward" with scenarios {
  play(() => {
    _ = invited("gil", :owner)
    start(["ADMIN_EMAIL=gil@example.com"])
    me = signed_in("gil").send(Server.account.me())
    expect me.standing is :owner and not me.is_steward
  })
}

test "a steward can remove another, even the first, but not themselves" with scenarios {
  play(() => {
    ((ann, ann_id), first) = (invited("ann"), signed_in("admin"))
    first.send(Server.people.set_role(ann_id, :steward))
    ann.send(Server.people.set_removed(id_of(ann, "admin"), true))
    expect first.send(Server.people.list()) fails e and e.kind is :signed_out
    expect ann.send(Server.people.set_removed(ann_id, true)) fails e and e.kind is :forbidden
  })
}

test "a steward lets newcomers in on either side, or turns them away" with scenarios, test_tabs {
  play(() => {
    (ann, gil, mal) =
      (joined("ann", "14").open_tab("/"), joined("gil", ""), joined("mal", "Lot 14"))
    tab = signed_in("admin").open_tab("/people")
    tab.click("Let ann in")
    tab.click("Let them in as a resident")
    expect becomes_true(15s, () => not ann.is_visible("A steward will let you in"))
    expect tab.is_visible("Lot 14 already has an account: ann.")

    tab.click("gil is the owner")
    tab.click("Let them in as the owner")
    expect gil.send(Server.account.me()).standing is :owner
    tab.click("Turn mal away")
    tab.click("Turn them away")
    expect mal.send(Server.account.me()) fails e and e.kind is :signed_out
    expect tab.texts(css("tbody .badge")) == ["Resident", "Owner", "Steward"]
  })
}

test "a second steward's late decision about a newcomer is refused" with scenarios {
  play(() => {
    (steward, ann) = (signed_in("admin"), joined("ann"))
    id = id_of(steward, "ann")
    expect ann.send(Server.people.let_in(id, :resident)) fails e and e.kind is :forbidden
    steward.send(Server.people.let_in(id, :resident))
    for late in [Server.people.let_in(id, :owner), Server.people.turn_away(id)] {
      expect steward.send(late) fails e and e.message == "They have already been let in."
    }
  })
}

test "the first steward puts in their own name and lot" with scenarios, test_tabs {
  play(() => {
    steward = signed_in("admin")
    tab = steward.open_tab("/people")
    choose(tab, "Steward", "Correct the name or lot")
    tab.type("Full name", "Sam Okafor")
    tab.type("Lot number", "#22")
    tab.click("Save")
    me = steward.send(Server.account.me())
    expect (me.name, me.lot) == ("Sam Okafor", "22")
  })
}

test "a steward's board lists what's waiting for them, until it's done" with scenarios, test_tabs {
  play(() => {
    (steward, _, _) = (signed_in("admin"), joined("ann"), joined("gil", ""))
    tab = steward.open_tab("/")
    expect tab.has_text(
      css(".reminders"),
      "2 people are waiting to be let in. Put in your own name",
    )
    expect tab.has_text(css(".reminders"), "The owner needs an invitation")

    steward.send(Server.people.let_in(id_of(steward, "ann"), :resident))
    steward.send(Server.people.let_in(id_of(steward, "gil"), :owner))
    change = Edit.of(Details { name: "Steward", lot: "" }, Details { name: "Sam", lot: "22" })
    _ = steward.send(Server.people.correct(id_of(steward, "admin"), change))
    expect becomes_true(15s, () => tab.count(css(".reminders")) == 0)
  })
}

test "inviting someone who has an account changes nothing, and nor does a late cancellation"
    with scenarios {
  play(() => {
    (steward, (ann, id)) = (signed_in("admin"), invited("ann", lot: "14"))
    expect steward.send(Server.people.invite("Amy", "9", "ann@example.com", :resident)) fails e
      and e.kind is :invalid
    expect steward.send(Server.people.cancel_invitation(id)) fails e and e.kind is :invalid
    me = ann.send(Server.account.me())
    expect (me.name, me.lot, me.standing) == ("ann", "14", :resident)
  })
}

test "canceling an invitation ends its link, and frees the address for the other side"
    with scenarios {
  play(() => {
    (steward, since) = (signed_in("admin"), checkpoint())
    make_pledge(steward, post_letter(steward), 5)
    steward.send(Server.people.invite("Gil", "3", "gil@example.com", :resident))
    code = mailed_code("gil", since)
    steward.send(Server.people.cancel_invitation(id_of(steward, "gil")))
    expect steward.send(Server.board.park()).resident_count == 1
    expect anonymous().send(Server.reset.set_password(code, "a-password")) fails _
    expect invited("gil", :owner).0.send(Server.account.me()).standing is :owner
  })
}

test "a late cancellation is refused in the same words, whether or not they've pledged"
    with scenarios {
  play(() => {
    (steward, (ann, id)) = (signed_in("admin"), invited("ann"))
    (letter_id, cancellation) = (post_letter(steward), Server.people.cancel_invitation(id))
    refusal = steward.post_call(cancellation)
    make_pledge(ann, letter_id, 5)
    expect steward.post_call(cancellation).body == refusal.body
    expect notice_for(ann, letter_id).my_number == 5
  })
}
