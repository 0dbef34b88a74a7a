import test_tabs
import server/scenarios { TestClient, anonymous, checkpoint }
import ./account { mailed_code, signed_in }
import ./main { play }
import ./people
import ./reset

// Returns someone whom the first steward has invited, and their account's id.
pub fn invited(name: Str, side: Side = :resident, lot: Str = "1") -> (TestClient, Text) {
  (steward, since) = (signed_in("admin"), checkpoint())
  steward.send(Server.people.invite(name, lot, "{name.lower_ascii()}@example.com", side))
  anonymous().send(Server.reset.set_password(mailed_code(name, since), "a-password"))
  (signed_in(name), id_of(steward, name))
}

pub fn id_of(steward: TestClient, name: Str) -> Text {
  (everyone, email) = (steward.send(Server.people.list()), "{name.lower_ascii()}@example.com")
  copy (everyone.first_where(it => it.email == email) else panic("not listed")).id
}

test "a steward invites a resident, makes them a steward, undoes that, and removes them"
    with scenarios, test_tabs {
  play(() => {
    (tab, since) = (signed_in("admin").open_tab("/"), checkpoint())
    tab.click("People")
    tab.type("Their name", "ann")
    tab.type("Their email", "ann@example.com")
    tab.click("Send the invitation")
    anonymous().send(Server.reset.set_password(mailed_code("ann", since), "a-password"))

    ann = signed_in("ann")
    tab.click("Make ann a steward")
    expect ann.send(Server.people.list()).size == 2
    tab.click("End ann's turn as steward")
    expect ann.send(Server.people.list()) fails e and e.kind is :forbidden
    tab.click("Remove ann")
    expect ann.send(Server.people.list()) fails e and e.kind is :signed_out
  })
}

test "the owner can't be made a steward, or invited again as a resident" with scenarios {
  play(() => {
    steward = signed_in("admin")
    steward.send(Server.people.invite("Gil", "", "gil@example.com", :owner))
    expect steward.send(Server.people.set_role(id_of(steward, "gil"), :steward)) fails e
      and e.message == "Only a resident can be a steward."
    expect steward.send(Server.people.invite("Gil", "3", "gil@example.com", :resident)) fails e
      and e.message.contains("invited on the other side")
  })
}

test "a steward can remove another, even the first, but not themselves" with scenarios {
  play(() => {
    ((ann, ann_id), first) = (invited("ann"), signed_in("admin"))
    first.send(Server.people.set_role(ann_id, :steward))
    ann.send(Server.people.set_removed(id_of(ann, "admin"), true))
    expect first.send(Server.people.list()) fails e and e.kind is :signed_out
    expect ann.send(Server.people.set_removed(ann_id, true)) fails e and e.kind is :forbidden
  })
}
