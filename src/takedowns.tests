import calls { Edit }
import test_tabs { css }
import server/scenarios { wait }
import ./helpers/accounts { Cast, full_cast, invited, signed_in }
import ./helpers/letters { names_on, post_letter, send_letter, supporters, taking_down, wording_of }
import ./main { play }
import ./writing

test "a steward takes a letter down, and residents are told who did and why"
    with scenarios, test_tabs {
  play(() => {
    ((zed, _), (gil, _)) = (invited("zed"), invited("gil", :owner))
    id = post_letter(zed)
    _ = supporters(id, [5])
    expect not zed.open_tab("/letters/{id}").is_visible("Take this down, as steward")
    tab = signed_in("admin").open_tab("/letters/{id}")
    tab.click("Take this down, as steward")
    tab.type("Your reason", "The road was paved.")
    tab.click("Take it down")
    expect tab.address() == "/"

    board = zed.open_tab("/")
    expect board.count(css(".notice")) == 0
    expect board.texts(css(".takedown")) == [
      "Steward took down a letter under “Roads and lighting” on Mar 1, 2027: The road was paved.",
    ]
    expect gil.send(Server.takedowns.recent()).is_empty()
  })
}

test "a takedown is listed for 30 days" with scenarios {
  play(() => {
    sam = signed_in("admin")
    sam.send(taking_down(post_letter(sam)))
    wait(719h)
    expect sam.send(Server.takedowns.recent()).size == 1
    wait(1h)
    expect signed_in("admin").send(Server.takedowns.recent()).is_empty()
  })
}

test "only a steward takes a letter down, and not once it's reworded or sent" with scenarios {
  play(() => {
    (sam, (zed, _)) = (signed_in("admin"), invited("zed"))
    id = post_letter(zed)
    expect zed.send(taking_down(id)) fails e and e.kind is :forbidden
    _ = zed.send(Server.writing.reword(id, Edit.of(wording_of("Potholes"), wording_of("Ruts"))))
    expect sam.send(taking_down(id)) fails e and e.code == "changed_elsewhere"
    send_letter(supporters(id, [1])[0], id)
    expect sam.send(taking_down(id, "Ruts")) fails e and e.message.contains("already been sent")
    expect names_on(sam, id) == ["Ann"]
  })
}

test "the latest takedown is listed first, whichever letter was posted first"
    with scenarios, test_tabs {
  play(() => {
    Cast { sam, ann, bo, .. } = full_cast()
    (rent, roads) = (post_letter(ann, "Rent"), post_letter(ann, "Roads"))
    sam.send(taking_down(roads, "Roads", "Paved."))
    wait(1m)
    sam.send(taking_down(rent, "Rent", "Frozen."))
    line = "Sam Fox took down a letter under “Roads and lighting” on Mar 1, 2027:"
    expect bo.open_tab("/").texts(css(".takedown")) == ["{line} Frozen.", "{line} Paved."]
  })
}
