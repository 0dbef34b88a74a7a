import test_tabs { css }
import server/scenarios { wait }
import ./account { joined, signed_in }
import ./main { play }
import ./people { id_of, invited, named_steward }
import ./pledging { make_pledge, supporters }
import ./sending { send_letter }
import ./writing { post_letter }

test "someone who is waiting to be let in can't read even a sent letter" with scenarios {
  play(() => {
    (id, wyn) = (post_letter(signed_in("admin")), joined("wyn"))
    send_letter(supporters(id, [1])[0], id)
    expect wyn.send(Server.board.all()).sent.is_empty()
    expect wyn.send(Server.board.letter(id)) fails e and e.kind is :not_found
  })
}

test "only residents are counted, and only they are told the count" with scenarios {
  play(() => {
    (sam, (gil, _), wyn) = (signed_in("admin"), invited("gil", :owner), joined("wyn"))
    _ = (invited("ann"), invited("bo"))
    sam.send(Server.people.set_removed(id_of(sam, "bo"), true))
    expect sam.send(Server.board.park()) == Park { resident_count: 2, has_owner: true }
    for outsider in [gil, wyn] {
      expect outsider.send(Server.board.park()).resident_count == 0
    }
  })
}

test "the letter that was sent last is listed first" with scenarios, test_tabs {
  play(() => {
    (sam, (gil, _)) = (named_steward(), invited("gil", :owner))
    (rent, trees, lights) =
      (post_letter(sam, "Rent"), post_letter(sam, "Trees"), post_letter(sam, "Lights"))
    for id in [trees, rent, lights] {
      make_pledge(sam, id, 1)
      send_letter(sam, id)
      wait(1m)
    }

    expect gil.open_tab("/").texts(css(".sent-list h3")) == ["Lights", "Rent", "Trees"]
  })
}

test "a card offers Send only to the group, and shows others their own number"
    with scenarios, test_tabs {
  play(() => {
    (zed, _) = invited("zed")
    id = post_letter(zed)
    [ann, _, cy] = supporters(id, [2, 2, 7]) else panic("three were asked for")
    expect ann.open_tab("/").texts(css(".notice .badge")) == ["You can send this"]
    expect cy.open_tab("/").texts(css(".notice .badge")) == ["You'll sign if 7 do"]
    tab = zed.open_tab("/")
    expect tab.count(css(".notice .badge")) == 0
    expect tab.texts(css(".notice .tally p")) == ["3 pledges, 2 ready to sign"]
  })
}
