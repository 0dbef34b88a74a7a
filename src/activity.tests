// Each list of letters has the latest activity first.
import calls { Edit, Seen }
import test_tabs { BrowserTab, css }
import time
import server/scenarios { TestClient, becomes_true, kill, set_disk_fault, start, stored_rows, wait }
import ./helpers/accounts {
  correct, id_of, invited, named_steward, remove_and_let_back_in, signed_in,
}
import ./helpers/letters {
  add_names_to, adding, gathering_for, make_pledge, names_on, post_letter, send_letter, sent_alone,
  settling, terms_for, wording_of,
}
import ./helpers/scenes { wait_until }
import ./letter { Body, Wording }
import ./main { play }
import ./people
import ./pledging { Terms }
import ./sending { Addition }
import ./threads
import ./writing

// Sam is the steward, Gil is the owner, and the rest are residents.
fn play_in_park(scene: fn()) {
  play(() => {
    _ = (named_steward(), invited("Gil", :owner))
    for name in ["Ann", "Bo", "Cy", "Di"] { _ = invited(name) }
    scene()
  })
}

// Day 1 is March 1, when a scene starts.
fn go_to_day(day: Int) {
  ten_on_day_1 = time.parse("2027-03-01T10:00:00Z") else panic("it's a time")
  wait_until(ten_on_day_1 + 24h * (day - 1))
}

// What a list on the screen says, as in "Water (4), Rent (2)" for March 4 and March 2.
fn listed(tab: BrowserTab, list: Str) -> Text {
  (titles, days) = (tab.texts(css("{list} a")), tab.texts(css("{list} .activity")))
  expect titles.size == days.size
  List
    .filled_by(titles.size, i => {
      Text("{titles[i]} ({days[i].replace("Last activity Mar ", "").replace(", 2027", "")})")
    })
    .join(", ")
}

fn listed_for(name: Str, list: Str) -> Text {
  tab = signed_in(name).open_tab("/")
  shown = listed(tab, list)
  tab.close()
  shown
}

fn unsent_for(name: Str) -> Text { listed_for(name, ".notices") }

fn sent_for(name: Str) -> Text { listed_for(name, ".sent-list") }

fn reword(writer: TestClient, id: Str, body: Body) {
  saved = writer.send(Server.writing.own_wording(id))
  _ = writer.send(Server.writing.reword(id, Edit.of(saved, Wording { ..saved, body })))
}

test "a new pledge or new words put an unsent letter first, on a board that's open"
    with scenarios, test_tabs {
  play_in_park(() => {
    (ann, bo) = (signed_in("Ann"), signed_in("Bo"))
    water = post_letter(ann, "Water")
    go_to_day(2)
    rent = post_letter(ann, "Rent")
    go_to_day(3)
    _ = post_letter(ann, "Roads")
    expect unsent_for("Cy") == "Roads (3), Rent (2), Water (1)"

    go_to_day(4)
    tab = signed_in("Cy").open_tab("/")
    make_pledge(bo, water, 5)
    expect becomes_true(15s, () => listed(tab, ".notices") == "Water (4), Roads (3), Rent (2)")
    tab.close()

    go_to_day(5)
    reword(ann, rent, "Please freeze it.")
    expect unsent_for("Cy") == "Rent (5), Water (4), Roads (3)"
    expect signed_in("Cy").open_tab("/").texts(css(".notice:nth-child(2) .dates > *"))
      == ["Last activity Mar 4, 2027", "Posted Mar 1, 2027"]
  })
}

test "a changed number, a take-back, a correction, a reading and a refusal move nothing"
    with scenarios, test_tabs {
  play_in_park(() => {
    [sam, ann, bo, cy, di] =
      ["admin", "Ann", "Bo", "Cy", "Di"].map(name => signed_in(name)) else panic("there are five")
    water = post_letter(ann, "Water")
    for supporter in [copy bo, copy cy] { make_pledge(supporter, water, 5) }
    go_to_day(2)
    _ = post_letter(ann, "Rent")

    go_to_day(3)
    make_pledge(bo, water, 4)
    cy.send(Server.pledging.take_back(water))
    correct(sam, id_of(sam, "bo"), ("Bo", "1"), ("Bo", "2"))
    reader = di.open_tab("/letters/{water}")
    reader.type("Signers needed, counting you", "0")
    reader.click("Pledge privately")
    expect reader.has_text(css(".pledge"), "Choose a number from 1 to 999.")
    reader.close()
    misread = Terms { id: water, wording: wording_of("Wells"), my_number: none, my_take_backs: 0 }
    expect di.send(Server.pledging.pledge(Seen.of(misread), 5)) fails e
      and e.message.contains("Read it again")
    expect unsent_for("Ann") == "Rent (2), Water (1)"

    go_to_day(4)
    make_pledge(cy, water, 6)
    expect unsent_for("Ann") == "Water (4), Rent (2)"
    go_to_day(5)
    cy.send(Server.pledging.take_back(water))
    expect unsent_for("Ann") == "Water (4), Rent (2)"
  })
}

test "saving the same words isn't activity, and a removal doesn't undo a pledge's"
    with scenarios, test_tabs {
  play_in_park(() => {
    (sam, ann) = (signed_in("admin"), signed_in("Ann"))
    (water, rent) = (post_letter(ann, "Water"), post_letter(ann, "Rent"))
    go_to_day(2)
    make_pledge(signed_in("Bo"), water, 5)
    go_to_day(3)
    reword(ann, rent, wording_of("Rent").body)
    sam.send(Server.people.set_removed(id_of(sam, "bo"), true))
    expect unsent_for("Ann") == "Water (2), Rent (1)"
  })
}

test "sent letters with no later activity go by their sending, and not by their posting"
    with scenarios, test_tabs {
  play(() => {
    (sam, (gil, _)) = (named_steward(), invited("gil", :owner))
    (rent, trees, lights) =
      (post_letter(sam, "Rent"), post_letter(sam, "Trees"), post_letter(sam, "Lights"))
    for id in [trees, rent, lights] {
      make_pledge(sam, id, 1)
      send_letter(sam, id)
      wait(1m)
    }

    expect gil.open_tab("/").texts(css(".sent-list h3")) == ["Lights", "Rent", "Trees"]
  })
}

test "a thread puts its letter first, but only for those who are part of it"
    with scenarios, test_tabs {
  play_in_park(() => {
    ann = signed_in("Ann")
    (rent, water) = (post_letter(ann, "Rent"), post_letter(ann, "Water"))
    for id in [copy rent, copy water] { make_pledge(ann, id, 1) }
    send_letter(ann, water)
    go_to_day(2)
    send_letter(ann, rent)
    for name in ["Ann", "Gil"] { expect sent_for(name) == "Rent (2), Water (1)" }

    go_to_day(3)
    tabs = ["Ann", "Gil"].map(name => signed_in(name).open_tab("/"))
    signed_in("Gil").send(Server.threads.write(water, "I'll see to it.", true))
    wait(15s)
    for tab in tabs {
      expect listed(tab, ".sent-list") == "Water (3), Rent (2)"
      tab.close()
    }

    wait(1h)
    ann.send(settling(rent, 0))
    if each(false, true) {
      kill()
      start([])
    }

    for name in ["Ann", "Gil"] { expect sent_for(name) == "Rent (3), Water (3)" }
    for name in ["Cy", "admin"] { expect sent_for(name) == "Rent (2), Water (1)" }
  })
}

// Ann sends Water alone on day 1, and Rent on day 2. Returns Water's id.
fn send_water_then_rent() -> Text {
  water = sent_alone(signed_in("Ann"), "Water")
  go_to_day(2)
  _ = sent_alone(signed_in("Ann"), "Rent")
  water
}

test "a pledge puts a sent letter first for residents, and added names do for the owner too"
    with scenarios, test_tabs {
  play_in_park(() => {
    (water, bo) = (send_water_then_rent(), signed_in("Bo"))
    go_to_day(3)
    tab = signed_in("Ann").open_tab("/")
    make_pledge(bo, water, 2)
    expect becomes_true(15s, () => listed(tab, ".sent-list") == "Water (3), Rent (2)")
    tab.close()
    expect sent_for("Bo") == "Water (3), Rent (2)" and sent_for("Gil") == "Rent (2), Water (1)"

    go_to_day(4)
    add_names_to(bo, water)
    for name in ["Ann", "Bo", "Cy", "Gil"] {
      expect sent_for(name) == "Water (4), Rent (2)"
      expect signed_in(name).open_tab("/").texts(css(".sent-list li:first-child .dates > *"))
        == ["Last activity Mar 4, 2027", "Sent Mar 1, 2027"]
    }
  })
}

test "an open letter stays put as its pledge is changed, and then taken back or erased"
    with scenarios, test_tabs {
  play_in_park(() => {
    (water, bo, sam) = (send_water_then_rent(), signed_in("Bo"), signed_in("admin"))
    go_to_day(3)
    make_pledge(bo, water, 9)
    go_to_day(4)
    make_pledge(bo, water, 8)
    if each(true, false) {
      bo.send(Server.pledging.take_back(water))
    } else {
      sam.send(Server.people.set_removed(id_of(sam, "bo"), true))
    }

    kill()
    start([])
    expect sent_for("Ann") == "Water (3), Rent (2)"
  })
}

test "a pledge stops counting at the moment of closing, even if it can't be erased yet"
    with scenarios, test_tabs {
  play_in_park(() => {
    water = send_water_then_rent()
    go_to_day(10)
    make_pledge(signed_in("Bo"), water, 9)
    expect sent_for("Ann") == "Water (10), Rent (2)"

    closes_at = (gathering_for(signed_in("Ann"), water) else panic("it's open")).closes_at
    wait_until(closes_at - 30s)
    (tab, is_disk_full) = (signed_in("Ann").open_tab("/"), each(false, true))
    if is_disk_full { set_disk_fault(:full) }
    wait_until(closes_at - 1s)
    expect listed(tab, ".sent-list") == "Water (10), Rent (2)"
    wait(5s)
    expect listed(tab, ".sent-list") == "Rent (2), Water (1)"
    if is_disk_full {
      expect stored_rows("open").size == 2
    } else {
      tab.close()
      go_to_day(33)
      expect sent_for("Ann") == "Rent (2), Water (1)"
    }
  })
}

// ## Against a plain model

type Which = Int where 0 <= it <= 3

// Ann rewords, sends and settles, Gil writes, and the rest are Bo's. Any of them may be refused.
type Deed = reword | pledge_2 | pledge_9 | take_back | send | add_name | write | settle
type Step = act(Which, Deed) | leave_and_return | close | restart

// Who can know of something that happened.
type Audience = everyone | residents | thread
data Event { letter: Int, audience: Audience }

// Returns who can know of it, if it was activity.
fn try_deed(id: Str, deed: Deed, round: Int) -> Audience? {
  (ann, bo, gil) = (signed_in("Ann"), signed_in("Bo"), signed_in("Gil"))
  had_pledge = terms_for(bo, id).my_number is not none
  {
    match deed {
      :reword => reword(ann, id, Body.of("Draft {round}") else panic("it fits"))
      :pledge_2 => make_pledge(bo, id, 2)
      :pledge_9 => make_pledge(bo, id, 9)
      :take_back => bo.send(Server.pledging.take_back(id))
      :send => {
        make_pledge(ann, id, 1)
        send_letter(ann, id)
      }
      :add_name => bo.send(adding(Addition { id, added: 1, total: 2, waiting: 0 }))
      :write => gil.send(Server.threads.write(id, "I'll see to it.", true))
      :settle => ann.send(settling(id, ann.send(Server.threads.messages(id))?.size else 0))
    }
  } catch _ {
    return none
  }

  match deed {
    :reword | :send | :add_name => :everyone
    :pledge_2 | :pledge_9 => if had_pledge { none } else { :residents }
    :take_back => none
    :write | :settle => :thread
  }
}

test "after any steps, each reader's lists go by the last activity that they can know of" (
  steps: List<Step>,
) with scenarios, test_tabs {
  set_time_limit(3m)
  titles = ["Water", "Rent", "Roads", "Trees"]
  play_in_park(() => {
    var ids = List<Text>(), events = List<Event>()
    for letter, title in titles {
      ann = signed_in("Ann")
      ids.push(if letter < 2 { sent_alone(ann, title) } else { post_letter(ann, title) })
      events.push(Event { letter, audience: :everyone })

      // The older letter in each list starts with a pledge, or few runs would change one.
      if letter % 2 == 0 { make_pledge(signed_in("Bo"), ids[letter], 2) }
      wait(1s)
    }

    for round, step in steps[..min(steps.size, 12)] {
      match step {
        :act(letter, deed) => if try_deed(ids[letter], deed, round) is some(audience) {
          events.push(Event { letter, audience })
        }
        :leave_and_return => remove_and_let_back_in(signed_in("admin"), "bo")
        :close => {
          wait(720h)
          ann = signed_in("Ann")
          events.retain(it => it.audience != :residents or names_on(ann, ids[it.letter]) is none)
        }
        :restart => {
          kill()
          start([])
        }
      }

      wait(1s)
    }

    for name in ["Ann", "Bo", "Cy", "Gil"] {
      reader = signed_in(name)
      var unsent = List<Text>(), sent = List<Text>()
      for event in events.reversed() {
        (title, signers) = (titles[event.letter], names_on(reader, ids[event.letter]))
        is_known = match event.audience {
          :everyone => signers is not none or name != "Gil"
          :residents => name != "Gil"
          :thread => name == "Gil" or signers?.has(name) == true
        }

        edit list = if signers is none { unsent } else { sent }
        if is_known and not list.has(title) { list.push(title) }
      }

      tab = reader.open_tab("/")
      expect (tab.texts(css(".notices a")), tab.texts(css(".sent-list a"))) == (unsent, sent)
      tab.close()
    }
  })
}
