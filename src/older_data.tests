// older_data/ is a data folder that the server saved in a scene, when an unsent letter's row was
// at version 1. Its people are those of `full_cast`, and this is what they did:
// - March 1: Ann posted Rent and Water.
// - March 2: Ann pledged 2 to Rent. Bo pledged 2 to it, and took that back.
// - March 3: Cy pledged 3 to Water. Ann pledged 1, and sent it alone.
// - March 4: Gil answered.
import calls { Seen }
import test_tabs { css }
import server/scenarios { kill, start, wait, write_file }
import ./helpers/accounts { signed_in }
import ./helpers/letters { add_names_to, make_pledge, names_on, send_letter, wording_of }
import ./main { play }
import ./pledging { Terms }

const older_files = embed "older_data/"
const rent = "b5e199c330b034fb3286055a"
const water = "1a18a2ceee12bc57844fcac9"

fn start_on_older_data() {
  kill()
  wait(96h)
  for (name, bytes) in older_files { write_file("data/{name}", bytes) }
  start([])
}

test "everyone is shown the letters, counts, days and thread that an older build saved"
    with scenarios, test_tabs {
  play(() => {
    start_on_older_data()
    for (name, last_day, own_numbers) in [
      ("ann", 4, "You'll sign if 2 do"),
      ("bo", 3, ""),
      ("cy", 3, "You'll sign if 3 do"),
      ("admin", 3, ""),
    ] {
      tab = signed_in(name).open_tab("/")
      expect tab.texts(css(".notices :is(a, .dates, .tally)"))
        == ["Rent", "Last activity Mar 2, 2027 Posted Mar 1, 2027", "1 pledge, not enough yet"]
      expect tab.texts(css(".sent-list :is(a, .dates, .gathering small, .tally)")) == [
        "Water",
        "Last activity Mar {last_day}, 2027 Sent Mar 3, 2027",
        "Open until Apr 2, 2027, 9:00 AM",
        "1 pledged but not yet named, 0 could be added now",
      ]
      expect tab.texts(css(":is(.notice, .gathering) .badge")).join("") == own_numbers
      tab.click("Rent")
      expect tab.has_text(css(".paper"), "The wording can no longer change.")
      expect tab.has_text(css("aside"), "You wrote this.") == (name == "ann")
    }

    expect signed_in("gil").open_tab("/").texts(css("main li")) == [
      "Water Roads and lighting 1 signer Last activity Mar 4, 2027 Sent Mar 3, 2027 You've answered",
    ]
    for name in ["ann", "gil"] {
      expect signed_in(name).open_tab("/letters/{water}").texts(css(".message :is(strong, p)"))
        == ["Gil Ott, for the park", "Which tap?"]
    }
  })
}

test "the pledges and take-backs that an older build saved carry on" with scenarios {
  play(() => {
    start_on_older_data()
    bo = signed_in("bo")
    old_screen = Terms { id: rent, wording: wording_of("Rent"), my_number: none, my_take_backs: 0 }
    expect bo.send(Server.pledging.pledge(Seen.of(old_screen), 2)) fails e
      and e.message.contains("Read it again")
    make_pledge(bo, water, 3)
    add_names_to(bo, water)
    expect names_on(signed_in("gil"), water) == ["Ann Lee", "Bo Day", "Cy Orr"]

    // This saves Rent's row afresh, beside the older one.
    make_pledge(bo, rent, 2)
    kill()
    start([])
    send_letter(bo, rent)
    expect names_on(bo, rent) == ["Ann Lee", "Bo Day"]
  })
}
