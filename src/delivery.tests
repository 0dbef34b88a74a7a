import server/scenarios { anonymous, checkpoint, last_as_reply, start, wait }
import ./account
import ./helpers/accounts { id_of, invited, joined, named_steward }
import ./helpers/letters { sent_alone }
import ./main { play }
import ./people
import ./reset

test "every kind of mail has the sender from the settings, one recipient and its own subject"
    with scenarios {
  play(() => {
    (sam, since) = (named_steward(), checkpoint())
    _ = (joined("wyn"), sent_alone(invited("ann").0))
    anonymous().send(Server.reset.send_link("wyn@example.com"))
    wait(1m)
    sam.send(Server.people.set_removed(id_of(sam, "ann"), true))
    wait(1m)
    mails = since.outgoing_calls("MAIL")
    expect mails.all(it => it.header("from") == "app@example.com")
    expect mails.map(it => Text("{it.header("to")}: {it.header("subject")}")).sorted() == [
      "ann@example.com: A letter that you pledged to has been sent, with your name",
      "ann@example.com: A steward has removed you from the board",
      "ann@example.com: You're invited",
      "wyn@example.com: Reset your password",
      "wyn@example.com: Your code to join",
    ]
    expect mails[0].body.lines()[1..]
      == ["", "Enter that code within an hour. If you didn't expect this email, ignore it."]
  })
}

test "with a bad setting for mail, the log names it, and nobody is left waiting for a code"
    with scenarios {
  name = each("MAIL_FROM", "SITE_URL")
  play(() => {
    since = checkpoint()
    start(["{name}=?"])
    expect since.log_lines().count(it => it.contains("mail can't be sent") and it.contains(name))
      == 1
    expect anonymous()
        .send(Server.account.join("Wyn", "1", "wyn@example.com", "a-password", none)) fails e
      and e.message == "This site can't send email yet."
  })
}
