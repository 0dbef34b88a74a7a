// Hands one mail to the relay. If that fails, the job that's sending it is tried again later.
import error
import smtp
import server/jobs
import server/mail
import server/members
import ./mail_settings { Mailer }

// `key` is the same for each try at one mail, or is "" if the caller has none.
pub fn send(mailer: Mailer, key: Str, to: smtp.Address, subject: Str, text: Str) {
  message = smtp.Mail {
    sender: smtp.Mailbox { name: "", address: mailer.sender },
    to: [smtp.Mailbox { name: "", address: to }],
    subject,
    text,
  }

  with mail.Transport = mailer.relay { jobs.require_sent(mail.try_send(key, message)) }
}

// An account's name is its address.
pub fn send_to_member(mailer: Mailer, key: Str, member: members.Member, subject: Str, text: Str) {
  address =
    smtp.Address.parse_international(member.name) else fail jobs.give_up(error.other("bad address"))

  send(mailer, key, address, subject, text)
}
