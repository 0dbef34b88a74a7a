// What's waiting for a steward to do.
import icons { Icon }
import ../../src/people { Account }

pub view StewardReminders() {
  live everyone = Server.people.list()
  live reminders = if @everyone is some(everyone) { reminders_for(everyone) } else { [] }

  if not @reminders.is_empty() {
    <p class="alert warning reminders">
      <Icon name={icons.users}/>
      <span>"{@reminders.join(" ")} " <a href="/people">"Go to People"</a></span>
    </p>
  }
}

fn reminders_for(everyone: [Account]) -> List<Text> {
  var reminders = List<Text>()
  waiting = everyone.count(account => account.standing is :waiting)
  if waiting > 0 {
    reminders.push("{waiting.with_noun("person is", "people are")} waiting to be let in.")
  }

  // The first steward comes from the server's settings, with no name or lot.
  if everyone.any(account => account.is_me and account.lot.is_blank()) {
    reminders.push("Put in your own name and lot before you pledge.")
  }

  owners = everyone.filter(account => account.standing is :owner)
  if owners.is_empty() {
    reminders.push("The owner needs an invitation to read and answer letters.")
  } else if owners.all(owner => owner.is_invited) {
    reminders.push("The owner hasn't accepted their invitation yet.")
  }

  reminders
}
