// The stewards' list of accounts. For anyone else the query is refused, and they get the error
// page.
import ../../src/people { Account }
import ./layout { Field, Shell }

view PeopleScreen() at "/people" in Shell {
  live everyone = await Server.people.list()

  <title>"People"</title>
  <main class="flow">
    <h1>"People"</h1>
    <ul class="list">
      for account in @everyone { <AccountRow account={account}/> }
    </ul>
    <InvitationForm/>
  </main>
}

view InvitationForm() {
  <form
    class="card"
    on.submit={
      await Server.people.invite(form)
      form.reset()
    }
  >
    <Field label="Their name" name="name" required autocomplete="off"/>
    <Field label="Their lot" name="lot" autocomplete="off"/>
    <Field label="Their email" name="email" type="email" required autocomplete="off"/>
    <label>
      "They are"
      <select name="side" value="resident">
        <option value="resident">"A resident"</option>
        <option value="owner">"The owner, or the owner's manager"</option>
      </select>
    </label>
    <button class="primary">"Send the invitation"</button>
  </form>
}

view AccountRow(account: Account) {
  <li>
    <div>{account.name} <small>{account.email}</small></div>
    if account.is_me { return }
    if account.is_steward {
      <button on.click={await Server.people.set_role(account.id, :member)}>
        "End {account.name}'s turn as steward"
      </button>
    } else if account.standing is :resident {
      <button on.click={await Server.people.set_role(account.id, :steward)}>
        "Make {account.name} a steward"
      </button>
    }
    is_removed = account.standing is :removed
    <button on.click={await Server.people.set_removed(account.id, not is_removed)}>
      if is_removed { "Let {account.name} back in" } else { "Remove {account.name}" }
    </button>
    if account.is_invited {
      <button on.click={await Server.people.cancel_invitation(account.id)}>
        "Cancel {account.name}'s invitation"
      </button>
    }
  </li>
}
