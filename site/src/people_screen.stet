// The stewards' list of accounts. For anyone else the query is refused, and they get the error
// page.
import icons { Icon }
import extra/data_table
import widgets/dialog
import widgets/toasts
import ../../src/people { Account }
import ../../src/roll { Side }
import ./layout { Shell }
import ./people_forms { AccountMenu, DetailsDialog, InvitationDialog }

view PeopleScreen() at "/people" in Shell {
  live everyone = await Server.people.list()
  live newcomers = @everyone.filter(account => account.standing is :waiting)
  live members = @everyone.filter(account => account.standing is not :waiting)
  var is_inviting = false

  <title>"People"</title>
  <main class="flow">
    <header>
      <hgroup>
        <h1>"People"</h1>
        <p>"Only stewards see this list. It doesn't show who has pledged."</p>
      </hgroup>
      <button class="primary" on.click={@is_inviting = true}>
        <Icon name={icons.user_plus}/>
        "Invite someone"
      </button>
    </header>
    if not @newcomers.is_empty() { <WaitingList newcomers={@newcomers} members={@members}/> }
    <AccountTable accounts={@members}/>
    if @is_inviting { <InvitationDialog on.close={@is_inviting = false}/> }
  </main>
}

// The waiting list has no cap, but the size of a request has.
const ids_per_call = 10_000

// The data table keeps track of the ticks, and the rows are our own.
view WaitingList(newcomers: List<Account>, members: List<Account>) {
  live columns = [data_table.column("name", "Name")]
  live table = data_table.table(newcomers, it => it.id, @columns, is_paged: false, selectable: true)

  // The list may change while they think it over, so the server is given those in the question.
  action turn_away_selected() {
    skip if running

    ids = @table.selected_rows().map(it => copy it.id)
    if await dialog.confirm("Turn {people_text(ids.size)} away?", accept: "Turn them away") {
      var count = 0
      for batch in ids.chunks(ids_per_call) {
        count += await Server.people.turn_away_several(batch)
      }

      toasts.show("You've turned {people_text(count)} away.")
    }
  }

  <div class="card stack">
    <hgroup>
      <h2>"Waiting to be let in"</h2>
      <p>"Residents can read unsent letters, so check with each person that they really asked."</p>
    </hgroup>
    <div class="row selection">
      <label>
        <data_table.PageCheckbox table={@table}/> "Select all {newcomers.size.with_commas()}"
      </label>
      <button disabled={@table.selected.is_empty()} on.click={turn_away_selected()}>
        "Turn away those selected"
      </button>
    </div>
    <ul class="list">
      for row in @table.page key row.id {
        <NewcomerRow newcomer={row.record} members={members}>
          <data_table.RowCheckbox table={@table} row={row}/>
        </NewcomerRow>
      }
    </ul>
  </div>
}

fn people_text(count: Int) -> Text { count.with_noun("person", "people") }

view NewcomerRow(newcomer: Account, members: List<Account>, children: view()) {
  live same_lot = members.filter(it => it.standing is :resident and it.lot == newcomer.lot)

  action let_in(side: Side) {
    skip if running

    (question, detail, accept) = match side {
      :resident => (
        "Does {newcomer.name} live in the park?",
        "They'll be able to read every unsent letter, so never do this for the owner's staff.",
        "Let them in as a resident",
      )
      :owner => (
        "Is {newcomer.name} the owner, or the owner's manager?",
        "They'll see every sent letter and its thread, and nothing else. This can't be changed.",
        "Let them in as the owner",
      )
    }

    asked_from = "They asked from {newcomer.email}."
    if await dialog.confirm(question, detail: "{asked_from} {detail}", accept: accept) {
      await Server.people.let_in(newcomer.id, side)
    }
  }

  action turn_away() {
    skip if running

    if await dialog.confirm("Turn {newcomer.name} away?", accept: "Turn them away") {
      await Server.people.turn_away(newcomer.id)
    }
  }

  <li class="newcomer">
    children()
    <div>
      <strong>{newcomer.name}</strong>
      <small>
        if newcomer.lot.is_blank() { "No lot given" } else { "Lot {newcomer.lot}" }
      </small>
      // A name or a lot may have an invisible mark that reverses the rest of its line, so neither
      // shares one with the address, here or in the question.
      <small class="email">{newcomer.email}</small>
      if not newcomer.lot.is_blank() {
        for is_invited in [false, true] {
          names = @same_lot.filter(it => it.is_invited == is_invited).map(it => Text(it.name))
          if names.is_empty() { continue }
          what = if is_invited { "an unanswered invitation" } else { "an account" }
          <small class="warning">
            "Lot {newcomer.lot} already has {what}: {names.join(", ")}."
          </small>
        }
      }
    </div>
    <div class="row">
      <button aria-label="Let {newcomer.name} in" on.click={let_in(:resident)}>
        "Let in as a resident"
      </button>
      <button class="ghost" aria-label="{newcomer.name} is the owner" on.click={let_in(:owner)}>
        "This is the owner"
      </button>
      <button class="ghost" aria-label="Turn {newcomer.name} away" on.click={turn_away()}>
        "Turn away"
      </button>
    </div>
  </li>
}

view AccountTable(accounts: List<Account>) {
  live columns = [
    data_table.column("name", "Name"),
    data_table.column("lot", "Lot"),
    data_table.column("email", "Email"),
    data_table.column("standing", "Role"),
    data_table.actions_column("Changes"),
  ]
  live table = data_table.table(accounts, account => account.id, @columns, default_sort: "name")
  var correcting: Text? = none

  <data_table.Search table={@table}/>
  <data_table.Table table={@table} label="Accounts">
    view cell(account, field) {
      match field {
        "standing" => <RoleBadge account={account}/>
        "actions" => <AccountMenu account={account} on.correct={@correcting = account.id}/>
        else => "{@table.cell_text(account, field)}"
      }
    }
  </data_table.Table>
  <data_table.Footer table={@table}/>
  if accounts.first_where(it => it.id == @correcting) is some(account) {
    <DetailsDialog account={account} on.close={@correcting = none}/>
  }
}

view RoleBadge(account: Account) {
  match account.standing {
    :removed => <span class="badge danger">"Removed"</span>
    :owner => <span class="badge warning">"Owner"</span>
    _ if account.is_steward => <span class="badge primary">"Steward"</span>
    else => <span class="badge">"Resident"</span>
  }
  if account.is_invited { <small class="muted">" invited"</small> }
}
