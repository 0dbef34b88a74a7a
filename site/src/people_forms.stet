// The changes that a steward makes on the People screen.
import editing { Draft }
import icons { Icon }
import widgets/dialog
import widgets/menus { Menu, MenuItem }
import widgets/toasts
import ../../src/people { Account, Details }
import ./layout { Field }

pub view AccountMenu(account: Account, on.correct) {
  <Menu class="ghost icon" aria-label="Change {account.name}">
    view label() { <Icon name={icons.ellipsis}/> }
    <MenuItem on.click={on.correct()}>"Correct the name or lot"</MenuItem>
    if not account.is_me { <ItemsForOthers account={account}/> }
  </Menu>
}

view ItemsForOthers(account: Account) {
  if account.is_steward {
    <MenuItem on.click={await Server.people.set_role(account.id, :member)}>
      "End their turn as steward"
    </MenuItem>
  } else if account.standing is :resident and not account.is_invited {
    <MenuItem on.click={make_steward(account)}>"Make a steward"</MenuItem>
  }
  if account.is_invited {
    <MenuItem on.click={await Server.people.cancel_invitation(account.id)}>
      "Cancel the invitation"
    </MenuItem>
  } else if account.standing is :removed {
    <MenuItem on.click={await Server.people.set_removed(account.id, false)}>"Let back in"</MenuItem>
  } else {
    <MenuItem on.click={remove(account)}>"Remove from the board"</MenuItem>
  }
}

action make_steward(account: Account) {
  skip if running

  if await dialog.confirm(
    "Make {account.name} a steward?",
    detail: "A steward decides who gets in, and can remove any other steward, including you.",
    accept: "Make them a steward",
  ) {
    await Server.people.set_role(account.id, :steward)
  }
}

action remove(account: Account) {
  skip if running

  if await dialog.confirm(
    "Remove {account.name} from the board?",
    detail: "This is for someone who has left the park. They won't be able to sign in, and any pledges of theirs are erased.",
    accept: "Remove them",
    is_destructive: true,
  ) {
    await Server.people.set_removed(account.id, true)
  }
}

pub view DetailsDialog(account: Account, on.close) {
  var draft = Draft.of(Details { name: account.name, lot: account.lot })

  <dialog.Dialog aria-label="Correct the name or lot" on.close={on.close()}>
    <form
      edits={edit @draft}
      key={account.id}
      on.submit={
        await Server.people.correct(account.id, form)
        on.close()
      }
    >
      <h2>"Correct the name or lot"</h2>
      <Field label="Full name" value={edit @draft.name} required/>
      <Field label="Lot number" value={edit @draft.lot}/>
      <footer>
        <button type="button" on.click={on.close()}>"Cancel"</button>
        <button class="primary">"Save"</button>
      </footer>
    </form>
  </dialog.Dialog>
}

pub view InvitationDialog(on.close) {
  <dialog.Dialog aria-label="Invite someone" on.close={on.close()}>
    <form
      on.submit={
        await Server.people.invite(form)
        toasts.show("We've emailed them a link.", kind: :success)
        on.close()
      }
    >
      <h2>"Invite someone"</h2>
      <Field label="Their name" name="name" required autocomplete="off"/>
      <Field label="Their lot, if they have one" name="lot" autocomplete="off"/>
      <Field label="Their email" name="email" type="email" required autocomplete="off"/>
      <label>
        "They are"
        <select name="side" value="resident">
          <option value="resident">"A resident"</option>
          <option value="owner">"The owner, or the owner's manager"</option>
        </select>
      </label>
      <footer>
        <button type="button" on.click={on.close()}>"Cancel"</button>
        <button class="primary">"Send the invitation"</button>
      </footer>
    </form>
  </dialog.Dialog>
}
