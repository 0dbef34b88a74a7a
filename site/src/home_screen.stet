// The first screen, which depends on who is looking.
import icons { Icon }
import ../../src/account
import ../../src/board
import ../../src/signed { SignedLetter }
import ../../src/takedowns
import ./layout { Shell }
import ./resident_board { ResidentBoard }
import ./sent_list { SentList }

view Home() at "/" in Shell {
  live me = await Server.account.me()
  live letters = await Server.board.all()
  live gatherings = await Server.board.gatherings()
  live taken_down = await Server.takedowns.recent()

  match @me.standing {
    :resident => <ResidentBoard
      board={@letters}
      gatherings={@gatherings}
      takedowns={@taken_down}
      is_steward={@me.is_steward}
    />
    :owner => <Inbox letters={@letters.sent}/>
    :waiting | :removed => <Waiting/>
  }
}

view Inbox(letters: List<SignedLetter>) {
  <main class="flow">
    <hgroup>
      <h1>"Letters from residents"</h1>
      <p>"Open a letter to read it and answer its signers."</p>
    </hgroup>
    if letters.is_empty() {
      <p class="empty">"No letters have been sent to you."</p>
    } else {
      <SentList letters={letters} gatherings={[]} is_owner={true}/>
    }
  </main>
}

view Waiting() {
  <main class="flow narrow">
    <div class="card stack waiting">
      <Icon name={icons.door_open}/>
      <h1>"A steward will let you in"</h1>
      <p>
        "Stewards are residents who check that each account belongs to a real neighbor, so that the owner can't read along. Tell yours that you've asked to join. This page will change when you're in."
      </p>
    </div>
  </main>
}
