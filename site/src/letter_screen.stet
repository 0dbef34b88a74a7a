// One letter.
import icons { Icon }
import router
import widgets/dialog
import ../../src/account { Me }
import ../../src/board
import ../../src/notice { Notice }
import ../../src/threads
import ../../src/writing
import ./choice { choice_on }
import ./layout { Shell }
import ./open_panels { AddPanel, OpenPanel }
import ./paper { Paper, day_of }
import ./pledge_panel { PledgePanel }
import ./send_panel { SendPanel }
import ./sent_letter { Sent, SentTools }
import ./takedown_views { TakeDownButton }
import ./tally { Tally }
import ./writing_screens { ReuseLink }

view LetterScreen(id: Text) at "/letters/{id}" in Shell {
  live me = await Server.account.me()
  live park = await Server.board.park()
  live letter = await Server.board.letter(id)
  live messages = await Server.threads.messages(id)

  <main class="flow">
    <a class="back" href="/"><Icon name={icons.arrow_left}/>"All letters"</a>
    <div class="with-aside">
      match @letter {
        :unsent(notice) => <Unsent notice={notice}/>
        :sent(signed, gathering) => <Sent
          signed={signed}
          is_open={gathering is not none}
          messages={@messages}
          me={@me}
        />
      }
      <aside class="stack">
        match @letter {
          :unsent(notice) => if notice.may_send {
            <SendPanel notice={notice} has_owner={@park.has_owner}/>
          }
          :sent(signed, gathering) => if gathering is some(open) {
            <OpenPanel gathering={open}/>
            if open.may_add {
              <AddPanel gathering={open} named={signed.signatures.size}/>
            }
          }
        }
        // This is outside the matches, so that a neighbor's sending doesn't reset a number that's
        // being chosen.
        if choice_on(@letter) is some(choice) {
          <PledgePanel choice={choice} me={@me} resident_count={@park.resident_count}/>
        }
        match @letter {
          :unsent(notice) => <UnsentTools notice={notice} me={@me}/>
          :sent(signed, gathering) => <SentTools
            signed={signed}
            is_open={gathering is not none}
            me={@me}
          />
        }
      </aside>
    </div>
  </main>
}

view Unsent(notice: Notice) {
  // A browser's history keeps the title, and the owner may use this computer next.
  <title>"A letter"</title>
  <Paper wording={notice.wording} dateline="Posted {day_of(notice.posted_at)}">
    <Tally progress={notice.progress.value}/>
    <small class="muted">
      "No name appears here until the letter is sent. "
      if notice.is_fixed {
        "The wording can no longer change."
      } else {
        "Once anyone pledges, the wording can't change."
      }
    </small>
  </Paper>
}

view UnsentTools(notice: Notice, me: Me) {
  if notice.is_mine { <WriterTools notice={notice}/> }
  if notice.is_fixed { <ReuseLink id={notice.id}/> }
  if me.is_steward { <TakeDownButton notice={notice}/> }
}

view WriterTools(notice: Notice) {
  action withdraw() {
    skip if running

    if await dialog.confirm("Withdraw this letter?", accept: "Withdraw it", is_destructive: true) {
      await Server.writing.withdraw(notice.id)
      router.replace("/")
    }
  }

  <div class="stack tools">
    <p class="muted">"You wrote this. Nobody else is told that."</p>
    <div class="row">
      if not notice.is_fixed {
        <a class="button small" href="/letters/{notice.id}/edit">"Reword"</a>
      }
      if notice.progress.value.pledged == 0 {
        <button class="small" on.click={withdraw()}>"Withdraw"</button>
      }
    </div>
  </div>
}
