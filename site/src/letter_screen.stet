// One letter.
import icons { Icon }
import ../../src/account { Me }
import ../../src/board { Letter }
import ../../src/threads
import ./choice { choice_on }
import ./layout { Shell }
import ./pledge_panel { PledgePanel }
import ./ready_panel { ReadyPanel }
import ./sent_letter { OpenPanel, Sent, SentTools }
import ./unsent_letter { Unsent, UnsentTools }

view LetterScreen(id: Text) at "/letters/{id}" in Shell {
  live me = await Server.account.me()
  live park = await Server.board.park()
  live letter = await Server.board.letter(id)
  live messages = await Server.threads.messages(id)

  <main class="flow">
    <a class="back" href="/"><Icon name={icons.arrow_left}/>"All letters"</a>
    <div class="with-aside">
      match @letter {
        :unsent(notice) => <Unsent notice={notice}/>
        :sent(signed, gathering) => <Sent
          signed={signed}
          is_open={gathering is not none}
          messages={@messages}
          me={@me}
        />
      }
      <aside class="stack">
        if @letter is :sent(_, some(gathering)) { <OpenPanel gathering={gathering}/> }
        // These are the same views before sending and after, so that a neighbor's sending doesn't
        // reset a number that's being chosen. It does end a question about sending, by the key.
        if choice_on(@letter) is some(choice) {
          if choice.is_met {
            <ReadyPanel key={choice.stage is :unsent} choice={choice} has_owner={@park.has_owner}/>
          }
          <PledgePanel choice={choice} me={@me} resident_count={@park.resident_count}/>
        }
        <Tools letter={@letter} me={@me}/>
      </aside>
    </div>
  </main>
}

view Tools(letter: Letter, me: Me) {
  match letter {
    :unsent(notice) => <UnsentTools notice={notice} me={me}/>
    :sent(signed, gathering) => <SentTools signed={signed} is_open={gathering is not none} me={me}/>
  }
}
