// One letter.
import icons { Icon }
import router
import widgets/dialog
import ../../src/board
import ../../src/notice { Notice }
import ../../src/writing
import ./layout { Shell }
import ./paper { Paper, day_of }

view LetterScreen(id: Text) at "/letters/{id}" in Shell {
  live notice = await Server.board.letter(id)

  <title>{@notice.wording.title}</title>
  <main class="flow">
    <a class="back" href="/"><Icon name={icons.arrow_left}/>"All letters"</a>
    <div class="with-aside">
      <Paper wording={@notice.wording} dateline="Posted {day_of(@notice.posted_at)}">
        <p class="muted">"Not sent yet. No name appears here until it is."</p>
      </Paper>
      <aside class="stack">
        if @notice.is_mine { <WriterTools notice={@notice}/> }
      </aside>
    </div>
  </main>
}

view WriterTools(notice: Notice) {
  action withdraw() {
    skip if running

    if await dialog.confirm("Withdraw this letter?", accept: "Withdraw it", is_destructive: true) {
      await Server.writing.withdraw(notice.id)
      router.replace("/")
    }
  }

  <div class="stack tools">
    <p class="muted">"You wrote this. Nobody else is told that."</p>
    <div class="row">
      <a class="button small" href="/letters/{notice.id}/edit">"Reword"</a>
      <button class="small" on.click={withdraw()}>"Withdraw"</button>
    </div>
  </div>
}
