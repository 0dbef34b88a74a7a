// A letter that hasn't been sent.
import router
import widgets/dialog
import ../../src/account { Me }
import ../../src/notice { Notice }
import ../../src/writing
import ./paper { Paper, day_of }
import ./takedown_views { TakeDownButton }
import ./tally { Tally }
import ./writing_screens { ReuseLink }

pub view Unsent(notice: Notice) {
  // A browser's history keeps the title, and the owner may use this computer next.
  <title>"A letter"</title>
  <Paper wording={notice.wording} dateline="Posted {day_of(notice.posted_at)}">
    <Tally progress={notice.progress.value}/>
    <small class="muted">
      "No name appears here until the letter is sent. "
      if notice.is_fixed {
        "The wording can no longer change."
      } else {
        "Once anyone pledges, the wording can't change."
      }
    </small>
  </Paper>
}

pub view UnsentTools(notice: Notice, me: Me) {
  if notice.is_mine { <WriterTools notice={notice}/> }
  if notice.is_fixed { <ReuseLink id={notice.id}/> }
  if me.is_steward { <TakeDownButton notice={notice}/> }
}

view WriterTools(notice: Notice) {
  action withdraw() {
    skip if running

    if await dialog.confirm("Withdraw this letter?", accept: "Withdraw it", is_destructive: true) {
      await Server.writing.withdraw(notice.id)
      router.replace("/")
    }
  }

  <div class="stack tools">
    <p class="muted">"You wrote this. Nobody else is told that."</p>
    <div class="row">
      if not notice.is_fixed {
        <a class="button small" href="/letters/{notice.id}/edit">"Reword"</a>
      }
      if notice.progress.value.pledged == 0 {
        <button class="small" on.click={withdraw()}>"Withdraw"</button>
      }
    </div>
  </div>
}
