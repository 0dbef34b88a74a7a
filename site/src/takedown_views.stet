// Taking a letter down, and the board's record of that.
import calls
import router
import widgets/dialog
import ../../src/notice { Notice }
import ../../src/takedowns { Objection, ShownTakedown }
import ./layout { Field }
import ./paper { day_of }
import ./topics { topic_label }

pub view TakeDownButton(notice: Notice) {
  live decision = calls.deciding_on(Objection { id: notice.id, wording: notice.wording })
  var is_asking = false

  <button class="link tools" on.click={@is_asking = true}>"Take this down, as steward"</button>
  if @is_asking {
    <dialog.Dialog aria-label="Take this letter down?" on.close={@is_asking = false}>
      <form
        on.submit={
          await Server.takedowns.take_down(@decision.seen, form)
          router.replace("/")
        }
      >
        <h2>"Take this letter down?"</h2>
        <p>
          "The letter and its pledges will be erased. Residents will see your name and your reason."
        </p>
        <Field label="Your reason" name="reason" required autocomplete="off"/>
        <footer>
          <button type="button" on.click={@is_asking = false}>"Leave it up"</button>
          <button class="danger">"Take it down"</button>
        </footer>
      </form>
    </dialog.Dialog>
  }
}

pub view TakedownList(takedowns: List<ShownTakedown>) {
  for i, takedown in takedowns key i {
    <p class="muted takedown">
      "{takedown.steward_name} took down a letter under “{topic_label(takedown.topic)}” on {day_of(takedown.at)}: {takedown.reason}"
    </p>
  }
}
