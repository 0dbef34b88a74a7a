// What residents are shown of a sent letter while it's open. None of it is printed.
import calls { Seen }
import icons { Icon }
import locale
import widgets/dialog
import ../../src/gathering { Gathering }
import ../../src/sending { Addition }
import ./tally { Tally }

pub view OpenPanel(gathering: Gathering) {
  <div class="card stack gathering">
    <h2>"Open for more names"</h2>
    <p>"Until {locale.date_time(gathering.closes_at)}. The owner isn't shown these counts."</p>
    <Tally progress={gathering.progress.value} is_sent={true}/>
  </div>
}

// The button that adds names, for someone in the group. The letter has `named` so far.
pub view AddPanel(gathering: Gathering, named: Int) {
  // The counts may change while they think it over, so the server is given those in the question.
  action confirm_and_add() {
    skip if running

    asked = Addition {
      id: gathering.id,
      added: gathering.progress.value.ready,
      total: named + gathering.progress.value.ready,
      waiting: gathering.progress.value.pledged - gathering.progress.value.ready,
    }

    if await dialog.confirm(
      "Add {asked.added.with_noun("more name", "more names")}, making {asked.total} in all?",
      detail: "{waiting_text(asked.waiting)} The owner will be told, and a name can't be taken off.",
      accept: if asked.added == 1 { "Add it" } else { "Add them" },
      decline: "Not yet",
    ) {
      // allow(unchecked-edit): the question has just shown them these counts.
      await Server.sending.add_names(Seen.of(asked))
    }
  }

  <div class="card stack ready">
    <h2>"Ready to add"</h2>
    <p>
      if gathering.progress.value.ready == 1 {
        "You can add your name now. It would be the only new one."
      } else {
        "You and {(gathering.progress.value.ready - 1).with_noun("neighbor", "neighbors")} can sign together. Nobody is told who added the names."
      }
    </p>
    <button class="primary" on.click={confirm_and_add()}>
      <Icon name={icons.signature}/>
      if gathering.progress.value.ready == 1 { "Add my name" } else { "Add our names" }
    </button>
  </div>
}

fn waiting_text(waiting: Int) -> Text {
  if waiting == 0 { return "Nobody would still be waiting." }
  "{waiting.with_noun("neighbor", "neighbors")} would still be waiting for more signers."
}
