// The button that sends a letter, or adds names to it, for someone in its group.
import calls { Seen }
import icons { Icon }
import widgets/dialog
import ../../src/sending { Addition, Readiness }
import ./choice { Choice, Stage }

pub view ReadyPanel(choice: Choice, has_owner: Bool) {
  live words = words_for(choice.stage, choice.progress.ready)

  // The counts may change while they think it over, so the server is given those in the question.
  action confirm() {
    skip if running

    (id, ready) = (choice.id, choice.progress.ready)
    waiting = choice.progress.pledged - ready
    match choice.stage {
      :unsent => await confirm_and_send(Readiness { id, signers: ready, left_out: waiting })
      :open(named) =>
        await confirm_and_add(Addition { id, added: ready, total: named + ready, waiting })
    }
  }

  <div class="card stack ready">
    <h2>{@words.heading}</h2>
    <p>{@words.offer}</p>
    if choice.stage is :unsent and not has_owner {
      <p>
        "The owner has no account yet. They'll see it once they do, or you can print it for them."
      </p>
    }
    <button class="primary" on.click={confirm()}>
      <Icon name={if choice.stage is :unsent { icons.send } else { icons.signature }}/>
      {@words.button}
    </button>
  </div>
}

data Words { heading: Text, offer: Text, button: Text }

fn words_for(stage: Stage, ready: Int) -> Words {
  together = "You and {(ready - 1).with_noun("neighbor", "neighbors")} can sign together."
  match stage {
    :unsent => Words {
      heading: "Ready to send",
      offer: if ready == 1 {
        "You can send this now, with only your name."
      } else {
        "{together} Nobody is told who pressed Send."
      },
      button: "Send to the owner",
    }
    :open(_) => Words {
      heading: "Ready to add",
      offer: if ready == 1 {
        "You can add your name now. It would be the only new one."
      } else {
        "{together} Nobody is told who added the names."
      },
      button: if ready == 1 { "Add my name" } else { "Add our names" },
    }
  }
}

// ## Sending

fn confirm_and_send(asked: Readiness) {
  if await dialog.confirm(
    "Send it to the owner with {asked.signers.with_noun("name", "names")}?",
    detail: sending_warning(asked.left_out),
    accept: "Send it",
    decline: "Not yet",
  ) {
    // allow(unchecked-edit): the question has just shown them these counts.
    await Server.sending.send(Seen.of(asked))
  }
}

fn sending_warning(left_out: Int) -> Text {
  for_good = "It can't be taken back. It stays open to more names for 30 days."
  if left_out == 0 { return for_good }
  "{left_out.with_noun("neighbor is", "neighbors are")} waiting for more signers, and would be left off for now. {for_good}"
}

// ## Adding names

fn confirm_and_add(asked: Addition) {
  if await dialog.confirm(
    "Add {asked.added.with_noun("more name", "more names")}, making {asked.total} in all?",
    detail: "{waiting_text(asked.waiting)} The owner will be told, and a name can't be taken off.",
    accept: if asked.added == 1 { "Add it" } else { "Add them" },
    decline: "Not yet",
  ) {
    // allow(unchecked-edit): the question has just shown them these counts.
    await Server.sending.add_names(Seen.of(asked))
  }
}

fn waiting_text(waiting: Int) -> Text {
  if waiting == 0 { return "Nobody would still be waiting." }
  "{waiting.with_noun("neighbor", "neighbors")} would still be waiting for more signers."
}
