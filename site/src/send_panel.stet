// The button that sends a letter, for someone in its group.
import calls { Seen }
import icons { Icon }
import widgets/dialog
import ../../src/notice { Notice }
import ../../src/sending { Readiness }

pub view SendPanel(notice: Notice, has_owner: Bool) {
  // The counts may change while they think it over, so the server is given those in the question.
  action confirm_and_send() {
    skip if running

    asked = Readiness {
      id: notice.id,
      signers: notice.progress.value.ready,
      left_out: notice.progress.value.pledged - notice.progress.value.ready,
    }

    if await dialog.confirm(
      "Send it to the owner with {asked.signers.with_noun("name", "names")}?",
      detail: warning(asked.left_out),
      accept: "Send it",
      decline: "Not yet",
    ) {
      // allow(unchecked-edit): the question has just shown them these counts.
      await Server.sending.send(Seen.of(asked))
    }
  }

  <div class="card stack ready">
    <h2>"Ready to send"</h2>
    <p>
      if notice.progress.value.ready == 1 {
        "You can send this now, with only your name."
      } else {
        "You and {(notice.progress.value.ready - 1).with_noun("neighbor", "neighbors")} can sign together. Nobody is told who pressed Send."
      }
    </p>
    if not has_owner {
      <p>
        "The owner has no account yet. They'll see it once they do, or you can print it for them."
      </p>
    }
    <button class="primary" on.click={confirm_and_send()}>
      <Icon name={icons.send}/>
      "Send to the owner"
    </button>
  </div>
}

fn warning(left_out: Int) -> Text {
  for_good = "It can't be taken back. It stays open to more names for 30 days."
  if left_out == 0 { return for_good }
  "{left_out.with_noun("neighbor is", "neighbors are")} waiting for more signers, and would be left off for now. {for_good}"
}
