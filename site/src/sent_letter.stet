// A letter that has been sent.
import icons { Icon }
import locale
import ../../src/account { Me }
import ../../src/gathering { Gathering }
import ../../src/letter { Signature }
import ../../src/signed { SignedLetter }
import ../../src/threads { ShownMessage }
import ./paper { Paper, day_of }
import ./tally { Tally }
import ./thread { Thread }
import ./writing_screens { ReuseLink }

// The owner is never told that it `is_open`.
pub view Sent(signed: SignedLetter, is_open: Bool, messages: List<ShownMessage>?, me: Me) {
  <title>{signed.wording.title}</title>
  <div>
    <Paper wording={signed.wording} dateline={dateline(signed)}>
      <Signatures signatures={signed.signatures}/>
    </Paper>
    if messages is some(thread) and signed.status is some(status) {
      <Thread id={signed.id} messages={thread} status={status} is_open={is_open} me={me}/>
    }
  </div>
}

fn dateline(signed: SignedLetter) -> Text {
  sent: Text = "Sent {day_of(signed.sent_at)}"
  added_at = signed.last_added_at else return sent
  "{sent} · Names last added {day_of(added_at)}"
}

// What residents are shown while it's open. This isn't printed.
pub view OpenPanel(gathering: Gathering) {
  <div class="card stack gathering">
    <h2>"Open for more names"</h2>
    <p>"Until {locale.date_time(gathering.closes_at)}. The owner isn't shown these counts."</p>
    <Tally progress={gathering.progress.value} is_sent={true}/>
  </div>
}

pub view SentTools(signed: SignedLetter, is_open: Bool, me: Me) {
  if me.standing is :resident {
    <OwnPart signed={signed} is_open={is_open}/>
  }
  <button on.click={Window.print()}><Icon name={icons.printer}/>"Print a copy"</button>
  if me.standing is :resident { <ReuseLink id={signed.id}/> }
}

view Signatures(signatures: List<Signature>) {
  <h2>"Signed by {signatures.size.with_noun("resident", "residents")}"</h2>
  <ul class="signatures">
    for i, signature in signatures key i {
      <li>
        <span>{signature.name}</span>
        if not signature.lot.is_blank() { <small>"Lot {signature.lot}"</small> }
      </li>
    }
  </ul>
}

view OwnPart(signed: SignedLetter, is_open: Bool) {
  <div class="card stack own-part">
    if signed.is_signed_by_me {
      <h2>"You signed this"</h2>
      <p class="muted">"It has at least as many names as you asked for."</p>
    } else if signed.has_my_name {
      <h2>"Your name is already on this"</h2>
      <p class="muted">
        "Another account signed it with your name and lot, so you can't pledge to it or read its replies. If that wasn't you, tell a steward."
      </p>
    } else {
      <h2>"Your name isn't on this"</h2>
      if not is_open {
        <p class="muted">
          "It has closed, so no more names can be added. If you had a pledge, that has ended, and the owner wasn't told of it."
        </p>
      }
      <p class="muted">"Only the signers and the owner can read the replies."</p>
    }
  </div>
}
