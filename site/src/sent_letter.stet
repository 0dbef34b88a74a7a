// A letter that has been sent.
import icons { Icon }
import ../../src/account { Me }
import ../../src/letter { Signature }
import ../../src/signed { SignedLetter }
import ../../src/threads { ShownMessage }
import ./paper { Paper, day_of }
import ./thread { Thread }
import ./writing_screens { ReuseLink }

pub view Sent(signed: SignedLetter, messages: List<ShownMessage>?, me: Me) {
  <title>{signed.wording.title}</title>
  <div class="with-aside">
    <div>
      <Paper wording={signed.wording} dateline="Sent {day_of(signed.sent_at)}">
        <Signatures signatures={signed.signatures}/>
      </Paper>
      if messages is some(thread) and signed.status is some(status) {
        <Thread id={signed.id} messages={thread} status={status} me={me}/>
      }
    </div>
    <aside class="stack">
      if me.standing is :resident { <OwnPart is_signed={signed.is_signed_by_me}/> }
      <button on.click={Window.print()}><Icon name={icons.printer}/>"Print a copy"</button>
      if me.standing is :resident { <ReuseLink id={signed.id}/> }
    </aside>
  </div>
}

view Signatures(signatures: List<Signature>) {
  <h2>"Signed by {signatures.size.with_noun("resident", "residents")}"</h2>
  <ul class="signatures">
    for i, signature in signatures key i {
      <li>
        <span>{signature.name}</span>
        if not signature.lot.is_blank() { <small>"Lot {signature.lot}"</small> }
      </li>
    }
  </ul>
}

view OwnPart(is_signed: Bool) {
  <div class="card stack own-part">
    if is_signed {
      <h2>"You signed this"</h2>
      <p class="muted">"It went with at least as many names as you asked for."</p>
    } else {
      <h2>"Your name isn't on this"</h2>
      <p class="muted">
        "If you had pledged, your number wasn't met. That pledge has been erased, and the owner wasn't told of it."
      </p>
      <p class="muted">"Only the signers and the owner can read the replies."</p>
    }
  </div>
}
