// A letter that has been sent.
import ../../src/signed { SignedLetter }
import ./paper { Paper, day_of }

pub view Sent(signed: SignedLetter) {
  <title>{signed.wording.title}</title>
  <Paper wording={signed.wording} dateline="Sent {day_of(signed.sent_at)}">
    <h2>"Signed by {signed.signatures.size.with_noun("resident", "residents")}"</h2>
    <ul class="signatures">
      for i, signature in signed.signatures key i {
        <li>
          <span>{signature.name}</span>
          if not signature.lot.is_blank() { <small>"Lot {signature.lot}"</small> }
        </li>
      }
    </ul>
  </Paper>
}
