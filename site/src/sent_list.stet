// The letters that have been sent, as the owner and the residents both list them.
import ../../src/signed { SignedLetter }
import ./paper { day_of }
import ./topics { TopicTag }

pub view SentList(letters: List<SignedLetter>) {
  <ul class="card list sent-list">
    for signed in letters { <SentRow signed={signed}/> }
  </ul>
}

view SentRow(signed: SignedLetter) {
  <li>
    <div>
      <h3><a href="/letters/{signed.id}">{signed.wording.title}</a></h3>
      <div class="row">
        <TopicTag topic={signed.wording.topic}/>
        <small class="facts">
          "{signed.signatures.size.with_noun("signer", "signers")}"
          if signed.is_signed_by_me { ", including you" }
          " · {day_of(signed.sent_at)}"
        </small>
      </div>
    </div>
  </li>
}
