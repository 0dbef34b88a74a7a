// The letters that have been sent, as the owner and the residents both list them.
import ../../src/signed { SignedLetter }
import ./paper { day_of }
import ./thread { StatusBadge }
import ./topics { TopicTag }

pub view SentList(letters: List<SignedLetter>, is_owner: Bool) {
  <ul class="card list sent-list">
    for signed in letters { <SentRow signed={signed} is_owner={is_owner}/> }
  </ul>
}

view SentRow(signed: SignedLetter, is_owner: Bool) {
  <li>
    <div>
      <h3><a href="/letters/{signed.id}">{signed.wording.title}</a></h3>
      <div class="row">
        <TopicTag topic={signed.wording.topic}/>
        <small class="facts">
          "{signed.signatures.size.with_noun("signer", "signers")}"
          if signed.is_signed_by_me { ", including you" }
          " · {day_of(signed.sent_at)}"
        </small>
      </div>
    </div>
    if signed.status is some(status) { <StatusBadge status={status} is_owner={is_owner}/> }
  </li>
}
