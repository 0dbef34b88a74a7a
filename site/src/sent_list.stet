// The letters that have been sent, as the owner and the residents both list them.
import locale
import ../../src/gathering { Gathering }
import ../../src/signed { SignedLetter }
import ./activity { Dates, latest_first }
import ./pledge_panel { promise_text }
import ./tally { Tally }
import ./thread { StatusBadge }
import ./topics { TopicTag }

pub view SentList(letters: List<SignedLetter>, gatherings: List<Gathering>, is_owner: Bool) {
  by_id = Map.of(gatherings, it => (copy it.id, copy it))

  <ul class="card list sent-list">
    for signed in latest_first(letters, it => last_activity(it, by_id.get(it.id))) {
      <SentRow signed={signed} gathering={by_id.get(signed.id)} is_owner={is_owner}/>
    }
  </ul>
}

// A pledge's time comes in the gathering, which the owner never gets, and which goes at the moment
// that the letter closes. That's why the page orders the letters, and not the server.
fn last_activity(signed: SignedLetter, gathering: Gathering?) -> Moment {
  max(signed.active_at, gathering?.last_pledged_at else signed.active_at)
}

view SentRow(signed: SignedLetter, gathering: Gathering?, is_owner: Bool) {
  <li>
    <div>
      <h3><a href="/letters/{signed.id}">{signed.wording.title}</a></h3>
      <div class="row">
        <TopicTag topic={signed.wording.topic}/>
        <small class="facts">
          "{signed.signatures.size.with_noun("signer", "signers")}"
          if signed.is_signed_by_me { ", including you" }
        </small>
      </div>
      <Dates active_at={last_activity(signed, gathering)} event="Sent" since={signed.sent_at}/>
      if gathering is some(open) { <OpenFacts gathering={open}/> }
    </div>
    if signed.status is some(status) { <StatusBadge status={status} is_owner={is_owner}/> }
  </li>
}

view OpenFacts(gathering: Gathering) {
  <div class="gathering">
    <div class="row">
      <small>"Open until {locale.date_time(gathering.closes_at)}"</small>
      if gathering.progress.value.my_number is some(needed) {
        <span class="badge">{promise_text(needed)}</span>
      }
      if gathering.may_add { <span class="badge success">"You can add names"</span> }
    </div>
    <Tally progress={gathering.progress.value} is_sent={true}/>
  </div>
}
