// A letter, drawn as a sheet of paper.
import locale
import time
import ../../src/letter { Wording }
import ./topics { TopicTag }

// The children go where the signatures do.
pub view Paper(wording: Wording, dateline: Str, children: view()) {
  <article class="paper">
    <header>
      <TopicTag topic={wording.topic}/>
      <span class="muted">{dateline}</span>
    </header>
    <hgroup>
      <p class="address">"To the owner of the park,"</p>
      <h1>{wording.title}</h1>
    </hgroup>
    <p class="letter-text body">{wording.body}</p>
    <footer>children()</footer>
  </article>
}

pub fn day_of(moment: Moment) -> Text {
  locale.date(locale.local_date(moment) else time.date(moment))
}

pub fn signature_text(name: Str, lot: Str) -> Text {
  if lot.is_blank() { name } else { "{name}, Lot {lot}" }
}
