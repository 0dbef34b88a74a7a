// How a letter is doing, as a street of houses and in words. Each house is a pledge, and a lit one
// is a pledge whose number is met.
import ../../src/progress { Progress }

const max_houses = 60

pub view Tally(progress: Progress, is_sent: Bool = false) {
  (pledged, ready) = (progress.pledged, progress.ready)

  <div class="tally">
    if pledged > 0 {
      <div class="street" aria-hidden="true">
        for i in 0..min(pledged, max_houses) { <House is_lit={i < ready}/> }
        if pledged > max_houses { <small>"+{pledged - max_houses}"</small> }
      </div>
    }
    <p>{tally_text(pledged, ready, is_sent)}</p>
  </div>
}

pub view House(is_lit: Bool) {
  <svg class="house" class.lit={is_lit} viewBox="0 0 32 20" aria-hidden="true">
    <path class="walls" d="M2 7.5 16 2l14 5.5V18H2z"/>
    <path class="windows" d="M6 9.5h6v4H6zM14.5 9.5h4v4h-4zM22 9.5h4V18h-4z"/>
  </svg>
}

fn tally_text(pledged: Int, ready: Int, is_sent: Bool) -> Text {
  if is_sent {
    return "{pledged} pledged but not yet named, {ready} could be added now"
  }

  if pledged == 0 { return "No pledges yet" }
  outlook = if ready == 0 { "not enough yet" } else { "{ready} ready to sign" }
  "{pledged.with_noun("pledge", "pledges")}, {outlook}"
}
