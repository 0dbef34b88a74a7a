// What residents are shown of a sent letter while it's open. None of it is printed.
import locale
import ../../src/gathering { Gathering }
import ./tally { Tally }

pub view OpenPanel(gathering: Gathering) {
  <div class="card stack gathering">
    <h2>"Open for more names"</h2>
    <p>"Until {locale.date_time(gathering.closes_at)}. The owner isn't shown these counts."</p>
    <Tally pledged={gathering.pledged} ready={gathering.ready} is_sent={true}/>
  </div>
}
