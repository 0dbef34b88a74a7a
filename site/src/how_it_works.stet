// Explains the board, with a made-up letter to try the idea on.
import ../../share/groups { Needed, Pledges }
import ./layout { Shell }
import ./tally { House }

view HowItWorksScreen() at "/how-it-works" in Shell {
  <title>"How it works"</title>
  <main class="flow">
    <h1>"How it works"</h1>
    <HowItWorks/>
  </main>
}

pub view HowItWorks() {
  <div class="how">
    <ol class="steps">
      <li>
        <h2>"Someone writes a letter"</h2>
        <p>"Neighbors see it without a name. The owner doesn't see it at all."</p>
      </li>
      <li>
        <h2>"You pledge, with a number"</h2>
        <p>
          "It's how many signers there must be, counting you, before you're named. It stays private."
        </p>
      </li>
      <li>
        <h2>"The names go together"</h2>
        <p>
          "Anyone whose number is met can send the letter. That opens a thread with the owner, and more names can be added for 30 days."
        </p>
      </li>
    </ol>
    <Example/>
    <Questions/>
  </div>
}

data Neighbor { key name: Text, needed: Needed, has_pledged: Bool = true }

view Example() {
  var neighbors: List<Neighbor> = [
    Neighbor { name: "Rosa", needed: 2 },
    Neighbor { name: "Walt", needed: 3 },
    Neighbor { name: "June", needed: 3 },
    Neighbor { name: "Hector", needed: 5 },
    Neighbor { name: "Mae", needed: 5, has_pledged: false },
    Neighbor { name: "Otis", needed: 10 },
  ]
  live group = groups.largest_group(pledges_of(@neighbors))
  live names = @group.keys().sorted().join(", ")

  <div class="card stack example">
    <hgroup>
      <h2>"Try it with six made-up neighbors"</h2>
      <p>
        "Press Mae to add her pledge, and watch who comes with her. On the real board, nobody can see these names or numbers."
      </p>
    </hgroup>
    <div class="neighbors">
      for i, neighbor in @neighbors {
        <button
          class="plain"
          aria-label="{neighbor.name}, who will sign if {neighbor.needed} do"
          aria-pressed={neighbor.has_pledged}
          on.click={@neighbors[i].has_pledged = not neighbor.has_pledged}
        >
          <House is_lit={@group.has(neighbor.name)}/>
          <strong>{neighbor.name}</strong>
          <small>
            if neighbor.has_pledged { "if {neighbor.needed} do" } else { "no pledge" }
          </small>
        </button>
      }
    </div>
    <p role="status">
      if @group.is_empty() {
        "Nobody's number is met, so the letter can't be sent and the owner sees nothing."
      } else {
        "If it were sent now, the owner would see {@group.size} names: "
        <strong>{@names}</strong>
        "."
      }
    </p>
  </div>
}

fn pledges_of(neighbors: [Neighbor]) -> Pledges {
  Map.of(neighbors.filter(it => it.has_pledged), it => (copy it.name, it.needed))
}

view Questions() {
  <div class="questions">
    <details name="questions">
      <summary>"What if my number is never met?"</summary>
      <p>
        "Then your name never appears. If others send the letter without you, your pledge waits 30 days for more names. After that it's erased, and the owner isn't told that there was one."
      </p>
    </details>
    <details name="questions">
      <summary>"Can I sign a letter that has been sent?"</summary>
      <p>
        "Yes, for 30 days from its sending. Pledge as usual, and the names already on it count toward your number. Anyone whose number is met can add all the names that are ready, and the new signers can read the whole thread. Nothing marks who came later, but the owner may notice which names are new."
      </p>
    </details>
    <details name="questions">
      <summary>"Can the letter change after I pledge?"</summary>
      <p>
        "No. Once anyone pledges, its wording is fixed for good. You can change your number, or take your pledge back, until your name is on the letter or it closes."
      </p>
    </details>
    <details name="questions">
      <summary>"What can my neighbors see?"</summary>
      <p>
        "Until a letter closes, they see how many pledges are waiting and how many are ready to sign, and when the latest was made, but not whose they are. Once it's sent, they see the same names that the owner does. They're never shown who wrote it, who sent it or who added names."
      </p>
    </details>
    <details name="questions">
      <summary>"Whom do I have to trust?"</summary>
      <p>
        "The stewards, who are residents, decide who gets in, and under what name. A dishonest one could make up signers, or remove you and see which letters lose a pledge, though you'd get an email that says who removed you. Any neighbor could repeat what a letter says. And whoever runs this website could read its files and logs, so that should never be the owner."
      </p>
    </details>
  </div>
}
