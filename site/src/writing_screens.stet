// Writing a letter, and rewording one.
import editing { Draft }
import icons { Icon }
import router
import ../../src/account { Me }
import ../../src/board
import ../../src/letter { Topic, Wording }
import ../../src/writing
import ./giveaways { find_giveaway }
import ./layout { Field, Shell }
import ./topics { example_subject, topic_label }

view NewLetter() at "/write" in Shell {
  live me = await Server.account.me()

  <NewLetterForm key={1} start={none} me={@me}/>
}

// Fixed words can't be changed, and a closed letter can't be signed, but either can be copied.
view CopiedLetter(id: Text) at "/letters/{id}/copy" in Shell {
  live me = await Server.account.me()
  live letter = await Server.board.letter(id)
  live wording = match @letter {
    :unsent(notice) => copy notice.wording
    :sent(signed, _) => copy signed.wording
  }

  <NewLetterForm key={id} start={@wording} me={@me}/>
}

pub view ReuseLink(id: Str) {
  <a class="tools" href="/letters/{id}/copy">"Start a new letter from these words"</a>
}

view NewLetterForm(start: Wording?, me: Me) {
  var draft = Draft<Wording>.blank().preset((edit new) => {
    if start is some(wording) { new.set(wording) } else { new.topic.set(:rent) }
  })

  <title>"Write a letter"</title>
  <WritingPage heading="Write a letter">
    <form
      class="card"
      edits={edit @draft}
      key={1}
      on.submit={
        id = await Server.writing.post(form)
        router.replace("/letters/{id}")
      }
    >
      <WordingFields wording={edit @draft} me={me}/>
      <footer>
        <button type="button" on.click={router.push("/")}>"Cancel"</button>
        <button class="primary">"Show it to my neighbors"</button>
      </footer>
    </form>
  </WritingPage>
}

view LetterEditor(id: Text) at "/letters/{id}/edit" in Shell {
  live me = await Server.account.me()
  live wording = await Server.writing.own_wording(id)
  var draft = Draft.of(@wording)

  <title>"Reword your letter"</title>
  <WritingPage heading="Reword your letter">
    <form
      class="card"
      edits={edit @draft}
      key={id}
      on.submit={
        await Server.writing.reword(id, form)
        router.replace("/letters/{id}")
      }
    >
      <WordingFields wording={edit @draft} me={@me}/>
      <footer>
        <button type="button" on.click={router.replace("/letters/{id}")}>"Cancel"</button>
        <button class="primary">"Save"</button>
      </footer>
    </form>
  </WritingPage>
}

view WritingPage(heading: Str, children: view()) {
  <main class="flow">
    <hgroup>
      <h1>{heading}</h1>
      <p>
        "Your neighbors will see it without your name. The owner won't see it unless it's sent."
      </p>
    </hgroup>
    <div class="with-aside">
      children()
      <aside class="stack tips">
        <h2>"A letter that people will sign"</h2>
        <p><strong>"Stick to one matter. "</strong>"More people can agree on one thing."</p>
        <p>
          <strong>"Ask for something definite, "</strong>"and say by when you'd like an answer."
        </p>
        <p>
          <strong>"Write “we”. "</strong>"Leave out anything that could only have happened to you."
        </p>
        <p><strong>"Read it over. "</strong>"Once anyone pledges, the wording is fixed."</p>
      </aside>
    </div>
  </main>
}

view WordingFields(edit wording: Draft<Wording>, me: Me) {
  live typed = "{@wording.title.text()} {@wording.body.text()}"

  <label>
    "Topic"
    <select value={edit @wording.topic}>
      for topic in Topic.all { <option value={topic.name}>{topic_label(topic)}</option> }
    </select>
  </label>
  <Field
    label="Subject"
    value={edit @wording.title}
    placeholder={example_subject(@wording.topic.value() else :other)}
    required
  />
  <div>
    <label>
      "Letter" <textarea class="letter-text" value={edit @wording.body} required></textarea>
    </label>
  </div>
  if find_giveaway(@typed, me.name, me.lot) is some(giveaway) {
    <p class="alert warning" role="status">
      <Icon name={icons.eye}/>
      "This mentions your {giveaway.name}, so people could guess that you wrote it."
    </p>
  }
}
