// The thread under a sent letter.
import calls { Seen }
import icons { Icon }
import widgets/relative_time { RelativeTime }
import ../../src/account { Me }
import ../../src/message { Author, Status }
import ../../src/threads { Position, ShownMessage }
import ./paper { signature_text }

pub view Thread(id: Str, messages: List<ShownMessage>, status: Status, is_open: Bool, me: Me) {
  live is_owner = me.standing is :owner

  <div class="stack thread">
    <header>
      <hgroup>
        <h2>"Thread"</h2>
        <p>
          "Only the signers and the owner can read this."
          if is_open { " Whoever signs later can read all of it." }
        </p>
      </hgroup>
      <StatusBadge status={status} is_owner={@is_owner}/>
    </header>
    if messages.is_empty() {
      <p class="empty">"Nobody has written yet."</p>
    } else {
      <ol>
        for i, shown in messages key i { <MessageRow shown={shown}/> }
      </ol>
    }
    <MessageForm id={id} me={me}>
      if not @is_owner and status != :settled {
        <SettleButton position={Position { id, message_count: messages.size }}/>
      }
    </MessageForm>
  </div>
}

pub view StatusBadge(status: Status, is_owner: Bool) {
  match (status, is_owner) {
    (:settled, _) => <span class="badge success">"Settled"</span>
    (:waiting_for_owner, true) => <span class="badge warning">"Waiting for you"</span>
    (:waiting_for_owner, false) => <span class="badge">"Waiting for the owner"</span>
    (:answered, true) => <span class="badge">"You've answered"</span>
    (:answered, false) => <span class="badge warning">"The owner has answered"</span>
  }
}

view MessageRow(shown: ShownMessage) {
  match shown.content {
    :words(text) => {
      <li class="message" class.from-owner={shown.author is :owner(_)}>
        <header>
          <strong>{byline(shown.author)}</strong>
          <RelativeTime at={shown.at} is_past={true}/>
        </header>
        <p>{text}</p>
      </li>
    }
    :settled => {
      <li class="settled">
        <Icon name={icons.circle_check}/>
        <p>"One of the signers marked this as settled."</p>
      </li>
    }
  }
}

fn byline(author: Author) -> Text {
  match author {
    :a_signer => "One of the signers"
    :signer(signature) => signature_text(signature.name, signature.lot)
    :owner(name) => "{name}, for the park"
  }
}

// The children are more buttons.
view MessageForm(id: Str, me: Me, children: view()) {
  <form
    class="card"
    on.submit={
      await Server.threads.write(id, form)
      form.reset()
    }
  >
    <div><label>"Your message" <textarea name="text" required></textarea></label></div>
    if me.standing is :owner {
      <input type="hidden" name="with_name" value="true"/>
    } else {
      <label>
        <input type="checkbox" name="with_name"/>
        "Add my name. Otherwise it's from “One of the signers”."
      </label>
    }
    <div class="row">
      <button class="primary">"Send message"</button>
      children()
    </div>
  </form>
}

view SettleButton(position: Position) {
  // allow(unchecked-edit): messages are meant to arrive as they watch.
  <button type="button" class="ghost end" on.click={await Server.threads.settle(Seen.of(position))}>
    <Icon name={icons.circle_check}/>
    "Mark as settled"
  </button>
}
