// Where a resident makes, changes or takes back their pledge.
import calls
import icons { Icon }
import widgets/toasts
import ../../share/groups { max_needed, Needed }
import ../../src/account { Me }
import ../../src/notice { Notice }
import ../../src/pledging { Terms }
import ./paper { signature_text }

const usual_number = 10

pub view PledgePanel(notice: Notice, me: Me, resident_count: Int) {
  var is_changing = false

  <div class="card stack pledge">
    if notice.my_number is some(needed) and not @is_changing {
      <h2>{promise_text(needed)}</h2>
      <p class="muted">
        if notice.may_send {
          "Your number is met. Any of the group can now send this with your name on it."
        } else {
          "Your number isn't met yet. If this were sent now, your name would be left off."
        }
      </p>
      <div class="row">
        <button on.click={@is_changing = true}>"Change my number"</button>
        <button
          class="ghost"
          on.click={
            await Server.pledging.take_back(notice.id)
            toasts.show("Your pledge is gone.")
          }
        >
          "Take it back"
        </button>
      </div>
    } else {
      <PledgeForm
        key={notice.id}
        notice={notice}
        me={me}
        resident_count={resident_count}
        on.close={@is_changing = false}
      />
    }
  </div>
}

pub fn promise_text(needed: Int) -> Text {
  if needed == 1 { "You'll sign, even alone" } else { "You'll sign if {needed} do" }
}

view PledgeForm(notice: Notice, me: Me, resident_count: Int, on.close) {
  live terms = Terms {
    id: notice.id,
    wording: notice.wording,
    my_number: notice.my_number,
    my_take_backs: notice.my_take_backs,
  }

  live decision = calls.deciding_on(@terms)
  var needed: Needed? = notice.my_number else usual_number

  <form
    data-never-store=""
    on.submit={
      await Server.pledging.pledge(@decision.seen, form)
      on.close()
    }
  >
    <fieldset name="needed">
      <h2 class="sentence">"I'll sign if" <NumberPicker number={edit @needed}/> "do"</h2>
    </fieldset>
    <p>
      match @needed {
        none => "Choose how many signers there have to be, counting you."
        some(1) => "Your name may be the only one on the letter."
        some(n) => "Your name appears only with at least {(n - 1).with_noun("other", "others")}."
      }
      " You'd sign as "
      <strong>{signature_text(me.name, me.lot)}</strong>
      "."
    </p>
    if @needed is some(n) and n > resident_count {
      <p class="alert warning">
        "The board has only {resident_count.with_noun("resident", "residents")} so far, so more would have to join."
      </p>
    }
    <div class="row">
      <button class="primary">
        <Icon name={icons.lock}/>
        if notice.my_number is none { "Pledge privately" } else { "Save my number" }
      </button>
      if notice.my_number is not none {
        <button type="button" class="ghost" on.click={on.close()}>"Cancel"</button>
      }
    </div>
    <small class="muted">
      "You can take it back until the letter is sent. Once your number is met, you won't be asked again."
    </small>
  </form>
}

view NumberPicker(edit number: Needed?) {
  fn step(change: Int) {
    @number = ((@number else usual_number) + change).clamp(1, max_needed)
  }

  <span class="number-picker">
    <button type="button" class="icon" aria-label="One fewer" on.click={step(-1)}>
      <Icon name={icons.minus}/>
    </button>
    <input
      name="needed"
      inputmode="numeric"
      autocomplete="off"
      aria-label="Signers needed, counting you"
      value={edit @number}
      required
    />
    <button type="button" class="icon" aria-label="One more" on.click={step(1)}>
      <Icon name={icons.plus}/>
    </button>
  </span>
}
