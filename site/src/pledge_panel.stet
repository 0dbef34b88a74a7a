// Where a resident makes, changes or takes back their pledge.
import calls
import icons { Icon }
import widgets/toasts
import ../../share/groups { max_needed, Needed }
import ../../src/account { Me }
import ../../src/pledging { Terms }
import ./choice { Choice, Stage }
import ./paper { signature_text }

const usual_number = 10

pub view PledgePanel(choice: Choice, me: Me, resident_count: Int) {
  var is_changing = false

  <div class="card stack pledge">
    match choice.own {
      :standing(needed) if not @is_changing => {
        <Promise needed={needed} choice={choice}/>
        <div class="row">
          <button on.click={@is_changing = true}>"Change my number"</button>
          <TakeBackButton id={choice.id}/>
        </div>
      }
      :doubled(needed) => {
        <Promise needed={needed} choice={choice}/>
        <p class="alert warning">
          "This pledge could put your name on the letter twice. If you've already signed, take it back."
        </p>
        <div class="row"><TakeBackButton id={choice.id}/></div>
      }
      :not_made | :standing(_) => <PledgeForm
        key={choice.id}
        terms={choice.terms()}
        stage={choice.stage}
        me={me}
        resident_count={resident_count}
        on.close={@is_changing = false}
      />
    }
    <small class="muted">
      "Your pledge lasts 30 days past the letter's sending. If your name is added in that time, the owner may notice which names are new."
    </small>
  </div>
}

// ## A pledge that has been made

view Promise(needed: Int, choice: Choice) {
  <h2>{promise_text(needed)}</h2>
  <p class="muted">{outlook(choice.is_met, choice.stage)}</p>
}

table outlook(is_met: Bool, stage: Stage) -> Str {
  true  | :unsent  => "Your number is met. Any of the group can now send this with your name on it."
  true  | :open(_) => "Your number is met. Any of the group can now add your name to this."
  false | :unsent  => "Your number isn't met yet. If this were sent now, your pledge would go on waiting."
  false | :open(_) => "Your number isn't met yet, so your name stays off for now."
}

pub fn promise_text(needed: Int) -> Text {
  if needed == 1 { "You'll sign, even alone" } else { "You'll sign if {needed} do" }
}

view TakeBackButton(id: Str) {
  <button
    class="ghost"
    on.click={
      await Server.pledging.take_back(id)
      toasts.show("Your pledge is gone.")
    }
  >
    "Take it back"
  </button>
}

// ## Choosing a number

// This form takes the place of "Take it back", so a second tap may land on its button. With no
// number filled in, that can't pledge.
fn starting_number(terms: Terms) -> Needed? {
  if terms.my_take_backs > 0 { terms.my_number } else { terms.my_number else usual_number }
}

view PledgeForm(terms: Terms, stage: Stage, me: Me, resident_count: Int, on.close) {
  live decision = calls.deciding_on(terms)
  var needed = starting_number(terms)
  live has_yet_to_choose = @needed is none and starting_number(terms) is none

  <form
    data-never-store=""
    on.submit={
      await Server.pledging.pledge(@decision.seen, form)
      on.close()
    }
  >
    <fieldset name="needed">
      <h2 class="sentence">"I'll sign if" <NumberPicker number={edit @needed}/> "do"</h2>
    </fieldset>
    <p>
      {meaning(@needed, stage)}
      " You'd sign as "
      <strong>{signature_text(me.name, me.lot)}</strong>
      "."
    </p>
    if @needed is some(n) and shortfall(n, stage, resident_count) is some(warning) {
      <p class="alert warning">{warning}</p>
    }
    <div class="row">
      <button class="primary" disabled={@has_yet_to_choose}>
        <Icon name={icons.lock}/>
        if terms.my_number is none { "Pledge privately" } else { "Save my number" }
      </button>
      if terms.my_number is not none {
        <button type="button" class="ghost" on.click={on.close()}>"Cancel"</button>
      }
    </div>
    <small class="muted">
      "You can take it back until your name is on the letter. Once your number is met, you won't be asked again."
    </small>
  </form>
}

fn meaning(number: Needed?, stage: Stage) -> Text {
  needed = number
    else return "Choose how many signers there have to be, from 1 to {max_needed}, counting you."

  others = needed - 1
  match stage {
    :unsent if others == 0 => "Your name may be the only one on the letter."
    :unsent => "Your name appears only with at least {others.with_noun("other", "others")}."
    :open(named) if others <= named => {
      "The letter has enough names for that, so yours may be the only new one."
    }
    :open(named) => {
      "Your name appears only with at least {others} others, counting the {named} on it now."
    }
  }
}

// The warning for a number that the board's residents may be too few to meet.
fn shortfall(needed: Int, stage: Stage, resident_count: Int) -> Text? {
  // A signer who has been removed still counts, and this can't tell whether there's one.
  (named, verb) = match stage {
    :unsent => (0, "would")
    :open(named) => (named, "may")
  }

  if needed <= max(resident_count, named + 1) { return none }
  "The board has only {resident_count.with_noun("resident", "residents")} so far, so more {verb} have to join."
}

view NumberPicker(edit number: Needed?) {
  fn step(change: Int) {
    @number = ((@number else usual_number) + change).clamp(1, max_needed)
  }

  <span class="number-picker">
    <button type="button" class="icon" aria-label="One fewer" on.click={step(-1)}>
      <Icon name={icons.minus}/>
    </button>
    <input
      name="needed"
      inputmode="numeric"
      autocomplete="off"
      aria-label="Signers needed, counting you"
      value={edit @number}
      required
    />
    <button type="button" class="icon" aria-label="One more" on.click={step(1)}>
      <Icon name={icons.plus}/>
    </button>
  </span>
}
