// Where a resident makes, changes or takes back their pledge.
import calls
import icons { Icon }
import widgets/toasts
import ../../share/groups { max_needed, Needed }
import ../../src/account { Me }
import ../../src/board { Letter }
import ../../src/pledging { Terms }
import ./paper { signature_text }

const usual_number = 10

// What a resident goes by as they pledge. `named` is how many names the letter has, which is 0
// until it's sent. If it `has_my_name` and lot already, all that they can do is back out.
pub data Choice { terms: Terms, is_met: Bool, named: Int, has_my_name: Bool = false }

// It's none for the owner, for a signer, and once the letter has closed.
pub fn choice_on(letter: Letter) -> Choice? {
  match letter {
    :unsent(notice) => Choice {
      terms: Terms {
        id: notice.id,
        wording: notice.wording,
        my_number: notice.progress.value.my_number,
        my_take_backs: notice.progress.value.my_take_backs,
      },
      is_met: notice.may_send,
      named: 0,
    }
    :sent(signed, some(gathering))
      if signed.has_my_name and gathering.progress.value.my_number is none => none
    :sent(signed, some(gathering)) if not signed.is_signed_by_me => Choice {
      terms: Terms {
        id: signed.id,
        wording: signed.wording,
        my_number: gathering.progress.value.my_number,
        my_take_backs: gathering.progress.value.my_take_backs,
      },
      is_met: gathering.may_add,
      named: signed.signatures.size,
      has_my_name: signed.has_my_name,
    }
    :sent(_, _) => none
  }
}

pub view PledgePanel(choice: Choice, me: Me, resident_count: Int) {
  var is_changing = false

  <div class="card stack pledge">
    if choice.terms.my_number is some(needed) and (choice.has_my_name or not @is_changing) {
      <h2>{promise_text(needed)}</h2>
      <p class="muted">{outlook(choice.is_met, choice.named > 0)}</p>
      if choice.has_my_name {
        <p class="alert warning">
          "This pledge could put your name on the letter twice. If you've already signed, take it back."
        </p>
      }
      <div class="row">
        if not choice.has_my_name {
          <button on.click={@is_changing = true}>"Change my number"</button>
        }
        <button
          class="ghost"
          on.click={
            await Server.pledging.take_back(choice.terms.id)
            toasts.show("Your pledge is gone.")
          }
        >
          "Take it back"
        </button>
      </div>
    } else {
      <PledgeForm
        key={choice.terms.id}
        terms={choice.terms}
        named={choice.named}
        me={me}
        resident_count={resident_count}
        on.close={@is_changing = false}
      />
    }
    <small class="muted">
      "Your pledge lasts 30 days past the letter's sending. If your name is added in that time, the owner may notice which names are new."
    </small>
  </div>
}

table outlook(is_met: Bool, is_sent: Bool) -> Str {
  true  | false => "Your number is met. Any of the group can now send this with your name on it."
  true  | true  => "Your number is met. Any of the group can now add your name to this."
  false | false => "Your number isn't met yet. If this were sent now, your pledge would go on waiting."
  false | true  => "Your number isn't met yet, so your name stays off for now."
}

pub fn promise_text(needed: Int) -> Text {
  if needed == 1 { "You'll sign, even alone" } else { "You'll sign if {needed} do" }
}

// This form takes the place of "Take it back", so a second tap may land on its button. With no
// number filled in, that can't pledge.
fn starting_number(terms: Terms) -> Needed? {
  if terms.my_take_backs > 0 { terms.my_number } else { terms.my_number else usual_number }
}

view PledgeForm(terms: Terms, named: Int, me: Me, resident_count: Int, on.close) {
  live decision = calls.deciding_on(terms)
  var needed = starting_number(terms)
  live has_yet_to_choose = @needed is none and starting_number(terms) is none

  <form
    data-never-store=""
    on.submit={
      await Server.pledging.pledge(@decision.seen, form)
      on.close()
    }
  >
    <fieldset name="needed">
      <h2 class="sentence">"I'll sign if" <NumberPicker number={edit @needed}/> "do"</h2>
    </fieldset>
    <p>
      match @needed {
        none => "Choose how many signers there have to be, from 1 to {max_needed}, counting you."
        some(1) if named == 0 => "Your name may be the only one on the letter."
        some(n)
          if n
            <= named
              + 1 => "The letter has enough names for that, so yours may be the only new one."
        some(n)
          if named
            > 0 => "Your name appears only with at least {n - 1} others, counting the {named} on it now."
        some(n) => "Your name appears only with at least {(n - 1).with_noun("other", "others")}."
      }
      " You'd sign as "
      <strong>{signature_text(me.name, me.lot)}</strong>
      "."
    </p>
    // A signer who has been removed still counts, and this can't tell whether there's one.
    if @needed is some(n) and n > max(resident_count, named + 1) {
      <p class="alert warning">
        "The board has only {resident_count.with_noun("resident", "residents")} so far, so more {if named == 0 { "would" } else { "may" }} have to join."
      </p>
    }
    <div class="row">
      <button class="primary" disabled={@has_yet_to_choose}>
        <Icon name={icons.lock}/>
        if terms.my_number is none { "Pledge privately" } else { "Save my number" }
      </button>
      if terms.my_number is not none {
        <button type="button" class="ghost" on.click={on.close()}>"Cancel"</button>
      }
    </div>
    <small class="muted">
      "You can take it back until your name is on the letter. Once your number is met, you won't be asked again."
    </small>
  </form>
}

view NumberPicker(edit number: Needed?) {
  fn step(change: Int) {
    @number = ((@number else usual_number) + change).clamp(1, max_needed)
  }

  <span class="number-picker">
    <button type="button" class="icon" aria-label="One fewer" on.click={step(-1)}>
      <Icon name={icons.minus}/>
    </button>
    <input
      name="needed"
      inputmode="numeric"
      autocomplete="off"
      aria-label="Signers needed, counting you"
      value={edit @number}
      required
    />
    <button type="button" class="icon" aria-label="One more" on.click={step(1)}>
      <Icon name={icons.plus}/>
    </button>
  </span>
}
