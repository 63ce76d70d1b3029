// What the breeder is after, how sure she wants to be, her room, and how many seeds survive.
import icons { Icon }
import widgets/toasts
import ../editing
import ../rules/seedlings { Room, Survival, max_room, max_survival, min_room, min_survival }
import ../rules/traits { Look, Trait }
import ../state
import ../typed
import ./millet { Millet }

pub view GoalBar() {
  <section class="panel goal" aria-label="Your goal">
    <Millet looks={state.goal.target}/>
    <div class="wishes">
      <div class="row">
        <h2>"The millet you want"</h2>
        <button class="ghost small" on.click={editing.choose_genes()}>
          <Icon name={icons.dna}/>"Genes"
        </button>
      </div>
      <div class="row">
        for hidden in state.records.genes.all {
          trait = hidden.trait()
          <LookPicker
            trait={trait}
            look={state.goal.target.of(trait)}
            neither="either"
            on.pick={want(trait, value)}
          />
        }
      </div>
      <label class="breed-true">
        <input
          type="checkbox"
          role="switch"
          checked={state.goal.must_breed_true}
          on.change={ask_for_a_line(checked)}
        />
        "It must breed true"
      </label>
    </div>
    <div class="limits">
      <label>
        <span>"How sure? " <output>"{state.goal.confidence}%"</output></span>
        <input
          type="range"
          aria-label="Confidence"
          min="50"
          max="99"
          value={state.goal.confidence}
          on.input={state.slide_confidence(value)}
        />
      </label>
      <label class="room">
        "Room for"
        <span class="input">
          <input
            aria-label="Room for seedlings"
            inputmode="numeric"
            value="{state.goal.room}"
            on.change={set_room(value)}
          />
          "seedlings"
        </span>
      </label>
      <label class="survival">
        "Seeds that survive"
        <span class="input">
          <input
            aria-label="Seeds that survive"
            inputmode="numeric"
            value="{state.goal.survival}"
            on.change={set_survival(value)}
          />
          "%"
        </span>
      </label>
    </div>
  </section>
}

fn want(trait: Trait, look: Look?) { state.change(book => book.goal.target.set(trait, look)) }

fn ask_for_a_line(is_on: Bool) { state.change(book => book.goal.must_breed_true = is_on) }

fn set_room(text: Str) {
  if typed.whole_number(text) is some(number) and Room.of(number) is some(room) {
    state.change(book => book.goal.room = room)
  } else {
    refuse("the room", min_room, max_room)
  }
}

fn set_survival(text: Str) {
  if typed.whole_number(text) is some(number) and Survival.of(number) is some(survival) {
    state.change(book => book.goal.survival = survival)
  } else {
    refuse("the seeds that survive", min_survival, max_survival)
  }
}

// It may come as she presses something else, which a message in the page would move away.
fn refuse(what: Str, low: Int, high: Int) {
  toasts.show(typed.refusal(what, low, high), kind: :error, duration: 10s)
}

// A choice between a trait's two looks. `neither` names the choice of none.
pub view LookPicker(trait: Trait, look: Look?, neither: Str, on.pick: Look?) {
  <div class="picker">
    <span aria-hidden="true">{trait.label}</span>
    <div class="segmented" role="group" aria-label={trait.label}>
      for choice in trait.both_looks() {
        <button type="button" aria-pressed={look == choice} on.click={on.pick(choice)}>
          {choice.name}
        </button>
      }
      <button
        type="button"
        aria-label="{trait.label}: {neither}"
        aria-pressed={look is none}
        on.click={on.pick(none)}
      >
        {neither}
      </button>
    </div>
  </div>
}
