// How many seeds to sow or seedlings to raise, in words.
import ../answer
import ../rules/seeds { seeds_to_fill }
import ../words

// Each phrase that depends on whether the advice gives seeds.
pub data Wording {
  verb: Text,
  number: Int,  // The one that it leads with.
  noun: Text,
  beside: Text?,
  first_of_two: Text,  // Says when, in a plan that selfs each seedling.
  before_chance: Text,
  if_clean: Text,
  unit: Text,  // It follows any other number of seedlings.
  one: Text,
  all: Text,
  to_fill_the_bed: Text,
}

// Where there are seeds it leads with them, and then the other numbers have to say what they count.
pub fn Wording.new(seedlings: Int, seeds: Int? = none) -> Wording {
  count = seeds else return Wording {
    verb: "Raise",
    number: seedlings,
    noun: if seedlings == 1 { "seedling" } else { "seedlings" },
    beside: none,
    first_of_two: " in each of two seasons",
    before_chance: "The",
    if_clean: "if the test is clean",
    unit: "",
    one: "one",
    all: "all",
    to_fill_the_bed: "",
  }

  raised = words.seedlings_text(seedlings)
  for_a_bed = words.seeds_text(seeds_to_fill(answer.goal.room, answer.goal.survival))
  Wording {
    verb: "Sow",
    number: count,
    noun: if count == 1 { "seed" } else { "seeds" },
    beside: "for {raised}",
    first_of_two: " in the first season",
    before_chance: "With {raised}, the",
    if_clean: "after a clean test of {raised}",
    unit: " seedlings",
    one: "one seedling",
    all: "all the seedlings",
    to_fill_the_bed: " It takes {for_a_bed} to fill it on average.",
  }
}

// Such as "23 seedlings", or "29 seeds".
pub fn Wording.amount(self) -> Text { "{@number.with_commas()} {@noun}" }

// Such as "Raise 23 seedlings", or "Sow 29 seeds, for 23 seedlings".
pub fn Wording.order(self) -> Text { "{@verb} {@amount()}{@beside.map(it => ", {it}") else ""}" }

// The same as a headline. The children say when or what for.
pub view Headline(wording: Wording, children: view()) {
  <p class="count">
    "{wording.verb} " <strong>{wording.number.with_commas()}</strong> " {wording.noun}"
    children()
    if wording.beside is some(seedlings) { ", " <span class="beside">{seedlings}</span> }
  </p>
}

// The children say what the number of seeds was chosen for.
pub view Losses(children: view()) {
  <p class="losses">children() " Raise all that live."</p>
}

pub fn filling_the_bed() -> Text {
  "With {answer.goal.survival}% surviving, that's enough seeds to fill the bed on average."
}
