// How many seeds to sow or seedlings to raise, in words.
import ../answer
import ../words

// The headline's number, which is the seeds if there are any. The children say when or what for.
pub view Amount(seedlings: Int, seeds: Int?, children: view()) {
  <p class="count">
    if seeds is some(count) {
      "Sow " <strong>{count.with_commas()}</strong>
      if count == 1 { " seed" } else { " seeds" }
      children()
      ", " <span class="beside">"for {words.seedlings_text(seedlings)}"</span>
    } else {
      "Raise " <strong>{seedlings.with_commas()}</strong>
      if seedlings == 1 { " seedling" } else { " seedlings" }
      children()
    }
  </p>
}

// The children say what the number of seeds was chosen for.
pub view Losses(children: view()) {
  <p class="losses">children() " Raise all that live."</p>
}

pub fn filling_the_bed() -> Text {
  "With {answer.goal.survival}% surviving, that's enough seeds to fill the bed on average."
}
