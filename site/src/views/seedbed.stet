// A make-believe sowing of the plan that's shown, to give a feel for its odds.
import ../answer
import ../rules/outlook { Outlook }
import ../rules/trial { Seedling, sow }
import ./millet { Millet }

const most_drawn = 100

pub view Seedbed(outlook: Outlook) {
  var bed: List<Seedling> = []
  var seasons = 0
  var successes = 0

  live hits = @bed.count(seedling => seedling.meets(outlook.choice.aim()))
  live looking_right = @bed.count(seedling => seedling.looks.includes(outlook.choice.target))

  fn sow_again() {
    choice = outlook.choice
    pairing = answer.findings.pairing(choice.mother, choice.father) else return
    @bed = sow(pairing, choice.route(), outlook.count, u64(Random.below(1_000_000_000)))
    @seasons += 1
    if @hits > 0 { @successes += 1 }
  }

  <div class="stack" on.mount={sow_again()}>
    <div class="row">
      <button on.click={sow_again()}>"Sow again"</button>
      <p class="result" role="status">
        if outlook.choice.must_breed_true {
          <b>
            "{@looking_right} of {@bed.size.with_commas()} {if @looking_right == 1 { "looks" } else { "look" }} right, "
            "and {@hits} {if @hits == 1 { "breeds" } else { "breed" }} true. "
          </b>
          "A line was found"
        } else {
          <b>"{@hits} of {@bed.size.with_commas()} on target. "</b>
          "Found"
        }
        " in {@successes} of {@seasons.with_noun("sowing", "sowings")} so far."
      </p>
    </div>
    <div class="bed" key={@seasons} aria-hidden="true">
      for position, seedling in @bed.first_items(most_drawn) key position {
        <span
          class.hit={seedling.meets(outlook.choice.aim())}
          class.looks-right={seedling.looks.includes(outlook.choice.target)}
          style.animation-delay="{position * 600 / min(@bed.size, most_drawn)}ms"
        >
          <Millet looks={seedling.looks}/>
        </span>
      }
    </div>
    <p class="note">
      if @bed.size > most_drawn { "The first {most_drawn} are drawn. " }
      if outlook.choice.must_breed_true {
        "Those that breed true have a solid outline, and those that only look right a dashed one. "
      }
      "This is make-believe, and nothing is recorded. Each sowing guesses afresh at what the parents carry."
    </p>
  </div>
}
