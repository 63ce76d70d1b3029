// A make-believe sowing of the plan that's shown, to give a feel for its odds.
import ../answer
import ../rules/outlook { Outlook }
import ../rules/traits { Looks }
import ../rules/trial { sow }
import ./millet { Millet }

const most_drawn = 100

pub view Seedbed(outlook: Outlook) {
  var bed: List<Looks> = []
  var seasons = 0
  var successes = 0

  live hits = @bed.count(looks => looks.includes(outlook.choice.target))

  fn sow_again() {
    choice = outlook.choice
    pairing = answer.findings.pairing(choice.mother, choice.father) else return
    @bed = sow(pairing, choice.route, outlook.count, u64(Random.below(1_000_000_000)))
    @seasons += 1
    if @hits > 0 { @successes += 1 }
  }

  <div class="stack" on.mount={sow_again()}>
    <div class="row">
      <button on.click={sow_again()}>"Sow again"</button>
      <p class="result" role="status">
        <b>"{@hits} of {@bed.size.with_commas()} on target. "</b>
        "Found in {@successes} of {@seasons.with_noun("sowing", "sowings")} so far."
      </p>
    </div>
    <div class="bed" key={@seasons} aria-hidden="true">
      for position, looks in @bed.first_items(most_drawn) key position {
        <span
          class.hit={looks.includes(outlook.choice.target)}
          style.animation-delay="{position * 600 / min(@bed.size, most_drawn)}ms"
        >
          <Millet looks={looks}/>
        </span>
      }
    </div>
    <p class="note">
      if @bed.size > most_drawn { "The first {most_drawn} are drawn. " }
      "This is make-believe, and nothing is recorded. Each sowing guesses afresh at what the parents carry."
    </p>
  </div>
}
