// Warns of each wanted gene that the available plants lack, or probably lack.
import ../answer
import ../rules/traits { listed }
import ../state
import ../words

pub view GeneWarnings() {
  // She may have just brought in the very plant that it asks for.
  if answer.is_late and answer.records != state.records { return }
  if not answer.advice.missing.is_empty() {
    <p class="alert warning missing">
      "No available plant carries {listed(answer.advice.missing.map(look => Text(look.name)), "or")}. You'll need to bring in one that does."
    </p>
  }
  for gene in answer.advice.unlikely {
    <p class="alert warning unlikely">
      "You'll probably need to bring in a plant that has the gene for {gene.look.name}. The likeliest of yours to have it is {words.name_of(answer.records, gene.best.plant)}, at {gene.best.chance.percent_text()}."
    </p>
  }
}
