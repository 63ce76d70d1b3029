// Asks which genes to follow, and which look of each is the dominant one.
import ../editing
import ../rules/traits { Looks, Trait }
import ../state
import ../words
import ./form { FormDialog }

pub view GenesForm() {
  var genes = state.records.genes
  var problem: Text? = none

  fn save() {
    store(@genes) catch refusal {
      @problem = words.problem_text(refusal)
      return
    }

    editing.close()
  }

  <FormDialog title="Genes to follow" problem={@problem} on.save={save()}>
    <p class="note">
      "One gene sets each trait. A dominant look shows with one copy of its form, and hides the other. What you've noted about a trait is kept while you don't follow it."
    </p>
    for trait in Trait.all {
      <div class="side-by-side">
        <label>
          <input
            type="checkbox"
            checked={@genes.of(trait) is not none}
            on.change={@genes.set(
              trait,
              if checked { state.book.hidden_look(trait) } else { none },
            )}
          />
          {trait.label}
        </label>
        if @genes.of(trait) is some(hidden) {
          <select
            aria-label="{trait.label} dominance"
            value={hidden}
            on.change={@genes.set(trait, value)}
          >
            for look in trait.both_looks() {
              <option value={look.name}>"{look.other().name} hides {look.name}"</option>
            }
          </select>
        }
      </div>
    }
  </FormDialog>
}

fn store(genes: Looks) { state.change(book => book.follow(genes)) }
