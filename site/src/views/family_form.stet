// Asks how many seedlings of one pairing showed each look.
import ../editing
import ../rules/notebook { SecondSeason, unsaved }
import ../rules/records { Count, Family, Id, Parents }
import ../rules/traits { Look, listed }
import ../state
import ../words
import ./form { FormDialog, ParentFields }

pub view FamilyForm(id: Id, parents: Parents?, starts: SecondSeason?) {
  var mother: Id? = parents?.mother
  var father: Id? = parents?.father

  // There's one for each look, and a blank stands for none counted.
  var counts: List<Count?> = Look.all.map(look => state.records.family(id)?.counts.get(look))
  var problem: Text? = none

  live chosen: Parents? = @mother.map(plant => Parents { mother: plant, father: @father })

  fn save() {
    var family = Family { id, parents: @chosen else return }
    for look in Look.all {
      if @counts[Int(look)] is some(count) { family.counts[look] = count }
    }

    store(family, starts) catch refusal {
      @problem = words.problem_text(refusal)
      return
    }

    editing.close()
  }

  <FormDialog
    title={if id == unsaved { "Count a family of seedlings" } else { "Edit a count" }}
    problem={@problem}
    on.save={save()}
  >
    <ParentFields choices={state.records.plants} mother={edit @mother} father={edit @father}/>
    <p class="note">
      "This is only for these parents' own seedlings, and not the generation after. For that, {words.counting_selfed_seed}"
    </p>
    <fieldset>
      <legend>"How many seedlings had each look?"</legend>
      <div class="side-by-side">
        for hidden in state.records.genes.all {
          for look in hidden.trait().both_looks() {
            <label class="input">
              <input
                aria-label="Number {look.name}"
                inputmode="numeric"
                autocomplete="off"
                value={edit @counts[Int(look)]}
              />
              {look.name}
            </label>
          }
        }
      </div>
      <p class="note">"Leave both blank for a trait that you didn't score."</p>
    </fieldset>
    if @chosen is some(pair) { <AlreadyListed parents={pair}/> }
  </FormDialog>
}

fn store(family: Family, starts: SecondSeason?) {
  if starts is some(season) {
    state.change(book => book.save_first_season(family, season))
  } else {
    state.change(book => { book.save_family(family) })
  }
}

// A plant that's listed with these parents is evidence already, and would otherwise count twice.
view AlreadyListed(parents: Parents) {
  names = state.records.plants
    .filter(plant => plant.origin is :offspring(its) and its.is_same_pair(parents))
    .map(plant => plant.name)

  if names.is_empty() { return }
  <p class="alert twice">"Don't count {listed(names, "or")}, already listed with these parents."</p>
}
