// Asks how many seedlings of one pairing showed each look.
import ../editing
import ../rules/notebook { LeftBlank, SecondSeason, unsaved }
import ../rules/records { Count, Family, Id, Parents, Problem, max_count, min_count }
import ../rules/traits { Look, listed }
import ../state
import ../typed
import ../words
import ./form { FormDialog, ParentFields }

pub view FamilyForm(id: Id, parents: Parents?, starts: SecondSeason?) {
  var mother: Id? = parents?.mother
  var father: Id? = parents?.father

  // What's typed for each look.
  var boxes: List<Text> =
    Look.all.map(look => saved_count(id, look).map(count => "{count}") else "")
  var problem: Text? = none

  live chosen: Parents? = @mother.map(plant => Parents { mother: plant, father: @father })
  live shown = state.records.genes.all.flat_map(hidden => hidden.trait().both_looks())
  live entered = Map.of(Look.all.filter_map(look => (look, try count_for(look))), it => it)

  // Its totals are checked as she types, which may be before she has chosen its mother.
  live draft = Family {
    id,
    parents: @chosen else Parents { mother: unsaved, father: none },
    counts: @entered,
  }

  // A trait that isn't followed has no boxes, and keeps what was saved.
  fn count_for(look: Look) -> Count? {
    if not @shown.has(look) { return saved_count(id, look) }
    Count.of(try typed.whole_number(@boxes[Int(look)]))
  }

  fn save() {
    misread =
      @shown.first_where(look => not @entered.has(look) and not @boxes[Int(look)].is_blank())
    if misread is some(look) {
      return refuse(
        "{typed.refusal(look.name, min_count, max_count)} A larger family can be recorded as two sowings."
      )
    }

    if @chosen is none { return }
    store(@draft, starts) catch refusal {
      return refuse(match refusal {
        LeftBlank(blank) => "Enter the number of {blank.look.name} seedlings too, even if it's 0."
        Problem(other) => words.problem_text(other)
      })
    }

    editing.close()
  }

  // On a phone, the message may be below the part of the form that's in sight.
  fn refuse(message: Str) {
    @problem = message
    Window.scroll_into_view("form-problem")
  }

  <FormDialog
    title={if id == unsaved { "Count a family of seedlings" } else { "Edit a count" }}
    problem={@problem}
    on.save={save()}
  >
    <ParentFields choices={state.records.plants} mother={edit @mother} father={edit @father}/>
    <p class="note">
      "This is only for these parents' own seedlings, and not the generation after. For that, {words.counting_selfed_seed}"
    </p>
    <fieldset>
      <legend>"How many seedlings had each look?"</legend>
      <div class="side-by-side">
        for hidden in state.records.genes.all {
          for look in hidden.trait().both_looks() {
            <label class="input">
              <input
                aria-label="Number {look.name}"
                inputmode="numeric"
                autocomplete="off"
                value={edit @boxes[Int(look)]}
              />
              {look.name}
            </label>
          }
        }
      </div>
      <p class="note">
        "Fill in both boxes for a trait, or leave both blank if you didn't score it."
      </p>
    </fieldset>
    if words.totals_warning(@draft, state.records.genes) is some(warning) {
      <p class="alert totals" role="status">{warning}</p>
    }
    if @chosen is some(pair) { <AlreadyListed parents={pair}/> }
  </FormDialog>
}

fn saved_count(family: Id, look: Look) -> Count? { state.records.family(family)?.counts.get(look) }

fn store(family: Family, starts: SecondSeason?) {
  if starts is some(season) {
    state.change(book => book.save_first_season(family, season))
  } else {
    state.change(book => { book.save_family(family) })
  }
}

// A plant that's listed with these parents is evidence already, and would otherwise count twice.
view AlreadyListed(parents: Parents) {
  names = state.records.plants
    .filter(plant => plant.origin is :offspring(its) and its.is_same_pair(parents))
    .map(plant => plant.name)

  if names.is_empty() { return }
  <p class="alert twice">"Don't count {listed(names, "or")}, already listed with these parents."</p>
}
