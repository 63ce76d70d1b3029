// Asks about one plant: how it looks, and where it came from.
import unicode
import ../editing
import ../rules/notebook { unsaved }
import ../rules/records { Id, Origin, Parents, Plant }
import ../state
import ../words
import ./form { FormDialog, ParentFields }
import ./goal { LookPicker }
import ./millet { Millet }

table Source | label: Str {
  unknown    | "I don't know"
  pure_line  | "A pure line, which breeds true for every trait"
  offspring  | "From plants in this notebook"
  kept       | "It's one of the seedlings that I counted"
}

table source_of(origin: Origin) -> Source {
  :unknown      => :unknown
  :pure_line    => :pure_line
  :offspring(_) => :offspring
  :kept(_)      => :kept
}

pub view PlantForm(plant: Plant, child: Id?) {
  var name = plant.name
  var looks = plant.looks
  var is_available = plant.is_available
  var source = source_of(plant.origin)
  var mother: Id? = state.records.parents_of(plant)?.mother
  var father: Id? = state.records.parents_of(plant)?.father
  var family: Id? = if plant.origin is :kept(id) { id } else { none }
  var problem: Text? = none

  live others = state.records.plants.filter(other => other.id != plant.id)
  live origin: Origin? = match @source {
    :unknown => :unknown
    :pure_line => :pure_line
    :offspring => @mother.map(id => Origin.offspring(Parents { mother: id, father: @father }))
    :kept => @family.map(id => Origin.kept(id))
  }

  fn save() {
    chosen = @origin else return
    draft = Plant {
      id: plant.id,
      name: unicode.trim(@name),
      looks: @looks,
      origin: chosen,
      is_available: @is_available,
    }

    store(draft, child) catch refusal {
      @problem = words.problem_text(refusal)
      return
    }

    editing.close()
  }

  <FormDialog title={title(plant, child)} problem={@problem} on.save={save()}>
    <label>"What do you call it?" <input autofocus autocomplete="off" value={edit @name}/></label>
    <fieldset>
      <legend>"How does it look?"</legend>
      <div class="looks">
        <div class="stack">
          for hidden in state.records.genes.all {
            trait = hidden.trait()
            <LookPicker
              trait={trait}
              look={@looks.of(trait)}
              neither="not noted"
              on.pick={@looks.set(trait, value)}
            />
          }
        </div>
        <Millet looks={@looks.within(state.records.genes)}/>
      </div>
    </fieldset>
    <fieldset>
      <legend>"Where did it come from?"</legend>
      for choice in Source.all if choice == @source or is_offered(choice, @others) {
        <label>
          <input
            type="radio"
            name="source"
            checked={@source == choice}
            on.change={@source = choice}
          />
          {choice.label}
        </label>
      }
      <p class="note">
        "A pure line is taken at its word, so one seedling can rule out a hidden form. If you're unsure, choose “{Source.unknown.label}”."
      </p>
    </fieldset>
    if @source == :offspring {
      <ParentFields choices={@others} mother={edit @mother} father={edit @father}/>
    }
    if @origin is some(:offspring(parents)) { <AlreadyCounted parents={parents}/> }
    if @source == :kept { <FamilyField family={edit @family}/> }
    <label>
      <input type="checkbox" checked={edit @is_available}/>
      "It's available as a parent next season"
    </label>
  </FormDialog>
}

fn store(draft: Plant, child: Id?) {
  if child is some(id) {
    state.change(book => book.save_parent(draft, id))
  } else {
    state.change(book => { book.save_plant(draft) })
  }
}

fn title(plant: Plant, child: Id?) -> Text {
  if child is some(id) { return "A parent of {words.name_of(state.records, id)}" }
  if plant.id == unsaved { "A new plant" } else { "About {plant.name}" }
}

fn is_offered(source: Source, others: [Plant]) -> Bool {
  match source {
    :unknown | :pure_line => true
    :offspring => not others.is_empty()
    :kept => not state.records.families.is_empty()
  }
}

// A plant that's listed with these parents is weighed beside their counts, and not as one of them.
view AlreadyCounted(parents: Parents) {
  if not state.records.families.any(family => family.parents.is_same_pair(parents)) { return }
  <p class="alert twice">
    "You've counted seedlings of these parents. If this is one of them, say so above, or it will count twice."
  </p>
}

view FamilyField(edit family: Id?) {
  <label>
    "Family"
    <select required value={edit @family}>
      <option value="">"Choose a family"</option>
      for each in state.records.families {
        <option value={each.id}>{words.family_text(state.records, each)}</option>
      }
    </select>
  </label>
}
