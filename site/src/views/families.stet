// The families of seedlings that the breeder has counted, and what each one leaves open.
import icons { Icon }
import ../answer
import ../editing
import ../rules/records { Family, Id }
import ../rules/traits { Look, Trait, listed }
import ../state
import ../words

pub view Families() {
  <section class="panel" aria-label="Seedlings counted">
    <header>
      <h2>"Seedlings counted"</h2>
      <button
        class="small"
        id="add-family"
        disabled={answer.listed.plants.is_empty()}
        on.click={editing.add_family()}
      >
        <Icon name={icons.plus}/>
        "Add a count"
      </button>
    </header>
    if answer.listed.families.is_empty() {
      <p class="empty">
        "Have you grown any offspring of these plants? Counting their looks is the surest way to learn what the parents hide."
      </p>
      return
    }
    <ul class="cards">
      for family in answer.listed.families { <FamilyCard family={family}/> }
    </ul>
  </section>
}

view FamilyCard(family: Family) {
  title = words.family_text(answer.listed, family)
  counted = answer.listed.genes.all.filter(hidden => family.scored(hidden.trait()) > 0)

  <li class="family-card" data-family={title}>
    <header>
      <h3>{title}</h3>
      <div class="actions">
        <button
          class="ghost icon small"
          aria-label="Edit the count for {title}"
          on.click={editing.edit_family(family.id)}
        >
          <Icon name={icons.pencil}/>
        </button>
        <button
          class="ghost icon small"
          aria-label="Remove the count for {title}"
          on.click={editing.remove_family(family.id)}
        >
          <Icon name={icons.trash_2}/>
        </button>
      </div>
    </header>
    <p class="tallies">
      for hidden in counted {
        <span class="tally">{tally_text(family, hidden.trait())}</span>
      }
    </p>
    if words.totals_warning(family, answer.listed.genes) is some(warning) {
      <p class="totals">{warning}</p>
    }
    for hidden in counted {
      if absence_remark(family, hidden) is some(remark) { <p class="absence">{remark}</p> }
    }
    <UnderWay family={family.id} title={title}/>
    <button
      class="link"
      aria-label="Keep a seedling of {title}"
      on.click={editing.add_plant(:kept(family.id))}
    >
      "Keep one of these seedlings"
    </button>
  </li>
}

// A second season can be marked done from here even while it isn't the advice.
view UnderWay(family: Id, title: Str) {
  season = state.second_season else return

  if season.family != family { return }

  <p class="under-way">
    if season.applies(state.records, state.goal) {
      "Their plan is in its second season. "
    } else {
      "Their plan's second season is set aside while your goal is different. "
    }
    <button
      class="link"
      aria-label="Mark it done, for {title}"
      on.click={
        editing.mark_done(season)
        Window.focus("add-family")
      }
    >
      "Mark it done"
    </button>
  </p>
}

fn tally_text(family: Family, trait: Trait) -> Text {
  trait.both_looks().map(look => "{family.count(look)} {look.name}").join(" : ")
}

// It's easy to read too much into a look that didn't turn up, so the doubt is spelled out.
fn absence_remark(family: Family, hidden: Look) -> Text? {
  if family.count(hidden) > 0 { return none }
  carriers = family.parents.ids().filter_map(id => carrier_text(id, hidden))
  if carriers.is_empty() { return none }
  "No {hidden.name} seedling among {family.scored(hidden.trait())}, but {listed(carriers)}."
}

fn carrier_text(id: Id, hidden: Look) -> Text? {
  chance = (try answer.findings.reading(id, hidden)).carrier
  name = words.name_of(answer.listed, id)
  if chance.is_impossible() { return none }
  if chance.is_certain() {
    "{name} does carry it"
  } else {
    "{name} may still carry it ({words.brief(chance)})"
  }
}
