// Shown in place of advice while the records can't all be true.
import ../answer
import ../editing
import ../rules/findings { Conflict, Entry }
import ../rules/traits { listed }
import ../words

pub view Conflicts() {
  <section class="panel conflicts" aria-label="Conflicts">
    <h2 role="alert">"These records can't all be true"</h2>
    for conflict in answer.findings.conflicts key conflict.hidden {
      <OneConflict conflict={conflict}/>
    }
    <p class="note">
      "Stray pollen or a mixed-up label is the usual cause. It may also be that the other look is the dominant one in your millet, or that more than one gene is at work."
    </p>
  </section>
}

view OneConflict(conflict: Conflict) {
  hidden = conflict.hidden
  overdrawn = answer.records.families
    .filter(family => answer.records.kept_beyond_count(family.id, hidden.trait()) > 0)
    .map(family => words.family_text(answer.records, family))

  <p>
    <b>"{hidden.trait().label}. "</b>
    if overdrawn.is_empty() {
      "With {hidden.other().name} dominant over {hidden.name}, no makeups explain them. "
    } else {
      "More seedlings were kept than were counted, from {listed(overdrawn)}. "
    }
    if conflict.suspects.is_empty() {
      "More than one entry would have to be wrong."
    } else {
      "The rest would fit if any one of these were wrong:"
    }
  </p>
  <div class="row">
    for position, entry in conflict.suspects key position {
      <button class="small suspect" on.click={open(entry)}>{entry_text(entry)}</button>
    }
  </div>
}

fn entry_text(entry: Entry) -> Text {
  match entry {
    :look(id) => "How {words.name_of(answer.records, id)} looks"
    :origin(id) => "Where {words.name_of(answer.records, id)} came from"
    :counts(id) => "The count for {words.family_text(answer.records, answer.records.family(id) else return "A count")}"
  }
}

fn open(entry: Entry) {
  match entry {
    :look(id) | :origin(id) => editing.edit_plant(id)
    :counts(id) => editing.edit_family(id)
  }
}
