// Which form is open, and the ways to open one or to remove an entry.
import widgets/dialog
import widgets/toasts
import ./answer
import ./rules/notebook { Notebook, SecondSeason, unsaved }
import ./rules/plans { Choice }
import ./rules/records { Id, Origin, Parents, Plant, Records }
import ./state

// A plant's form has a `child` if the plant is being added as that one's parent, and a family's
// has the second season that saving it `starts`.
pub type Form =
  | plant(Plant, child: Id?)
  | family(id: Id, parents: Parents?, starts: SecondSeason?)
  | genes

pub var form: Form? = none

// The records as they were when it was opened.
var seen: Records = Notebook().records

// Whether saving would write over a change that was made meanwhile, by another tab or by an undo.
pub live is_outdated = match @form {
  some(:plant(plant, child)) => has_changed(child else plant.id, since: @seen)
  some(:family(id, _, _)) => has_changed(id, since: @seen)
  some(:genes) => state.records.genes != @seen.genes
  none => false
}

// An entry that has gone doesn't count, since there's nothing of it to write over.
fn has_changed(id: Id, since: Records) -> Bool {
  (state.records.plant(id) is some(plant) and plant != since.plant(id))
    or (state.records.family(id) is some(family) and family != since.family(id))
}

fn open(opened: Form) {
  @form = opened
  @seen = state.records
}

pub fn close() { @form = none }

pub fn add_plant(origin: Origin = :unknown) {
  open(:plant(Plant { id: unsaved, name: "", origin }, child: none))
}

// A parent is usually long gone, so it starts out on record only.
pub fn add_parent(child: Id) {
  open(:plant(Plant { id: unsaved, name: "", is_available: false }, child))
}

// The entry is looked up afresh, since what was drawn may lag behind the notebook.
pub fn edit_plant(id: Id) {
  open(:plant(state.records.plant(id) else return, child: none))
}

pub fn add_family(parents: Parents? = none) { open(:family(unsaved, parents, starts: none)) }

// If the plan goes on to self each seedling, recording them starts its second season.
pub fn record_plan(choice: Choice) {
  (mother, father) = (choice.mother, choice.father)
  starts = if choice.scheme == :self_each {
    SecondSeason { family: unsaved, mother, father, aim: choice.aim(), wanted: answer.goal.aim() }
  } else {
    none
  }

  open(:family(unsaved, Parents { mother, father }, starts))
}

pub fn edit_family(id: Id) {
  parents = state.records.family(id)?.parents else return
  open(:family(id, parents, starts: none))
}

pub fn choose_genes() { open(:genes) }

// For a moment, a card may still be drawn whose id now belongs to another entry.
fn is_as_drawn(id: Id) -> Bool { not has_changed(id, since: answer.listed) }

pub fn remove_family(id: Id) {
  if not is_as_drawn(id) { return }
  before = state.book
  state.change(book => book.remove_family(id))
  Window.focus("add-family")
  offer_undo("Removed the count.", before)
}

// What's drawn may lag behind the notebook, where another second season may have begun.
pub fn mark_done(season: SecondSeason) {
  if state.second_season != season { return }
  before = state.book
  state.change(book => book.end_second_season())
  offer_undo("Marked the second season done.", before)
}

pub action remove_plant(id: Id, name: Text) {
  skip if running

  if not is_as_drawn(id) { return }
  if state.records.is_parent(id) {
    asked_about = state.records
    is_sure = await dialog.confirm(
      "Remove {name}?",
      detail: "Its counted families go too, and its offspring lose it as a parent. To keep that evidence, edit it and mark it as not available.",
      accept: "Remove",
      is_destructive: true,
    )

    if not is_sure { return }
    if has_changed(id, since: asked_about) {
      toasts.show("{name} has been changed since you were asked, so nothing was removed.")
      return
    }
  }

  before = state.book
  state.change(book => book.remove_plant(id))
  Window.focus("add-plant")
  offer_undo("Removed {name}.", before)
}

// The removal may no longer be the last step in the history, so it's taken back by a new one.
action offer_undo(message: Text, before: Notebook) {
  overlap if running

  after = state.book
  if not await toasts.show_with_button(message, "Undo that") { return }
  if state.book == after {
    state.change(book => book = copy before)
  } else {
    toasts.show("The notebook has changed since. Undo, at the top, goes back a step at a time.")
  }
}
