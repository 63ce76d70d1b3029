// Which form is open, and the ways to open one or to remove an entry.
import widgets/dialog
import widgets/toasts
import ./rules/notebook { unsaved }
import ./rules/records { Family, Id, Origin, Parents, Plant }
import ./state

// A plant's form has a `child` if the plant is being added as that one's parent.
pub type Form = plant(Plant, child: Id?) | family(id: Id, parents: Parents?) | genes

pub var form: Form? = none

pub fn close() { @form = none }

pub fn add_plant(origin: Origin = :unknown) {
  @form = :plant(Plant { id: unsaved, name: "", origin }, child: none)
}

// A parent is usually long gone, so it starts out on record only.
pub fn add_parent(child: Id) {
  @form = :plant(Plant { id: unsaved, name: "", is_available: false }, child)
}

pub fn edit_plant(plant: Plant) { @form = :plant(plant, child: none) }

pub fn add_family(parents: Parents? = none) { @form = :family(unsaved, parents) }

pub fn edit_family(family: Family) { @form = :family(family.id, family.parents) }

pub fn choose_genes() { @form = :genes }

pub fn remove_family(id: Id) {
  state.change(book => book.remove_family(id))
  Window.focus("add-family")
  offer_undo("Removed the count.")
}

pub action remove_plant(id: Id, name: Text) {
  skip if running

  if state.records.is_parent(id) {
    is_sure = await dialog.confirm(
      "Remove {name}?",
      detail: "Its counted families go too, and its offspring lose it as a parent. To keep that evidence, edit it and mark it as not available.",
      accept: "Remove",
      is_destructive: true,
    )

    if not is_sure { return }
  }

  state.change(book => book.remove_plant(id))
  Window.focus("add-plant")
  offer_undo("Removed {name}.")
}

pub action offer_undo(message: Text) {
  overlap if running

  after = state.book
  if not await toasts.show_with_button(message, "Undo that") { return }
  if state.book == after {
    state.undo()
  } else {
    toasts.show("The notebook has changed since. Undo, at the top, goes back a step at a time.")
  }
}
