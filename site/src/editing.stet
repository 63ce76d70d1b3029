// Which form is open, and the ways to open one or to remove an entry.
import widgets/dialog
import ./rules/notebook { unsaved }
import ./rules/records { Id, Origin, Plant }
import ./state

// A plant's form has a `child` if the plant is being added as that one's parent.
pub type Form = plant(Plant, child: Id?)

pub var form: Form? = none

pub fn close() { @form = none }

pub fn add_plant(origin: Origin = :unknown) {
  @form = :plant(Plant { id: unsaved, name: "", origin }, child: none)
}

// A parent is usually long gone, so it starts out on record only.
pub fn add_parent(child: Id) {
  @form = :plant(Plant { id: unsaved, name: "", is_available: false }, child)
}

pub fn edit_plant(plant: Plant) { @form = :plant(plant, child: none) }

pub action remove_plant(id: Id, name: Text) {
  skip if running

  if state.records.is_parent(id) {
    is_sure = await dialog.confirm(
      "Remove {name}?",
      detail: "Its counted families go too, and its offspring lose it as a parent. To keep that evidence, edit it and mark it as not available.",
      accept: "Remove",
      is_destructive: true,
    )

    if not is_sure { return }
  }

  state.change(book => book.remove_plant(id))
  Window.focus("add-plant")
}
