// The notebook, which is saved in the browser, and its history.
import storage
import extra/undo { History }
import ./rules/examples { Example }
import ./rules/notebook { Notebook }
import ./rules/seedlings { Confidence }

pub const notebook_key = "notebook"

var history = History<Notebook>.new(max_steps: 100)

// A drag of the confidence slider is many changes, which are undone as one.
var is_sliding = false

// Undoing past another tab's change would erase its work.
live store =
  storage.slot(notebook_key, Example.trial_plot.notebook(), on.outside_change: @history.clear())

pub live is_unreadable = @store.is_unreadable
pub live can_undo = @history.can_undo()
pub live can_redo = @history.can_redo()

pub live book = @store.value
pub live records = @book.records
pub live goal = @book.current_goal()
pub live second_season = @book.second_season

pub fn change<E>(make_change: pure fn(edit Notebook) fails E) fails E {
  before = @book
  @store.change(make_change)
  if @book != before { @history.record(before) }
  @is_sliding = false
}

pub fn slide_confidence(confidence: Confidence) {
  if not @is_sliding or not @can_undo { @history.record(@book) }
  @is_sliding = true
  @store.change(it => it.goal.confidence = confidence)
}

// After a failed save, the slot goes on supposing that the text it last saw is there, and would set
// that aside again. Call this once that text has been removed.
pub fn save_afresh() {
  if @store.has_failed { @store.set(@book) }
}

pub fn undo() {
  var version = copy @book
  if @history.undo(edit version) { restore(version) }
}

pub fn redo() {
  var version = copy @book
  if @history.redo(edit version) { restore(version) }
}

fn restore(version: Notebook) {
  @store.set(version)
  @is_sliding = false
}
