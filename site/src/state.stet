// The notebook, which is saved in the browser, and what follows from it.
import storage
import extra/undo { History }
import ./rules/advice { advise }
import ./rules/examples { Example }
import ./rules/findings { infer }
import ./rules/notebook { Notebook }
import ./rules/outlook { outlook_for }
import ./rules/plans { Choice }
import ./rules/records { Id }
import ./rules/seedlings { Confidence }

var history = History<Notebook>.new(max_steps: 100)

// A drag of the confidence slider is many changes, which are undone as one.
var is_sliding = false

// Undoing past another tab's change would erase its work.
live store =
  storage.slot("notebook", Example.trial_plot.notebook(), on.outside_change: @history.clear())

pub live is_unreadable = @store.is_unreadable
pub live can_undo = @history.can_undo()
pub live can_redo = @history.can_redo()

pub live book = @store.value
pub live records = @book.records
pub live goal = @book.current_goal()
pub live findings = infer(@records)
pub live counsel = advise(@records, @findings, @goal)

// A pairing that's being looked at in place of the advised one.
var compared: (Id, Id)? = none

live compared_plan =
  @counsel.plans.first_where(plan => { (plan.choice.mother, plan.choice.father) == @compared })

live shown_choice: Choice? = if @compared_plan is some(plan) {
  plan.choice
} else {
  @counsel.pick?.choice
}

pub live shown = if @shown_choice is some(choice) {
  outlook_for(@findings, choice, @goal)
} else {
  none
}

pub fn compare(choice: Choice) {
  @compared = if choice == @counsel.pick?.choice { none } else { (choice.mother, choice.father) }
}

pub fn return_to_advice() { @compared = none }

// New records may change the advice, so the page goes back to it.
pub fn change<E>(make_change: pure fn(edit Notebook) fails E) fails E {
  before = @book
  @store.change(make_change)
  if @book != before { @history.record(before) }
  if @records != before.records { return_to_advice() }
  @is_sliding = false
}

pub fn slide_confidence(confidence: Confidence) {
  if not @is_sliding or not @can_undo { @history.record(@book) }
  @is_sliding = true
  @store.change(it => it.goal.confidence = confidence)
}

pub fn undo() {
  var version = copy @book
  if @history.undo(edit version) { restore(version) }
}

pub fn redo() {
  var version = copy @book
  if @history.redo(edit version) { restore(version) }
}

fn restore(version: Notebook) {
  @store.set(version)
  @is_sliding = false
  return_to_advice()
}
