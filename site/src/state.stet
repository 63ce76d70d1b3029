// The notebook, which is saved in the browser, and what follows from it.
import storage
import ./rules/advice { advise }
import ./rules/examples { Example }
import ./rules/findings { infer }
import ./rules/notebook { Notebook }
import ./rules/outlook { outlook_for }
import ./rules/plans { Choice }
import ./rules/records { Id }

live store = storage.slot("notebook", Example.trial_plot.notebook())

pub live book = @store.value
pub live records = @book.records
pub live goal = @book.current_goal()
pub live findings = infer(@records)
pub live counsel = advise(@records, @findings, @goal)

// A pairing that's being looked at in place of the advised one.
var compared: (Id, Id)? = none

live compared_plan =
  @counsel.plans.first_where(plan => { (plan.choice.mother, plan.choice.father) == @compared })

live shown_choice: Choice? = if @compared_plan is some(plan) {
  plan.choice
} else {
  @counsel.pick?.choice
}

pub live shown = if @shown_choice is some(choice) {
  outlook_for(@findings, choice, @goal)
} else {
  none
}

pub fn compare(choice: Choice) {
  @compared = if choice == @counsel.pick?.choice { none } else { (choice.mother, choice.father) }
}

pub fn return_to_advice() { @compared = none }

// New records may change the advice, so the page goes back to it.
pub fn change<E>(make_change: pure fn(edit Notebook) fails E) fails E {
  before = @book
  @store.change(make_change)
  if @records != before.records { return_to_advice() }
}
