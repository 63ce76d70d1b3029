// The notebook, which is saved in the browser, and what follows from it.
import storage
import ./rules/advice { advise }
import ./rules/examples { Example }
import ./rules/findings { infer }
import ./rules/notebook { Notebook }
import ./rules/outlook { outlook_for }
import ./rules/records { Problem }

live store = storage.slot("notebook", Example.trial_plot.notebook())

pub live book = @store.value
pub live records = @book.records
pub live goal = @book.current_goal()
pub live findings = infer(@records)
pub live counsel = advise(@records, @findings, @goal)
pub live shown = @counsel.pick.map(pick => outlook_for(@findings, pick.choice, @goal)) else none

pub fn change<E>(make_change: pure fn(edit Notebook) fails E) fails E { @store.change(make_change) }
