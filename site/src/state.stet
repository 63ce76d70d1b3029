// The notebook, which is saved in the browser, and what follows from it.
import storage
import ./rules/examples { Example }
import ./rules/findings { infer }

live store = storage.slot("notebook", Example.trial_plot.notebook())

pub live notebook = @store.value
pub live records = @notebook.records
pub live findings = infer(@records)
