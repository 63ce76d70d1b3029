// The page's frame. The rules are in rules/, the state is in state.stet, and the parts are in
// views/.
import widgets/dialog
import widgets/shortcuts
import widgets/toasts
import widgets/tooltips
import ./answer
import ./editing
import ./state
import ./unread
import ./views/about { About }
import ./views/breeding { Line, Testing }
import ./views/comparison { Comparison }
import ./views/conflicts { Conflicts }
import ./views/details { Details }
import ./views/families { Families }
import ./views/family_form { FamilyForm }
import ./views/family_tree { FamilyTree }
import ./views/genes_form { GenesForm }
import ./views/goal { GoalBar }
import ./views/masthead { Masthead }
import ./views/no_verdict { NoVerdict }
import ./views/plant_form { PlantForm }
import ./views/plants { Plants }
import ./views/second_season { SecondSeasonAdvice }
import ./views/verdict { Verdict }
import ./views/warnings { GeneWarnings }

// Saved text that couldn't be read is only thrown away once she has said so. Nothing else
// writes to storage but the notebook's slot, which sets such text aside before it saves.
claim before unread.throw_away(_) { dialog.confirm returned true }

claim never uses Storage.set except [
  unread.throw_away,
  state.change,
  state.slide_confidence,
  state.undo,
  state.redo,
]

with answer.Patience = answer.BriefPatience {}

type Key = undo | redo

const commands = [
  shortcuts.Command { id: Key.undo, label: "Undo", keys: "mod+z" },
  shortcuts.Command { id: Key.redo, label: "Redo", keys: "mod+shift+z" },
]

view Page() {
  var listener = shortcuts.Listener()

  <div
    class="page"
    on.keydown={match @listener.press(event, commands) {
      some(:undo) => state.undo()
      some(:redo) => state.redo()
      none => {}
    }}
  >
    <Masthead/>
    <main class.stale={answer.is_late}>
      <GoalBar/>
      if not answer.is_opening {
        <div class="counsel">
          if answer.is_late { <Working/> }
          if not (answer.is_late and answer.records.plants.is_empty()) { <Counsel/> }
          <FamilyTree/>
        </div>
        <div class="notebook"><Plants/><Families/></div>
      }
    </main>
    if not answer.is_opening { <About/> }
    <OpenForm/>
    <dialog.ConfirmDialog/>
    <toasts.ToastList/>
    <tooltips.Tooltips/>
  </div>
}

view Working() {
  <p class="working" role="status">
    <span class="spinner"></span>
    "Working out the exact odds. It's quicker with fewer plants available, or less room."
  </p>
}

view Counsel() {
  if not answer.findings.conflicts.is_empty() {
    <Conflicts/>
    return
  }
  <GeneWarnings/>
  match answer.in_view {
    :plan(outlook) => {
      <Verdict outlook={outlook}/>
      <Details outlook={outlook}/>
    }
    :second_season(plan) => <SecondSeasonAdvice plan={plan}/>
    :line(line) => <Line line={line}/>
    :tests(sown, waiting) => <Testing tests={sown} waiting={waiting}/>
    :nothing => <NoVerdict/>
  }
  if not answer.advice.plans.is_empty() { <Comparison/> }
}

view OpenForm() {
  form = editing.form else return

  match form {
    :plant(plant, child) => <PlantForm key={plant.id} plant={plant} child={child}/>
    :family(id, parents, starts) => <FamilyForm key={id} id={id} parents={parents} starts={starts}/>
    :genes => <GenesForm/>
  }
}
