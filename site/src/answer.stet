// What has been worked out from the notebook. That's done in the background, so it lags behind.
// Views that show advice read `records` and `goal` from here, so that words and numbers agree.
import worker
import ./rules/notebook { Notebook }
import ./rules/plans { Choice }
import ./rules/records { Id, Records }
import ./rules/report { Question, Report, report_on }
import ./state

// New records may change the advice, so a comparison lasts only as long as the records it was for.
var compared: (Records, (Id, Id))? = none

fn blank_report() -> Report {
  report_on(Question { records: Notebook().records, goal: Notebook().goal })
}

var report: Report? = none

// It goes up with each report, for views that should start over at a new one.
pub var number = 0

// Whether an answer has taken long enough to notice. Until then, the page shows no sign of waiting.
pub var is_late = false

live question = Question {
  records: state.records,
  goal: state.goal,
  second_season: state.second_season,
  compared: if @compared is some((for_records, pair)) and for_records == state.records {
    pair
  } else {
    none
  },
}

pub live is_stale = @report?.question != @question

pub live is_opening = @report is none and not @is_late

// The records that the cards and the tree draw. Those that would have gaps wait for a quick answer,
// so that they don't flicker.
pub live listed = if @report is some(last)
    and not @is_late
    and not last.question.records.covers(state.records) {
  last.question.records
} else {
  state.records
}

// A report knows plants by their ids, so one for another notebook would be pinned on the wrong
// ones.
live shown = if @report is some(last) and last.question.records.has_ids_as_in(@listed) {
  last
} else {
  blank_report()
}

pub live records = @shown.question.records
pub live goal = @shown.question.goal
pub live findings = @shown.findings
pub live advice = @shown.advice
pub live in_view = @shown.in_view
pub live outlook = @shown.outlook()

task keep_up {
  restart on @question, @is_stale

  if not @is_stale {
    work_out.stop()
    return
  }

  // Stopping a job ends its worker, so a quick one is left to finish, as while the slider is
  // dragged.
  await until @is_late or not work_out.running
  work_out(@question)
}

action work_out(asked: Question) {
  restart if running

  last = @report
  from_worker = await worker.run(() => report_on(asked, last))

  // There's none only if the worker's script couldn't be loaded.
  @report = from_worker else report_on(asked, last)
  @number += 1
}

task watch_the_time {
  restart on @is_stale, @number

  @is_late = false
  if not @is_stale { return }
  await sleep(Patience.limit())
  @is_late = true
}

// It's a port because a page test's worker is always quick.
pub port Patience {
  limit() readonly -> Duration
}

pub data BriefPatience {}

pub BriefPatience is Patience {
  fn limit(self) -> Duration { 300ms }
}

pub fn compare(choice: Choice) {
  is_advised = choice == @advice.pick()?.plan.choice
  @compared = if is_advised { none } else { (state.records, (choice.mother, choice.father)) }
}

pub fn return_to_advice() { @compared = none }
