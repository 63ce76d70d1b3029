// What has been worked out from the notebook. A large one takes a while, so this can lag behind it.
// Views that show advice read `records` and `goal` from here, so that words and numbers agree.
import worker
import ./rules/notebook { Notebook }
import ./rules/plans { Choice }
import ./rules/records { Id, Records }
import ./rules/report { Question, Report, report_on }
import ./state

// New records may change the advice, so a comparison lasts only as long as the records it was for.
var compared: (Records, (Id, Id))? = none

fn blank_report() -> Report {
  report_on(Question { records: Notebook().records, goal: Notebook().goal })
}

var report = blank_report()

// It goes up with each report, for views that should start over at a new one.
pub var number = 0

live question = Question {
  records: state.records,
  goal: state.goal,
  compared: if @compared is some((for_records, pair)) and for_records == state.records {
    pair
  } else {
    none
  },
}

// A report knows plants by their ids, so one for another notebook would be pinned on the wrong
// ones.
live shown = if @report.question.records.has_ids_as_in(state.records) {
  @report
} else {
  blank_report()
}

pub live is_stale = @report.question != @question
pub live records = @shown.question.records
pub live goal = @shown.question.goal
pub live findings = @shown.findings
pub live advice = @shown.advice
pub live outlook = @shown.outlook

task keep_up {
  restart on @question

  (asked, last) = (@question, @report)
  from_worker = if asked.is_quick() { none } else { await worker.run(() => report_on(asked, last)) }
  @report = from_worker else report_on(asked, last)
  @number += 1
}

pub fn compare(choice: Choice) {
  is_advised = choice == @advice.pick?.plan.choice
  @compared = if is_advised { none } else { (state.records, (choice.mother, choice.father)) }
}

pub fn return_to_advice() { @compared = none }
