// Everything that the page works out, together with the question that it answers.
import ./advice { Advice, advise_during }
import ./findings { Findings, infer }
import ./notebook { Goal, SecondSeason }
import ./outlook { Outlook, outlook_for }
import ./plans { Choice }
import ./progeny { Test }
import ./purity { Hopeful }
import ./records { Id, Records }
import ./second_season { SecondSeasonPlan }
import ./seedlings { Survival }
import ./seeds { seeds_for_test }

// `compared` is a pairing to look at in place of the advised one.
pub data Question {
  records: Records,
  goal: Goal,
  second_season: SecondSeason? = none,
  compared: (Id, Id)? = none,
}

// It has seeds if some are lost.
pub data SownTest { test: Test, seeds: Size? }

// What's in view, which is the advice or else a pairing that she has picked. The advice goes by
// seedlings, so this is where the seeds come in.
pub type InView =
  | plan(Outlook)
  | second_season(SecondSeasonPlan)
  | line(Hopeful)
  | tests(sown: List<SownTest>, waiting: List<Id>)
  | nothing

pub data Report { question: Question, findings: Findings, advice: Advice, in_view: InView }

pub fn Report.outlook(self) -> Outlook? {
  if @in_view is :plan(outlook) { outlook } else { none }
}

// Whatever still holds in the last report is used again.
pub fn report_on(question: Question, last: Report? = none) -> Report {
  claim identical(result.question, question)

  // What's in view is what's advised, unless she has asked to see another plan from the table.
  claim result.in_view.shows(result.advice, question.goal)
    or (result.in_view is :plan(outlook) and any plan in result.advice.plans {
      plan.choice == outlook.choice
        and (plan.choice.mother, plan.choice.father) == question.compared
    })

  claim if result.in_view is :plan(outlook) {
    identical(some(outlook), outlook_for(result.findings, outlook.choice, question.goal))
  }

  // The advice goes by seedlings, so it's never told how many seeds survive.
  (records, goal) = (question.records, question.goal.without_losses())
  season = question.second_season
  begun = if season is some(it) and it.fits(records) { (it.mother, it.father) } else { none }
  same_records =
    last is some(it) and it.question.records == records and it.question.second_season == season
  findings = if last is some(it) and same_records { it.findings } else { infer(records, begun) }
  advice = if last is some(it) and same_records and it.question.goal.without_losses() == goal {
    it.advice
  } else {
    advise_during(season, records, findings, goal)
  }

  Report { question, in_view: in_view_for(question, findings, advice), findings, advice }
}

fn in_view_for(question: Question, findings: Findings, advice: Advice) -> InView {
  goal = question.goal
  for plan in advice.plans {
    if (plan.choice.mother, plan.choice.father) == question.compared {
      return plan_in_view(plan.choice, findings, goal)
    }
  }

  match advice.next {
    :sow(pick) | :looks_first(some(pick)) => plan_in_view(pick.plan.choice, findings, goal)
    :second_season(plan) => :second_season(plan)
    :line(line) => :line(line)
    :tests(tests) => :tests(tests.sown.map(test => with_seeds(test, goal)), tests.waiting)
    :looks_first(none) | :nothing => :nothing
  }
}

fn plan_in_view(choice: Choice, findings: Findings, goal: Goal) -> InView {
  :plan(outlook_for(findings, choice, goal) else panic("a plan's plants can be paired"))
}

fn with_seeds(test: Test, goal: Goal) -> SownTest {
  SownTest { test, seeds: if goal.survival == 100 { none } else { seeds_for_test(test, goal) } }
}

// Whether it's the advice. Each test has its own seeds just when some are lost, and never fewer
// than its seedlings.
spec fn InView.shows(self, advice: Advice, goal: Goal) -> Bool {
  match self {
    :plan(outlook) => outlook.choice == advice.pick()?.plan.choice
    :second_season(plan) => advice.next == :second_season(plan)
    :line(line) => advice.next == :line(line)
    :tests(sown, waiting) => advice.next is :tests(tests)
      and waiting == tests.waiting
      and sown.size == tests.sown.size
      and every at, it in sown {
        it.test == tests.sown[at]
          and if it.seeds is some(seeds) {
            goal.survival < 100
              and seeds == seeds_for_test(tests.sown[at], goal)
              and seeds >= it.test.count
          } else {
            goal.survival == 100
          }
      }
    :nothing => advice.next is :nothing | :looks_first(none)
  }
}

// The share that survives changes no card and none of the advice, whatever is used again.
pub proof fn losses_change_no_advice(question: Question, survival: Survival, last: Report?) {
  spec other = Question { ..question, goal: Goal { ..question.goal, survival } }
  claim if report_on(question, last) returns first {
    if report_on(other, last) returns second {
      identical(first.findings, second.findings) and identical(first.advice, second.advice)
    }
  }
}
