// Everything that the page works out, together with the question that it answers.
import ./advice { Advice, advise_during }
import ./findings { Findings, infer }
import ./notebook { Goal, SecondSeason }
import ./outlook { Outlook, outlook_for }
import ./plans { Choice }
import ./records { Id, Records }
import ./seedlings { Survival }
import ./seeds { seeds_for_test }

// `compared` is a pairing to look at in place of the advised one.
pub data Question {
  records: Records,
  goal: Goal,
  second_season: SecondSeason? = none,
  compared: (Id, Id)? = none,
}

pub data Report {
  question: Question,
  findings: Findings,
  advice: Advice,
  outlook: Outlook?,
  test_seeds: List<Size>?,  // The seeds for each advised test, if some seeds are lost.
}

// Whatever still holds in the last report is used again.
pub fn report_on(question: Question, last: Report? = none) -> Report {
  claim identical(result.question, question)

  // Unless she has asked to see another pairing, the plan that's shown is the one that's advised.
  claim if question.compared is none and result.outlook is some(shown) {
    shown.choice == result.advice.pick()?.plan.choice
  }

  claim if result.outlook is some(shown) {
    identical(some(shown), outlook_for(result.findings, shown.choice, question.goal))
  }

  // Each advised test has its own seeds just when some are lost, and never fewer than its
  // seedlings.
  claim if result.advice.next is :tests(tests) and question.goal.survival < 100 {
    result.test_seeds is some(counts)
      and counts.size == tests.sown.size
      and every at, test in tests.sown {
        counts[at] == seeds_for_test(test, question.goal) and counts[at] >= test.count
      }
  } else {
    result.test_seeds is none
  }

  // The advice goes by seedlings, so it's never told how many seeds survive.
  (records, goal) = (question.records, question.goal.without_losses())
  season = question.second_season
  begun = if season is some(it) and it.fits(records) { (it.mother, it.father) } else { none }
  same_records =
    last is some(it) and it.question.records == records and it.question.second_season == season
  findings = if last is some(it) and same_records { it.findings } else { infer(records, begun) }
  advice = if last is some(it) and same_records and it.question.goal.without_losses() == goal {
    it.advice
  } else {
    advise_during(season, records, findings, goal)
  }

  outlook = if choice_to_show(question, advice) is some(choice) {
    outlook_for(findings, choice, question.goal)
  } else {
    none
  }

  Report { question, findings, outlook, test_seeds: test_seeds_for(advice, question.goal), advice }
}

fn test_seeds_for(advice: Advice, goal: Goal) -> List<Size>? {
  :tests(tests) = advice.next else return none
  if goal.survival == 100 { none } else { tests.sown.map(test => seeds_for_test(test, goal)) }
}

fn choice_to_show(question: Question, advice: Advice) -> Choice? {
  for plan in advice.plans {
    if (plan.choice.mother, plan.choice.father) == question.compared { return plan.choice }
  }

  advice.pick()?.plan.choice
}

// The share that survives changes no card and none of the advice, whatever is used again.
pub proof fn losses_change_no_advice(question: Question, survival: Survival, last: Report?) {
  spec other = Question { ..question, goal: Goal { ..question.goal, survival } }
  claim if report_on(question, last) returns first {
    if report_on(other, last) returns second {
      identical(first.findings, second.findings) and identical(first.advice, second.advice)
    }
  }
}
