// The advice for the second season of a plan that she has begun.
import ../answer
import ../editing
import ../rules/notebook { SecondSeason }
import ../rules/second_season { SecondSeasonPlan }
import ../rules/traits { Aim }
import ../words
import ./amounts { Headline, Wording }
import ./panel { Lead, Panel, Promise, Remarks, Target }

pub view SecondSeasonAdvice(plan: SecondSeasonPlan) {
  season = plan.season
  family = answer.records.family(season.family) else return

  <Panel falls_short={not is_enough(plan)}>
    <Lead
      kicker="Next season, the second of two"
      title="Self-pollinate {words.seedlings_text(plan.count)} of {words.family_text(answer.records, family)}"
    >
      view scene() { <Target looks={season.aim.looks}/> }
      <Headline wording={Wording(1)}>
        if plan.count == 1 { " from it" } else { " from each" }
      </Headline>
      <Promise aim={season.aim} chance={plan.chance}/>
    </Lead>
    <Remarks remarks={remarks_on(plan)}/>
    <div class="row">
      <button class="primary" on.click={move_on_from(season)}>"Mark the second season done"</button>
    </div>
  </Panel>
}

fn is_enough(plan: SecondSeasonPlan) -> Bool { plan.chance.is_at_least(answer.goal.confidence) }

fn remarks_on(plan: SecondSeasonPlan) -> List<Text?> {
  aim = plan.season.aim
  [
    "{why_so_many(plan)}, taken whatever their looks.",
    words.left_out_text(answer.goal.target, aim.looks)
      .map(looks => "This is a first step, which leaves {looks} for a later cross."),
    true_breeding_remark(aim),
    "To record this season, {words.counting_selfed_seed} Then mark it done.",
  ]
}

fn why_so_many(plan: SecondSeasonPlan) -> Text {
  if is_enough(plan) {
    return "That's the fewest to self that reach {answer.goal.confidence}%"
  }

  if plan.count == plan.size {
    "That's all that the family has"
  } else {
    "That's all you have room for"
  }
}

fn true_breeding_remark(aim: Aim) -> Text? {
  if aim.must_breed_true { return "Keep every new seedling that looks right." }
  if answer.goal.must_breed_true { "This is for looks alone, as its plan was." } else { none }
}

// The button goes with its panel, so the focus moves to the next advice.
action move_on_from(season: SecondSeason) {
  restart if running

  editing.mark_done(season)
  await until not answer.is_stale
  Window.focus("advice")
}
