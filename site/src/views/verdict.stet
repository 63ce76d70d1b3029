// The advice to pair two plants, or a pairing that she has picked to compare with it.
import ../answer
import ../editing
import ../rules/outlook { Outlook, Seeds }
import ../rules/plans { Choice }
import ../rules/purity { plants_showing }
import ../rules/traits { Looks, listed }
import ../words
import ./amounts { Headline, Losses, Wording, filling_the_bed }
import ./panel { Lead, LooksAlone, Panel, Parent, Promise, Remarks, Target }

pub view Verdict(outlook: Outlook) {
  choice = outlook.choice
  is_advised = answer.advice.pick()?.plan.choice == choice

  <Panel falls_short={outlook.sowing is not :enough(_) or outlook.seeds?.sizing is some(:short(_))}>
    if is_advised { <LookFirst looks={choice.target}/> }
    <Lead kicker={kicker(choice)} title={words.choice_text(answer.records, choice)}>
      view scene() {
        <Parent id={choice.mother}/>
        if choice.is_selfing() { <b>"⊗"</b> } else { <b>"×"</b><Parent id={choice.father}/> }
        <b>"→"</b>
        <Target looks={choice.target}/>
      }
      <Count outlook={outlook}/>
      if is_advised { <LooksAlone/> }
    </Lead>
    if outlook.sowing != :hopeless { <TwoSeasons outlook={outlook}/> }
    <Remarks remarks={remarks(outlook)}/>
    <div class="row">
      <button class="primary" on.click={editing.record_plan(choice)}>
        if choice.route() == :then_self { "Record the first season" } else { "Record what came up" }
      </button>
      if not is_advised {
        <button on.click={answer.return_to_advice()}>"Back to the advice"</button>
      }
    </div>
  </Panel>
}

view LookFirst(looks: Looks) {
  some(:stepping_stone(some(asked))) = answer.advice.pick()?.kind else return
  name = words.name_of(answer.records, asked.plant)

  <div class="look-first">
    <p>
      <b>"Look at {name} first, and note its looks. "</b>
      "It's {asked.chance.percent_text()} likely to be {looks.text()} already, which would save you this step."
    </p>
    <button on.click={editing.edit_plant(asked.plant)}>"Note how {name} looks"</button>
  </div>
}

fn kicker(choice: Choice) -> Str {
  pick = answer.advice.pick() else return "For comparison"
  if pick.plan.choice != choice { return "For comparison" }
  match pick.kind {
    :reaches => "Next season"
    :stepping_stone(_) => "Next season, as a first step"
    :long_shot => "Next season, your best try"
  }
}

fn wording_of(outlook: Outlook) -> Wording { Wording(outlook.count, outlook.seeds?.count) }

view Count(outlook: Outlook) {
  if outlook.sowing == :hopeless {
    <p class="promise">"No seedling can be {outlook.choice.target.text()} this way."</p>
    return
  }

  wording = wording_of(outlook)

  <Headline wording={wording}>
    if outlook.sowing is :test(_) { " as a test" }
    match outlook.choice.scheme {
      :one_season => {}
      :self_one => " in the second season"
      :self_each => { {wording.first_of_two} }
    }
  </Headline>
  <Promise opening={wording.before_chance} aim={outlook.choice.aim()} chance={outlook.chance}/>
  if outlook.seeds is some(seeds) { <ChanceOfSeeds seeds={seeds}/> }
}

view ChanceOfSeeds(seeds: Seeds) {
  (confidence, survival) = (answer.goal.confidence, answer.goal.survival)
  sown = "With {words.seeds_text(seeds.count)} and {survival}% surviving, it's "

  <Losses>
    match seeds.sizing {
      :enough(chance) => {
        {sown} <b>{chance.percent_text()}</b>
        ". That's the fewest seeds that reach {confidence}%."
      }
      :test(chance) => {
        {sown} <b>{chance.percent_text()}</b>
        ". If the genes are there, that's the fewest seeds that reach {confidence}%."
      }
      :short(chance) => {
        {sown} <b>{chance.percent_text()}</b>
        ". No number of seeds quite reaches your {confidence}%, but that's enough if the genes are there."
      }
      :full_bed => { {filling_the_bed()} }
    }
  </Losses>
}

view TwoSeasons(outlook: Outlook) {
  order = wording_of(outlook).order()
  (first, second): (Text, Text) = match outlook.choice.scheme {
    :one_season => return
    :self_one => (
      "Raise one seedling. They'd all have the same genes for your target.",
      "Self it, and {order.lower_ascii()}.",
    )
    :self_each => (
      "{order}, and keep them whatever their looks.",
      "Self each, and raise one seedling from each.",
    )
  }

  <ol class="seasons">
    <li><b>"Next season. "</b>{first}</li>
    <li>
      <b>"The season after. "</b>"{second} To record that season, {words.counting_selfed_seed}"
    </li>
  </ol>
}

fn remarks(outlook: Outlook) -> List<Text?> {
  [
    stepping_stone_remark(outlook.choice),
    count_remark(outlook),
    full_bed_remark(outlook),
    doubt_remark(outlook),
    true_breeding_remark(outlook),
    already_there_remark(),
    untested_remark(),
  ]
}

fn stepping_stone_remark(choice: Choice) -> Text? {
  left_out = try words.left_out_text(answer.goal.target, choice.target)
  "Even with a full bed, no pairing has a fifty-fifty chance of your whole target, so this one leaves {left_out} for a later cross."
}

fn count_remark(outlook: Outlook) -> Text? {
  confidence = answer.goal.confidence
  Wording { unit, one, all, .. } = wording_of(outlook)
  match outlook.sowing {
    :enough(1) | :hopeless => none
    :enough(count) => "That's the fewest{unit} that reach {confidence}%. With {(count - 1).with_commas()} it's {outlook.with_one_fewer.percent_text()}."
    :cramped(needed) =>
      "That's {all} you have room for. It would take {needed.with_commas()} to reach {confidence}%."
    :test(1) => "If the genes are there, {one} is enough to reach {confidence}%."
    :test(count) => "If the genes are there, {count.with_commas()} is the fewest{unit} that reach {confidence}%. Finding none would make that less likely, but wouldn't rule it out."
    :thin => "That's {all} you have room for, and even 2,000 wouldn't reach {confidence}%."
  }
}

fn full_bed_remark(outlook: Outlook) -> Text? {
  chance = try outlook.with_full_bed
  to_fill = wording_of(outlook).to_fill_the_bed
  "A full bed of {answer.goal.room.with_commas()} would have a {chance.percent_text()} chance.{to_fill}"
}

fn doubt_remark(outlook: Outlook) -> Text? {
  if outlook.ceiling.is_certain() or outlook.ceiling.is_impossible() { return none }
  whose = if outlook.choice.is_selfing() { "This plant" } else { "These plants" }
  "{whose} may not have all the genes needed, so however many you raise, the chance levels off at {outlook.ceiling.percent_text()}."
}

fn true_breeding_remark(outlook: Outlook) -> Text? {
  chance = try outlook.true_breeding
  if chance.is_certain() { return "A seedling that's on target will breed true." }
  if chance.is_impossible() {
    return "A seedling that's on target won't breed true yet, since it also carries a hidden form."
  }

  if outlook.choice.must_breed_true {
    when = if outlook.choice.route() == :then_self { " in the second season" } else { "" }
    return "You can't tell by eye which breed true, so keep every seedling that looks right{when}. Each has a {chance.percent_text()} chance of breeding true."
  }

  "A seedling that's on target has a {chance.percent_text()} chance of breeding true."
}

fn already_there_remark() -> Text? {
  names = plants_showing(answer.goal.target, answer.records, answer.findings)
    .map(plant => words.name_of(answer.records, plant))

  if names.is_empty() { return none }
  "{listed(names)} already {if names.size == 1 { "looks" } else { "look" }} like your target."
}

fn untested_remark() -> Text? {
  plants = answer.advice.unpromising
  chance = (try plants.first()).chance.percent_text()
  if plants.size == 1 {
    "Its own chance of breeding true is {chance}, so it gets no test."
  } else {
    "The best of their own chances of breeding true is {chance}, so they get no test."
  }
}
