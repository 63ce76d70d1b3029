// The advice itself: which plants to pair, and how many seeds to sow or seedlings to raise.
import ../answer
import ../editing
import ../rules/notebook { SecondSeason }
import ../rules/outlook { Outlook, Seeds }
import ../rules/plans { Choice }
import ../rules/purity { Hopeful }
import ../rules/records { Id }
import ../rules/report { SownTest }
import ../rules/second_season { SecondSeasonPlan }
import ../rules/seeds { seeds_to_fill }
import ../rules/traits { Aim, Looks, listed }
import ../state
import ../words
import ./millet { Millet }
import ./test_cards { TestCards }

pub view Verdict(outlook: Outlook) {
  choice = outlook.choice
  is_advised = answer.advice.pick()?.plan.choice == choice

  <section
    class="panel verdict"
    class.short-of-it={outlook.sowing is not :enough(_) or outlook.seeds?.sizing is some(:short(_))}
    id="advice"
    tabindex="-1"
    aria-label="Advice"
  >
    if is_advised { <LookFirst looks={choice.target}/> }
    <div class="lead">
      <div class="said">
        <p class="kicker">{kicker(choice)}</p>
        <h2 aria-live="polite">{words.choice_text(answer.records, choice)}</h2>
        <Count outlook={outlook}/>
        if is_advised { <LooksAlone/> }
      </div>
      <div class="scene" aria-hidden="true">
        <Parent id={choice.mother}/>
        if choice.is_selfing() { <b>"⊗"</b> } else { <b>"×"</b><Parent id={choice.father}/> }
        <b>"→"</b>
        <Target looks={choice.target}/>
      </div>
    </div>
    if outlook.sowing != :hopeless and choice.route == :then_self {
      <TwoSeasons outlook={outlook}/>
    }
    <ul class="remarks">
      for remark in remarks(outlook) { <li>{remark}</li> }
    </ul>
    <div class="row">
      <button class="primary" on.click={editing.record_plan(outlook)}>
        if choice.route == :then_self { "Record the first season" } else { "Record what came up" }
      </button>
      if not is_advised {
        <button on.click={answer.return_to_advice()}>"Back to the advice"</button>
      }
    </div>
  </section>
}

view LookFirst(looks: Looks) {
  some(:stepping_stone(some(asked))) = answer.advice.pick()?.kind else return
  name = words.name_of(answer.records, asked.plant)

  <div class="look-first">
    <p>
      <b>"Look at {name} first, and note its looks. "</b>
      "It's {asked.chance.percent_text()} likely to be {looks.text()} already, which would save you this step."
    </p>
    <button on.click={editing.edit_plant(asked.plant)}>"Note how {name} looks"</button>
  </div>
}

view LooksAlone() {
  if answer.advice.next is not :looks_first(_) { return }
  <p class="looks-alone">
    <b>"This is for looks alone. "</b>
    "No available plant is sure to have them yet, and even with a full bed, no pairing has a fifty-fifty chance of a seedling that breeds true."
  </p>
}

fn kicker(choice: Choice) -> Str {
  pick = answer.advice.pick() else return "For comparison"
  if pick.plan.choice != choice { return "For comparison" }
  match pick.kind {
    :reaches => "Next season"
    :stepping_stone(_) => "Next season, as a first step"
    :long_shot => "Next season, your best try"
  }
}

view Parent(id: Id) {
  plant = answer.records.plant(id) else return

  <figure>
    <Millet looks={answer.findings.looks_of(plant, answer.records)}/>
    <figcaption>{plant.name}</figcaption>
  </figure>
}

view Target(looks: Looks) {
  <figure class="aim"><Millet looks={looks}/><figcaption>"Target"</figcaption></figure>
}

// Such as "short and early, and breeds true,".
fn aim_text(aim: Aim) -> Text {
  "{aim.looks.text()}{if aim.must_breed_true { ", and breeds true," } else { "" }}"
}

view Count(outlook: Outlook) {
  if outlook.sowing == :hopeless {
    <p class="promise">"No seedling can be {outlook.choice.target.text()} this way."</p>
    return
  }

  <Amount seedlings={outlook.count} seeds={outlook.seeds?.count}>
    if outlook.sowing is :test(_) { " as a test" }
    if outlook.choice.route == :then_self {
      if outlook.is_uniform {
        " in the second season"
      } else if outlook.seeds is none {
        " in each of two seasons"
      } else {
        " in the first season"
      }
    }
  </Amount>
  <p class="promise">
    if outlook.seeds is none { "The" } else { "With {words.seedlings_text(outlook.count)}, the" }
    " chance that at least one is {aim_text(outlook.choice.aim())} is "
    <b>{outlook.chance.percent_text()}</b>
    if outlook.sowing is :enough(_) {
      "."
    } else {
      ", which is short of your {answer.goal.confidence}%."
    }
  </p>
  if outlook.seeds is some(seeds) { <Losses seeds={seeds}/> }
}

// The headline's number, which is the seeds if there are any. The children say when or what for.
view Amount(seedlings: Int, seeds: Int?, children: view()) {
  <p class="count">
    if seeds is some(count) {
      "Sow " <strong>{count.with_commas()}</strong>
      if count == 1 { " seed" } else { " seeds" }
      children()
      ", " <span class="beside">"for {words.seedlings_text(seedlings)}"</span>
    } else {
      "Raise " <strong>{seedlings.with_commas()}</strong>
      if seedlings == 1 { " seedling" } else { " seedlings" }
      children()
    }
  </p>
}

view Losses(seeds: Seeds) {
  (confidence, survival) = (answer.goal.confidence, answer.goal.survival)
  sown = "With {words.seeds_text(seeds.count)} and {survival}% surviving, it's "

  <p class="losses">
    match seeds.sizing {
      :enough(chance) => {
        {sown} <b>{chance.percent_text()}</b>
        ". That's the fewest seeds that reach {confidence}%."
      }
      :test(chance) => {
        {sown} <b>{chance.percent_text()}</b>
        ". If the genes are there, that's the fewest seeds that reach {confidence}%."
      }
      :short(chance) => {
        {sown} <b>{chance.percent_text()}</b>
        ". No number of seeds quite reaches your {confidence}%, but that's enough if the genes are there."
      }
      :full_bed => { {filling_the_bed()} }
    }
    " Raise all that live."
  </p>
}

fn filling_the_bed() -> Text {
  "With {answer.goal.survival}% surviving, that's enough seeds to fill the bed on average."
}

view TwoSeasons(outlook: Outlook) {
  seedlings = words.seedlings_text(outlook.count)
  sown = outlook.seeds.map(seeds => "{words.seeds_text(seeds.count)}, for {seedlings}")
  recording = "To record that season, {words.counting_selfed_seed}"

  <ol class="seasons">
    if outlook.is_uniform {
      <li>
        <b>"Next season. "</b>"Raise one seedling. They'd all have the same genes for your target."
      </li>
      <li>
        <b>"The season after. "</b>
        if sown is some(seeds) {
          "Self it, and sow {seeds}"
        } else {
          "Self it, and raise {seedlings}"
        }
        ". {recording}"
      </li>
    } else {
      <li>
        <b>"Next season. "</b>
        if sown is some(seeds) { "Sow {seeds}" } else { "Raise {seedlings}" }
        ", and keep them whatever their looks."
      </li>
      <li><b>"The season after. "</b>"Self each, and raise one seedling from each. {recording}"</li>
    }
  </ol>
}

fn remarks(outlook: Outlook) -> List<Text> {
  [
    stepping_stone_remark(outlook.choice),
    count_remark(outlook),
    full_bed_remark(outlook),
    doubt_remark(outlook),
    true_breeding_remark(outlook),
    already_there_remark(),
    untested_remark(),
  ].filter_map(remark => remark)
}

fn stepping_stone_remark(choice: Choice) -> Text? {
  "Even with a full bed, no pairing has a fifty-fifty chance of your whole target, so this one leaves {try left_out_of(choice.target)} for a later cross."
}

fn left_out_of(step: Looks) -> Text? {
  left_out = answer.goal.target.all.filter(look => not step.has(look))
  if left_out.is_empty() { none } else { Looks(left_out).text() }
}

fn count_remark(outlook: Outlook) -> Text? {
  confidence = answer.goal.confidence

  // Beside a number of seeds, these have to say what they count.
  (fewest, one, all) = if outlook.seeds is none {
    ("fewest", "one", "all")
  } else {
    ("fewest seedlings", "one seedling", "all the seedlings")
  }

  match outlook.sowing {
    :enough(1) | :hopeless => none
    :enough(count) => "That's the {fewest} that reach {confidence}%. With {(count - 1).with_commas()} it's {outlook.with_one_fewer.percent_text()}."
    :cramped(needed) =>
      "That's {all} you have room for. It would take {needed.with_commas()} to reach {confidence}%."
    :test(1) => "If the genes are there, {one} is enough to reach {confidence}%."
    :test(count) => "If the genes are there, {count.with_commas()} is the {fewest} that reach {confidence}%. Finding none would make that less likely, but wouldn't rule it out."
    :thin => "That's {all} you have room for, and even 2,000 wouldn't reach {confidence}%."
  }
}

fn full_bed_remark(outlook: Outlook) -> Text? {
  chance = try outlook.with_full_bed
  (room, survival) = (answer.goal.room, answer.goal.survival)
  remark = "A full bed of {room.with_commas()} would have a {chance.percent_text()} chance."
  if outlook.seeds is none { return remark }
  "{remark} It takes {words.seeds_text(seeds_to_fill(room, survival))} to fill it on average."
}

fn doubt_remark(outlook: Outlook) -> Text? {
  if outlook.ceiling.is_certain() or outlook.ceiling.is_impossible() { return none }
  whose = if outlook.choice.is_selfing() { "This plant" } else { "These plants" }
  "{whose} may not have all the genes needed, so however many you raise, the chance levels off at {outlook.ceiling.percent_text()}."
}

fn true_breeding_remark(outlook: Outlook) -> Text? {
  chance = try outlook.true_breeding
  if chance.is_certain() { return "A seedling that's on target will breed true." }
  if chance.is_impossible() {
    return "A seedling that's on target won't breed true yet, since it also carries a hidden form."
  }

  if outlook.choice.must_breed_true {
    when = if outlook.choice.route == :then_self { " in the second season" } else { "" }
    return "You can't tell by eye which breed true, so keep every seedling that looks right{when}. Each has a {chance.percent_text()} chance of breeding true."
  }

  "A seedling that's on target has a {chance.percent_text()} chance of breeding true."
}

fn already_there_remark() -> Text? {
  names = answer.records.plants
    .filter(plant => plant.is_available)
    .filter(plant => answer.findings.looks_of(plant, answer.records).includes(answer.goal.target))
    .map(plant => plant.name)

  if names.is_empty() { return none }
  "{listed(names)} already {if names.size == 1 { "looks" } else { "look" }} like your target."
}

fn untested_remark() -> Text? {
  plants = answer.advice.unpromising
  chance = (try plants.first()).chance.percent_text()
  if plants.size == 1 {
    "Its own chance of breeding true is {chance}, so it gets no test."
  } else {
    "The best of their own chances of breeding true is {chance}, so they get no test."
  }
}

// The second season of a plan that she has begun.
pub view SecondSeasonAdvice(plan: SecondSeasonPlan) {
  season = plan.season
  family = answer.records.family(season.family) else return
  is_enough = plan.chance.is_at_least(answer.goal.confidence)

  <section
    class="panel verdict"
    class.short-of-it={not is_enough}
    id="advice"
    tabindex="-1"
    aria-label="Advice"
  >
    <div class="lead">
      <div class="said">
        <p class="kicker">"Next season, the second of two"</p>
        <h2 aria-live="polite">
          "Self-pollinate {words.seedlings_text(plan.count)} of {words.family_text(answer.records, family)}"
        </h2>
        <Amount seedlings={1} seeds={none}>
          if plan.count == 1 { " from it" } else { " from each" }
        </Amount>
        <p class="promise">
          "The chance that at least one is {aim_text(season.aim)} is "
          <b>{plan.chance.percent_text()}</b>
          if is_enough { "." } else { ", which is short of your {answer.goal.confidence}%." }
        </p>
      </div>
      <div class="scene" aria-hidden="true"><Target looks={season.aim.looks}/></div>
    </div>
    <ul class="remarks">
      <li>
        if is_enough {
          "That's the fewest to self that reach {answer.goal.confidence}%"
        } else if plan.count == plan.size {
          "That's all that the family has"
        } else {
          "That's all you have room for"
        }
        ", taken whatever their looks."
      </li>
      if left_out_of(season.aim.looks) is some(looks) {
        <li>"This is a first step, which leaves {looks} for a later cross."</li>
      }
      if season.aim.must_breed_true {
        <li>"Keep every new seedling that looks right."</li>
      } else if answer.goal.must_breed_true {
        <li>"This is for looks alone, as its plan was."</li>
      }
      <li>"To record this season, {words.counting_selfed_seed} Then mark it done."</li>
    </ul>
    <div class="row">
      <button class="primary" on.click={move_on_from(season)}>"Mark the second season done"</button>
    </div>
  </section>
}

// The button goes with its panel, so the focus moves to the next advice.
action move_on_from(season: SecondSeason) {
  restart if running

  editing.mark_done(season)
  await until not answer.is_stale
  Window.focus("advice")
}

// What's shown in place of a sowing once she has a plant that breeds true.
pub view Line(line: Hopeful) {
  name = words.name_of(answer.records, line.plant)
  hidden = line.may_carry().all.map(look => Text(look.name))

  <section class="panel verdict" id="advice" tabindex="-1" aria-label="Advice">
    <div class="lead">
      <div class="said">
        <p class="kicker">"You have your line"</p>
        <h2 aria-live="polite">"Save the selfed seed of {name}"</h2>
        <p class="promise">
          "The chance that it breeds true for {answer.goal.target.text()} is "
          <b>{line.chance.percent_text()}</b> "."
        </p>
      </div>
      <div class="scene" aria-hidden="true"><Parent id={line.plant}/></div>
    </div>
    <ul class="remarks">
      if not hidden.is_empty() { <li>"It may still carry {listed(hidden, "or")}."</li> }
      <li>"You don't need another sowing."</li>
    </ul>
  </section>
}

// The same while some plants look right, and a test can show whether they breed true.
pub view Testing(tests: [SownTest], waiting: [Id]) {
  is_cramped = tests.any(it => it.test.count < it.test.needed)
  seeds = total_seeds(tests)
  names = waiting.map(plant => words.name_of(answer.records, plant))

  <section
    class="panel verdict"
    class.short-of-it={is_cramped}
    id="advice"
    tabindex="-1"
    aria-label="Advice"
  >
    <div class="said">
      <p class="kicker">"Next season"</p>
      <h2 aria-live="polite">
        if tests is [only] {
          "Test whether {words.name_of(answer.records, only.test.hopeful.plant)} breeds true"
        } else {
          "Test which of {tests.size} plants breed true"
        }
      </h2>
      <Amount seedlings={tests.sum(it => it.test.count)} seeds={seeds}>
        if tests.size > 1 { " in all" }
      </Amount>
      <p class="promise">"A test is clean if no seedling shows a look that you're watching for."</p>
      if tests.size > 1 {
        <p>"Each figure is for that test alone. A relative's result can lower it."</p>
      }
      if seeds is not none {
        <p class="losses">
          if is_cramped {
            {filling_the_bed()}
          } else {
            "With {answer.goal.survival}% surviving, a test's seeds are the fewest that give all of its seedlings at least {answer.goal.confidence}% of the time."
          }
          " Raise all that live."
        </p>
      }
    </div>
    <TestCards tests={tests}/>
    <ul class="remarks">
      if not waiting.is_empty() {
        <li>"{listed(names)} {if waiting.size == 1 { "is" } else { "are" }} waiting for room."</li>
      }
      <li>"When you record a test, count the seedlings for every trait that you watched."</li>
    </ul>
  </section>
}

fn total_seeds(tests: [SownTest]) -> Int? {
  var total = 0
  for test in tests { total += try test.seeds }
  total
}

// What's shown in place of advice when there's none to give.
pub view NoVerdict() {
  (title, help) = if answer.records.plants.is_empty() {
    (
      "Start with your plants",
      "Add each plant that you could use as a parent. Its relatives and any seedlings that you've counted will sharpen the advice.",
    )
  } else if answer.goal.target.all.is_empty() {
    ("Choose a target", "Pick at least one look that you want, above.")
  } else if answer.findings.pairings.is_empty() {
    ("No plant is available", "Edit a plant, and tick that it can be a parent next season.")
  } else if answer.advice.missing.is_empty() {
    (
      "Your target is more than two seasons away",
      "No pairing can give {answer.goal.target.text()} millet within two seasons, and no first step toward it reaches {answer.goal.confidence}% with room for {answer.goal.room.with_commas()}. More room, or a lower confidence, may allow one.",
    )
  } else {
    (
      "These plants can't give your target",
      "No pairing can give {answer.goal.target.text()} millet within two seasons.",
    )
  }

  <section class="panel verdict short-of-it" id="advice" tabindex="-1" aria-label="Advice">
    <h2>{title}</h2>
    <p class="promise">{help}</p>
    <LooksAlone/>
    if answer.records.plants.is_empty() {
      <div class="row">
        <button class="primary" on.click={editing.add_plant()}>"Add your first plant"</button>
      </div>
    }
  </section>
}

pub view MissingGenes() {
  // She may have just brought in the very plant that it asks for.
  if answer.is_late and answer.records != state.records { return }
  if not answer.advice.missing.is_empty() {
    <p class="alert warning missing">
      "No available plant carries {listed(answer.advice.missing.map(look => Text(look.name)), "or")}. You'll need to bring in one that does."
    </p>
  }
  for gene in answer.advice.unlikely {
    <p class="alert warning unlikely">
      "You'll probably need to bring in a plant that has the gene for {gene.look.name}. The likeliest of yours to have it is {words.name_of(answer.records, gene.best.plant)}, at {gene.best.chance.percent_text()}."
    </p>
  }
}
