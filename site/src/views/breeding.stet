// The two kinds of advice that only come while the target must breed true: her line, and tests.
import ../answer
import ../rules/purity { Hopeful }
import ../rules/records { Id }
import ../rules/report { SownTest }
import ../rules/traits { listed }
import ../words
import ./amounts { Headline, Losses, Wording, filling_the_bed }
import ./panel { Lead, Panel, Parent, Remarks, Said }
import ./test_cards { TestCards }

// She has a plant that breeds true.
pub view Line(line: Hopeful) {
  <Panel>
    <Lead
      kicker="You have your line"
      title="Save the selfed seed of {words.name_of(answer.records, line.plant)}"
    >
      view scene() { <Parent id={line.plant}/> }
      <p class="promise">
        "The chance that it breeds true for {answer.goal.target.text()} is "
        <b>{line.chance.percent_text()}</b> "."
      </p>
    </Lead>
    <Remarks remarks={[carrying_remark(line), "You don't need another sowing."]}/>
  </Panel>
}

fn carrying_remark(line: Hopeful) -> Text? {
  hidden = line.may_carry().all.map(look => Text(look.name))
  if hidden.is_empty() { none } else { "It may still carry {listed(hidden, "or")}." }
}

// Some plants look right, and a test can show whether they breed true.
pub view Testing(tests: [SownTest], waiting: [Id]) {
  is_cramped = tests.any(it => it.test.count < it.test.needed)
  seeds = total_seeds(tests)

  <Panel falls_short={is_cramped}>
    <Said kicker="Next season" title={title_of(tests)}>
      <Headline wording={Wording(tests.sum(it => it.test.count), seeds)}>
        if tests.size > 1 { " in all" }
      </Headline>
      <p class="promise">"A test is clean if no seedling shows a look that you're watching for."</p>
      if tests.size > 1 {
        <p>"Each figure is for that test alone. A relative's result can lower it."</p>
      }
      if seeds is not none {
        <Losses>
          if is_cramped {
            {filling_the_bed()}
          } else {
            "With {answer.goal.survival}% surviving, a test's seeds are the fewest that give all of its seedlings at least {answer.goal.confidence}% of the time."
          }
        </Losses>
      }
    </Said>
    <TestCards tests={tests}/>
    <Remarks
      remarks={[
        waiting_remark(waiting),
        "When you record a test, count the seedlings for every trait that you watched.",
      ]}
    />
  </Panel>
}

fn title_of(tests: [SownTest]) -> Text {
  [only] = tests else return "Test which of {tests.size} plants breed true"
  "Test whether {words.name_of(answer.records, only.test.hopeful.plant)} breeds true"
}

fn total_seeds(tests: [SownTest]) -> Int? {
  var total = 0
  for test in tests { total += try test.seeds }
  total
}

fn waiting_remark(waiting: [Id]) -> Text? {
  if waiting.is_empty() { return none }
  names = waiting.map(plant => words.name_of(answer.records, plant))
  "{listed(names)} {if names.size == 1 { "is" } else { "are" }} waiting for room."
}
