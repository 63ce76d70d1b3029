// A card for each plant's test.
import ../answer
import ../editing
import ../rules/report { SownTest }
import ../words

pub view TestCards(tests: [SownTest]) {
  <ol class="tests">
    for sown in tests key sown.test.hopeful.plant { <TestCard sown={sown}/> }
  </ol>
}

view TestCard(sown: SownTest) {
  SownTest { test, seeds } = sown
  plant = test.hopeful.plant
  name = words.name_of(answer.records, plant)
  seedlings = words.seedlings_text(test.count)

  // Beside a number of seeds, a count has to say that it's of seedlings.
  fn counted(count: Int) -> Text {
    if sown.seeds is none { "{count}" } else { words.seedlings_text(count) }
  }

  <li>
    <h3>{words.pollination_text(answer.records, plant, test.tester else plant)}</h3>
    <p>
      if seeds is some(count) {
        "Sow " <b>{words.seeds_text(count)}</b> ", for {seedlings}"
      } else {
        "Raise " <b>{seedlings}</b>
      }
      ", and watch for {test.hopeful.may_carry().text()}."
    </p>
    <p>
      "The chance that {name} breeds true is {test.hopeful.chance.percent_text()} now, and "
      <b>{test.if_clean.percent_text()}</b>
      if seeds is none { " if the test is clean." } else { " after a clean test of {seedlings}." }
    </p>
    if test.count < test.needed {
      <p>
        "That's short of your {answer.goal.confidence}%, but it's all you have room for. It would take {counted(test.needed)}."
      </p>
    }
    if test.tester is not none {
      <p class="note">
        "Selfing would take {counted(test.needed_if_selfed)}. The cross's seedlings aren't the line."
      </p>
    }
    <button on.click={editing.add_family(test.parents())}>"Record the test of {name}"</button>
  </li>
}
