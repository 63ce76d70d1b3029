// A card for each plant's test.
import ../answer
import ../editing
import ../rules/progeny { Test }
import ../words

pub view TestCards(tests: [Test]) {
  <ol class="tests">
    for test in tests key test.hopeful.plant { <TestCard test={test}/> }
  </ol>
}

view TestCard(test: Test) {
  plant = test.hopeful.plant
  name = words.name_of(answer.records, plant)

  <li>
    <h3>{words.pollination_text(answer.records, plant, test.tester else plant)}</h3>
    <p>
      "Raise " <b>{test.count.with_noun("seedling", "seedlings")}</b>
      ", and watch for {test.hopeful.may_carry().text()}."
    </p>
    <p>
      "The chance that {name} breeds true is {test.hopeful.chance.percent_text()} now, and "
      <b>{test.if_clean.percent_text()}</b>
      " if the test is clean."
    </p>
    if test.count < test.needed {
      <p>
        "That's short of your {answer.goal.confidence}%, but it's all you have room for. It would take {test.needed}."
      </p>
    }
    if test.tester is not none {
      <p class="note">
        "Selfing would take {test.needed_if_selfed}. The cross's seedlings aren't the line."
      </p>
    }
    <button on.click={editing.add_family(test.parents())}>"Record the test of {name}"</button>
  </li>
}
