// A card for each plant's test.
import ../answer
import ../editing
import ../rules/report { SownTest }
import ../words
import ./amounts { Wording }

pub view TestCards(tests: [SownTest]) {
  <ol class="tests">
    for sown in tests key sown.test.hopeful.plant { <TestCard sown={sown}/> }
  </ol>
}

view TestCard(sown: SownTest) {
  test = sown.test
  plant = test.hopeful.plant
  name = words.name_of(answer.records, plant)
  wording = Wording(test.count, sown.seeds)

  <li>
    <h3>{words.pollination_text(answer.records, plant, test.tester else plant)}</h3>
    <p>
      "{wording.verb} " <b>{wording.amount()}</b>
      if wording.beside is some(seedlings) { ", {seedlings}" }
      ", and watch for {test.hopeful.may_carry().text()}."
    </p>
    <p>
      "The chance that {name} breeds true is {test.hopeful.chance.percent_text()} now, and "
      <b>{test.if_clean.percent_text()}</b>
      " {wording.if_clean}."
    </p>
    if test.count < test.needed {
      <p>
        "That's short of your {answer.goal.confidence}%, but it's all you have room for. It would take {test.needed}{wording.unit}."
      </p>
    }
    if test.tester is not none {
      <p class="note">
        "Selfing would take {test.needed_if_selfed}{wording.unit}. The cross's seedlings aren't the line."
      </p>
    }
    <button on.click={editing.add_family(test.parents())}>"Record the test of {name}"</button>
  </li>
}
