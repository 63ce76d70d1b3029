// What's shown in place of advice when there's none to give.
import ../answer
import ../editing
import ./panel { LooksAlone, Panel }

pub view NoVerdict() {
  (title, help) = if answer.records.plants.is_empty() {
    (
      "Start with your plants",
      "Add each plant that you could use as a parent. Its relatives and any seedlings that you've counted will sharpen the advice.",
    )
  } else if answer.goal.target.all.is_empty() {
    ("Choose a target", "Pick at least one look that you want, above.")
  } else if answer.findings.pairings.is_empty() {
    ("No plant is available", "Edit a plant, and tick that it can be a parent next season.")
  } else if answer.advice.missing.is_empty() {
    (
      "Your target is more than two seasons away",
      "No pairing can give {answer.goal.target.text()} millet within two seasons, and no first step toward it reaches {answer.goal.confidence}% with room for {answer.goal.room.with_commas()}. More room, or a lower confidence, may allow one.",
    )
  } else {
    (
      "These plants can't give your target",
      "No pairing can give {answer.goal.target.text()} millet within two seasons.",
    )
  }

  <Panel falls_short={true}>
    <h2>{title}</h2>
    <p class="promise">{help}</p>
    <LooksAlone/>
    if answer.records.plants.is_empty() {
      <div class="row">
        <button class="primary" on.click={editing.add_plant()}>"Add your first plant"</button>
      </div>
    }
  </Panel>
}
