// The frame and the parts that each kind of advice is made from.
import ../answer
import ../rules/chance { Chance }
import ../rules/records { Id }
import ../rules/traits { Aim, Looks }
import ./millet { Millet }

pub view Panel(falls_short: Bool = false, children: view()) {
  <section
    class="panel verdict"
    class.short-of-it={falls_short}
    id="advice"
    tabindex="-1"
    aria-label="Advice"
  >
    children()
  </section>
}

// The advice in words, with a drawing beside it.
pub view Lead(kicker: Str, title: Str, scene: view(), children: view()) {
  <div class="lead">
    <Said kicker={kicker} title={title}>children()</Said>
    <div class="scene" aria-hidden="true">scene()</div>
  </div>
}

pub view Said(kicker: Str, title: Str, children: view()) {
  <div class="said">
    <p class="kicker">{kicker}</p>
    <h2 aria-live="polite">{title}</h2>
    children()
  </div>
}

pub view Promise(opening: Str = "The", aim: Aim, chance: Chance) {
  confidence = answer.goal.confidence
  breeds_true = if aim.must_breed_true { ", and breeds true," } else { "" }

  <p class="promise">
    "{opening} chance that at least one is {aim.looks.text()}{breeds_true} is "
    <b>{chance.percent_text()}</b>
    if chance.is_at_least(confidence) { "." } else { ", which is short of your {confidence}%." }
  </p>
}

pub view LooksAlone() {
  if answer.advice.next is not :looks_first(_) { return }
  <p class="looks-alone">
    <b>"This is for looks alone. "</b>
    "No available plant is sure to have them yet, and even with a full bed, no pairing has a fifty-fifty chance of a seedling that breeds true."
  </p>
}

// Those that are none are left out.
pub view Remarks(remarks: [Text?]) {
  <ul class="remarks">
    for remark in remarks.filter_map(it => it) { <li>{remark}</li> }
  </ul>
}

pub view Parent(id: Id) {
  plant = answer.records.plant(id) else return

  <figure>
    <Millet looks={answer.findings.looks_of(plant, answer.records)}/>
    <figcaption>{plant.name}</figcaption>
  </figure>
}

pub view Target(looks: Looks) {
  <figure class="aim"><Millet looks={looks}/><figcaption>"Target"</figcaption></figure>
}
