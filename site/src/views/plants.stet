// The breeder's plants, each with what's known of its genes.
import ../rules/findings { Reading }
import ../rules/mendel { Makeup }
import ../rules/records { Plant }
import ../state
import ../words
import ./millet { Millet }

pub view Plants() {
  <section class="panel" aria-label="Your plants">
    <header>
      <h2>"Your plants"</h2>
    </header>
    <ul class="cards">
      for plant in state.records.plants { <PlantCard plant={plant}/> }
    </ul>
    <p class="legend">
      <span><i data-makeup="pure_dominant"></i>"two dominant copies"</span>
      <span><i data-makeup="carrier"></i>"one of each"</span>
      <span><i data-makeup="pure_hidden"></i>"two hidden copies"</span>
    </p>
  </section>
}

view PlantCard(plant: Plant) {
  <li class="plant-card" class.resting={not plant.is_available} data-plant={plant.name}>
    <Millet looks={plant.looks.within(state.records.genes)}/>
    <div>
      <header>
        <hgroup>
          <h3>{plant.name}</h3>
          <p class="origin">
            {words.origin_text(state.records, plant)}
            if not plant.is_available { " · on record only" }
          </p>
        </hgroup>
      </header>
      for hidden in state.records.genes.all {
        if state.findings.reading(plant.id, hidden) is some(reading) {
          <Gene reading={reading}/>
        } else {
          <p class="gene danger"><code>"!"</code>"{hidden.trait().label}: the records conflict"</p>
        }
      }
    </div>
  </li>
}

view Gene(reading: Reading) {
  possible = Makeup.all.filter(makeup => not reading.chance(makeup).is_impossible())
  shares = possible.map(makeup => {
    "{words.letters(reading.hidden.trait(), makeup)} {reading.chance(makeup).percent_text()}"
  })

  <p class="gene">
    <code>{words.known_letters(reading)}</code>
    <span class="reading">{words.reading_text(reading)}</span>
    <span class="bar" role="img" aria-label={shares.join(", ")} data-tip={shares.join(" · ")}>
      for makeup in possible {
        <i
          data-makeup={makeup.name}
          style.width="{(reading.chance(makeup).to_float() * 100.0).round()}%"
        ></i>
      }
    </span>
  </p>
}
