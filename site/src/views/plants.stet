// The breeder's plants, each with what's known of its genes.
import icons { Icon }
import widgets/menus { Menu, MenuItem }
import ../answer
import ../editing
import ../rules/findings { Reading }
import ../rules/mendel { Makeup }
import ../rules/records { Parents, Plant }
import ../words
import ./millet { Millet }

pub view Plants() {
  <section class="panel" aria-label="Your plants">
    <header>
      <h2>"Your plants"</h2>
      <button class="small" id="add-plant" on.click={editing.add_plant()}>
        <Icon name={icons.plus}/>"Add a plant"
      </button>
    </header>
    if answer.listed.plants.is_empty() {
      <p class="empty">
        "Add the plants that you could cross, and any relatives that you remember."
      </p>
      return
    }
    <ul class="cards">
      for plant in answer.listed.plants { <PlantCard plant={plant}/> }
    </ul>
    <p class="legend">
      <span><i data-makeup="pure_dominant"></i>"two dominant copies"</span>
      <span><i data-makeup="carrier"></i>"one of each"</span>
      <span><i data-makeup="pure_hidden"></i>"two hidden copies"</span>
    </p>
  </section>
}

view PlantCard(plant: Plant) {
  <li class="plant-card" class.resting={not plant.is_available} data-plant={plant.name}>
    <Millet looks={answer.findings.looks_of(plant, answer.listed)}/>
    <div>
      <header>
        <hgroup>
          <h3>{plant.name}</h3>
          <p class="origin">
            {words.origin_text(answer.listed, plant)}
            if not plant.is_available { " · on record only" }
          </p>
        </hgroup>
        <PlantMenu plant={plant}/>
      </header>
      for hidden in answer.listed.genes.all {
        if answer.findings.reading(plant.id, hidden) is some(reading) {
          <Gene reading={reading}/>
        } else if answer.is_late {
          <p class="gene"><code>"…"</code></p>
        } else {
          <p class="gene danger"><code>"!"</code>"{hidden.trait().label}: the records conflict"</p>
        }
      }
      <Questions plant={plant}/>
    </div>
  </li>
}

// While a parent's makeup is in doubt, the card asks for what would narrow it.
view Questions(plant: Plant) {
  readings = answer.findings.readings.get(plant.id) else return

  if not plant.is_available or readings.all(it => it.certain_makeup() is not none) { return }
  <p class="questions">
    if plant.origin.lacks_a_parent() {
      <button
        class="link"
        aria-label="Know a parent of {plant.name}?"
        on.click={editing.add_parent(plant.id)}
      >
        "Know a parent?"
      </button>
    }
    <button
      class="link"
      aria-label="Counted offspring of {plant.name}?"
      on.click={count_offspring(plant)}
    >
      "Counted offspring?"
    </button>
  </p>
}

fn count_offspring(plant: Plant) {
  editing.add_family(Parents { mother: plant.id, father: plant.id })
}

view PlantMenu(plant: Plant) {
  <div class="actions">
    <button
      class="ghost icon small"
      aria-label="Edit {plant.name}"
      on.click={editing.edit_plant(plant.id)}
    >
      <Icon name={icons.pencil}/>
    </button>
    <Menu class="ghost icon small" aria-label="More for {plant.name}">
      view label() { <Icon name={icons.ellipsis}/> }
      if plant.origin.lacks_a_parent() {
        <MenuItem on.click={editing.add_parent(plant.id)}>"Add a parent"</MenuItem>
      }
      if answer.listed.parents_of(plant) is some(parents) {
        <MenuItem on.click={editing.add_plant(:offspring(parents))}>"Add a sibling"</MenuItem>
      }
      <MenuItem
        on.click={editing.add_plant(:offspring(Parents { mother: plant.id, father: none }))}
      >
        "Add an offspring"
      </MenuItem>
      <MenuItem on.click={count_offspring(plant)}>"Count its offspring"</MenuItem>
      <MenuItem on.click={editing.remove_plant(plant.id, plant.name)}>"Remove"</MenuItem>
    </Menu>
  </div>
}

view Gene(reading: Reading) {
  possible = Makeup.all.filter(makeup => not reading.chance(makeup).is_impossible())
  shares = possible.map(makeup => {
    "{words.letters(reading.hidden.trait(), makeup)} {reading.chance(makeup).percent_text()}"
  })

  <p class="gene">
    <code>{words.known_letters(reading)}</code>
    <span class="reading">{words.reading_text(reading)}</span>
    <span class="bar" role="img" aria-label={shares.join(", ")} data-tip={shares.join(" · ")}>
      for makeup in possible {
        <i
          data-makeup={makeup.name}
          style.width="{(reading.chance(makeup).to_float() * 100.0).round()}%"
        ></i>
      }
    </span>
  </p>
}
