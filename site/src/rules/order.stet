// Chooses an order for summing out plants that keeps the trees small. It can't change an answer.
import ./facts { Fact }
import ./weights { Place, max_plants }

// Lists each plant that the facts mention, once, apart from those to keep. The plant that's linked
// to the fewest others goes first.
pub fn summing_order(facts: [Fact], keep: [Place]) -> List<Place> {
  var links = links_in(facts), order = List<Place>()
  var left = List<Place>()
  for plant in 0..max_plants {
    if links[plant] != 0 and not keep.has(plant) { left.push(plant) }
  }

  while left.find_min_by(plant => links[plant].count_ones()) is some(position) {
    plant = left.remove(position)
    order.push(plant)
    neighbors = links[plant]
    for edit linked in links {
      if (linked & bit(plant)) != 0 { linked = (linked | neighbors) & ~bit(plant) }
    }
  }

  order
}

// For each plant, a bit for every plant that shares a fact with it, including itself.
fn links_in(facts: [Fact]) -> List<u32> {
  var links = List.filled(max_plants, u32(0))
  for fact in facts {
    plants = fact.plants()
    for plant in plants {
      for other in plants { links[plant] |= bit(other) }
    }
  }

  links
}

fn bit(plant: Place) -> u32 { u32(1) << plant }
