// Chooses an order for summing out plants that keeps the trees small. It can't change an answer.
import ./weights { Place, Tree, max_plants }

// Lists each plant that the trees mention, once, apart from those to keep. The plant that's linked
// to the fewest others goes first.
pub fn summing_order(trees: [Tree], keep: [Place]) -> List<Place> {
  var links = links_in(trees), order = List<Place>()
  var left = List<Place>()
  for plant in 0..max_plants {
    if links[plant] != 0 and not keep.has(plant) { left.push(plant) }
  }

  while left.find_min_by(plant => links[plant].count_ones()) is some(position) {
    plant = left.remove(position)
    order.push(plant)
    neighbors = links[plant]
    for edit linked in links {
      if (linked & bit(plant)) != 0 { linked = (linked | neighbors) & ~bit(plant) }
    }
  }

  order
}

// For each plant, a bit for every plant that shares a tree with it, including itself.
fn links_in(trees: [Tree]) -> List<u32> {
  var links = List.filled(max_plants, u32(0))
  for tree in trees {
    plants = plants_in(tree)
    for plant, edit linked in links {
      if (plants & bit(plant)) != 0 { linked |= plants }
    }
  }

  links
}

fn plants_in(tree: Tree) -> u32 {
  :fork(top) = tree else return 0
  bit(top.plant)
    | plants_in(top.pure_dominant)
    | plants_in(top.carrier)
    | plants_in(top.pure_hidden)
}

fn bit(plant: Place) -> u32 { u32(1) << plant }
