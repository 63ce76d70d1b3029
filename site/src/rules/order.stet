// Chooses an order for summing out plants that keeps the trees small. It can't change an answer.
import ./weights { Place, Tree, max_plants }

// A bit for each plant that some trees mention, and for each of those that they fork on. A fork
// triples a tree's size, where one more plant in a tally adds only a branch.
data Links { mentioned: u32 = 0, forked: u32 = 0 }

// Lists each plant that the trees mention, once, apart from those to keep. The plant that's linked
// to the fewest others goes first.
pub fn summing_order(trees: [Tree], keep: [Place]) -> List<Place> {
  claim every plant in result { not keep.has(plant) }

  var links = links_in(trees), order = List<Place>()
  var left = List<Place>()
  for plant in 0..max_plants {
    if links[plant].mentioned != 0 and not keep.has(plant) { left.push(plant) }
  }

  while left.find_min_by(plant => links[plant].cost()) is some(position) {
    plant = left.remove(position)
    order.push(plant)
    neighbors = links[plant]
    for edit linked in links {
      if linked.has(plant) { linked = linked.joined(neighbors).without(plant) }
    }
  }

  order
}

// For each plant, the plants that share a tree with it, including itself.
fn links_in(trees: [Tree]) -> List<Links> {
  var links = List.filled(max_plants, Links {})
  for tree in trees {
    plants = plants_in(tree)
    for plant, edit linked in links {
      if plants.has(plant) { linked = linked.joined(plants) }
    }
  }

  links
}

fn plants_in(tree: Tree) -> Links {
  match tree {
    :leaf(_) => Links {}
    :fork(top) => Links { mentioned: bit(top.plant), forked: bit(top.plant) }
      .joined(plants_in(top.pure_dominant))
      .joined(plants_in(top.carrier))
      .joined(plants_in(top.pure_hidden))
    :tally(top) => {
      var plants = Links {}
      for plant in top.plants { plants.mentioned |= bit(plant) }
      for branch in top.branches { plants = plants.joined(plants_in(branch)) }
      plants
    }
  }
}

fn Links.has(self, plant: Place) -> Bool { (@mentioned & bit(plant)) != 0 }

fn Links.joined(self, other: Links) -> Links {
  Links { mentioned: @mentioned | other.mentioned, forked: @forked | other.forked }
}

fn Links.without(self, plant: Place) -> Links {
  Links { mentioned: @mentioned & ~bit(plant), forked: @forked & ~bit(plant) }
}

fn Links.cost(self) -> (Int, Int) { (@forked.count_ones(), @mentioned.count_ones()) }

fn bit(plant: Place) -> u32 { u32(1) << plant }
