// Weights that depend on the makeups of a few plants, for one gene.
//
// Twenty plants have over three billion worlds, where a world gives a makeup to each plant. But
// each record is about three plants at most, or else about how many of a group show the hidden
// look. So its weights fit in a small decision tree, and a plant can be summed out by multiplying
// just the trees that mention it. That's called variable elimination.
import big { Nat }
import ./chance { nat }
import ./mendel { Makeup }

pub const max_plants = 20

// A plant's position in the notebook.
pub type Place = Int where 0 <= it < max_plants

pub spec data World { makeups: List<Makeup> } where makeups.size == max_plants

pub spec fn World.of(self, plant: Place) -> Makeup { @makeups[plant] }

pub spec fn World.but(self, plant: Place, makeup: Makeup) -> World {
  World { makeups: @makeups.with_item_at(plant, makeup) }
}

// How many of these plants show the hidden look.
pub spec fn World.hidden_among(self, plants: [Place]) -> Int {
  plants.count(plant => @of(plant) == :pure_hidden)
}

pub type Tree = leaf(Frozen<Nat>) | fork(Frozen<Fork>) | tally(Frozen<Tally>)

pub data Fork { plant: Place, pure_dominant: Tree, carrier: Tree, pure_hidden: Tree }

// It has a branch for each number of `plants` that could show the hidden look. For nineteen plants
// that's twenty branches, where forks would take over a billion.
pub data Tally { plants: List<Place>, branches: List<Tree> } where branches.size == plants.size + 1

// The weight that a tree gives to a world.
pub spec fn Tree.at(self, world: World) -> Int {
  claim result >= 0

  match self {
    :leaf(weight) => weight.value.value()
    :fork(fork) => match world.of(fork.plant) {
      :pure_dominant => fork.pure_dominant.at(world)
      :carrier => fork.carrier.at(world)
      :pure_hidden => fork.pure_hidden.at(world)
    }
    :tally(tally) => tally.branches[world.hidden_among(tally.plants)].at(world)
  }
}

pub fn leaf(take weight: Nat) -> Tree {
  claim every world: World { result.at(world) == weight.value() }

  :leaf(Frozen.of(weight))
}

pub fn fork(plant: Place, branch: fn(Makeup) -> Tree) -> Tree {
  :fork(Frozen.of(Fork {
    plant,
    pure_dominant: branch(:pure_dominant),
    carrier: branch(:carrier),
    pure_hidden: branch(:pure_hidden),
  }))
}

pub fn tally(plants: [Place], branch: fn(Int) -> Tree) -> Tree {
  if plants.is_empty() { return branch(0) }
  :tally(Frozen.of(Tally { plants, branches: List.filled_by(plants.size + 1, branch) }))
}

fn Fork.branch(self, makeup: Makeup) -> read Tree {
  match makeup {
    :pure_dominant => @pure_dominant
    :carrier => @carrier
    :pure_hidden => @pure_hidden
  }
}

// The tree that's left once one plant's makeup is known.
pub fn Tree.given(self, plant: Place, makeup: Makeup) -> Tree {
  claim every world: World { result.at(world) == @at(world.but(plant, makeup)) }

  match self {
    :leaf(_) => self
    :fork(top) if top.plant == plant => top.branch(makeup).given(plant, makeup)
    :fork(top) => fork(top.plant, each => top.branch(each).given(plant, makeup))
    :tally(_) if not @mentions(plant) => self
    :tally(top) => top.given(plant, makeup)
  }
}

fn Tally.given(self, plant: Place, makeup: Makeup) -> Tree {
  claim every world: World {
    result.at(world)
      == @branches[world.but(plant, makeup).hidden_among(@plants)].at(world.but(plant, makeup))
  }

  others = @plants.filter(it => it != plant)
  known = if makeup == :pure_hidden { @plants.size - others.size } else { 0 }
  var branches = List<Tree>()
  for count in 0..=others.size {
    invariant branches.size == count
    invariant every done in 0..count {
      every world: World {
        branches[done].at(world) == @branches[known + done].at(world.but(plant, makeup))
      }
    }

    branches.push(@branches[known + count].given(plant, makeup))
  }

  prove every world: World {
    world.but(plant, makeup).hidden_among(@plants) == known + world.hidden_among(others)
  } by {
    one_plant_counts_apart(world, @plants, plant, makeup)
  }

  tally(others, count => branches[count])
}

// The tree that's left once it's known how many of `plants` show the hidden look.
fn Tree.given_count(self, plants: [Place], count: Int) -> Tree {
  require 0 <= count <= plants.size
  claim every world: World {
    if world.hidden_among(plants) == count { result.at(world) == @at(world) }
  }

  :tally(top) = self else return self
  if top.plants == plants { return top.branches[count] }
  tally(top.plants, each => top.branches[each].given_count(plants, count))
}

// This and `plus` put forks above tallies, so that two tallies of one group meet with the same
// plants left in them, and merge.
fn Tree.times(self, other: Tree) -> Tree {
  claim every world: World { result.at(world) == @at(world) * other.at(world) }

  match (self, other) {
    (:leaf(weight), _) if weight.is_zero() => self
    (_, :leaf(weight)) if weight.is_zero() => other
    (:leaf(a), :leaf(b)) => leaf(a.mul(b))
    (:fork(top), _) => fork(top.plant, each => top.branch(each).times(other.given(top.plant, each)))
    (_, :fork(_)) | (:leaf(_), _) => other.times(self)
    (:tally(top), _) =>
      tally(top.plants, count => top.branches[count].times(other.given_count(top.plants, count)))
  }
}

fn Tree.plus(self, other: Tree) -> Tree {
  claim every world: World { result.at(world) == @at(world) + other.at(world) }

  match (self, other) {
    (:leaf(a), :leaf(b)) => leaf(a.add(b))
    (:fork(top), _) => fork(top.plant, each => top.branch(each).plus(other.given(top.plant, each)))
    (_, :fork(_)) | (:leaf(_), _) => other.plus(self)
    (:tally(top), _) =>
      tally(top.plants, count => top.branches[count].plus(other.given_count(top.plants, count)))
  }
}

fn Tree.mentions(self, plant: Place) -> Bool {
  claim if not result {
    every world: World, makeup: Makeup { @at(world.but(plant, makeup)) == @at(world) }
  }

  match self {
    :leaf(_) => false
    :fork(top) => top.plant == plant
      or top.pure_dominant.mentions(plant)
      or top.carrier.mentions(plant)
      or top.pure_hidden.mentions(plant)
    :tally(top) => top.plants.has(plant) or top.branches.any(branch => branch.mentions(plant))
  }
}

// The weight that several trees give to a world together.
pub spec fn product_at(trees: [Tree], world: World) -> Int {
  claim result >= 0

  last = trees.last() else return 1
  product_at(trees[..trees.size - 1], world) * last.at(world)
}

// The total weight of the worlds that differ from `world` only in the makeups of `plants`.
pub spec fn total_over(trees: [Tree], plants: [Place], world: World) -> Int {
  last = plants.last() else return product_at(trees, world)
  rest = plants[..plants.size - 1]
  total_over(trees, rest, world.but(last, :pure_dominant))
    + total_over(trees, rest, world.but(last, :carrier))
    + total_over(trees, rest, world.but(last, :pure_hidden))
}

// Adds up the trees' product over every makeup of `plants`. Their order affects only speed.
pub fn sum_out(trees: [Tree], plants: [Place]) -> List<Tree> {
  claim every world: World {
    product_at(result, world) == total_over(trees, plants, world)
  }

  var left: List<Tree> = trees
  for plant in plants { left = sum_out_one(left, plant) }

  left
}

fn sum_out_one(trees: [Tree], plant: Place) -> List<Tree> {
  claim every world: World {
    product_at(result, world)
      == product_at(trees, world.but(plant, :pure_dominant))
        + product_at(trees, world.but(plant, :carrier))
        + product_at(trees, world.but(plant, :pure_hidden))
  }

  var others = List<Tree>(), joined = leaf(nat(1))
  for done, tree in trees {
    invariant every world: World, makeup: Makeup {
      product_at(trees[..done], world.but(plant, makeup))
        == product_at(others, world) * joined.at(world.but(plant, makeup))
    }

    if tree.mentions(plant) { joined = joined.times(tree) } else { others.push(tree) }
  }

  others.push(
    joined.given(plant, :pure_dominant)
      .plus(joined.given(plant, :carrier))
      .plus(joined.given(plant, :pure_hidden))
  )

  others
}

// The product of the positive weights that are the same in every world.
pub spec fn shared_weight(trees: [Tree]) -> Int {
  claim result > 0

  last = trees.last() else return 1
  earlier = shared_weight(trees[..trees.size - 1])
  if last is :leaf(weight) and weight.value.value() > 0 {
    earlier * weight.value.value()
  } else {
    earlier
  }
}

// Multiplies the trees, but leaves out any positive weight that every world shares. That changes no
// chance, and keeps an unrelated family's long numbers out of the answer.
pub fn product_in_proportion(trees: [Tree]) -> Tree {
  claim every world: World {
    shared_weight(trees) * result.at(world) == product_at(trees, world)
  }

  claim every world: World { (result.at(world) > 0) == (product_at(trees, world) > 0) }

  var joined = leaf(nat(1))
  for tree in trees {
    if tree is :leaf(weight) and not weight.is_zero() { continue }
    joined = joined.times(tree)
  }

  joined
}

proof fn one_plant_counts_apart(world: World, plants: [Place], plant: Place, makeup: Makeup) {
  spec others = plants.filter(it => it != plant)
  claim world.but(plant, makeup).hidden_among(plants)
    == world.hidden_among(others)
      + (if makeup == :pure_hidden { plants.size - others.size } else { 0 })

  if plants.size > 0 {
    one_plant_counts_apart(world, plants[..plants.size - 1], plant, makeup)
  }
}
