// What the records say about one gene, and how well each world of makeups explains them.
import big { Nat, power }
import ./chance { nat }
import ./mendel {
  Makeup, cells_showing, cells_with, quarters, quarters_showing, twelfths_of_its_look,
}
import ./weights { Place, Tree, World, fork, leaf, tally }

// A parent that isn't known is none. It hands on either form with even odds, just as a carrier
// does.
pub data Sources { mother: Place?, father: Place? }

pub type Fact =
  | shows(plant: Place, is_hidden: Bool)
  | pure_line(plant: Place)
  | born(plant: Place, sources: Sources)
  | family(sources: Sources, dominant: Size, hidden: Size)
  // It was born in a `family`, which has weighed its look already.
  | counted(plant: Place, sources: Sources)
  // They were picked from among this many seedlings of each look, and nobody noted which.
  | picked(plants: List<Place>, dominant: Size, hidden: Size)

pub spec fn makeup_in(world: World, parent: Place?) -> Makeup {
  if parent is some(plant) { world.of(plant) } else { :carrier }
}

// Whether Mendel's rules allow a fact in this world, however unlikely it would be.
pub spec fn Fact.fits(self, world: World) -> Bool {
  match self {
    :shows(plant, is_hidden) => (world.of(plant) == :pure_hidden) == is_hidden
    :pure_line(plant) => world.of(plant) != :carrier
    :born(plant, from) | :counted(plant, from) =>
      quarters(makeup_in(world, from.mother), makeup_in(world, from.father), world.of(plant)) > 0
    :family(from, dominant, hidden) => {
      (mother, father) = (makeup_in(world, from.mother), makeup_in(world, from.father))
      (hidden == 0 or (mother != :pure_dominant and father != :pure_dominant))
        and (dominant == 0 or mother != :pure_hidden or father != :pure_hidden)
    }
    :picked(plants, dominant, hidden) =>
      plants.size - dominant <= world.hidden_among(plants) <= hidden
  }
}

// How likely the fact is in this world, up to a factor that all worlds share.
pub spec fn Fact.weight(self, world: World) -> Int {
  opaque

  claim result >= 0 and (result > 0) == @fits(world)

  match self {
    :shows(_, _) | :pure_line(_) => if @fits(world) { 1 } else { 0 }
    :born(plant, from) =>
      cells_with(makeup_in(world, from.mother), makeup_in(world, from.father), world.of(plant))
    :family(from, dominant, hidden) =>
      ways_to_count(makeup_in(world, from.mother), makeup_in(world, from.father), dominant, hidden)
    :counted(plant, from) => twelfths_of_its_look(
      makeup_in(world, from.mother),
      makeup_in(world, from.father),
      world.of(plant),
    )
    :picked(plants, dominant, hidden) => picks(world.hidden_among(plants), hidden)
      * picks(plants.size - world.hidden_among(plants), dominant)
  }
}

// The ways that these parents can give so many seedlings of each look, in any one order.
pub spec fn ways_to_count(mother: Makeup, father: Makeup, dominant: Int, hidden: Int) -> Int {
  claim result >= 0
  claim (result > 0)
    == ((hidden <= 0 or (mother != :pure_dominant and father != :pure_dominant))
      and (dominant <= 0 or mother != :pure_hidden or father != :pure_hidden))

  power(cells_showing(mother, father, false), dominant)
    * power(cells_showing(mother, father, true), hidden)
}

// The ways to pick `count` seedlings out of `among`, one after another.
pub spec fn picks(count: Int, among: Int) -> Int {
  claim result >= 0 and (result > 0) == (count <= max(among, 0))

  if count <= 0 { 1 } else { picks(count - 1, among) * max(among - (count - 1), 0) }
}

// How likely all of the facts are together.
pub spec fn joint_weight(facts: [Fact], world: World) -> Int {
  claim result >= 0 and (result > 0) == facts.all(fact => fact.fits(world))

  last = facts.last() else return 1
  joint_weight(facts[..facts.size - 1], world) * last.weight(world)
}

pub fn Fact.likelihood(self) -> Tree {
  claim every world: World { result.at(world) == @weight(world) }
  claim every world: World { (result.at(world) > 0) == @fits(world) }

  match self {
    :shows(plant, is_hidden) => fork(plant, makeup => one_if((makeup == :pure_hidden) == is_hidden))
    :pure_line(plant) => fork(plant, makeup => one_if(makeup != :carrier))
    :born(plant, from) => by_parents(from, (mother, father) => {
      fork(plant, child => leaf(nat(quarters(mother, father, child))))
    })
    :family(from, dominant, hidden) =>
      by_parents(from, (mother, father) => { family_weight(mother, father, dominant, hidden) })
    :counted(plant, from) => by_parents(from, (mother, father) => {
      fork(plant, child => leaf(nat(twelfths_of_its_look(mother, father, child))))
    })
    :picked(plants, dominant, hidden) => tally(plants, count => {
      leaf(ways_to_pick(count, hidden).mul(ways_to_pick(plants.size - count, dominant)))
    })
  }
}

fn ways_to_pick(count: Size, among: Size) -> Nat {
  claim result.value() == picks(count, among)
  claim (result.value() > 0) == (count <= among)

  if count > among { return nat(0) }
  var ways = nat(1)
  for taken in 0..count { ways = ways.mul(nat(among - taken)) }
  ways
}

pub fn one_if(is_possible: Bool) -> Tree {
  leaf(nat(if is_possible { 1 } else { 0 }))
}

fn by_parents(from: Sources, branch: fn(Makeup, Makeup) -> Tree) -> Tree {
  by_parent(from.mother, mother => by_parent(from.father, father => branch(mother, father)))
}

fn by_parent(parent: Place?, branch: fn(Makeup) -> Tree) -> Tree {
  if parent is some(plant) { fork(plant, branch) } else { branch(:carrier) }
}

fn family_weight(mother: Makeup, father: Makeup, dominant: Size, hidden: Size) -> Tree {
  claim every world: World {
    result.at(world)
      == power(quarters_showing(mother, father, false), dominant)
        * power(quarters_showing(mother, father, true), hidden)
  }

  all_dominant = nat(quarters_showing(mother, father, false)).pow(dominant)
  all_hidden = nat(quarters_showing(mother, father, true)).pow(hidden)
  leaf(all_dominant.mul(all_hidden))
}
