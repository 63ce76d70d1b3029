import big { Nat }
import ./chance { nat }
import ./helpers { add_family, add_plant, make_unavailable, offspring }
import ./notebook { Notebook }
import ./records { Origin }
import ./traits { Looks }

fn odds(book: Notebook, plant: Id, hidden: Look = :short) -> List<Text> {
  found = infer(book.records).reading(plant, hidden) else panic("there's no reading")
  Makeup.all.map(makeup => found.chance(makeup).fraction_text())
}

test "each gene is read from its own trait" {
  var book = Notebook()
  plant = add_plant(edit book, [:tall, :early])
  expect odds(book, plant, :short) == ["1/3", "2/3", "0"]
  expect odds(book, plant, :early) == ["0", "0", "1"]
  expect odds(book, plant, :smooth) == ["1/4", "1/2", "1/4"]

  book.follow(Looks([:tall]))
  expect odds(book, plant, :tall) == ["0", "0", "1"]
}

test "evidence passes up to parents and down to offspring" {
  var book = Notebook()
  mother = add_plant(edit book, [:tall])
  add_plant(edit book, [:short], offspring(mother, none))
  line = add_plant(edit book, [:tall], :pure_line)
  child = add_plant(edit book, [], offspring(mother, line))
  expect odds(book, mother) == ["0", "1", "0"]
  expect odds(book, child) == ["1/2", "1/2", "0"]
}

test "a kept seedling isn't counted twice" {
  var book = Notebook()
  parent = add_plant(edit book, [:tall])
  family = add_family(edit book, parent, parent, [(:tall, 2)])

  // It's 1 to 2 x (3/4)^2 for the parent, and the seedling is a carrier 2 times in 3 if that is.
  expect odds(book, parent) == ["8/17", "9/17", "0"]
  kept = add_plant(edit book, [:tall], :kept(family))
  expect odds(book, parent) == ["8/17", "9/17", "0"]
  expect odds(book, kept) == ["11/17", "6/17", "0"]
}

test "nor is a kept seedling that shows the hidden look" {
  var book = Notebook()
  (parent, mate) = (add_plant(edit book, [:tall]), add_plant(edit book, []))
  family = add_family(edit book, parent, mate, [(:short, 1)])
  add_plant(edit book, [:short], :kept(family))

  // It's 2 x 1/4 that the mate is a carrier, to 1 x 1/2 that it's short.
  expect odds(book, mate) == ["0", "1/2", "1/2"]
}

test "no family without short seedlings clears its parent" (
  size: records.Count,
  mate: Look?,
  is_selfed: Bool,
) {
  var book = Notebook()
  parent = add_plant(edit book, [:tall])
  other = add_plant(edit book, [mate].filter_map(it => it))
  add_family(edit book, parent, if is_selfed { parent } else { other }, [(:tall, max(size, 1))])
  expect odds(book, parent)[1] != "0"
}

test "only available plants are paired, with each other and with themselves" {
  var book = Notebook()
  for _ in 0..3 { add_plant(edit book, []) }
  make_unavailable(edit book, 2)
  expect infer(book.records).pairings.map(it => (it.mother, it.father)) == [(1, 1), (1, 3), (3, 3)]
}

test "a conflict names the entries that could be to blame" {
  var book = Notebook()
  add_plant(edit book, [:tall])
  parent = add_plant(edit book, [:short, :late])
  family = add_family(edit book, parent, parent, [(:tall, 1), (:short, 9)])
  found = infer(book.records)
  expect found.conflicts
    == [Conflict { hidden: :short, suspects: [:counts(family), :look(parent)] }]
  expect found.pairings.is_empty()
  expect odds(book, parent, :early) == ["1/3", "2/3", "0"]
}

type Few = Int where 0 <= it <= 3
type Height = short | tall | not_noted

// Plants and families are picked by their position, going round if there are too few.
data Sowing { mother: Few, father: Few?, short: Few, tall: Few, kept: List<Height> }

fn Height.looks(self) -> List<Look> { [Look.from_name(@name)].filter_map(it => it) }

// It has up to six plants and three families. What the notebook refuses is left out.
fn grown(founders: (Height, Height), is_pure: Bool, sowings: [Sowing], hidden: Look) -> Notebook {
  var book = Notebook()
  book.follow(Looks([hidden]))
  add_plant(edit book, founders.0.looks())
  add_plant(edit book, founders.1.looks(), if is_pure { :pure_line } else { :unknown })
  for sowing in sowings.first_items(3) {
    ids = book.records.plants.map(plant => plant.id).reversed()
    (mother, father) = (ids[sowing.mother % ids.size], sowing.father.map(at => ids[at % ids.size]))
    counts: List<(Look, records.Count)> = [(:short, sowing.short), (:tall, sowing.tall), (:late, 9)]
    family = add_family(edit book, mother, father, counts)
    for height in sowing.kept.first_items(min(3, 6 - ids.size)) {
      _ = add_plant(edit book, height.looks(), :kept(family)) catch _ {}
    }
  }

  book
}

// The slow model tries every world, which has each plant's hidden copies. These are the copies in
// the four cells of a Punnett square.
fn cells(records: Records, world: [Int], parents: Parents?) -> List<Int> {
  gametes = [[0, 0], [0, 1], [1, 1]]
  eggs = gametes[parents.map(it => world[place(records, it.mother)]) else 1]
  pollen = gametes[parents?.father.map(id => world[place(records, id)]) else 1]
  eggs.flat_map(egg => pollen.map(grain => egg + grain))
}

// The ways that seedlings, raised one after another, can come to just these counts.
fn ways_to_raise(hidden: Int, dominant: Int, hidden_cells: Int) -> Int {
  if hidden < 0 or dominant < 0 { return 0 }
  if hidden == 0 and dominant == 0 { return 1 }
  hidden_cells * ways_to_raise(hidden - 1, dominant, hidden_cells)
    + (4 - hidden_cells) * ways_to_raise(hidden, dominant - 1, hidden_cells)
}

fn slow_weight(records: Records, world: [Int], hidden: Look) -> Int {
  var weight = 1
  for at, plant in records.plants {
    if plant.looks.has(if world[at] == 2 { hidden.other() } else { hidden }) { return 0 }
    if plant.origin == :pure_line and world[at] == 1 { return 0 }
    weight *= cells(records, world, records.parents_of(plant)).count(it => it == world[at])
  }

  // The kept seedlings are among those counted, and the others make up the rest of the count.
  for family in records.families {
    if weight == 0 or family.count(:short) + family.count(:tall) == 0 { continue }
    kept = records.plants
      .filter(plant => plant.origin == :kept(family.id))
      .map(plant => world[place(records, plant.id)])

    weight *= ways_to_raise(
      family.count(hidden) - kept.count(it => it == 2),
      family.count(hidden.other()) - kept.count(it => it < 2),
      cells(records, world, family.parents).count(it => it == 2),
    )
  }

  weight
}

fn possible_worlds(records: Records, hidden: Look) -> List<(List<Int>, Int)> {
  size = records.plants.size
  List
    .filled_by(3.pow(size), code => List.filled_by(size, at => code / 3.pow(at) % 3))
    .map(world => (world, slow_weight(records, world, hidden)))
    .filter(((_, weight)) => weight > 0)
}

fn slow_chance(worlds: [(List<Int>, Int)], holds: fn([Int]) -> Bool) -> Chance {
  part = worlds.sum(((world, weight)) => if holds(world) { weight } else { 0 })
  Chance(nat(part), nat(worlds.sum(((_, weight)) => weight))).reduced()
}

test "every card and pairing matches a sum over all the ways that the families could have come up" (
  founders: (Height, Height),
  is_pure: Bool,
  sowings: List<Sowing>,
  is_short_hidden: Bool,
) {
  hidden: Look = if is_short_hidden { :short } else { :tall }
  records = grown(founders, is_pure, sowings, hidden).records
  (found, worlds) = (infer(records), possible_worlds(records, hidden))
  expect found.conflicts.is_empty() == not worlds.is_empty()
  if worlds.is_empty() { return }

  for at, plant in records.plants {
    for makeup in Makeup.all {
      expect found.reading(plant.id, hidden)?.chance(makeup).reduced()
        == slow_chance(worlds, world => world[at] == makeup.hidden_copies())
    }
  }

  for pairing in found.pairings {
    (mother, father) = (place(records, pairing.mother), place(records, pairing.father))
    pairs = pairing.beliefs[0].pairs
    var whole = Nat.zero()
    for pair in pairs { whole = whole.add(pair.weight) }
    for pair in pairs {
      copies = (pair.mother.hidden_copies(), pair.father.hidden_copies())
      expect Chance(pair.weight, whole).reduced()
        == slow_chance(worlds, world => (world[mother], world[father]) == copies)
    }
  }
}

test "keeping a seedling doesn't change what's known of its parents" (
  founders: (Height, Height),
  is_pure: Bool,
  sowings: List<Sowing>,
  from: Few,
  height: Height,
) {
  var book = grown(founders, is_pure, sowings, :short)
  scored = book.records.families.filter(family => family.scored(:height) > 0)
  if scored.is_empty() or not infer(book.records).conflicts.is_empty() { return }
  family = scored[from % scored.size]

  // A noted look can be news about a sister that has offspring, as in the next test.
  has_sister_in_doubt = book.records.plants.any(plant => {
    plant.origin == :kept(family.id)
      and plant.looks.all.is_empty()
      and book.records.is_parent(plant.id)
  })

  if height != :not_noted and has_sister_in_doubt { return }
  before = family.parents.ids().map(id => odds(book, id))
  _ = add_plant(edit book, height.looks(), :kept(family.id)) catch _ { return }
  expect family.parents.ids().map(id => odds(book, id)) == before
}

test "a look that settles a sister's is worth the same as noting hers" {
  var book = Notebook()
  parent = add_plant(edit book, [])
  family = add_family(edit book, parent, none, [(:short, 1), (:tall, 1)])
  sister = add_plant(edit book, [], :kept(family))
  add_plant(edit book, [:tall], offspring(sister, none))
  expect odds(book, parent) == ["0", "8/13", "5/13"]

  var noted = copy book
  noted.save_plant(Plant { ..book.records.plants[1], looks: Looks([:tall]) })
  add_plant(edit book, [:short], :kept(family))
  expect odds(book, parent) == ["0", "5/8", "3/8"] and odds(noted, parent) == odds(book, parent)
}

test "nineteen kept seedlings share their count exactly" {
  var book = Notebook()
  parent = add_plant(edit book, [:tall])
  family = add_family(edit book, parent, parent, [(:short, 5), (:tall, 15)])
  kept = List.filled_by(19, _ => add_plant(edit book, [], :kept(family)))

  // A tall seedling of the first, selfed, shows that it's tall, which leaves 5 short in 19.
  add_family(edit book, kept[0], kept[0], [(:short, 1), (:tall, 1)])
  expect odds(book, kept[18]) == ["14/57", "28/57", "5/19"]
}

// Plants and families are picked by their position, as in a Sowing.
type Slip =
  | look(plant: Few, Height)
  | pure_line(plant: Few)
  | parents(plant: Few, mother: Few, father: Few?)
  | kept_from(plant: Few, family: Few)
  | family(family: Few, mother: Few, father: Few?)
  | counts(family: Few, short: Few, tall: Few)

// Miswrites one entry, and returns which.
fn miswrite(edit book: Notebook, slip: Slip) -> Entry {
  (plants, families) = (book.records.plants.reversed(), book.records.families.reversed())
  match slip {
    :look(at, height) =>
      :look(book.save_plant(Plant { ..nth(plants, at), looks: Looks(height.looks()) }))
    :pure_line(at) => :origin(book.save_plant(Plant { ..nth(plants, at), origin: :pure_line }))
    :parents(at, mother, father) => {
      origin = Origin.offspring(parents_at(plants, mother, father))
      :origin(book.save_plant(Plant { ..nth(plants, at), origin }))
    }
    :kept_from(at, family) =>
      :origin(book.save_plant(Plant { ..nth(plants, at), origin: :kept(nth(families, family).id) }))
    :family(at, mother, father) => {
      parents = parents_at(plants, mother, father)
      :counts(book.save_family(Family { ..nth(families, at), parents }))
    }
    :counts(at, short, tall) => {
      var family = nth(families, at)
      family.counts[:short] = short
      family.counts[:tall] = tall
      :counts(book.save_family(family))
    }
  }
}

fn nth<T: Copy>(items: [T], at: Few) -> T { items[at % items.size] }

fn parents_at(plants: [Plant], mother: Few, father: Few?) -> Parents {
  Parents { mother: nth(plants, mother).id, father: father.map(at => nth(plants, at).id) }
}

test "when one miswritten entry makes a conflict, that entry is among the suspects" (
  founders: (Height, Height),
  is_pure: Bool,
  first: Sowing,
  later: List<Sowing>,
  slips: List<Slip>,
) {
  sound = grown(founders, is_pure, [first] + later, :short)
  if not infer(sound.records).conflicts.is_empty() { return }
  for slip in slips {
    var book = copy sound
    entry = miswrite(edit book, slip) catch _ { continue }
    expect infer(book.records).conflicts.all(conflict => conflict.suspects.has(entry))
  }
}
