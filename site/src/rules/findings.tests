import ./helpers { add_family, add_plant, offspring }
import ./notebook { Notebook }
import ./traits { Looks }

fn odds(book: Notebook, plant: Id, hidden: Look = :short) -> List<Text> {
  found = infer(book.records).reading(plant, hidden) else panic("there's no reading")
  Makeup.all.map(makeup => found.chance(makeup).fraction_text())
}

test "each gene is read from its own trait" {
  var book = Notebook()
  plant = add_plant(edit book, [:tall, :early])
  expect odds(book, plant, :short) == ["1/3", "2/3", "0"]
  expect odds(book, plant, :early) == ["0", "0", "1"]
  expect odds(book, plant, :smooth) == ["1/4", "1/2", "1/4"]

  book.follow(Looks([:tall]))
  expect odds(book, plant, :tall) == ["0", "0", "1"]
}

test "evidence passes up to parents and down to offspring" {
  var book = Notebook()
  mother = add_plant(edit book, [:tall])
  add_plant(edit book, [:short], offspring(mother, none))
  line = add_plant(edit book, [:tall], :pure_line)
  child = add_plant(edit book, [], offspring(mother, line))
  expect odds(book, mother) == ["0", "1", "0"]
  expect odds(book, child) == ["1/2", "1/2", "0"]
}

test "a kept seedling isn't counted twice" {
  var book = Notebook()
  parent = add_plant(edit book, [:tall])
  family = add_family(edit book, parent, parent, [(:tall, 2)])

  // It's 1 to 2 x (3/4)^2 for the parent, and the seedling is a carrier 2 times in 3 if that is.
  expect odds(book, parent) == ["8/17", "9/17", "0"]
  kept = add_plant(edit book, [:tall], :kept(family))
  expect odds(book, parent) == ["8/17", "9/17", "0"]
  expect odds(book, kept) == ["11/17", "6/17", "0"]
}

test "nor is a kept seedling that shows the hidden look" {
  var book = Notebook()
  (parent, mate) = (add_plant(edit book, [:tall]), add_plant(edit book, []))
  family = add_family(edit book, parent, mate, [(:short, 1)])
  add_plant(edit book, [:short], :kept(family))

  // It's 2 x 1/4 that the mate is a carrier, to 1 x 1/2 that it's short.
  expect odds(book, mate) == ["0", "1/2", "1/2"]
}

test "no family without short seedlings clears its parent" (
  size: records.Count,
  mate: Look?,
  is_selfed: Bool,
) {
  var book = Notebook()
  parent = add_plant(edit book, [:tall])
  other = add_plant(edit book, [mate].filter_map(it => it))
  add_family(edit book, parent, if is_selfed { parent } else { other }, [(:tall, max(size, 1))])
  expect odds(book, parent)[1] != "0"
}

test "only available plants are paired, with each other and with themselves" {
  var book = Notebook()
  for _ in 0..3 { add_plant(edit book, []) }
  book.save_plant(Plant { ..book.records.plants[1], is_available: false })
  expect infer(book.records).pairings.map(it => (it.mother, it.father)) == [(1, 1), (1, 3), (3, 3)]
}

test "a conflict names the entries that could be to blame" {
  var book = Notebook()
  add_plant(edit book, [:tall])
  parent = add_plant(edit book, [:short, :late])
  family = add_family(edit book, parent, parent, [(:tall, 1), (:short, 9)])
  found = infer(book.records)
  expect found.conflicts
    == [Conflict { hidden: :short, suspects: [:counts(family), :look(parent)] }]
  expect found.pairings.is_empty()
  expect odds(book, parent, :early) == ["1/3", "2/3", "0"]
}
