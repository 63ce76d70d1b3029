import ./findings { infer }
import ./helpers { add_family, add_plant, make_unavailable }
import ./notebook { Notebook }
import ./purity { Purity, hopefuls }
import ./traits { Looks }

fn planned(book: Notebook) -> List<Text> {
  (records, goal) = (book.records, book.current_goal())
  findings = infer(records)
  tests = tests_for(hopefuls(goal.target, records, findings), records, findings, goal)
  tests.sown.map(test => {
    Parents { mother, father } = test.parents()
    "P{mother} x P{father else 0}: {test.count} of {test.needed} for {test.if_clean.percent_text()}"
  }) + tests.waiting.map(plant => "P{plant} waits")
}

test "a tester is the first available plant that's sure to show every look that may be carried" {
  var book = Notebook()
  book.goal.target = Looks([:tall, :early, :bristled])
  add_plant(edit book, [:tall, :early, :bristled])
  add_plant(edit book, [:tall, :early, :smooth])
  add_plant(edit book, [:short])
  expect planned(book) == ["P1 x P1: 16 of 16 for 96.1%"]
  for _ in 0..2 { add_plant(edit book, [:short, :late, :smooth]) }
  expect planned(book) == ["P1 x P4: 7 of 7 for 96.9%"]
  make_unavailable(edit book, 4)
  expect planned(book) == ["P1 x P5: 7 of 7 for 96.9%"]
}

test "a tester needn't show a look that the plant can't carry, and a tie goes to selfing" {
  var book = Notebook()
  (plant, tester) =
    (add_plant(edit book, [:short, :early, :bristled]), add_plant(edit book, [:smooth]))
  expect planned(book) == ["P1 x P2: 6 of 6 for 96.9%"]

  // It's now pure at odds of 16 to 1, and 64 to 3 is over 95%.
  add_family(edit book, plant, tester, [(:bristled, 5)])
  expect planned(book) == ["P1 x P1: 1 of 1 for 95.5%"]
}

test "a count that brings the chance to just her confidence is enough" {
  var book = Notebook()
  add_plant(edit book, [:short, :early, :bristled])
  add_plant(edit book, [:smooth])

  // Three clean seedlings leave odds of 1 to 2 x (1/2)^3.
  book.goal.confidence = 80
  expect planned(book) == ["P1 x P2: 3 of 3 for 80.0%"]
}

// Tests that need these counts, of plants that are at one in three.
fn shared(counts: [Room], room: Room) -> (List<Room>, List<Id>) {
  third = Chance(nat(1), nat(3))
  genes: List<Purity> = [Purity { look: :bristled, chance: third }]
  tests = List.filled_by(counts.size, plant => {
    test = test_for(Hopeful { plant, genes, chance: third }, none, 95)
    Test { ..test, needed: counts[plant], count: counts[plant] }
  })

  found = share_the_room(tests, room)
  (found.sown.map(test => test.count), found.waiting)
}

test "the tests stop at the first that doesn't fit, though a later one would" {
  expect shared([6, 13, 2], 21) == ([6, 13, 2], [])
  expect shared([6, 13, 2], 20) == ([6, 13], [2])
  expect shared([6, 13, 2], 18) == ([6], [1, 2])
  expect shared([6, 13, 2], 5) == ([5], [1, 2])
}
