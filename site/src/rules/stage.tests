// A slow model of the advice for a line. It finds what a test would show by recording it.
import ./advice { Advice, advise }
import ./chance { Chance }
import ./findings { infer }
import ./helpers { add_family, add_plant, make_unavailable }
import ./notebook { Notebook }
import ./progeny { Test }
import ./records { Count, Id }
import ./seedlings { Confidence }
import ./traits { Look, Looks }

type Few = Int where 0 <= it <= 5
type Bed = Int where 1 <= it <= 40

// What's noted of a plant. The target is tall and bristled, and is here twice to be drawn more
// often.
table Noted  | looks: List<Look> {
  right      | [:tall, :bristled]
  right_too  | [:tall, :bristled]
  tester     | [:short, :smooth]
  half_right | [:tall, :smooth]
  only_tall  | [:tall]
  nothing    | []
}

// Plants are picked by their position, going round if there are too few.
type Entry =
  | found(Noted, is_pure: Bool)
  | sow(mother: Few, father: Few, right: Few, smooth: Bool, kept: Noted)
  | rest(plant: Few)

fn enter(edit book: Notebook, entry: Entry) {
  plants = copy book.records.plants
  match entry {
    :found(noted, is_pure) =>
      add_plant(edit book, noted.looks, if is_pure { :pure_line } else { :unknown })
    :sow(mother, father, right, smooth, kept) => {
      (her, him) = (plants[mother % plants.size].id, plants[father % plants.size].id)
      family = add_family(edit book, her, him, [
        (:tall, right + 1),
        (:bristled, right),
        (:smooth, if smooth { 1 } else { 0 }),
      ])
      add_plant(edit book, kept.looks, :kept(family))
    }
    :rest(at) => make_unavailable(edit book, plants[at % plants.size].id)
  }
}

// An entry that's refused, or that makes a conflict, is left out.
fn notebook_of(first: Noted, entries: [Entry], is_tall_hidden: Bool) -> Notebook {
  var book = Notebook()
  book.follow(Looks([if is_tall_hidden { Look.tall } else { :short }, :smooth]))
  book.goal = Goal { target: Looks([:tall, :bristled]), must_breed_true: true }
  add_plant(edit book, first.looks)
  for entry in entries.first_items(4) {
    var next = copy book
    enter(edit next, entry) catch _ { continue }
    if infer(next.records).conflicts.is_empty() { book = next }
  }

  book
}

// The plant's chances of no copy of the gene for this look, and of two.
fn copies(findings: Findings, plant: Id, look: Look) -> (Chance, Chance) {
  if findings.reading(plant, look) is some(card) { return (card.pure_dominant, card.pure_hidden) }
  card = findings.reading(plant, look.other()) else panic("the trait isn't followed")
  (card.pure_hidden, card.pure_dominant)
}

fn surely_shows(findings: Findings, plant: Id, look: Look) -> Bool {
  (no_copy, two) = copies(findings, plant, look)
  if findings.reading(plant, look) is none { no_copy.is_impossible() } else { two.is_certain() }
}

fn true_chance(findings: Findings, plant: Id) -> Chance {
  copies(findings, plant, :tall).1.times(copies(findings, plant, :bristled).1).reduced()
}

fn carried(findings: Findings, plant: Id) -> List<Look> {
  [Look.short, :smooth].filter(look => not copies(findings, plant, look).0.is_certain())
}

fn showing(book: Notebook, findings: Findings, looks: [Look]) -> List<Id> {
  book.records.plants
    .filter(
      plant => plant.is_available and looks.all(look => surely_shows(findings, plant.id, look))
    )
    .map(plant => plant.id)
}

fn in_order(book: Notebook, findings: Findings) -> List<Id> {
  var order = List<Id>()
  for plant in showing(book, findings, [:tall, :bristled]) {
    ahead =
      order.count(other => not true_chance(findings, plant).is_above(true_chance(findings, other)))
    order.insert(ahead, plant)
  }

  order
}

fn after_clean(take book: Notebook, plant: Id, mate: Id, watched: [Look], count: Int) -> Chance {
  if count > 0 {
    add_family(edit book, plant, mate, watched.map(look => (look.other(), Count(count))))
  }

  true_chance(infer(book.records), plant)
}

fn slow_count(book: Notebook, plant: Id, mate: Id, watched: [Look]) -> Int {
  var count = 1
  while not after_clean(book, plant, mate, watched, count).is_at_least(book.goal.confidence) {
    count += 1
  }

  count
}

// Returns how many seedlings it needs.
fn expect_test(book: Notebook, findings: Findings, plant: Id, test: Test?) -> Int {
  watched = carried(findings, plant)
  selfed = slow_count(book, plant, plant, watched)
  tester = showing(book, findings, watched).first() else plant
  crossed = slow_count(book, plant, tester, watched)
  (mate, needed) = if crossed < selfed { (tester, crossed) } else { (plant, selfed) }
  shown = test else return needed

  expect (shown.parents().mother, shown.parents().father) == (plant, some(mate))
  expect (shown.needed, shown.needed_if_selfed) == (needed, selfed)
  expect shown.count == min(needed, book.goal.room) and shown.hopeful.may_carry().all == watched
  expect shown.hopeful.chance.reduced() == true_chance(findings, plant)
  expect shown.if_clean.reduced() == after_clean(book, plant, mate, watched, shown.count)
  expect not after_clean(book, plant, mate, watched, 2000).is_certain()
  needed
}

fn expect_tests(book: Notebook, findings: Findings, plants: [Id], tests: Tests) {
  var total = 0, fitting = 0
  for at, plant in plants {
    total += expect_test(book, findings, plant, tests.sown.get(at))
    if total > book.goal.room { break }
    fitting += 1
  }

  expect tests.sown.size == max(fitting, 1) and tests.waiting == plants[tests.sown.size..]
  expect tests.sown.sum(test => test.count) <= book.goal.room
}

test "the advice is the first of the four that applies, and a clean test keeps its promise" (
  first: Noted,
  entries: List<Entry>,
  is_tall_hidden: Bool,
  confidence: Confidence,
  room: Bed,
) {
  set_time_limit(120s)
  var book = notebook_of(first, entries, is_tall_hidden)
  book.goal = Goal { ..book.goal, confidence, room }
  findings = infer(book.records)
  advice = advise(book.records, findings, book.goal)
  for_looks = advise(book.records, findings, Goal { ..book.goal, must_breed_true: false })
  expect (advice.missing, advice.unlikely) == (for_looks.missing, for_looks.unlikely)
  expect for_looks.next is :sow(_) | :nothing
  expect advice.plans.all(plan => plan.choice.must_breed_true)

  plants = in_order(book, findings)
  promising = plants.filter(plant => true_chance(findings, plant).is_at_least(5))
  if findings.pairings.is_empty() {
    expect advice == for_looks
  } else if plants.first() is some(best) and true_chance(findings, best).is_at_least(confidence) {
    :line(line) = advice.next else panic("she has her line")
    expect (line.plant, line.chance.reduced()) == (best, true_chance(findings, best))
    expect line.may_carry().all == carried(findings, best)
  } else if not promising.is_empty() {
    :tests(tests) = advice.next else panic("there are plants to test")
    expect_tests(book, findings, promising, tests)
  } else if plants.is_empty() and not advice.plans.any(plan => plan.chance.is_at_least(50)) {
    expect advice
      == Advice { ..for_looks, next: :looks_first(for_looks.pick()), plans: advice.plans }
  } else {
    expect advice.next is :sow(picked) and picked.plan == advice.plans[0]
    expect advice.unpromising.map(it => it.plant) == plants
    expect not advice.plans[0].chance.is_impossible()
  }
}

test "a plant is worth a test from 5%" {
  var book = Notebook()
  book.goal = Goal { target: Looks([:tall, :late, :bristled]), must_breed_true: true }
  plant = add_plant(edit book, [:tall, :late, :bristled])

  // One tall seedling brings it from 1/27 to 2/45, which is 4.4%, and a second to 8/153, or 5.2%.
  for is_tested in [false, true] {
    add_family(edit book, plant, plant, [(:tall, 1)])
    next = advise(book.records, infer(book.records), book.goal).next
    expect (next is :tests(_)) == is_tested
  }
}
