import ./findings { infer }
import ./helpers { add_family, add_plant, offspring }
import ./notebook { Notebook }

fn pairing(book: Notebook, mother: Size, father: Size) -> Pairing {
  infer(book.records).pairing(mother, father) else panic("they can't be paired")
}

fn table_of(odds: Odds) -> List<Text> {
  odds.outcomes.map(it => "{Looks(it.looks).text()} {odds.chance_of(it).fraction_text()}")
}

// The chance that a seedling has all of these looks.
fn chance_of_all(odds: Odds, looks: [Look]) -> Chance {
  var part = Nat.zero()
  for outcome in odds.outcomes {
    if looks.all(look => outcome.looks.has(look)) { part = part.add(outcome.part) }
  }

  Chance(part, odds.whole)
}

// Plants 1 and 2 are pure lines, and plant 3 is their hybrid.
fn dihybrid() -> Notebook {
  var book = Notebook()
  book.follow(Looks([:short, :smooth]))
  dwarf = add_plant(edit book, [:short, :smooth], :pure_line)
  bristly = add_plant(edit book, [:tall, :bristled], :pure_line)
  add_plant(edit book, [], offspring(dwarf, bristly))
  book
}

test "a selfed hybrid gives 9 to 3 to 3 to 1, as do its parents in two seasons" {
  expected: List<Text> = [
    "short and bristled 3/16",
    "short and smooth 1/16",
    "tall and bristled 9/16",
    "tall and smooth 3/16",
  ]

  expect table_of(odds_of(pairing(dihybrid(), 3, 3), :direct)) == expected
  expect table_of(odds_of(pairing(dihybrid(), 1, 2), :then_self)) == expected
  expect table_of(odds_of(pairing(dihybrid(), 1, 2), :direct)) == ["tall and bristled 1"]
}

test "a third of the short, bristled seedlings of a selfed hybrid breed true" {
  target = Looks([:short, :bristled])
  expect true_breeding(pairing(dihybrid(), 3, 3), :direct, target)?.reduced().fraction_text()
    == "1/3"
  expect true_breeding(pairing(dihybrid(), 1, 2), :direct, target) is none
  expect is_uniform(pairing(dihybrid(), 1, 2), target)
  expect not is_uniform(pairing(dihybrid(), 1, 3), target)
}

test "selfing a doubtful plant isn't the same as crossing two of them" {
  var book = Notebook()
  book.follow(Looks([:short]))
  for _ in 0..2 { add_plant(edit book, [:tall]) }
  expect table_of(odds_of(pairing(book, 1, 1), :direct)) == ["short 1/6", "tall 5/6"]
  expect table_of(odds_of(pairing(book, 1, 2), :direct)) == ["short 1/9", "tall 8/9"]
}

test "parents that have had a family are weighed together" {
  var book = Notebook()
  book.follow(Looks([:short]))
  for _ in 0..2 { add_plant(edit book, [:tall]) }
  add_family(edit book, 1, 2, [(:tall, 2)])

  // Both are carriers with a weight of 4 x (3/4)^2, and the other cases weigh 5 in all.
  expect prospect_of(pairing(book, 1, 2), :ahead(:direct), Aim { looks: Looks([:short]) })
      .ceiling()
      .reduced()
      .fraction_text()
    == "9/29"
}

test "one seedling's chance is the same by the odds and by the prospect" (
  mother: Looks,
  father: Looks,
  target: Looks,
  route: Route,
) {
  var book = Notebook()
  book.follow(Looks([:short, :early, :smooth, :gray]))
  add_plant(edit book, mother.all)
  add_plant(edit book, father.all, offspring(1, none))
  by_odds = chance_of_all(odds_of(pairing(book, 1, 2), route), target.all)
  by_prospect =
    prospect_of(pairing(book, 1, 2), :ahead(route), Aim { looks: target }).chance_with(1)
  expect by_odds.reduced() == by_prospect.reduced()
}

type Few = Int where 1 <= it <= 6

// The slow model keeps every case for two genes apart, and grows each seedling by hand.
fn copies_in_seedlings(mother: Int, father: Int) -> List<Int> {
  gametes = [[0, 0], [0, 1], [1, 1]]
  gametes[mother].flat_map(egg => gametes[father].map(grain => egg + grain))
}

fn copies_by(route: Route, pair: Pair) -> List<Int> {
  first = copies_in_seedlings(pair.mother.hidden_copies(), pair.father.hidden_copies())
  if route == :direct { first } else { first.flat_map(it => copies_in_seedlings(it, it)) }
}

test "the chance of a short, bristled seedling, or a pure one, matches a sum over every case" (
  height: List<(Makeup, Makeup, Few)>,
  bristles: List<(Makeup, Makeup, Few)>,
  route: Route,
  count: Few,
) {
  must_breed_true = each(false, true)
  (for_height, for_bristles) = (pairs_from(height), pairs_from(bristles))
  var misses = Nat.zero(), ways = Nat.zero()
  for first in for_height {
    for second in for_bristles {
      (heights, heads) = (copies_by(route, first), copies_by(route, second))
      all = heights.size * heads.size
      hits = heights.count(it => it == 2)
        * heads.count(it => it == 0 or (it == 1 and not must_breed_true))
      weight = first.weight.mul(second.weight)
      misses = misses.add(weight.mul(nat(all - hits).pow(count)))
      ways = ways.add(weight.mul(nat(all).pow(count)))
    }
  }

  beliefs = [
    Belief { hidden: :short, pairs: for_height },
    Belief { hidden: :smooth, pairs: for_bristles },
  ]
  aim = Aim { looks: Looks([:short, :bristled]), must_breed_true }
  prospect = prospect_of(Pairing { mother: 1, father: 2, beliefs }, :ahead(route), aim)
  chance = prospect.chance_with(count)
  expect chance.whole == ways and chance.part.add(misses) == ways
}

test "the chance of breeding true matches a count of the seedlings that are on target" (
  flowering: List<(Makeup, Makeup, Few)>,
  bristles: List<(Makeup, Makeup, Few)>,
  route: Route,
) {
  var true_bred = Nat.zero(), on_target = Nat.zero()
  for first in pairs_from(flowering) {
    for second in pairs_from(bristles) {
      (times, heads) = (copies_by(route, first), copies_by(route, second))
      weight = first.weight.mul(second.weight)
      true_bred =
        true_bred.add(weight.mul(nat(times.count(it => it == 0) * heads.count(it => it == 0))))
      on_target =
        on_target.add(weight.mul(nat(times.count(it => it < 2) * heads.count(it => it < 2))))
    }
  }

  beliefs = [
    Belief { hidden: :short, pairs: pairs_from([]) },
    Belief { hidden: :early, pairs: pairs_from(flowering) },
    Belief { hidden: :smooth, pairs: pairs_from(bristles) },
  ]
  found = true_breeding(Pairing { mother: 1, father: 2, beliefs }, route, Looks([:late, :bristled]))
  expect found?.reduced() == Chance(true_bred, on_target).reduced()
}

// A belief always has a pair, so this begins with one.
fn pairs_from(drawn: [(Makeup, Makeup, Few)]) -> List<Pair> {
  [Pair { mother: :carrier, father: :carrier, weight: nat(1) }]
    + drawn.map(((mother, father, weight)) => Pair { mother, father, weight: nat(weight) })
}

// The chance that one seed of a selfed seedling counts, where `hidden` of `all` showed that look.
fn rough_share(pair: Pair, hidden: Int, all: Int, counts: fn(Int) -> Bool) -> F64 {
  seedlings = copies_by(:direct, pair)
  var share = 0.0
  for copies in seedlings {
    alike = seedlings.count(it => (it == 2) == (copies == 2))
    scored = if copies == 2 { hidden } else { all - hidden }
    chance = if all == 0 { 0.25 } else { F64(scored) / F64(all * alike) }
    share += chance * F64(copies_in_seedlings(copies, copies).count(it => counts(it))) / 4.0
  }

  share
}

test "the chance from selfing a counted family matches a sum over every case" (
  height: List<(Makeup, Makeup, Few)>,
  bristles: List<(Makeup, Makeup, Few)>,
  counts: (records.Count, records.Count, records.Count, records.Count),
  count: Few,
) {
  must_breed_true = each(false, true)
  (short, tall, smooth, bristled) = counts
  var found = 0.0, ways = 0.0
  for first in pairs_from(height) {
    for second in pairs_from(bristles) {
      share = rough_share(first, short, short + tall, it => it == 2) * rough_share(
        second,
        smooth,
        smooth + bristled,
        it => it == 0 or (it == 1 and not must_breed_true),
      )
      weight = chance.ratio(first.weight.mul(second.weight), nat(1))
      found += weight * (1.0 - (1.0 - share).pow(F64(count)))
      ways += weight
    }
  }

  family = Family {
    id: 3,
    parents: records.Parents { mother: 1, father: 2 },
    counts: Map.of(
      [(Look.short, short), (Look.tall, tall), (Look.smooth, smooth), (Look.bristled, bristled)],
      it => it,
    ),
  }

  beliefs = [
    Belief { hidden: :short, pairs: pairs_from(height) },
    Belief { hidden: :smooth, pairs: pairs_from(bristles) },
  ]
  aim = Aim { looks: Looks([:short, :bristled]), must_breed_true }
  prospect = prospect_of(Pairing { mother: 1, father: 2, beliefs }, :counted(family), aim)
  expect (prospect.chance_with(count).to_float() - found / ways).abs() < 1e-12
}

test "the largest family is selfed exactly, in all four genes" {
  var book = Notebook()
  book.follow(Looks([:short, :early, :smooth, :gray]))
  add_plant(edit book, [])
  add_family(edit book, 1, 1, Look.all.map(look => (look, records.Count(2000))))

  // Half show each hidden look, and two thirds of the rest carry it. 1/2 + 1/12 is 7/12.
  descent = Descent.counted(book.records.families[0])
  prospect = prospect_of(pairing(book, 1, 1), descent, Aim { looks: book.records.genes })
  expect prospect.chance_with(1).reduced().fraction_text() == "2401/20736"
}
