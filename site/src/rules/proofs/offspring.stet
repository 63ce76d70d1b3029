// The lemmas that tie the odds and the prospects to Mendel's rules.
part of offspring

// The ways that a bed can miss, where `weights` has a weight for each number of hits.
spec fn misses(weights: Map<Cells, Nat>, bed: Bed) -> Int { misses_in(weights.entry_list(), bed) }

spec fn misses_in(entries: [MapEntry<Cells, Nat>], bed: Bed) -> Int {
  entries.sum(it => it.value.value() * power(bed.out_of - bed.hits * it.key, bed.count))
}

spec fn misses_of_both(first: Map<Cells, Nat>, second: Map<Cells, Nat>, bed: Bed) -> Int {
  first.entry_list().sum(it => it.value.value() * misses(second, bed.times(it.key)))
}

proof fn a_split_follows_mendel(
  before: Odds,
  odds: Odds,
  beliefs: [Belief],
  route: Route,
  look: Look,
  chance: Chance,
) {
  require beliefs.size > 0

  spec belief = beliefs[beliefs.size - 1]
  spec earlier = beliefs[..beliefs.size - 1]

  require follows_mendel(before, earlier, route), look.trait() == belief.hidden.trait()
  require chance.is_ratio(ways_to_show(belief, route, look), ways_to_grow(belief, route))
  require odds.whole.value() == before.whole.value() * chance.whole.value()
  require every outcome in odds.outcomes {
    any wider in before.outcomes { outcome.is_split_from(wider, look, chance) }
  }

  claim follows_mendel(odds, beliefs, route)

  prove ways_to_grow(belief, route) > 0
  prove every outcome in odds.outcomes {
    every wider in before.outcomes {
      if outcome.is_split_from(wider, look, chance) {
        is_right(outcome, odds.whole.value(), beliefs, route)
      }
    }
  } by {
    spec last = outcome.looks[outcome.looks.size - 1]
    spec share = if last == look {
      chance.part.value()
    } else {
      chance.whole.value() - chance.part.value()
    }

    each_seedling_has_one_look(belief.pairs, route)
    prove last == look or (last == belief.hidden) != (look == belief.hidden)
    prove last == look
      or ways_to_show(belief, route, last)
        == ways_to_grow(belief, route) - ways_to_show(belief, route, look)
    fractions_multiply(
      (wider.part.value(), before.whole.value()),
      (ways_to_show_all(earlier, route, wider.looks), ways_to_grow_all(earlier, route)),
      (share, chance.whole.value()),
      (ways_to_show(belief, route, last), ways_to_grow(belief, route)),
    )
  }
}

proof fn each_seedling_has_one_look(pairs: [Pair], route: Route) {
  claim pairs.sum(pair => pair.weight.value() * route.cells_showing(pair, true))
      + pairs.sum(pair => pair.weight.value() * route.cells_showing(pair, false))
    == pairs.sum(pair => pair.weight.value() * route.out_of)

  last = pairs.last() else return
  each_seedling_has_one_look(pairs[..pairs.size - 1], route)
  prove route.cells_showing(last, true) + route.cells_showing(last, false) == route.out_of
}

// If a equals b and c equals d, as fractions, then a times c equals b times d.
proof fn fractions_multiply(a: (Int, Int), b: (Int, Int), c: (Int, Int), d: (Int, Int)) {
  require a.0 * b.1 == b.0 * a.1, c.0 * d.1 == d.0 * c.1
  claim (a.0 * c.0) * (b.1 * d.1) == (b.0 * d.0) * (a.1 * c.1)
}
