// What a pairing's seedlings will be like, given what's believed about the parents.
import big { Nat, power }
import ./chance { Chance, nat }
import ./findings { Belief, Pairing }
import ./inference { Pair }
import ./mendel {
  Makeup, cells_after_selfing, cells_showing, cells_with, forty_eighths_after_selfing,
  punnett_square, pure_makeup, quarters, sixteenths_after_selfing,
}
import ./odds { Odds, Outcome }
import ./records { Family }
import ./seedlings { Case, Cells, Prospect, all_miss }
import ./traits { Aim, Look, Looks, Trait }

part proofs/offspring

// The target is sought among the pairing's own seedlings, or else a season later, by selfing each
// of them and raising one seed from each. Breeders call that single-seed descent.
pub table Route | seasons: Int | out_of: Size {
  direct        | 1            | 4
  then_self     | 2            | 16
}

// How many seedlings in `out_of` show a look, counted in the cells of Punnett squares.
spec fn Route.cells_showing(self, pair: Pair, is_hidden: Bool) -> Int {
  opaque

  claim 0 <= result <= @out_of

  match self {
    :direct => cells_showing(pair.mother, pair.father, is_hidden)
    :then_self =>
      punnett_square(pair.mother, pair.father).sum(cell => cells_showing(cell, cell, is_hidden))
  }
}

// The same for those that count toward an aim. To breed true, they need two copies of the gene.
spec fn Route.cells_counting(self, pair: Pair, is_hidden: Bool, aim: Aim) -> Int {
  opaque

  claim 0 <= result <= @out_of

  if not aim.must_breed_true { return @cells_showing(pair, is_hidden) }
  pure = pure_makeup(is_hidden)
  match self {
    :direct => cells_with(pair.mother, pair.father, pure)
    :then_self => punnett_square(pair.mother, pair.father).sum(cell => cells_with(cell, cell, pure))
  }
}

// A seedling's chance of a look is `ways_to_show` out of `ways_to_grow`.
spec fn ways_to_show(belief: Belief, route: Route, look: Look) -> Int {
  belief.pairs.sum(pair => pair.weight.value() * route.cells_showing(pair, look == belief.hidden))
}

spec fn ways_to_grow(belief: Belief, route: Route) -> Int {
  belief.pairs.sum(pair => pair.weight.value() * route.out_of)
}

// The genes are independent, so for a look of each, both numbers multiply.
spec fn ways_to_show_all(beliefs: [Belief], route: Route, looks: [Look]) -> Int {
  (some(belief), some(look)) = (beliefs.last(), looks.last()) else return 1
  ways_to_show_all(beliefs[..beliefs.size - 1], route, looks[..looks.size - 1])
    * ways_to_show(belief, route, look)
}

spec fn ways_to_grow_all(beliefs: [Belief], route: Route) -> Int {
  last = beliefs.last() else return 1
  ways_to_grow_all(beliefs[..beliefs.size - 1], route) * ways_to_grow(last, route)
}

// Whether each kind of seedling has a look for each gene, and the chance that Mendel's rules give.
pub spec fn follows_mendel(odds: Odds, beliefs: [Belief], route: Route) -> Bool {
  ways_to_grow_all(beliefs, route) > 0
    and every outcome in odds.outcomes { is_right(outcome, odds.whole.value(), beliefs, route) }
}

spec fn is_right(outcome: Outcome, whole: Int, beliefs: [Belief], route: Route) -> Bool {
  outcome.looks.size == beliefs.size
    and (every gene, belief in beliefs { outcome.looks[gene].trait() == belief.hidden.trait() })
    and outcome.part.value() * ways_to_grow_all(beliefs, route)
      == ways_to_show_all(beliefs, route, outcome.looks) * whole
}

// How many seedlings in `out_of` have this makeup.
pub fn Route.share(self, pair: Pair, makeup: Makeup) -> Size {
  match self {
    :direct => quarters(pair.mother, pair.father, makeup)
    :then_self => sixteenths_after_selfing(pair.mother, pair.father, makeup)
  }
}

fn Route.share_showing(self, pair: Pair, is_hidden: Bool) -> Size {
  claim result == @cells_showing(pair, is_hidden)

  if is_hidden { return @share(pair, :pure_hidden) }
  @share(pair, :pure_dominant) + @share(pair, :carrier)
}

// Where the seedlings come from. It's by a route that's still ahead, or else by selfing the
// seedlings of a family that she has counted, and raising one seed from each.
pub type Descent = ahead(Route) | counted(Family)

// A trait that a family didn't score goes as if the family were still to be sown.
fn Descent.for_trait(self, trait: Trait) -> Descent {
  claim if self is :ahead(_) { identical(result, self) }

  if self is :counted(family) and family.scored(trait) == 0 { :ahead(:then_self) } else { self }
}

// For a counted family, each seedling that was scored has its own forty-eight cells.
fn Descent.out_of(self, trait: Trait) -> Size {
  match @for_trait(trait) {
    :ahead(route) => route.out_of
    :counted(family) => family.scored(trait) * cells_after_selfing
  }
}

spec fn Descent.cells_counting(self, pair: Pair, hidden: Look, look: Look, aim: Aim) -> Int {
  opaque

  claim result >= 0

  match @for_trait(hidden.trait()) {
    :ahead(route) => route.cells_counting(pair, look == hidden, aim)
    :counted(family) => share_from(family, pair, hidden, look, aim)
  }
}

fn Descent.share_counting(self, pair: Pair, hidden: Look, look: Look, aim: Aim) -> Size {
  claim result == @cells_counting(pair, hidden, look, aim)

  match @for_trait(hidden.trait()) {
    :ahead(route) if aim.must_breed_true => route.share(pair, pure_makeup(look == hidden))
    :ahead(route) => route.share_showing(pair, look == hidden)
    :counted(family) => share_from(family, pair, hidden, look, aim)
  }
}

// Each seedling is taken separately, with each look as likely as its share of the count.
fn share_from(family: Family, pair: Pair, hidden: Look, look: Look, aim: Aim) -> Size {
  is_hidden = look == hidden
  counts_carriers = not is_hidden and not aim.must_breed_true
  hidden.trait().both_looks().sum(shown => {
    pure =
      forty_eighths_after_selfing(pair.mother, pair.father, shown == hidden, pure_makeup(is_hidden))
    carriers = forty_eighths_after_selfing(pair.mother, pair.father, shown == hidden, :carrier)
    family.count(shown) * if counts_carriers { pure + carriers } else { pure }
  })
}

fn weighted(belief: Belief, share: fn(Pair) -> Size) -> Nat {
  claim result.value() == belief.pairs.sum(pair => pair.weight.value() * share(pair))

  var total = Nat.zero()
  for pair in belief.pairs { total = total.add(pair.weight.mul(nat(share(pair)))) }
  total
}

// The odds for any one seedling.
pub fn odds_of(pairing: Pairing, route: Route) -> Odds {
  claim follows_mendel(result, pairing.beliefs, route)

  var odds = Odds()
  for done, belief in pairing.beliefs {
    // The odds are right for the genes so far.
    invariant follows_mendel(odds, pairing.beliefs[..done], route)

    look = belief.hidden.trait().looks.0
    chance = chance_to_show(belief, route, look)
    spec wider = odds
    odds = odds.split(look, chance)
    proof a_split_follows_mendel(wider, odds, pairing.beliefs[..done + 1], route, look, chance)
  }

  odds
}

fn chance_to_show(belief: Belief, route: Route, look: Look) -> Chance {
  claim result.is_ratio(ways_to_show(belief, route, look), ways_to_grow(belief, route))

  showing = weighted(belief, pair => route.share_showing(pair, look == belief.hidden))
  prove showing.value() == ways_to_show(belief, route, look)
  all = weighted(belief, _ => route.out_of)
  Chance(showing, all).reduced()
}

// A bed of `count` seedlings, each of which is on target `hits` times in `out_of`.
spec data Bed { count: Int, hits: Int, out_of: Int }

spec fn Bed.times(self, hits: Int) -> Bed { Bed { ..self, hits: @hits * hits } }

// The ways that a whole bed can miss, for every makeup of the parents in each gene of the target.
// The makeups are settled first, since all of the seedlings share them.
spec fn ways_to_miss(beliefs: [Belief], descent: Descent, aim: Aim, bed: Bed) -> Int {
  decreases beliefs.size

  belief = beliefs.last() else return power(bed.out_of - bed.hits, bed.count)
  earlier = beliefs[..beliefs.size - 1]
  look = aim.looks.of(belief.hidden.trait()) else return ways_to_miss(earlier, descent, aim, bed)
  belief.pairs.sum(pair => {
    pair.weight.value() * ways_to_miss(
      earlier,
      descent,
      aim,
      bed.times(descent.cells_counting(pair, belief.hidden, look, aim)),
    )
  })
}

// How many equally likely seedlings there are, over all the genes of the target.
spec fn cells_in_all(beliefs: [Belief], descent: Descent, aim: Aim) -> Int {
  belief = beliefs.last() else return 1
  trait = belief.hidden.trait()
  cells_in_all(beliefs[..beliefs.size - 1], descent, aim)
    * if aim.looks.of(trait) is none { 1 } else { descent.out_of(trait) }
}

// Every case for the parents, with the share of its seedlings that count toward the aim.
pub fn prospect_of(pairing: Pairing, descent: Descent, aim: Aim) -> Prospect {
  claim result.out_of == cells_in_all(pairing.beliefs, descent, aim)

  // For a count of 0 this gives the total weight, so it settles both terms of the chance.
  claim every count: Size {
    bed = Bed { count, hits: 1, out_of: result.out_of }
    all_miss(result.cases, result.out_of, count) == ways_to_miss(pairing.beliefs, descent, aim, bed)
  }

  var weights = Map<Cells, Nat>(), out_of: Cells = 1
  weights[1] = nat(1)
  for done, belief in pairing.beliefs {
    invariant out_of == cells_in_all(pairing.beliefs[..done], descent, aim)
    invariant every bed: Bed {
      misses(weights, bed) == ways_to_miss(pairing.beliefs[..done], descent, aim, bed)
    }

    look = aim.looks.of(belief.hidden.trait()) else continue
    weights = combined(weights_by_hits(belief, descent, look, aim), weights)
    out_of *= descent.out_of(look.trait())
  }

  // allow(slow-guard): Cases with equal hits are merged, which leaves a few dozen.
  Prospect { cases: weights.map((hits, weight) => Case { weight, hits }), out_of }
}

fn weights_by_hits(belief: Belief, descent: Descent, look: Look, aim: Aim) -> Map<Cells, Nat> {
  claim every others: Map<Cells, Nat>, bed: Bed {
    misses_of_both(result, others, bed) == belief.pairs.sum(pair => {
      pair.weight.value()
        * misses(others, bed.times(descent.cells_counting(pair, belief.hidden, look, aim)))
    })
  }

  var weights = Map<Cells, Nat>()
  for pair in belief.pairs {
    add_weight(edit weights, descent.share_counting(pair, belief.hidden, look, aim), pair.weight)
  }

  weights
}

// The genes are independent, so both the hits and the weights multiply.
fn combined(first: Map<Cells, Nat>, second: Map<Cells, Nat>) -> Map<Cells, Nat> {
  claim every bed: Bed { misses(result, bed) == misses_of_both(first, second, bed) }

  var weights = Map<Cells, Nat>()
  for hits, weight in first { add_multiples(edit weights, second, hits, weight) }
  weights
}

fn add_multiples(edit weights: Map<Cells, Nat>, others: Map<Cells, Nat>, hits: Cells, weight: Nat) {
  claim every bed: Bed {
    misses(weights, bed)
      == misses(old weights, bed) + weight.value() * misses(others, bed.times(hits))
  }

  spec var done = 0
  for other_hits, other_weight in others {
    invariant done == others.size - _rest.size()
    invariant every bed: Bed {
      misses(weights, bed)
        == misses(old weights, bed)
          + weight.value() * misses_in(others.entry_list()[..done], bed.times(hits))
    }

    add_weight(edit weights, hits * other_hits, weight.mul(other_weight))
    spec done += 1
  }
}

fn add_weight(edit weights: Map<Cells, Nat>, hits: Cells, weight: Nat) {
  claim every bed: Bed {
    misses(weights, bed)
      == misses(old weights, bed) + weight.value() * power(bed.out_of - bed.hits * hits, bed.count)
  }

  claim every others: Map<Cells, Nat>, bed: Bed {
    misses_of_both(weights, others, bed)
      == misses_of_both(old weights, others, bed) + weight.value() * misses(others, bed.times(hits))
  }

  edit total = weights.get_or_insert(hits, Nat.zero())
  total = total.add(weight)
}

// The chance that a seedling which shows `target` has no other form of those genes, and so breeds
// true. Returns none if no seedling can show it.
pub fn true_breeding(pairing: Pairing, route: Route, target: Looks) -> Chance? {
  var part = nat(1), whole = nat(1)
  for belief in pairing.beliefs {
    look = target.of(belief.hidden.trait()) else continue
    is_hidden = look == belief.hidden
    part = part.mul(weighted(belief, pair => route.share(pair, pure_makeup(is_hidden))))
    whole = whole.mul(weighted(belief, pair => route.share_showing(pair, is_hidden)))
  }

  if whole.is_zero() { none } else { Chance(part, whole) }
}

// Whether all of the pairing's own seedlings are sure to be alike in the genes for `target`.
pub fn is_uniform(pairing: Pairing, target: Looks) -> Bool {
  // The page then says to raise only one of them, which is safe just when each square has one
  // makeup.
  claim result == every belief in pairing.beliefs {
    target.of(belief.hidden.trait()) is none or every pair in belief.pairs {
      Makeup.all.any(only => quarters(pair.mother, pair.father, only) == 4)
    }
  }

  pairing.beliefs.all(belief => {
    target.of(belief.hidden.trait()) is none
      or belief.pairs.all(pair => pair.mother != :carrier and pair.father != :carrier)
  })
}
