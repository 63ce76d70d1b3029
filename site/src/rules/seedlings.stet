// How many seedlings it takes to find one that's on target.
//
// All the seedlings of a pairing share the same two parents, so if a parent lacks a gene then they
// all miss together. Averaging the odds first would hide that, and advise too few. So each case for
// the parents' makeups is kept apart, and the chances are averaged last.
import big { Nat, power }
import ./chance { Chance, ratio }

pub const min_room = 1
pub const max_room = 2000
pub const min_survival = 10
pub const max_survival = 100

// How sure the breeder wants to be, in percent.
pub type Confidence = Int where 50 <= it <= 99

// The most seedlings that she can raise.
pub type Room = Int where min_room <= it <= max_room

// The chance that a seed gives a seedling that lives to be scored, in percent.
pub type Survival = Int where min_survival <= it <= max_survival

// A number of equally likely seedlings. For a counted family, four genes' worth outgrows an Int.
pub type Cells = i128 where it >= 0

fn nat_of(cells: Cells) -> Nat {
  claim result.value() == cells

  big.Integer.from_i128(cells).magnitude
}

// One way that the parents might be, in which `hits` seedlings in every `out_of` are on target.
pub data Case { weight: Nat, hits: Cells }

pub data Prospect { cases: List<Case>, out_of: Cells }
  where out_of > 0 and cases.all(case => case.hits <= out_of),
    cases.any(case => not case.weight.is_zero())

spec fn total_weight(cases: [Case]) -> Int { cases.sum(case => case.weight.value()) }

// The chance that every one of `count` seedlings misses is `all_miss` out of `all_ways`.
pub spec fn all_miss(cases: [Case], out_of: Int, count: Int) -> Int {
  cases.sum(case => case.weight.value() * power(out_of - case.hits, count))
}

pub spec fn all_ways(cases: [Case], out_of: Int, count: Int) -> Int {
  total_weight(cases) * power(out_of, count)
}

// The same for seeds, each of which fails her if it's lost, or else if it lives and misses.
spec fn all_fail(cases: [Case], out_of: Int, survival: Int, seeds: Int) -> Int {
  cases.sum(case => {
    case.weight.value() * power((100 - survival) * out_of + survival * (out_of - case.hits), seeds)
  })
}

// Whether `count` seedlings have at least the chosen chance of including one that's on target.
pub spec fn is_enough(prospect: Prospect, count: Int, confidence: Int) -> Bool {
  opaque

  100 * all_miss(prospect.cases, prospect.out_of, count)
    <= (100 - confidence) * all_ways(prospect.cases, prospect.out_of, count)
}

// Whether `found` is the smallest count that's enough, or is none where none within the room is.
pub spec fn is_smallest(prospect: Prospect, found: Room?, confidence: Int, room: Int) -> Bool {
  (if found is some(count) { count <= room and is_enough(prospect, count, confidence) })
    and every fewer in 0..(found else room + 1) { not is_enough(prospect, fewer, confidence) }
}

// The same where there's no limit.
pub spec fn is_fewest(prospect: Prospect, count: Int, confidence: Int) -> Bool {
  is_enough(prospect, count, confidence)
    and every fewer in 0..count { not is_enough(prospect, fewer, confidence) }
}

// Whether this is exactly the chance that at least one of `count` seedlings is on target.
pub spec fn is_chance_with(prospect: Prospect, count: Int, chance: Chance) -> Bool {
  ways = all_ways(prospect.cases, prospect.out_of, count)
  chance.is_ratio(ways - all_miss(prospect.cases, prospect.out_of, count), ways)
}

// Whether the parents may have all that the target needs.
pub spec fn has_hope(prospect: Prospect) -> Bool {
  opaque

  any case in prospect.cases { case.hits > 0 and case.weight.value() > 0 }
}

// Returns none if even a full bed isn't enough.
pub fn Prospect.smallest_count(self, confidence: Confidence, room: Room) -> Room? {
  claim is_smallest(self, result, confidence, room)
  claim (result is not none) == is_enough(self, room, confidence)

  count = @search(confidence, room)
  if count <= room { count } else { none }
}

// The same with no limit. It never ends unless the ceiling is above the confidence.
pub fn Prospect.fewest(self, confidence: Confidence) -> Size {
  claim is_fewest(self, result, confidence)

  var limit: Size = max_room
  loop {
    count = @search(confidence, limit)
    if count <= limit { return count }
    limit *= 16
  }
}

// The smallest count that's enough, or else one more than the limit.
fn Prospect.search(self, confidence: Confidence, limit: Size) -> Size {
  claim 1 <= result <= limit + 1 and (result > limit or is_enough(self, result, confidence))
  claim every fewer in 0..result { not is_enough(self, fewer, confidence) }
  claim (result <= limit) == is_enough(self, limit, confidence)

  // The estimate is nearly always right, which saves most of the exact search. Any would be safe.
  estimate = @estimate_count(confidence, limit)
  var too_few = 0, enough = limit + 1
  while too_few + 1 < enough {
    invariant not is_enough(self, too_few, confidence)

    // The answer is always between the two.
    invariant enough > limit or is_enough(self, enough, confidence)

    count = next_count_to_try(too_few, enough, estimate)
    if @chance_with(count).is_at_least(confidence) { enough = count } else { too_few = count }
  }

  prove every fewer in 0..enough { not is_enough(self, fewer, confidence) } by {
    more_is_never_worse(self, fewer, too_few, confidence)
  }

  enough
}

fn next_count_to_try(too_few: Int, enough: Int, estimate: Int) -> Int {
  if too_few < estimate < enough { return estimate }
  if enough == estimate { return enough - 1 }
  (too_few + enough) / 2
}

// The chance that at least one of `count` seedlings is on target.
pub fn Prospect.chance_with(self, count: Size) -> Chance {
  claim result.whole.value() == all_ways(@cases, @out_of, count)
  claim result.part.value() == result.whole.value() - all_miss(@cases, @out_of, count)
  claim is_chance_with(self, count, result)
  claim every percent: Confidence { result.reaches(percent) == is_enough(self, count, percent) }
  claim (result.part.value() > 0) == (count > 0 and has_hope(self))

  proof only_hope_gives_a_chance(@cases, @out_of, count)
  var misses = Nat.zero()
  for case in @cases {
    misses = misses.add(case.weight.mul(nat_of(@out_of - case.hits).pow(count)))
  }

  ways = weight_of(@cases).mul(nat_of(@out_of).pow(count))
  Chance(ways.checked_sub(misses) else panic("misses are among the ways"), ways)
}

// The chance that the parents can give the target at all. No number of seedlings does better.
pub fn Prospect.ceiling(self) -> Chance {
  claim result.part.value() == total_weight(@cases.filter(case => case.hits > 0))
  claim result.whole.value() == total_weight(@cases)

  Chance(weight_of(@hopeful_cases()), weight_of(@cases))
}

// The prospect as it would be if the parents were known to have all that the target needs.
pub fn Prospect.if_possible(self) -> Prospect? {
  claim (result is not none) == has_hope(self)
  claim if result is some(hopeful) {
    hopeful.out_of == @out_of
      and hopeful.cases == @cases.filter(case => case.hits > 0 and case.weight.value() > 0)
  }

  cases = @hopeful_cases()
  if cases.is_empty() { none } else { Prospect { cases, out_of: @out_of } }
}

// The prospect for seeds in place of seedlings. A seed is on target only if it also survives.
pub fn Prospect.after_losses(self, survival: Survival) -> Prospect {
  claim total_weight(result.cases) == total_weight(@cases) and result.out_of == 100 * @out_of

  claim every seeds: Size {
    all_miss(result.cases, result.out_of, seeds) == all_fail(@cases, @out_of, survival, seeds)
  }

  Prospect {
    cases: @cases.map(case => Case { weight: case.weight, hits: case.hits * survival }),
    out_of: @out_of * 100,
  }
}

fn Prospect.hopeful_cases(self) -> List<Case> {
  @cases.filter(case => case.hits > 0 and not case.weight.is_zero())
}

fn weight_of(cases: [Case]) -> Nat {
  claim result.value() == total_weight(cases)

  var total = Nat.zero()
  for case in cases { total = total.add(case.weight) }
  total
}

// Rounded chances with 0, 1, 2 and so on up to `most` seedlings, for a chart or a first estimate.
pub fn Prospect.rough_chances(self, most: Size) -> List<F64> {
  total = weight_of(@cases)
  var chances = List.filled(most + 1, 0.0)
  for case in @cases {
    share = ratio(case.weight, total)
    miss = 1.0 - F64(case.hits) / F64(@out_of)
    var all_missed = 1.0
    for edit chance in chances {
      chance += share * (1.0 - all_missed)
      all_missed *= miss
    }
  }

  chances
}

fn Prospect.estimate_count(self, confidence: Confidence, limit: Size) -> Int {
  @rough_chances(limit).find_where(chance => chance * 100.0 >= F64(confidence)) else limit + 1
}

// However many she raises, the chance is never above the ceiling.
pub proof fn the_ceiling_holds(prospect: Prospect, count: Size) {
  claim if prospect.ceiling() returns most {
    if prospect.chance_with(count) returns chance {
      chance.part.value() * most.whole.value() <= most.part.value() * chance.whole.value()
    }
  }

  hopeless_cases_always_miss(prospect.cases, prospect.out_of, count)
}

pub proof fn nothing_is_enough_without_hope(prospect: Prospect, confidence: Confidence, room: Int) {
  claim has_hope(prospect) or is_smallest(prospect, none, confidence, room)

  if has_hope(prospect) { return }
  prove every count in 0..room + 1 { not is_enough(prospect, count, confidence) } by {
    only_hope_gives_a_chance(prospect.cases, prospect.out_of, count)
  }
}

// Seeds never do better than as many seedlings.
pub proof fn losses_never_help(
  prospect: Prospect,
  survival: Survival,
  count: Size,
  confidence: Confidence,
) {
  claim if prospect.after_losses(survival) returns sown {
    not is_enough(sown, count, confidence) or is_enough(prospect, count, confidence)
  }

  (cases, out_of) = (prospect.cases, prospect.out_of)
  seeds_miss_more(cases, out_of, survival, count)
  powers_multiply(100, out_of, count)
  if prospect.after_losses(survival) returns sown {
    spec scale = power(100, count)
    prove all_ways(sown.cases, sown.out_of, count) == scale * all_ways(cases, out_of, count)
    prove all_miss(sown.cases, sown.out_of, count) >= scale * all_miss(cases, out_of, count)
  }
}

proof fn seeds_miss_more(cases: [Case], out_of: Int, survival: Survival, count: Int) {
  require count >= 0, every case in cases { case.hits <= out_of }
  claim power(100, count) * all_miss(cases, out_of, count)
    <= all_fail(cases, out_of, survival, count)

  last = cases.last() else return
  seeds_miss_more(cases[..cases.size - 1], out_of, survival, count)
  misses = out_of - last.hits
  powers_multiply(100, misses, count)
  spec fails_in = (100 - survival) * out_of + survival * misses
  powers_keep_order(100 * misses, fails_in, count)
}

// Where each try may miss, no count is enough unless the ceiling is above the confidence.
pub proof fn the_ceiling_is_out_of_reach(prospect: Prospect, count: Size, confidence: Confidence) {
  require every case in prospect.cases { case.hits < prospect.out_of }
  claim if prospect.ceiling() returns most and is_enough(prospect, count, confidence) {
    100 * most.part.value() > confidence * most.whole.value()
  }

  hopeless_cases_always_miss(prospect.cases, prospect.out_of, count)
  hopeful_cases_may_miss(prospect.cases, prospect.out_of, count)
}

proof fn hopeful_cases_may_miss(cases: [Case], out_of: Int, count: Int) {
  require count >= 0, every case in cases { case.hits < out_of }

  spec hope = total_weight(cases.filter(case => case.hits > 0))
  claim if hope > 0 {
    all_ways(cases, out_of, count) - all_miss(cases, out_of, count) < hope * power(out_of, count)
  }

  last = cases.last() else return
  hopeful_cases_may_miss(cases[..cases.size - 1], out_of, count)
  hopeless_cases_always_miss(cases[..cases.size - 1], out_of, count)
  powers_keep_order(1, out_of - last.hits, count)
}

proof fn only_hope_gives_a_chance(cases: [Case], out_of: Int, count: Int) {
  require count >= 0, out_of > 0, every case in cases { case.hits <= out_of }
  claim all_miss(cases, out_of, count) <= all_ways(cases, out_of, count)
  claim (all_miss(cases, out_of, count) < all_ways(cases, out_of, count))
    == (count > 0 and cases.any(case => case.hits > 0 and case.weight.value() > 0))

  last = cases.last() else return
  only_hope_gives_a_chance(cases[..cases.size - 1], out_of, count)
  powers_keep_order(out_of - last.hits, out_of, count)
}

proof fn hopeless_cases_always_miss(cases: [Case], out_of: Int, count: Int) {
  require count >= 0, every case in cases { case.hits <= out_of }
  claim all_ways(cases, out_of, count) - all_miss(cases, out_of, count)
    <= total_weight(cases.filter(case => case.hits > 0)) * power(out_of, count)

  last = cases.last() else return
  hopeless_cases_always_miss(cases[..cases.size - 1], out_of, count)
  big.power_is_nonnegative(out_of - last.hits, count)
}

proof fn powers_keep_order(low: Int, high: Int, count: Int) {
  require 0 <= low <= high, count >= 0
  claim 0 <= power(low, count) <= power(high, count)
  claim (power(low, count) < power(high, count)) == (low < high and count > 0)

  if count > 0 { powers_keep_order(low, high, count - 1) }
}

proof fn powers_multiply(first: Int, second: Int, count: Int) {
  require count >= 0
  claim power(first * second, count) == power(first, count) * power(second, count)

  if count > 0 { powers_multiply(first, second, count - 1) }
}

proof fn more_is_never_worse(prospect: Prospect, fewer: Int, more: Int, confidence: Confidence) {
  require 0 <= fewer <= more
  claim if is_enough(prospect, fewer, confidence) { is_enough(prospect, more, confidence) }
  decreases more

  if fewer == more { return }
  more_is_never_worse(prospect, fewer, more - 1, confidence)
  (cases, out_of) = (prospect.cases, prospect.out_of)
  one_more_seedling(cases, out_of, more - 1)
  scaling_keeps_order(
    100 * all_miss(cases, out_of, more - 1),
    (100 - confidence) * all_ways(cases, out_of, more - 1),
    out_of,
  )
}

proof fn one_more_seedling(cases: [Case], out_of: Int, count: Int) {
  require count >= 0, every case in cases { case.hits <= out_of }
  claim all_miss(cases, out_of, count + 1) <= out_of * all_miss(cases, out_of, count)

  last = cases.last() else return
  one_more_seedling(cases[..cases.size - 1], out_of, count)
  big.power_is_nonnegative(out_of - last.hits, count)
}
