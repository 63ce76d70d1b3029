// How many seeds give a number of seedlings, when each seed may be lost.
import big { Nat, power }
import ./chance { nat }
import ./notebook { Goal }
import ./progeny { Test }
import ./seedlings { Confidence, Room, Survival }

// Each seed fares in one of 100 ways, and lives in `survival` of them. Of all the ways for these
// seeds to fare, this many leave fewer than `wanted` alive.
spec fn ways_to_fall_short(seeds: Int, wanted: Int, survival: Survival) -> Int {
  claim if 0 <= seeds < wanted { result == power(100, seeds) }

  if wanted <= 0 { return 0 }
  if seeds <= 0 { return 1 }
  survival * ways_to_fall_short(seeds - 1, wanted - 1, survival)
    + (100 - survival) * ways_to_fall_short(seeds - 1, wanted, survival)
}

spec fn will_give(seeds: Int, seedlings: Int, survival: Survival, confidence: Int) -> Bool {
  100 * ways_to_fall_short(seeds, seedlings, survival) <= (100 - confidence) * power(100, seeds)
}

// Whether they're the fewest whose chance of giving at least this many seedlings is the confidence.
pub spec fn are_fewest_to_raise(
  seeds: Int,
  seedlings: Int,
  survival: Survival,
  confidence: Int,
) -> Bool {
  will_give(seeds, seedlings, survival, confidence)
    and every fewer in 0..seeds { not will_give(fewer, seedlings, survival, confidence) }
}

// Whether they're the fewest that fill the bed on average.
pub spec fn are_fewest_to_fill(seeds: Int, room: Int, survival: Survival) -> Bool {
  (seeds - 1) * survival < 100 * room <= seeds * survival
}

// A test only keeps its promise with all of its seedlings, so it's sown to give them with her
// confidence. One that didn't fit is a full bed.
pub fn seeds_for_test(test: Test, goal: Goal) -> Size {
  claim if test.count < test.needed {
    are_fewest_to_fill(result, test.count, goal.survival)
  } else {
    are_fewest_to_raise(result, test.count, goal.survival, goal.confidence)
  }

  claim result >= test.count

  if test.count < test.needed { return seeds_to_fill(test.count, goal.survival) }
  seeds_to_raise(test.count, goal.survival, goal.confidence)
}

pub fn seeds_to_fill(room: Room, survival: Survival) -> Size {
  claim are_fewest_to_fill(result, room, survival) and result >= room

  (100 * room).ceil_div(survival)
}

pub fn seeds_to_raise(seedlings: Room, survival: Survival, confidence: Confidence) -> Size {
  claim are_fewest_to_raise(result, seedlings, survival, confidence) and result >= seedlings

  // Of `all` the ways for the seeds so far to fare, `short[n]` leave fewer than n alive.
  var seeds: Size = 0, all = nat(1)
  var short = List.filled_by(seedlings + 1, wanted => nat(if wanted == 0 { 0 } else { 1 }))
  while short[seedlings].mul(nat(100)).compare(all.mul(nat(100 - confidence))) > 0 {
    invariant all.value() == power(100, seeds) and short.size == seedlings + 1
    invariant every wanted, ways in short {
      ways.value() == ways_to_fall_short(seeds, wanted, survival)
    }

    short = List.filled_by(seedlings + 1, wanted => if wanted == 0 {
      Nat.zero()
    } else {
      short[wanted - 1].mul(nat(survival)).add(short[wanted].mul(nat(100 - survival)))
    })

    all = all.mul(nat(100))
    seeds += 1
  }

  seeds
}
