// How many seeds give a number of seedlings, when each seed may be lost.
import big { Nat }
import ./chance { nat }
import ./notebook { Goal }
import ./progeny { Test }
import ./seedlings { Confidence, Room, Survival }

// A test only keeps its promise with all of its seedlings, so it's sown to give them with her
// confidence. One that didn't fit is a full bed.
pub fn seeds_for_test(test: Test, goal: Goal) -> Size {
  if test.count < test.needed { return seeds_to_fill(test.count, goal.survival) }
  seeds_to_raise(test.count, goal.survival, goal.confidence)
}

// The fewest seeds that fill a bed on average.
pub fn seeds_to_fill(room: Room, survival: Survival) -> Size { (100 * room).ceil_div(survival) }

// The fewest seeds whose chance of giving at least this many seedlings reaches the confidence.
pub fn seeds_to_raise(seedlings: Room, survival: Survival, confidence: Confidence) -> Size {
  // Of `all` the ways for the seeds so far to fare, `short[n]` leave fewer than n alive.
  var seeds: Size = 0, all = nat(1)
  var short = List.filled_by(seedlings + 1, wanted => nat(if wanted == 0 { 0 } else { 1 }))
  while short[seedlings].mul(nat(100)).compare(all.mul(nat(100 - confidence))) > 0 {
    short = List.filled_by(seedlings + 1, wanted => if wanted == 0 {
      Nat.zero()
    } else {
      short[wanted - 1].mul(nat(survival)).add(short[wanted].mul(nat(100 - survival)))
    })

    all = all.mul(nat(100))
    seeds += 1
  }

  seeds
}
