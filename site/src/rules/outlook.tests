import ./chance { nat }
import ./seedlings { Case, Confidence }
import ./traits { Looks }

// Each case is a weight, and how many seedlings in 4,096 are on target.
fn sowing(cases: [(Size, Size)], confidence: Confidence, room: Room) -> Sowing {
  prospect = Prospect {
    cases: cases.map(((weight, hits)) => Case { weight: nat(weight), hits }),
    out_of: 4096,
  }

  sowing_for(prospect, Goal { target: Looks {}, confidence, room })
}

test "a bed is cramped once it's one short of the count" {
  expect sowing([(1, 1024)], 95, 11) == :enough(11)
  expect sowing([(1, 1024)], 95, 10) == :cramped(11)
}

test "a doubt about the parents makes it a test, if there's room for one" {
  expect sowing([(2, 1024), (1, 0)], 66, 200) == :enough(17)
  expect sowing([(2, 1024), (1, 0)], 67, 200) == :test(4)
  expect sowing([(2, 1024), (1, 0)], 67, 3) == :thin
}

test "a count over 2,000 isn't named, and only no chance at all is hopeless" {
  // (4093/4096)^n first falls to 24% at 1,948, and to 23% at 2,006.
  expect sowing([(1, 3)], 76, 200) == :cramped(1948)
  expect sowing([(1, 3)], 77, 2000) == :thin
  expect sowing([(1, 1), (1_000_000, 0)], 50, 1) == :thin
  expect sowing([(0, 4096), (1, 0)], 50, 2000) == :hopeless
}
