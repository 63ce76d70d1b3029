import ./helpers { prospect_with }
import ./seedlings { Confidence, Survival }
import ./traits { Looks }

// Each case below is a weight, and how many seedlings in this many are on target.
const out_of = 4096

fn sowing(cases: [(Size, Size)], confidence: Confidence, room: Room) -> Sowing {
  sowing_for(prospect_with(out_of, cases), Goal { target: Looks {}, confidence, room })
}

test "a bed is cramped once it's one short of the count" {
  expect sowing([(1, 1024)], 95, 11) == :enough(11)
  expect sowing([(1, 1024)], 95, 10) == :cramped(11)
}

test "a doubt about the parents makes it a test, if there's room for one" {
  expect sowing([(2, 1024), (1, 0)], 66, 200) == :enough(17)
  expect sowing([(2, 1024), (1, 0)], 67, 200) == :test(4)
  expect sowing([(2, 1024), (1, 0)], 67, 3) == :thin
}

test "a count over 2,000 isn't named, and only no chance at all is hopeless" {
  // (4093/4096)^n first falls to 24% at 1,948, and to 23% at 2,006.
  expect sowing([(1, 3)], 76, 200) == :cramped(1948)
  expect sowing([(1, 3)], 77, 2000) == :thin
  expect sowing([(1, 1), (1_000_000, 0)], 50, 1) == :thin
  expect sowing([(0, 4096), (1, 0)], 50, 2000) == :hopeless
}

fn sown(
  cases: [(Size, Size)],
  survival: Survival,
  confidence: Confidence = 95,
  room: Room = 200,
) -> Text {
  (prospect, goal) =
    (prospect_with(out_of, cases), Goal { target: Looks {}, confidence, room, survival })
  Seeds { count, sizing } = seeds_for(prospect, sowing_for(prospect, goal), goal) else return "none"
  match sizing {
    :enough(chance) => "{count} reach {chance.percent_text()}"
    :test(chance) => "{count} test with {chance.percent_text()}"
    :short(chance) => "{count} fall short with {chance.percent_text()}"
    :full_bed => "{count} fill the bed"
  }
}

test "the seeds are the fewest that reach the confidence, where dividing gives too few or too many" {
  // Dividing 23 seedlings by these shares gives 29, 46, 230 and 24.
  expect sown([(1, 512)], 80) == "29 reach 95.2%"
  expect sown([(1, 512)], 50) == "47 reach 95.1%"
  expect sown([(1, 512)], 10) == "239 reach 95.0%"
  expect sown([(1, 512)], 99) == "23 reach 95.2%"

  // For one sure seedling it gives 2, which both die one time in four.
  expect sown([(1, 4096)], 50) == "5 reach 96.8%"
}

test "only a count that doesn't fit is a full bed, and the room doesn't limit the seeds" {
  expect sown([(1, 512)], 50, room: 23) == "47 reach 95.1%"
  expect sown([(1, 512)], 50, room: 22) == "44 fill the bed"
  expect sown([(2, 1024), (1, 0)], 80, room: 3) == "4 fill the bed"

  // It takes 1,948 seedlings, and (1 - 3/40,960)^n first falls to 24% at 19,485.
  expect sown([(1, 3)], 10, confidence: 76, room: 2000) == "19485 reach 76.0%"
}

test "a test's seeds reach the confidence if the genes are there" {
  // 1 - (7/8)^23 is 0.9536, and two thirds of that is 0.6357.
  expect sown([(2, 1024), (1, 0)], 50) == "23 test with 63.5%"
}

test "no seeds are given if all survive, or if there's no hope" {
  expect sown([(1, 512)], 100) == "none"
  expect sown([(1, 0)], 80) == "none"
}

test "where one seedling only just reaches the confidence, no number of seeds does" {
  expect sowing([(1, 4096), (1, 0)], 50, 200) == :enough(1)
  expect sown([(1, 4096), (1, 0)], 20, confidence: 50) == "4 fall short with 29.5%"

  // With a sliver to spare it takes (4/5)^n down to 1/2,002, which is first so at 35.
  expect sown([(1001, 4096), (1000, 0)], 20, confidence: 50) == "35 reach 50.0%"
}

// A slow model, in floats. It goes by how many of the seeds live, and then by what those would be.
fn chance_from_seeds(cases: [(Size, Size)], seeds: Int, survival: Survival) -> F64 {
  lives = F64(survival) / 100.0
  var by_number_alive: List<F64> = [1.0]
  for _ in 0..seeds {
    var next = List.filled(by_number_alive.size + 1, 0.0)
    for alive, chance in by_number_alive {
      next[alive] += chance * (1.0 - lives)
      next[alive + 1] += chance * lives
    }

    by_number_alive = next
  }

  var found = 0.0
  for (weight, hits) in cases {
    for alive, chance in by_number_alive {
      found += F64(weight) * chance * (1.0 - (1.0 - F64(hits) / 4096.0).pow(F64(alive)))
    }
  }

  found / F64(cases.sum(case => case.0))
}

type Weight = Int where 1 <= it <= 20
type Eighths = Int where 0 <= it <= 8

test "the seeds and their chance agree with a model that counts the survivors" (
  makeups: ((Weight, Eighths), (Weight, Eighths)),
  survival: Survival,
  confidence: Confidence,
) {
  cases = [makeups.0, makeups.1].map(((weight, eighths)) => (Size(weight), Size(512 * eighths)))
  (prospect, goal) = (prospect_with(out_of, cases), Goal { target: Looks {}, confidence, survival })
  seeds = seeds_for(prospect, sowing_for(prospect, goal), goal)
  expect (seeds is none) == (survival == 100 or cases.all(case => case.1 == 0))
  Seeds { count, sizing } = seeds else return
  :enough(chance) | :test(chance) | :short(chance) = sizing else panic("200 is room enough")
  expect (chance.to_float() - chance_from_seeds(cases, count, survival)).abs() < 1e-9

  supposed = cases.filter(case => sizing is :enough(_) or case.1 > 0)
  expect chance_from_seeds(supposed, count, survival) > F64(confidence) / 100.0 - 1e-9
  expect chance_from_seeds(supposed, count - 1, survival) < F64(confidence) / 100.0 + 1e-9
}
