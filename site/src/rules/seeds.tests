test "a full bed's seeds are the room divided by the share, rounded up" {
  expect seeds_to_fill(10, 80) == 13
  expect seeds_to_fill(200, 80) == 250
  expect seeds_to_fill(2000, 10) == 20_000
}

test "seeds are sown to give the seedlings with confidence, and not just on average" {
  // All six of six live 73.5% of the time, and six of seven 95.5%.
  expect seeds_to_raise(6, 95, 95) == 7

  // Six live of eight 79.6% of the time, of nine 91.4%, and of ten 96.7%.
  expect seeds_to_raise(6, 80, 95) == 10
  expect seeds_to_raise(6, 10, 95) == 103
  expect seeds_to_raise(6, 100, 99) == 6
}

test "seeds that meet the confidence exactly are enough" {
  expect seeds_to_raise(1, 95, 95) == 1
  expect seeds_to_raise(1, 95, 96) == 2
  expect seeds_to_raise(2, 50, 50) == 3
}

// The textbook's binomial sum, in floats.
fn chance_of_at_least(seedlings: Int, seeds: Int, survival: Survival) -> F64 {
  lives = F64(survival) / 100.0
  var chance = 1.0, choices = 1.0
  for alive in 0..min(seedlings, seeds + 1) {
    chance -= choices * lives.pow(F64(alive)) * (1.0 - lives).pow(F64(seeds - alive))
    choices *= F64(seeds - alive) / F64(alive + 1)
  }

  chance
}

type Dozens = Int where 1 <= it <= 40

test "the seeds reach the confidence by the binomial sum, and one fewer wouldn't" (
  seedlings: Dozens,
  survival: Survival,
  confidence: Confidence,
) {
  seeds = seeds_to_raise(seedlings, survival, confidence)
  expect chance_of_at_least(seedlings, seeds, survival) > F64(confidence) / 100.0 - 1e-12
  expect chance_of_at_least(seedlings, seeds - 1, survival) < F64(confidence) / 100.0 + 1e-12
}
