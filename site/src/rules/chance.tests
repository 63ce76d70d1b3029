fn chance(part: Size, whole: Size) -> Chance { Chance(nat(part), nat(whole)) }

test "a percentage is rounded down" {
  expect chance(2, 3).percent_text() == "66.6%"
  expect chance(1, 4).percent_text() == "25.0%"
  expect chance(94_999, 100_000).percent_text() == "94.9%"
}

test "only what's impossible is 0%, and only what's certain is 100%" {
  expect chance(0, 7).percent_text() == "0%"
  expect chance(1, 1_000_000).percent_text() == "<0.1%"
  expect chance(999_999, 1_000_000).percent_text() == "99.9%"
  expect chance(7, 7).percent_text() == "100%"
}

test "a fraction is reduced to its lowest terms" {
  expect chance(12, 64).reduced().fraction_text() == "3/16"
  expect chance(0, 64).reduced().fraction_text() == "0"
  expect chance(64, 64).reduced().fraction_text() == "1"
}

test "a chance that just meets a percentage reaches it" {
  expect chance(3, 4).is_at_least(75)
  expect not chance(3, 4).is_at_least(76)
}

test "a chance whose terms are too large for a float still has one" {
  huge = nat(2).pow(5000)
  expect Chance(huge, huge.mul(nat(4))).to_float() == 0.25
}

test "a short fraction is found under any common factor" (part: u32, rest: u32, exponent: u8) {
  plain = chance(part, Size(part) + rest + 1)
  factor = nat(3).pow(exponent)
  expect Chance(plain.part.mul(factor), plain.whole.mul(factor)).reduced_if_short()
    == plain.reduced()
}
