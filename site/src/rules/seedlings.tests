import ./helpers { prospect_with }

test "known parents need the counts in a breeder's handbook" {
  expect prospect_with(4, [(1, 1)]).smallest_count(95, 200) == 11
  expect prospect_with(4, [(1, 1)]).smallest_count(99, 200) == 17
  expect prospect_with(16, [(1, 1)]).smallest_count(95, 200) == 47
  expect prospect_with(256, [(1, 1)]).smallest_count(99, 2000) == 1177
  expect prospect_with(4, [(1, 4)]).smallest_count(99, 200) == 1
}

test "a count that meets the confidence exactly is enough" {
  expect prospect_with(2, [(1, 1)]).smallest_count(50, 200) == 1
  expect prospect_with(2, [(1, 1)]).smallest_count(75, 200) == 2
  expect prospect_with(2, [(1, 1)]).smallest_count(76, 200) == 3
}

test "a count has to fit the room" {
  expect prospect_with(4, [(1, 1)]).smallest_count(95, 11) == 11
  expect prospect_with(4, [(1, 1)]).smallest_count(95, 10) is none
}

test "no number of seedlings makes up for a parent that may lack the gene" {
  // Two such plants in three are carriers. The average odds, 1/6, would wrongly advise 17.
  doubtful = prospect_with(4, [(2, 1), (1, 0)])
  expect doubtful.smallest_count(95, 2000) is none
  expect doubtful.smallest_count(60, 2000) == 9
  expect doubtful.ceiling().fraction_text() == "2/3"
  expect doubtful.if_possible()?.smallest_count(95, 200) == 11
  expect prospect_with(4, [(1, 0)]).if_possible() is none
}

test "a ceiling that equals the confidence is never reached, though floats say that it is" {
  even = prospect_with(4, [(1, 1), (1, 0)])
  expect even.estimate_count(50, 2000) < 2000
  expect even.smallest_count(50, 2000) is none
}

test "the chart's chances follow the exact ones" (first: u8, second: u8, count: u8) {
  mixed = prospect_with(256, [(3, first), (5, second)])
  expect (mixed.rough_chances(count)[count] - mixed.chance_with(count).to_float()).abs() < 1e-9
}
