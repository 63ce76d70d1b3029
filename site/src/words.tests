// The weights are for two dominant copies, one of each, and two hidden copies.
fn card(pure_dominant: Size, carrier: Size, pure_hidden: Size) -> Text {
  whole = nat(pure_dominant + carrier + pure_hidden)
  reading = Reading {
    hidden: :short,
    pure_dominant: Chance(nat(pure_dominant), whole),
    carrier: Chance(nat(carrier), whole),
    pure_hidden: Chance(nat(pure_hidden), whole),
  }

  "{known_letters(reading)} {reading_text(reading)}"
}

// There's a row for each set of makeups that could be open.
test card {
  1, 0, 0 => "HH tall, breeds true"
  0, 1, 0 => "Hh tall, carries short"
  0, 0, 1 => "hh short, breeds true"
  1, 2, 0 => "H? tall, may carry short (2/3)"
  1, 0, 2 => "?? may be short (2/3)"
  0, 1, 2 => "?h may be short (2/3) or carry it (1/3)"
  1, 2, 4 => "?? may be short (4/7) or carry it (2/7)"
}

test "the slightest doubt is still worded as one" {
  expect card(1_000_000_000_000_000, 1, 0) == "H? tall, may carry short (<0.1%)"
  expect card(1, 1_000_000_000_000_000, 0) == "H? tall, may carry short (99.9%)"
}
