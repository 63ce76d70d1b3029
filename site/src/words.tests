// The weights are for two dominant copies, one of each, and two hidden copies.
fn card(pure_dominant: Size, carrier: Size, pure_hidden: Size) -> Text {
  whole = nat(pure_dominant + carrier + pure_hidden)
  reading = Reading {
    hidden: :short,
    pure_dominant: Chance(nat(pure_dominant), whole),
    carrier: Chance(nat(carrier), whole),
    pure_hidden: Chance(nat(pure_hidden), whole),
  }

  "{known_letters(reading)} {reading_text(reading)}"
}

// There's a row for each set of makeups that could be open.
test card {
  1, 0, 0 => "HH tall, breeds true"
  0, 1, 0 => "Hh tall, carries short"
  0, 0, 1 => "hh short, breeds true"
  1, 2, 0 => "H? tall, may carry short (2/3)"
  1, 0, 2 => "?? may be short (2/3)"
  0, 1, 2 => "?h may be short (2/3) or carry it (1/3)"
  1, 2, 4 => "?? may be short (4/7) or carry it (2/7)"
}

test "the slightest doubt is still worded as one" {
  expect card(1_000_000_000_000_000, 1, 0) == "H? tall, may carry short (<0.1%)"
  expect card(1, 1_000_000_000_000_000, 0) == "H? tall, may carry short (99.9%)"
}

test "no two pairings read alike, even of plants that are named for their parents" {
  names = [
    "A", "B", "A × B", "B × A", "A x B", "A × B × A", "B selfed", "A × B selfed",
    "B, open-pollinated",
  ]
  plants = List.filled_by(names.size, id => Plant { id, name: names[id] })
  records = Records { genes: traits.Looks([:short]), plants }
  var as_parents = List<Text>(), as_advice = List<Text>()
  for mother in 0..plants.size {
    as_parents.push(parents_text(records, Parents { mother, father: none }))
    for father in 0..plants.size {
      as_parents.push(parents_text(records, Parents { mother, father }))
      as_advice.push(choice_text(records, Choice {
        mother,
        father,
        scheme: :one_season,
        target: records.genes,
        must_breed_true: false,
      }))
    }
  }

  for texts in [as_parents, as_advice] { expect Set.of(texts).size == texts.size }
  expect as_advice.has("Cross A × (A x B)")
}
