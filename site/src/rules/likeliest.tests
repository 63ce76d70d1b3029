import ./findings { infer }
import ./helpers { add_plant, make_unavailable }
import ./notebook { Notebook }

// The first plant has nothing noted, and the last isn't available.
fn four_plants() -> Records {
  var book = Notebook()
  noted: List<List<Look>> = [[], [:tall], [:short, :late], [:short]]
  for looks in noted { add_plant(edit book, looks) }
  make_unavailable(edit book, 4)
  book.records
}

fn fractions(candidates: [Candidate]) -> List<Text> {
  candidates.map(it => it.chance.reduced().fraction_text())
}

test "the chances of a hidden look and of a dominant one multiply" {
  records = four_plants()
  expect fractions(chances_to_show(Looks([:short, :bristled]), records, infer(records)))
    == ["3/16", "0", "3/4"]
}

test "chances that would be shown alike are told apart, and a true tie goes to the first" {
  chances: List<(Size, Size)> = [(9990, 10_000), (9991, 10_000), (19_982, 20_000)]
  var candidates = List<Candidate>()
  for plant, (part, whole) in chances {
    candidates.push(Candidate { plant, chance: Chance(nat(part), nat(whole)) })
  }

  expect likeliest(candidates)?.plant == 1
}
