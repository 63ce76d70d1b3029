import ./examples { Example }
import ./findings { infer }
import ./offspring { prospect_of }

test "make-believe seasons find the target about as often as the advice promises" {
  example = each(Example.doubtful_plant, Example.trial_plot)
  route = each(Route.direct, Route.then_self)
  book = example.notebook()
  aim = Aim { looks: book.goal.target, must_breed_true: each(false, true) }
  for pairing in infer(book.records).pairings.first_items(5) {
    beds = List.filled_by(2000, seed => sow(pairing, route, 12, u64(seed)))
    found = beds.count(bed => bed.any(seedling => seedling.meets(aim)))
    promised = prospect_of(pairing, :ahead(route), aim).chance_with(12).to_float()

    // That's over three standard deviations for 2,000 seasons, and the seeds are fixed.
    expect (F64(found) / 2000.0 - promised).abs() < 0.035
  }
}
