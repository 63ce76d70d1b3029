// A make-believe season. It draws the parents' true makeups once, and then each seedling from them.
import big { Nat }
import random
import ./chance { ratio }
import ./findings { Pairing }
import ./inference { Pair }
import ./offspring { Route }
import ./traits { Looks }

pub fn sow(pairing: Pairing, route: Route, count: Size, seed: u64) -> List<Looks> {
  var rng = random.new(seed)
  parents = pairing.beliefs.map(belief => (belief.hidden, draw_pair(belief.pairs, rng.float())))
  List.filled_by(count, _ => {
    Looks(parents.map(((hidden, pair)) => {
      is_hidden = rng.below(route.out_of) < route.share(pair, :pure_hidden)
      if is_hidden { hidden } else { hidden.other() }
    }))
  })
}

// `roll` is from 0 up to 1.
fn draw_pair(pairs: [Pair], roll: F64) -> Pair {
  total = total_weight(pairs)
  for position, pair in pairs {
    if roll < ratio(total_weight(pairs[..position + 1]), total) { return pair }
  }

  panic("the last share ends at 1")
}

fn total_weight(pairs: [Pair]) -> Nat {
  var total = Nat.zero()
  for pair in pairs { total = total.add(pair.weight) }
  total
}
