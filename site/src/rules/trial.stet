// A make-believe season. It draws the parents' true makeups once, and then each seedling from them.
import big { Nat }
import random
import ./chance { ratio }
import ./findings { Pairing }
import ./inference { Pair }
import ./mendel { Makeup }
import ./offspring { Route }
import ./traits { Aim, Look, Looks }

// `pure` has those of its looks for which it has two copies of the gene.
pub data Seedling { looks: Looks, pure: Looks }

pub fn Seedling.meets(self, aim: Aim) -> Bool {
  (if aim.must_breed_true { @pure } else { @looks }).includes(aim.looks)
}

pub fn sow(pairing: Pairing, route: Route, count: Size, seed: u64) -> List<Seedling> {
  var rng = random.new(seed)
  parents = pairing.beliefs.map(belief => (belief.hidden, draw_pair(belief.pairs, rng.float())))
  List.filled_by(count, _ => {
    var looks = List<Look>(), pure = List<Look>()
    for (hidden, pair) in parents {
      makeup = draw_makeup(route, pair, rng.below(route.out_of))
      look = if makeup == :pure_hidden { hidden } else { hidden.other() }
      looks.push(look)
      if makeup != :carrier { pure.push(look) }
    }

    Seedling { looks: Looks(looks), pure: Looks(pure) }
  })
}

// `roll` is from 0 up to the route's `out_of`.
fn draw_makeup(route: Route, pair: Pair, roll: Int) -> Makeup {
  hidden = route.share(pair, :pure_hidden)
  if roll < hidden { return :pure_hidden }
  if roll < hidden + route.share(pair, :carrier) { :carrier } else { :pure_dominant }
}

// `roll` is from 0 up to 1.
fn draw_pair(pairs: [Pair], roll: F64) -> Pair {
  total = total_weight(pairs)
  for position, pair in pairs {
    if roll < ratio(total_weight(pairs[..position + 1]), total) { return pair }
  }

  panic("the last share ends at 1")
}

fn total_weight(pairs: [Pair]) -> Nat {
  var total = Nat.zero()
  for pair in pairs { total = total.add(pair.weight) }
  total
}
