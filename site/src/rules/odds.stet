// The odds of each set of looks in a seedling, as fractions with a common denominator.
import big { Nat }
import ./chance { Chance, nat }
import ./traits { Look }

pub data Outcome { looks: List<Look>, part: Nat }

pub type Odds { pub readonly outcomes: List<Outcome>, pub readonly whole: Nat }
  // The fractions sum to exactly one.
  claim @outcomes.sum(outcome => outcome.part.value()) == @whole.value() and @whole.value() > 0
  claim every outcome in @outcomes { outcome.part.value() > 0 }

// Before any trait is considered, all seedlings are alike.
pub fn Odds.new() -> Odds {
  Odds { outcomes: [Outcome { looks: [], part: nat(1) }], whole: nat(1) }
}

// Considers one more trait, for which a seedling has `look` with this chance, or else the other.
pub fn Odds.split(self, look: Look, chance: Chance) -> Odds {
  rest = chance.whole.checked_sub(chance.part) else panic("a chance is never over one")
  var outcomes = List<Outcome>()
  for done, outcome in @outcomes {
    invariant outcomes.sum(it => it.part.value())
      == @outcomes[..done].sum(it => it.part.value()) * chance.whole.value()

    if not chance.part.is_zero() { outcomes.push(outcome.narrowed(look, chance.part)) }
    if not rest.is_zero() { outcomes.push(outcome.narrowed(look.other(), rest)) }
  }

  Odds { outcomes, whole: @whole.mul(chance.whole) }
}

fn Outcome.narrowed(self, look: Look, part: Nat) -> Outcome {
  Outcome { looks: @looks + [look], part: @part.mul(part) }
}

pub fn Odds.chance_of(self, outcome: Outcome) -> Chance { Chance(outcome.part, @whole) }
