// The odds of each set of looks in a seedling, as fractions with a common denominator.
import big { Nat }
import ./chance { Chance, nat }
import ./traits { Look }

pub data Outcome { looks: List<Look>, part: Nat }

pub type Odds { pub readonly outcomes: List<Outcome>, pub readonly whole: Nat }
  // The fractions sum to exactly one.
  claim @outcomes.sum(outcome => outcome.part.value()) == @whole.value() and @whole.value() > 0
  claim every outcome in @outcomes { outcome.part.value() > 0 }
  // No kind of seedling is listed twice.
  claim are_distinct(@outcomes)

spec fn are_distinct(outcomes: [Outcome]) -> Bool {
  every later in 0..outcomes.size {
    every earlier in 0..later { outcomes[earlier].looks != outcomes[later].looks }
  }
}

// Before any trait is considered, all seedlings are alike.
pub fn Odds.new() -> Odds {
  Odds { outcomes: [Outcome { looks: [], part: nat(1) }], whole: nat(1) }
}

// Considers one more trait, for which a seedling has `look` with this chance, or else the other.
pub fn Odds.split(self, look: Look, chance: Chance) -> Odds {
  claim result.whole.value() == @whole.value() * chance.whole.value()
  claim every outcome in result.outcomes {
    any wider in @outcomes { outcome.is_split_from(wider, look, chance) }
  }

  rest = chance.whole.checked_sub(chance.part) else panic("a chance is never over one")
  var outcomes = List<Outcome>()
  for done, outcome in @outcomes {
    invariant outcomes.sum(it => it.part.value())
      == @outcomes[..done].sum(it => it.part.value()) * chance.whole.value()
    invariant every split in outcomes {
      any wider in @outcomes[..done] { split.is_split_from(wider, look, chance) }
    }

    if not chance.part.is_zero() { outcomes.push(outcome.narrowed(look, chance.part)) }
    if not rest.is_zero() { outcomes.push(outcome.narrowed(look.other(), rest)) }
  }

  Odds { outcomes, whole: @whole.mul(chance.whole) }
}

pub spec fn Outcome.is_split_from(self, wider: Outcome, look: Look, chance: Chance) -> Bool {
  last = @looks.last() else return false
  share = if last == look {
    chance.part.value()
  } else {
    chance.whole.value() - chance.part.value()
  }

  @looks[..@looks.size - 1] == wider.looks
    and last.trait() == look.trait()
    and @part.value() == wider.part.value() * share
}

fn Outcome.narrowed(self, look: Look, part: Nat) -> Outcome {
  Outcome { looks: @looks + [look], part: @part.mul(part) }
}

pub fn Odds.chance_of(self, outcome: Outcome) -> Chance {
  claim result.part == outcome.part and result.whole == @whole

  Chance(outcome.part, @whole)
}
