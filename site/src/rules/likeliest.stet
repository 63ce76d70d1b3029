// Finds the available plant that's likeliest to have some looks, or the gene for one.
import ./chance { Chance, nat }
import ./findings { Findings, Reading }
import ./records { Id, Records }
import ./traits { Look, Looks }

pub data Candidate { plant: Id, chance: Chance }

// Whether it's one of them, none has a higher chance, and none before it has as high a one.
pub spec fn Candidate.leads(self, candidates: [Candidate]) -> Bool {
  (every other in candidates { not other.chance.exceeds(@chance) })
    and any at, listed in candidates {
      listed == self and every earlier in 0..at { @chance.exceeds(candidates[earlier].chance) }
    }
}

pub fn likeliest(candidates: [Candidate]) -> Candidate? {
  claim if result is some(best) { best.leads(candidates) } else { candidates.is_empty() }
  claim every percent: Int {
    (result is some(best) and best.chance.reaches(percent))
      == any candidate in candidates { candidate.chance.reaches(percent) }
  }

  if candidates.is_empty() { return none }
  var best: Size = 0
  for at, candidate in candidates {
    invariant best < candidates.size and best <= at
    invariant every seen in 0..at { not candidates[seen].chance.exceeds(candidates[best].chance) }

    if candidate.chance.is_above(candidates[best].chance) {
      prove every seen in 0..at { candidate.chance.exceeds(candidates[seen].chance) } by {
        chance.chances_are_in_order(
          candidates[seen].chance,
          candidates[best].chance,
          candidate.chance,
        )
      }

      best = at
    }
  }

  prove every other in candidates {
    other.chance.thousandths() <= candidates[best].chance.thousandths()
  } by {
    chance.chances_are_in_order(other.chance, candidates[best].chance, other.chance)
  }

  candidates[best]
}

// Each available plant, with its chance of showing all of these looks.
pub fn chances_to_show(looks: Looks, records: Records, findings: Findings) -> List<Candidate> {
  records.plants
    .filter(plant => plant.is_available)
    .map(plant => Candidate { plant: plant.id, chance: chance_of_looks(findings, plant.id, looks) })
}

// Each available plant, with its chance of having the gene for this look, shown or hidden.
pub fn chances_to_carry(look: Look, records: Records, findings: Findings) -> List<Candidate> {
  records.plants.filter(plant => plant.is_available).map(plant => {
    card = cards_of(findings, plant.id).first_where(it => it.hidden.trait() == look.trait())
      else panic("a plant has a card for each trait that can be wanted")
    Candidate { plant: plant.id, chance: card.chance_to_carry(look) }
  })
}

// The genes are independent, so their chances multiply.
fn chance_of_looks(findings: Findings, plant: Id, looks: Looks) -> Chance {
  claim (result.part.value(), result.whole.value())
    == ways_to_show(cards_of(findings, plant), looks)

  var chance = Chance(nat(1), nat(1))
  cards = cards_of(findings, plant)
  for done, card in cards {
    invariant (chance.part.value(), chance.whole.value()) == ways_to_show(cards[..done], looks)

    look = looks.of(card.hidden.trait()) else continue
    chance =
      chance.times(if look == card.hidden { card.pure_hidden } else { card.pure_hidden.opposite() })
  }

  chance
}

// The same as a part and a whole. Only a plant with two hidden copies shows the hidden look.
spec fn ways_to_show(cards: [Reading], looks: Looks) -> (Int, Int) {
  card = cards.last() else return (1, 1)
  (part, whole) = ways_to_show(cards[..cards.size - 1], looks)
  look = looks.of(card.hidden.trait()) else return (part, whole)
  (hidden, all) = (card.pure_hidden.part.value(), card.pure_hidden.whole.value())
  (part * if look == card.hidden { hidden } else { all - hidden }, whole * all)
}

pub fn cards_of(findings: Findings, plant: Id) -> read List<Reading> {
  findings.readings.get(plant) else panic("every plant has its cards")
}
