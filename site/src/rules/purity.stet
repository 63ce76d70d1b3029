// Finds the available plants that have the target's looks, and their chances of breeding true.
import ./chance { Chance, nat }
import ./findings { Findings, Reading }
import ./likeliest { cards_of }
import ./mendel { pure_makeup }
import ./model { product }
import ./records { Id, Records }
import ./traits { Look, Looks }

// A plant's chance of having two copies of the gene for one wanted look.
pub data Purity { look: Look, chance: Chance }

// A plant that's sure to look right. Its `chance` is that of breeding true.
pub data Hopeful { key plant: Id, genes: List<Purity>, chance: Chance }

// The unwanted looks that it may be hiding.
pub fn Hopeful.may_carry(self) -> Looks {
  claim every look: Look {
    result.has(look) == any gene in @genes {
      gene.look == look.other() and gene.chance.part.value() < gene.chance.whole.value()
    }
  }

  Looks(@genes.filter(gene => not gene.chance.is_certain()).map(gene => gene.look.other()))
}

// Whether it has a gene for each card of a wanted trait, with that card's chance of two copies, and
// its own chance is the product of those.
spec fn Hopeful.is_from(self, cards: [Reading], target: Looks) -> Bool {
  opaque

  wanted = cards.filter(card => target.of(card.hidden.trait()) is not none)
  @genes.size == wanted.size
    and (every at, card in wanted {
      gene = @genes[at]
      target.of(card.hidden.trait()) == gene.look
        and gene.chance
          == if gene.look == card.hidden { card.pure_hidden } else { card.pure_dominant }
    })
    and @chance.part.value() == product(@genes.map(gene => gene.chance.part.value()))
    and @chance.whole.value() == product(@genes.map(gene => gene.chance.whole.value()))
}

// The likeliest to breed true comes first, and those that tie stay as they're listed.
pub fn hopefuls(target: Looks, records: Records, findings: Findings) -> List<Hopeful> {
  claim are_in_order(result, listed_hopefuls(target, records, findings))

  in_order(listed_hopefuls(target, records, findings))
}

pub spec fn are_in_order(plants: [Hopeful], listed: [Hopeful]) -> Bool {
  is_permutation(plants, listed) and every later, second in plants {
    every earlier in 0..later {
      first = plants[earlier]
      not second.chance.exceeds(first.chance)
        and (first.chance.exceeds(second.chance) or is_listed_before(first, second, listed))
    }
  }
}

spec fn is_listed_before(first: Hopeful, second: Hopeful, listed: [Hopeful]) -> Bool {
  any at, plant in listed { plant == second and listed[..at].has(first) }
}

// A proof can't follow `sort_with` when its comparison multiplies big numbers.
fn in_order(listed: [Hopeful]) -> List<Hopeful> {
  claim are_in_order(result, listed)

  var sorted = List<Hopeful>()
  for done, next in listed {
    invariant are_in_order(sorted, listed[..done])

    at = sorted.find_where(plant => next.chance.is_above(plant.chance)) else sorted.size
    prove every behind in at..sorted.size { next.chance.exceeds(sorted[behind].chance) } by {
      chance.chances_are_in_order(sorted[behind].chance, sorted[at].chance, next.chance)
    }

    sorted.insert(at, next)
  }

  sorted
}

fn listed_hopefuls(target: Looks, records: Records, findings: Findings) -> List<Hopeful> {
  spec plants = plants_showing(target, records, findings)
  claim result.size == plants.size
  claim every at, found in result {
    found.plant == plants[at]
      and findings.readings.get(found.plant) is some(cards)
      and found.is_from(cards, target)
  }

  plants_showing(target, records, findings)
    .map(plant => hopeful(plant, cards_of(findings, plant), target))
}

// The available plants that are sure to show all of these looks, as they're listed.
pub fn plants_showing(looks: Looks, records: Records, findings: Findings) -> List<Id> {
  claim result
    == records.plants
      .filter(
        plant => plant.is_available
          and looks.all.all(look => findings.is_sure_of(plant, look, records))
      )
      .map(plant => plant.id)

  records.plants
    .filter(plant => plant.is_available and findings.looks_of(plant, records).includes(looks))
    .map(plant => plant.id)
}

fn hopeful(plant: Id, cards: [Reading], target: Looks) -> Hopeful {
  claim result.plant == plant and result.is_from(cards, target)

  genes = cards.filter(card => target.of(card.hidden.trait()) is not none).map(card => {
    is_hidden = target.of(card.hidden.trait()) == card.hidden
    Purity {
      look: if is_hidden { card.hidden } else { card.hidden.other() },
      chance: card.chance(pure_makeup(is_hidden)),
    }
  })

  Hopeful { plant, chance: chance_of_all(genes.map(gene => gene.chance)), genes }
}

// The genes are independent, so their chances multiply.
pub fn chance_of_all(chances: [Chance]) -> Chance {
  claim result.part.value() == product(chances.map(it => it.part.value()))
  claim result.whole.value() == product(chances.map(it => it.whole.value()))
  claim result.is_certain() == chances.all(it => it.is_certain())

  var all = Chance(nat(1), nat(1))
  for chance in chances { all = all.times(chance) }
  all
}
