// Finds the available plants that have the target's looks, and their chances of breeding true.
import ./chance { Chance, nat }
import ./findings { Findings, Reading }
import ./likeliest { cards_of }
import ./mendel { pure_makeup }
import ./model { product }
import ./records { Id, Records }
import ./traits { Look, Looks }

// A plant's chance of having two copies of the gene for one wanted look.
pub data Purity { look: Look, chance: Chance }

// A plant that's sure to look right. Its `chance` is that of breeding true.
pub data Hopeful { key plant: Id, genes: List<Purity>, chance: Chance }

// The unwanted looks that it may be hiding.
pub fn Hopeful.may_carry(self) -> Looks {
  Looks(@genes.filter(gene => not gene.chance.is_certain()).map(gene => gene.look.other()))
}

// The likeliest to breed true comes first, and those that tie stay as they're listed.
pub fn hopefuls(target: Looks, records: Records, findings: Findings) -> List<Hopeful> {
  var found = records.plants
    .filter(plant => plant.is_available and findings.looks_of(plant, records).includes(target))
    .map(plant => hopeful(plant.id, cards_of(findings, plant.id), target))

  found.sort_with((a, b) => a.chance.is_above(b.chance))
  found
}

fn hopeful(plant: Id, cards: [Reading], target: Looks) -> Hopeful {
  genes = cards.filter_map(card => {
    look = try target.of(card.hidden.trait())
    Purity { look, chance: card.chance(pure_makeup(look == card.hidden)) }
  })

  Hopeful { plant, chance: chance_of_all(genes.map(gene => gene.chance)), genes }
}

// The genes are independent, so their chances multiply.
pub fn chance_of_all(chances: [Chance]) -> Chance {
  claim result.part.value() == product(chances.map(it => it.part.value()))
  claim result.whole.value() == product(chances.map(it => it.whole.value()))

  var all = Chance(nat(1), nat(1))
  for chance in chances { all = all.times(chance) }
  all
}
