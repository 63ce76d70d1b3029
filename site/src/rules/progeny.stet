// Progeny tests. A plant that hides a look is likely to give itself away in its seedlings, so each
// clean one makes it likelier to breed true.
import big { power }
import ./chance { Chance, nat }
import ./facts
import ./findings { Findings, Likelihood, Reading }
import ./mendel { Makeup, cells_showing, quarters_showing }
import ./model { adds_family, allows, makeup_of, product, weight_of_records }
import ./notebook { Goal }
import ./purity { Hopeful, Purity, chance_of_all, plants_showing }
import ./records { Family, Id, Parents, Records }
import ./seedlings { Confidence, Room, max_room }
import ./weights { World }

// `mate` is the other parent's makeup, for a gene in which the plant is a carrier.
pub table Way | mate: Makeup {
  selfed      | :carrier
  crossed     | :pure_hidden
}

pub data Test {
  hopeful: Hopeful,
  tester: Id?,   // It's selfed if there's none.
  needed: Room,  // The smallest count at which a clean test reaches her confidence.
  needed_if_selfed: Room,
  count: Room,       // It's what's needed, or else a full bed.
  if_clean: Chance,  // Its chance of breeding true after that many clean seedlings.
}

// The tests that there's room for next season, and the plants whose tests have to wait.
pub data Tests { sown: List<Test>, waiting: List<Id> }

pub fn Test.way(self) -> Way {
  if @tester is none { :selfed } else { :crossed }
}

pub fn Test.parents(self) -> Parents {
  Parents { mother: @hopeful.plant, father: @tester else @hopeful.plant }
}

// Bayes' rule for one gene, after `count` clean seedlings. A plant that looks right is either pure,
// and then all of its seedlings look right too, or else a carrier.
spec fn ways_as_pure(pure: Chance, count: Int) -> Int { pure.part.value() * power(4, count) }

spec fn ways_to_be_clean(pure: Chance, way: Way, count: Int) -> Int {
  carrier = pure.whole.value() - pure.part.value()
  ways_as_pure(pure, count) + carrier * power(cells_showing(:carrier, way.mate, false), count)
}

// The same for all of the wanted genes, as a part and a whole.
spec fn fraction_if_clean(genes: [Purity], way: Way, count: Int) -> (Int, Int) {
  opaque

  (
    product(genes.map(gene => ways_as_pure(gene.chance, count))),
    product(genes.map(gene => ways_to_be_clean(gene.chance, way, count))),
  )
}

spec fn is_convincing(hopeful: Hopeful, way: Way, count: Int, confidence: Int) -> Bool {
  opaque

  (part, whole) = fraction_if_clean(hopeful.genes, way, count)
  100 * part >= confidence * whole
}

spec fn is_fewest(hopeful: Hopeful, way: Way, count: Int, confidence: Int) -> Bool {
  is_convincing(hopeful, way, count, confidence)
    and every fewer in 1..count { not is_convincing(hopeful, way, fewer, confidence) }
}

// Whether it takes the way with fewer seedlings, or selfs on a tie, and has the right numbers.
spec fn Test.is_for(self, hopeful: Hopeful, tester: Id?, confidence: Int) -> Bool {
  opaque

  @hopeful == hopeful
    and is_fewest(hopeful, :selfed, @needed_if_selfed, confidence)
    and is_fewest(hopeful, @way(), @needed, confidence)
    and (if @tester is none {
      tester is none
        or every fewer in 1..@needed { not is_convincing(hopeful, :crossed, fewer, confidence) }
    } else {
      @tester == tester and @needed < @needed_if_selfed
    })
    and (@if_clean.part.value(), @if_clean.whole.value())
      == fraction_if_clean(hopeful.genes, @way(), @count)
}

// Whether the plants have their tests, up to the first that doesn't fit, and the rest wait.
pub spec fn Tests.are_for(
  self,
  plants: [Hopeful],
  records: Records,
  findings: Findings,
  goal: Goal,
) -> Bool {
  opaque

  1 <= @sown.size <= plants.size
    and @waiting == plants[@sown.size..].map(hopeful => hopeful.plant)
    and @sown.sum(test => test.count) <= goal.room
    and (if plants.get(@sown.size) is some(next) {
      unsown = test_for(next, tester_for(next, records, findings), goal.confidence)
      @sown.sum(test => test.needed) + unsown.needed > goal.room
    })
    and every at, test in @sown {
      test.is_for(plants[at], tester_for(plants[at], records, findings), goal.confidence)
        and test.count == min(test.needed, goal.room)
    }
}

pub fn tests_for(plants: [Hopeful], records: Records, findings: Findings, goal: Goal) -> Tests {
  claim if not plants.is_empty() { result.are_for(plants, records, findings, goal) }

  tests =
    plants.map(plant => test_for(plant, tester_for(plant, records, findings), goal.confidence))
  share_the_room(tests, goal.room)
}

fn tester_for(hopeful: Hopeful, records: Records, findings: Findings) -> Id? {
  plants_showing(hopeful.may_carry(), records, findings).first()
}

// A tie goes to selfing, which is less work, and whose seedlings may be the line.
fn test_for(hopeful: Hopeful, tester: Id?, confidence: Confidence) -> Test {
  claim result.is_for(hopeful, tester, confidence) and result.count == result.needed

  selfed = count_for(hopeful, :selfed, confidence)
  crossed = if tester is none { selfed } else { count_for(hopeful, :crossed, confidence) }
  (way, count): (Way, Room) = if crossed < selfed { (:crossed, crossed) } else { (:selfed, selfed) }
  Test {
    hopeful,
    tester: if way == :crossed { tester } else { none },
    needed: count,
    needed_if_selfed: selfed,
    count,
    if_clean: chance_if_clean(hopeful, way, count),
  }
}

fn count_for(hopeful: Hopeful, way: Way, confidence: Confidence) -> Room {
  claim is_fewest(hopeful, way, result, confidence)

  for count in 1..=max_room {
    if chance_if_clean(hopeful, way, count).is_at_least(confidence) { return count }
  }

  panic("a plant that's worth a test needs a few dozen seedlings at most")
}

fn chance_if_clean(hopeful: Hopeful, way: Way, count: Size) -> Chance {
  claim (result.part.value(), result.whole.value()) == fraction_if_clean(hopeful.genes, way, count)

  // However many seedlings are clean, it's only certain if it was certain before.
  claim result.is_certain() == hopeful.genes.all(gene => gene.chance.is_certain())

  chance_of_all(hopeful.genes.map(gene => pure_if_clean(gene.chance, way, count)))
}

fn pure_if_clean(pure: Chance, way: Way, count: Size) -> Chance {
  claim result.part.value() == ways_as_pure(pure, count)
  claim result.whole.value() == ways_to_be_clean(pure, way, count)
  claim result.is_certain() == pure.is_certain()

  as_pure = pure.part.mul(nat(4).pow(count))
  as_carrier = pure.opposite().part.mul(nat(quarters_showing(:carrier, way.mate, false)).pow(count))
  Chance(as_pure, as_pure.add(as_carrier))
}

fn share_the_room(tests: [Test], room: Room) -> Tests {
  proved require every test in tests { test.count == test.needed }
  spec sown_count = result.sown.size

  // They stop at the first that doesn't fit, and she's never told to raise more than she has room
  // for.
  claim sown_count <= tests.size
    and result.waiting == tests[sown_count..].map(test => test.hopeful.plant)
  claim sown_count == tests.size or tests[..sown_count + 1].sum(test => test.needed) > room
  claim result.sown.sum(test => test.count) <= room
  claim if tests.first() is some(first) and first.needed > room {
    result.sown == [
      Test { ..first, count: room, if_clean: chance_if_clean(first.hopeful, first.way(), room) },
    ]
  } else {
    result.sown == tests[..sown_count]
  }

  var sown = List<Test>(), left: Int = room
  for at, test in tests {
    invariant sown == tests[..at] and left == room - sown.sum(it => it.count) and left >= 0

    if test.needed > left { break }
    sown.push(test)
    left -= test.needed
  }

  if sown.is_empty() and tests.first() is some(first) {
    sown.push(Test {
      ..first,
      count: room,
      if_clean: chance_if_clean(first.hopeful, first.way(), room),
    })
  }

  Tests { waiting: tests[sown.size..].map(test => test.hopeful.plant), sown }
}

// Once a clean test is on record, the plant's card for a gene has exactly the chance that was
// promised for it. `mate` is the other parent's card. A gene that wasn't scored has a count of 0.
pub proof fn a_clean_test_keeps_its_promise(
  before: Records,
  after: Records,
  test: Family,
  way: Way,
  card: Reading,
  mate: Reading,
  new_card: Reading,
) {
  spec plant = test.parents.mother
  spec hidden = card.hidden
  spec count = test.count(hidden.other())

  require adds_family(before, after, test), test.count(hidden) == 0
  require card.is_for(before, plant), card.pure_hidden.is_impossible()
  require new_card.is_for(after, plant), new_card.hidden == hidden
  require test.parents.father is some(father) and match way {
    :selfed => father == plant
    :crossed =>
      mate.is_for(before, father) and mate.hidden == hidden and mate.pure_hidden.is_certain()
  }

  claim new_card.pure_dominant.is_ratio(
    ways_as_pure(card.pure_dominant, count),
    ways_to_be_clean(card.pure_dominant, way, count),
  )

  father = test.parents.father else return
  spec news = Likelihood {
    if_pure: power(4, count),
    if_carrier: power(cells_showing(:carrier, way.mate, false), count),
  }

  prove every world: World {
    weight_of_records(after, hidden, world)
      == weight_of_records(before, hidden, world) * news.given(makeup_of(before, plant, world))
  } by {
    model.a_new_family_weighs_in(before, after, test, hidden, world)
    if allows(before, hidden, world) {
      prove makeup_of(before, plant, world) != :pure_hidden
      prove way == :selfed or makeup_of(before, father, world) == :pure_hidden
      prove facts.ways_to_count(
        makeup_of(before, plant, world),
        makeup_of(before, father, world),
        count,
        0,
      ) == news.given(makeup_of(before, plant, world))
    }
  }

  findings.a_card_is_reweighed(before, after, plant, card, new_card, news)
}
