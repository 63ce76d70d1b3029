// How a card changes when new evidence depends only on that plant's own makeup.
part of findings

// How likely the new evidence is if the plant is pure, and if it's a carrier.
pub spec data Likelihood { if_pure: Int, if_carrier: Int } where if_pure > 0 and if_carrier > 0

pub spec fn Likelihood.given(self, makeup: Makeup) -> Int {
  match makeup {
    :pure_dominant => @if_pure
    :carrier => @if_carrier
    :pure_hidden => 0
  }
}

pub spec fn Likelihood.reweighs(
  self,
  before: Records,
  after: Records,
  plant: Id,
  hidden: Look,
) -> Bool {
  opaque

  every world: World {
    weight_of_records(after, hidden, world)
      == weight_of_records(before, hidden, world) * @given(makeup_of(before, plant, world))
  }
}

// Whether it's what Bayes' rule makes of an earlier chance of being pure, for a plant that shows
// the dominant look.
pub spec fn Likelihood.updates(self, earlier: Chance, later: Chance) -> Bool {
  opaque

  (pure, carrier) = (earlier.part.value(), earlier.whole.value() - earlier.part.value())
  later.is_ratio(pure * @if_pure, pure * @if_pure + carrier * @if_carrier)
}

pub proof fn a_card_is_reweighed(
  before: Records,
  after: Records,
  plant: Id,
  card: Reading,
  new_card: Reading,
  news: Likelihood,
) {
  require card.is_for(before, plant), new_card.is_for(after, plant), new_card.hidden == card.hidden
  require card.pure_hidden.part.value() == 0, after.place_of(plant) == before.place_of(plant)
  require news.reweighs(before, after, plant, card.hidden)

  claim news.updates(card.pure_dominant, new_card.pure_dominant)

  hidden = card.hidden

  // Each card comes from some facts that describe its records, and these are in proportion.
  prove is_chance_for(before, plant, hidden, :pure_hidden, card.pure_hidden)
  prove is_chance_for(after, plant, hidden, :pure_dominant, new_card.pure_dominant)
  prove every facts: List<Fact>, new_facts: List<Fact>, at: Place {
    if before.place_of(plant) == at
        and describes(facts, before, hidden)
        and describes(new_facts, after, hidden)
        and is_chance_of(facts, at, :pure_dominant, card.pure_dominant)
        and is_chance_of(new_facts, at, :pure_dominant, new_card.pure_dominant) {
      news.updates(card.pure_dominant, new_card.pure_dominant)
    }
  } by {
    prove every up: Scale, down: Scale, new_up: Scale, new_down: Scale {
      if describes_at_scale(facts, before, hidden, up, down)
          and describes_at_scale(new_facts, after, hidden, new_up, new_down) {
        news.updates(card.pure_dominant, new_card.pure_dominant)
      }
    } by {
      spec scales = (new_up.value * down.value, new_down.value * up.value)
      prove every world: World {
        scales.0 * joint_weight(new_facts, world)
          == scales.1 * news.given(world.of(at)) * joint_weight(facts, world)
      } by {
        prove makeup_of(before, plant, world) == world.of(at)
        scales_combine(
          (up.value, down.value),
          (new_up.value, new_down.value),
          (joint_weight(facts, world), weight_of_records(before, hidden, world)),
          (joint_weight(new_facts, world), weight_of_records(after, hidden, world)),
          news.given(world.of(at)),
        )
      }

      prove every world: World {
        if world.of(at) == :pure_hidden { joint_weight(facts, world) == 0 }
      }

      chances_are_reweighed(
        facts, new_facts, at, scales, news, card.pure_dominant, new_card.pure_dominant,
      )
    }
  }
}

proof fn scales_combine(
  scale: (Int, Int),
  new_scale: (Int, Int),
  weights: (Int, Int),
  new_weights: (Int, Int),
  factor: Int,
) {
  require scale.0 * weights.0 == scale.1 * weights.1,
    new_scale.0 * new_weights.0 == new_scale.1 * new_weights.1
  require new_weights.1 == weights.1 * factor
  claim new_scale.0 * scale.1 * new_weights.0 == new_scale.1 * scale.0 * factor * weights.0
}

proof fn chances_are_reweighed(
  facts: [Fact],
  new_facts: [Fact],
  at: Place,
  scales: (Int, Int),
  news: Likelihood,
  earlier: Chance,
  later: Chance,
) {
  require scales.0 > 0, scales.1 > 0
  require every world: World {
    scales.0 * joint_weight(new_facts, world)
      == scales.1 * news.given(world.of(at)) * joint_weight(facts, world)
  }

  require every world: World {
    if world.of(at) == :pure_hidden { joint_weight(facts, world) == 0 }
  }

  require is_chance_of(facts, at, :pure_dominant, earlier),
    is_chance_of(new_facts, at, :pure_dominant, later)

  claim news.updates(earlier, later)

  inference.sums_keep_proportion(
    new_facts,
    facts,
    at,
    :pure_dominant,
    scales.0,
    scales.1 * news.if_pure,
  )
  inference.sums_keep_proportion(
    new_facts,
    facts,
    at,
    :carrier,
    scales.0,
    scales.1 * news.if_carrier,
  )
  inference.sums_keep_proportion(new_facts, facts, at, :pure_hidden, scales.0, 0)
  inference.sums_keep_proportion(facts, facts, at, :pure_hidden, 1, 0)
  shares_are_reweighed(
    (
      inference.weight_of_worlds(facts, at, at, (:pure_dominant, :pure_dominant)),
      inference.weight_of_worlds(facts, at, at, (:carrier, :carrier)),
    ),
    (
      inference.weight_of_worlds(new_facts, at, at, (:pure_dominant, :pure_dominant)),
      inference.weight_of_worlds(new_facts, at, at, (:carrier, :carrier)),
    ),
    scales,
    news,
    earlier,
    later,
  )
}

// Each pair has the weight of being pure, and that of being a carrier.
proof fn shares_are_reweighed(
  weights: (Int, Int),
  new_weights: (Int, Int),
  scales: (Int, Int),
  news: Likelihood,
  earlier: Chance,
  later: Chance,
) {
  require scales.0 > 0, scales.1 > 0
  require scales.0 * new_weights.0 == scales.1 * news.if_pure * weights.0
  require scales.0 * new_weights.1 == scales.1 * news.if_carrier * weights.1
  require earlier.is_ratio(weights.0, weights.0 + weights.1),
    later.is_ratio(new_weights.0, new_weights.0 + new_weights.1)

  claim news.updates(earlier, later)

  spec pure = earlier.part.value()
  spec carrier = earlier.whole.value() - pure
  spec all = weights.0 + weights.1
  spec part = later.part.value()
  spec whole = later.whole.value()
  prove pure * news.if_pure + carrier * news.if_carrier > 0
  prove pure * all == weights.0 * earlier.whole.value()
    and carrier * all == weights.1 * earlier.whole.value()
  prove scales.1 * (part * (news.if_pure * weights.0 + news.if_carrier * weights.1))
    == scales.1 * (news.if_pure * weights.0 * whole)
  prove part * (news.if_pure * weights.0 + news.if_carrier * weights.1)
    == news.if_pure * weights.0 * whole
  prove all * (part * (pure * news.if_pure + carrier * news.if_carrier))
    == all * (pure * news.if_pure * whole)
}
