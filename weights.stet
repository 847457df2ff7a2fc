// Starts the fitting from a survey's weights, which say how many groups each example stands for.
//
// An example whose weight is 0 is *withdrawn*: it's left out before anything else sees it, so no
// step can copy it, and it matches no target.
//
// These calls are separate so that callers who give no weights have no more refusals to handle.

part of synthpop

// The first of these that applies is given. `bad_weight` holds the index of the first weight that's
// negative, infinite or not a number.
pub type WeightRefusal = wrong_count(WeightCount) | bad_weight(Size)

pub data WeightCount { weights: Size, examples: Size }

WeightRefusal is Shown {
  fn text(self) -> Text {
    match self {
      :wrong_count(given) => {
        weights = given.weights.with_noun("weight", "weights")
        "{weights} for {given.examples.with_noun("example", "examples")}"
      }
      :bad_weight(index) => "the weight at place {index} is negative, infinite or not a number"
    }
  }
}

// This is `synthesize` with a starting weight for each example. Only their proportions matter, and
// an example whose weight is 0 is never copied.
pub fn synthesize_weighted<Shared: Owned + Copy, Member: Owned + Copy>(
  examples: [Group<Shared, Member>],
  weights: [F64],
  targets: [Target<Shared, Member>],
  size: Size,
  edit rng: random.Rng,
  options: Options = Options {},
) -> Population<Shared, Member> fails WeightRefusal | Refusal uses nothing {
  claim if succeeds { result.groups.size == size and result.sources.size == size }
  claim if succeeds {
    every at, source in result.sources {
      source < examples.size and identical(result.groups[at], examples[source])
    }
  }

  claim if succeeds { has_none_withdrawn(result.sources, weights) }
  claim if succeeds { are_true_gaps(result.gaps, result.groups, targets) }

  spec left = remaining(examples, weights)
  claim if not are_good_weights(weights, examples.size) {
    fails WeightRefusal(refusal) and refusal.is_first_in(weights, examples.size)
  } else if any target in targets { is_unmatched(target, left) } {
    fails Refusal.unmatched(listed) and lists_unmatched(listed, left, targets)
  } else if left.size == 0 and size > 0 {
    fails Refusal.no_examples
  } else {
    succeeds
  }

  // A refusal comes before any fitting, and uses none of the random numbers.
  claim draw.calls.size == if fails { 0 } else { 1 }
  claim never uses fitting.fit_weights except [draw]
  claim if fails { identical(rng, old rng) }

  indexes = indexes_to_keep(weights, examples.size)
  kept = picked(examples, indexes)
  prove identical(kept, left)
  check_place(kept, targets, size)

  start = picked(weights, indexes)
  drawn = draw(margins_for(targets, kept, [0]), start, [size], edit rng, options)
  population_of(picked(indexes, drawn[0]), examples, targets)
}

// This is `synthesize_town`, with the same starting weights in every zone.
pub fn synthesize_town_weighted<Shared: Owned + Copy, Member: Owned + Copy>(
  examples: [Group<Shared, Member>],
  weights: [F64],
  zones: [Zone<Shared, Member>],
  areas: [Area<Shared, Member>],
  edit rng: random.Rng,
  options: Options = Options {},
) -> Town<Shared, Member> fails WeightRefusal | TownRefusal uses nothing {
  claim if succeeds {
    result.zones.size == zones.size
      and every index, zone in zones { is_true_zone(result.zones[index], zone, examples) }
  }

  claim if succeeds {
    every zone in result.zones { has_none_withdrawn(zone.sources, weights) }
  }

  claim if succeeds {
    result.areas.size == areas.size
      and every index, area in areas { is_true_area(result.areas[index], area, result.zones) }
  }

  spec left = remaining(examples, weights)
  claim if not are_good_weights(weights, examples.size) {
    fails WeightRefusal(refusal) and refusal.is_first_in(weights, examples.size)
  } else if has_unmatched(left, zones, areas) {
    fails TownRefusal.unmatched(listed) and lists_unmatched_in_town(listed, left, zones, areas)
  } else if any area in areas { not area.lists_only(zones.size) } {
    fails TownRefusal.unknown_zone(named) and is_first_unknown(named, areas, zones.size)
  } else if left.size == 0 and any zone in zones { zone.size > 0 } {
    fails TownRefusal.no_examples
  } else {
    succeeds
  }

  // A refusal comes before any fitting, and uses none of the random numbers.
  claim draw.calls.size == if fails { 0 } else { 1 }
  claim never uses fitting.fit_weights except [draw]
  claim if fails { identical(rng, old rng) }

  indexes = indexes_to_keep(weights, examples.size)
  kept = picked(examples, indexes)
  prove identical(kept, left)
  check_town(kept, zones, areas)

  margins = town_margins(kept, zones, areas)
  start = picked(weights, indexes)
  drawn = draw(margins, start, zones.map(zone => zone.size), edit rng, options)
  var sources = List<List<Size>>()
  for row in drawn { sources.push(picked(indexes, row)) }
  town_of(sources, examples, zones, areas)
}

// Checks the weights, and returns the indexes of those above 0. The fitting numbers just these
// examples, so the list also turns its choices back into the caller's indexes.
fn indexes_to_keep(weights: [F64], example_count: Size) -> List<Size> fails WeightRefusal {
  claim if succeeds {
    every index in result { index < example_count == weights.size }
  }

  claim if are_good_weights(weights, example_count) {
    succeeds and result == range_list(0, example_count).filter(index => weights[index] > 0.0)
  } else {
    fails WeightRefusal(refusal) and refusal.is_first_in(weights, example_count)
  }

  if weights.size != example_count {
    fail :wrong_count(WeightCount { weights: weights.size, examples: example_count })
  }

  if weights.find_where(weight => weight < 0.0 or not weight.is_finite()) is some(index) {
    fail :bad_weight(index)
  }

  List.filled_by(weights.size, index => Size(index)).filter(index => weights[index] > 0.0)
}

fn picked<Item: Owned + Copy>(items: [Item], indexes: [Size]) -> List<Item> {
  proved require every index in indexes { index < items.size }

  indexes.map(index => items[index])
}

// The rest is only for claims. These are the examples that haven't been withdrawn.
pub spec fn remaining<Shared: Owned, Member: Owned>(
  examples: [Group<Shared, Member>],
  weights: [F64],
) -> [Group<Shared, Member>] {
  range_list(0, min(examples.size, weights.size))
    .filter(index => weights[index] > 0.0)
    .map(index => examples[index])
}

pub spec fn has_none_withdrawn(sources: [Size], weights: [F64]) -> Bool {
  every source in sources { source < weights.size and weights[source] != 0.0 }
}

pub spec fn is_good_weight(weight: F64) -> Bool { weight.is_finite() and weight >= 0.0 }

pub spec fn are_good_weights(weights: [F64], example_count: Int) -> Bool {
  weights.size == example_count and every weight in weights { is_good_weight(weight) }
}

// It gives both counts if they differ, and otherwise the index of the first bad weight.
pub spec fn WeightRefusal.is_first_in(self, weights: [F64], example_count: Int) -> Bool {
  if weights.size != example_count {
    return self is :wrong_count(given)
      and given.weights == weights.size
      and given.examples == example_count
  }

  self is :bad_weight(index)
    and index < weights.size
    and not is_good_weight(weights[index])
    and every earlier in 0..index { is_good_weight(weights[earlier]) }
}
