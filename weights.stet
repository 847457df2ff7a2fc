// Starts the fitting from a survey's weights, which say how many groups each example stands for.
//
// An example whose weight is 0 is left out before anything else sees it, so no step can copy it.
// These calls are separate so that callers who give no weights have no more refusals to handle.

part of synthpop

// The first of these that applies is given. `bad_weight` holds the place of the first weight that's
// negative, infinite or not a number.
pub type WeightRefusal = wrong_count(WeightCount) | bad_weight(Size)

pub data WeightCount { weights: Size, examples: Size }

WeightRefusal is Shown {
  fn text(self) -> Text {
    match self {
      :wrong_count(given) => {
        weights = given.weights.with_noun("weight", "weights")
        "{weights} for {given.examples.with_noun("example", "examples")}"
      }
      :bad_weight(place) => "the weight at place {place} is negative, infinite or not a number"
    }
  }
}

// This is `synthesize` with a starting weight for each example. Only their proportions matter, and
// an example whose weight is 0 is never copied.
pub fn synthesize_weighted<Shared: Owned + Copy, Member: Owned + Copy>(
  examples: [Group<Shared, Member>],
  weights: [F64],
  targets: [Target<Shared, Member>],
  size: Size,
  edit rng: random.Rng,
  options: Options = Options {},
) -> Population<Shared, Member> fails WeightRefusal | Refusal uses nothing {
  places = places_to_keep(weights, examples.size)
  kept = places.map(place => examples[place])
  start = places.map(place => weights[place])
  var population = synthesize_from(kept, start, targets, size, edit rng, options)
  population.sources = population.sources.map(source => places[source])
  population
}

// This is `synthesize_town`, with the same starting weights in every zone.
pub fn synthesize_town_weighted<Shared: Owned + Copy, Member: Owned + Copy>(
  examples: [Group<Shared, Member>],
  weights: [F64],
  zones: [Zone<Shared, Member>],
  areas: [Area<Shared, Member>],
  edit rng: random.Rng,
  options: Options = Options {},
) -> Town<Shared, Member> fails WeightRefusal | TownRefusal uses nothing {
  places = places_to_keep(weights, examples.size)
  kept = places.map(place => examples[place])
  start = places.map(place => weights[place])
  var town = synthesize_town_from(kept, start, zones, areas, edit rng, options)
  for edit zone in town.zones { zone.sources = zone.sources.map(source => places[source]) }
  town
}

// Checks the weights, and returns the places of those above 0.
fn places_to_keep(weights: [F64], example_count: Size) -> List<Size> fails WeightRefusal {
  if weights.size != example_count {
    fail :wrong_count(WeightCount { weights: weights.size, examples: example_count })
  }

  if weights.find_where(weight => weight < 0.0 or not weight.is_finite()) is some(place) {
    fail :bad_weight(place)
  }

  List.filled_by(weights.size, place => Size(place)).filter(place => weights[place] > 0.0)
}
