// Fits towns of 200 zones of 50 homes by the real clock. Each has to take under 10 seconds, even if
// its totals conflict, and has to meet totals that agree to within 3, with or without weights. A
// town of 2,000 zones has to meet them to within 2.

import random
import synthpop
import ../town

// Returns whether the town was fitted in time, and its widest gap.
fn fit(
  examples: [town.Household],
  plan: town.Plan,
  edit rng: random.Rng,
  weights: [F64]?,
) -> (Bool, Int) {
  start = Clock.monotonic()
  fitted = if weights is some(given) {
    synthpop.synthesize_town_weighted(examples, given, plan.zones, plan.areas, edit rng)
  } else {
    synthpop.synthesize_town(examples, plan.zones, plan.areas, edit rng)
  }

  elapsed = Clock.monotonic() - start

  Console.print("{elapsed.ms()} ms, widest gap {town.widest_gap(fitted)}")
  (elapsed < 10s, town.widest_gap(fitted))
}

fn passes(seed: Int, weights: [F64]?) -> Bool {
  var rng = random.new(seed)
  examples = town.survey(300, edit rng)
  var plan = town.plan(examples, 200, 50, edit rng)
  (is_quick, widest) = fit(examples, plan, edit rng, weights)
  if not is_quick or widest > 3 { return false }

  plan.blur(edit rng)
  fit(examples, plan, edit rng, weights).0
}

fn main() -> u8 {
  for seed in 0..5 {
    var weigher = random.new(100 + seed)
    weights = town.survey_weights(300, edit weigher)
    if not passes(seed, none) or not passes(seed, weights) { return 1 }
  }

  var rng = random.new(1)
  examples = town.survey(300, edit rng)
  plan = town.plan(examples, 2_000, 50, edit rng)
  if fit(examples, plan, edit rng, none).1 > 2 { return 1 }
  0
}
