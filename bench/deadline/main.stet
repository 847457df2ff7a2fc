// Fits towns of 200 zones of 50 homes by the real clock. Each has to take under 10 seconds, even if
// its totals conflict, and has to meet totals that agree to within 3.

import random
import synthpop
import ../town

// Returns whether the town was fitted in time, and its widest gap.
fn fit(examples: [town.Household], plan: town.Plan, edit rng: random.Rng) -> (Bool, Int) {
  start = Clock.monotonic()
  fitted = synthpop.synthesize_town(examples, plan.zones, plan.areas, edit rng)
  elapsed = Clock.monotonic() - start

  Console.print("{elapsed.ms()} ms, widest gap {town.widest_gap(fitted)}")
  (elapsed < 10s, town.widest_gap(fitted))
}

fn main() -> u8 {
  for seed in 0..5 {
    var rng = random.new(seed)
    examples = town.survey(300, edit rng)
    var plan = town.plan(examples, 200, 50, edit rng)
    (is_quick, widest) = fit(examples, plan, edit rng)
    if not is_quick or widest > 3 { return 1 }

    plan.blur(edit rng)
    if not fit(examples, plan, edit rng).0 { return 1 }
  }

  0
}
