// Times the package on the made-up town, with totals that agree and with totals that conflict.

import random
import synthpop
import ./town

fn time_run(label: Str, examples: [town.Household], targets: [town.Total], size: Size) {
  var rng = random.new(2)
  start = Clock.monotonic()
  population = synthpop.synthesize(examples, targets, size, edit rng)
  elapsed = Clock.monotonic() - start

  widest = population.gaps.map(each => each.gap.abs()).max() else 0
  used = Set.of(population.sources).size
  Console.print("  {label}: {elapsed.ms()} ms, widest gap {widest}, {used} examples used")
}

fn time_zones(label: Str, examples: [town.Household], plan: town.Plan) {
  var rng = random.new(2)
  start = Clock.monotonic()
  fitted = synthpop.synthesize_town(examples, plan.zones, plan.areas, edit rng)
  elapsed = Clock.monotonic() - start

  Console.print("  {label}: {elapsed.ms()} ms, widest gap {town.widest_gap(fitted)}")
}

fn main() {
  for (example_count, size) in [(300, 10_000), (300, 1_000_000), (5_000, 100_000)] {
    var rng = random.new(1)
    examples = town.survey(example_count, edit rng)
    var targets = town.census(size, edit rng)
    Console.print("{size} households from {example_count} examples, {targets.size} targets")
    time_run("totals that agree", examples, targets, size)

    town.blur(edit targets, edit rng)
    time_run("each off by up to 5%", examples, targets, size)
  }

  for (zone_count, size) in [(200, 50), (200, 5_000), (2_000, 50)] {
    var rng = random.new(1)
    examples = town.survey(300, edit rng)
    var plan = town.plan(examples, zone_count, size, edit rng)
    Console.print("{zone_count} zones of {size} households from 300 examples")
    time_zones("totals that agree", examples, plan)

    plan.blur(edit rng)
    time_zones("each off by up to 5%", examples, plan)
  }
}
