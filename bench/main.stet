// Times the package on the made-up town, with totals that agree and with totals that conflict.

import random
import synthpop
import ./town

fn time_run(label: Str, examples: [town.Household], targets: [town.Total], size: Size) {
  var rng = random.new(2)
  start = Clock.monotonic()
  population = synthpop.synthesize(examples, targets, size, edit rng)
  elapsed = Clock.monotonic() - start

  widest = population.gaps.map(each => each.gap.abs()).max() else 0
  used = Set.of(population.sources).size
  Console.print("  {label}: {elapsed.ms()} ms, widest gap {widest}, {used} examples used")
}

fn main() {
  for (example_count, size) in [(300, 10_000), (300, 1_000_000), (5_000, 100_000)] {
    var rng = random.new(1)
    examples = town.survey(example_count, edit rng)
    var targets = town.census(size, edit rng)
    Console.print("{size} households from {example_count} examples, {targets.size} targets")
    time_run("totals that agree", examples, targets, size)

    town.blur(edit targets, edit rng)
    time_run("each off by up to 5%", examples, targets, size)
  }
}
