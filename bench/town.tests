import synthpop { Options }

test "ten thousand households from 300 biased examples meet the census" {
  var rng = random.new(each(1..=3))
  examples = survey(300, edit rng)
  targets = census(10_000, edit rng)
  town = synthpop.synthesize(examples, targets, 10_000, edit rng)

  expect town.groups.size == 10_000
  expect town.gaps.size == 35 and town.gaps.all(each => each.gap.abs() <= 2)

  // The fit doesn't come from copying a handful of examples.
  expect Set.of(town.sources).size >= 290
}

test "a survey with uneven weights still meets the census, without its withdrawn examples" {
  var rng = random.new(each(1..=3))
  examples = survey(300, edit rng)
  targets = census(10_000, edit rng)
  weights = survey_weights(300, edit rng)
  town = synthpop.synthesize_weighted(examples, weights, targets, 10_000, edit rng)

  expect town.groups.size == 10_000 and town.gaps.all(each => each.gap.abs() <= 2)
  expect weights.has(0.0) and town.sources.all(source => weights[source] > 0.0)
}

test "rescaling does most of the work, and swaps do the rest" {
  var rng = random.new(1)
  examples = survey(300, edit rng)
  targets = census(10_000, edit rng)

  stages = [Options { max_rounds: 0, max_swaps: 0 }, Options { max_swaps: 0 }, Options {}]
  [unfitted, rounded, swapped] = stages.map(options => {
    synthpop.synthesize(examples, targets, 10_000, edit rng, options).gaps
      .sum(each => each.gap.abs())
  }) else panic("there are three stages")

  expect unfitted > 10_000 and rounded < 200 and swapped < rounded / 5
}

test "totals that are each off by up to 5% are each met to within 10%" {
  var rng = random.new(1)
  examples = survey(300, edit rng)
  var targets = census(10_000, edit rng)
  blur(edit targets, edit rng)
  town = synthpop.synthesize(examples, targets, 10_000, edit rng)

  expect town.gaps.all(each => each.gap.abs() * 10 <= each.total)
  expect Set.of(town.sources).size >= 270
}

test "when the totals conflict, no single swap would better the town's fit" {
  var rng = random.new(1)
  examples = survey(300, edit rng)
  var targets = census(10_000, edit rng)
  blur(edit targets, edit rng)
  town = synthpop.synthesize(examples, targets, 10_000, edit rng)

  alone = examples.map(example => synthpop.measure([example], targets))
  var best_gain = 0.0
  for leaving in Set.of(town.sources) {
    for entering in 0..examples.size {
      var gain = 0.0
      for at, each in town.gaps {
        after = each.gap - alone[leaving][at].count + alone[entering][at].count
        gain += F64(each.gap * each.gap - after * after) / F64(max(each.total, 1))
      }

      best_gain = max(best_gain, gain)
    }
  }

  expect town.gaps.any(each => each.gap != 0) and best_gain < 1e-12
}

// Users rely on a seed to give them the same town again, so only record these anew if they've
// agreed to that. Every stage has a part in them.
test "a seed gives the population that was recorded" {
  var rng = random.new(1)
  examples = survey(300, edit rng)
  var targets = census(10_000, edit rng)
  agreed = synthpop.synthesize(examples, targets, 10_000, edit rng)
  blur(edit targets, edit rng)
  blurred = synthpop.synthesize(examples, targets, 10_000, edit rng)

  expect checksum(agreed.sources) == 823_092_540
  expect checksum(blurred.sources) == 244_140_475
  expect rng.below(1_000_000) == 271_812
}

// No target counts the last three zones.
test "a seed gives the town that was recorded" {
  var rng = random.new(1)
  examples = survey(60, edit rng)
  var totals = plan(examples, 6, 50, edit rng)
  for size in [0, 7, 120] { totals.zones.push(Zone { name: "outskirts", size }) }

  agreed = synthpop.synthesize_town(examples, totals.zones, totals.areas, edit rng)
  totals.blur(edit rng)
  blurred = synthpop.synthesize_town(examples, totals.zones, totals.areas, edit rng)

  sums = [agreed, blurred].map(town => checksum(town.zones.flat_map(each => each.sources)))
  expect sums == [386_653_806, 242_747_935]
  expect rng.below(1_000_000) == 411_246
}

fn checksum(sources: [Size]) -> Int {
  var sum = 0
  for source in sources { sum = (sum * 1_009 + source) % 1_000_000_007 }
  sum
}

// Without steering, the swaps leave this town short of people of every age, by up to 7.
test "200 zones meet their own totals, their districts' and the town's" {
  set_time_limit(120s)
  var rng = random.new(0)
  examples = survey(300, edit rng)
  totals = plan(examples, 200, 50, edit rng)
  rng = random.new(2)
  town = synthpop.synthesize_town(examples, totals.zones, totals.areas, edit rng)

  gaps = town.zones.flat_map(each => each.gaps) + town.areas.flat_map(each => each.gaps)
  expect town.zones.size == 200 and town.zones.all(each => each.groups.size == 50)
  expect gaps.size == 200 * 7 + 10 * 5 + 18 and gaps.all(each => each.gap.abs() <= 3)
}
