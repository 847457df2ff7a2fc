// Totals that can be met are met.

import random
import synthpop { Options }
import ./homes {
  Household, Survey, Total, aged, area, children, first_zones, home, homes_of, people, place_gaps,
  rented, survey, town_gaps, widest, zone,
}

test "a town keeps its care homes" {
  set_time_limit(120s)

  // Only 100, 4,000, 4,000, 1,895 and 5 copies meet these.
  given = Survey { examples: survey() + [home(:owned, List.filled(40, 80))] }
  targets = [rented(5_895), people(24_090), aged(65, 200, 300), homes_of(1, 4_100)]
  for seed in 0..100 {
    whole = given.town([zone(10_000, targets)], [], seed)
    expect given.mix(whole.zones[0].sources)[4] == 5
    expect widest(town_gaps(whole)) <= 2

    split = given.town(List.filled(10, zone(1_000)), [area(first_zones(10), targets)], seed)
    expect split.zones.sum(each => given.mix(each.sources)[4]) == 5
    expect widest(town_gaps(split)) <= 5
  }
}

test "a town meets totals that are far from its weights" {
  set_time_limit(120s)

  // Only 3,100, 100, 6,700 and 100 copies meet the first, and 100, 9,800 and 100 the second.
  families = [home(:owned, [40, 40] + List.filled(5, 9)), home(:owned, [40]), home(:owned, [40, 9])]
  cases: List<(Survey, List<Total>)> = [
    (Survey { weights: [100.0, 1.0, 1.0, 100.0] }, [rented(6_800), children(300), people(10_400)]),
    (Survey { examples: families, weights: [1.0, 1.0, 10.0] }, [children(600), people(10_700)]),
  ]

  (given, targets) = cases[each(0, 1)]
  for seed in 0..100 {
    expect widest(town_gaps(given.town([zone(10_000, targets)], [], seed))) <= 2

    split = given.town(List.filled(10, zone(1_000)), [area(first_zones(10), targets)], seed)
    expect widest(town_gaps(split)) <= 5
  }
}

// A survey, and how many copies of each example a real population has.
type Known { given: Survey, copies: List<Size> }

// Draws four ordinary homes, often with a care home beside them, and often with uneven weights.
// Some are far rarer than others, which is what makes totals hard to reach.
fn Known.new(edit rng: random.Rng) -> Known {
  var examples = List.filled_by(4, _ => {
    ages =
      List.filled_by(rng.between(1, 3), _ => rng.between(18, 90)) + List.filled(rng.below(4), 9)
    home(if rng.chance(0.5) { :rented } else { :owned }, ages)
  })

  var copies = examples.map(_ => Size(1 + rng.below(if rng.chance(0.5) { 30 } else { 1_000 })))
  if rng.chance(0.5) {
    examples.push(home(:owned, List.filled(rng.between(20, 100), 80)))
    copies.push(rng.between(1, 5))
  }

  weights = examples.map(_ => 10.0.powi(rng.below(4)))
  Known {
    given: Survey { examples, weights: if rng.chance(0.7) { weights } else { none } },
    copies,
  }
}

fn Known.totals(self) -> List<Total> {
  var targets: List<Total> = [rented(0), people(0), children(0), aged(65, 200, 0)]
  for at, example in @given.examples {
    for index, each in synthpop.measure([example], targets) {
      targets[index].total += each.count * @copies[at]
    }
  }

  targets
}

test "a town of one zone, or of ten alike, fits as closely as the same place by itself" (
  seed: u32,
) {
  var rng = random.new(seed)
  for _ in 0..10 {
    known = Known(edit rng)
    (targets, size) = (known.totals(), known.copies.sum())
    place = known.given.place(targets, size, seed)
    own = known.given.town([zone(size, targets)], [], seed)
    covered = known.given.town([zone(size)], [area([0], targets)], seed)
    tenths = List.filled_by(10, at => zone((size + at) / 10))
    split = known.given.town(tenths, [area(first_zones(10), targets)], seed)
    for town in [own, covered, split] {
      expect widest(town_gaps(town)) <= widest(place_gaps(place)) + 2
    }
  }
}

test "ordinary homes meet their totals within the default limits" {
  set_time_limit(120s)

  // Only 240, 340, 9,400 and 20 copies meet these.
  examples: List<Household> = [
    home(:rented, [30, 5, 7]),
    home(:owned, [40, 40, 5, 7, 9]),
    home(:owned, [50, 50, 20]),
    home(:rented, [30, 30]),
  ]

  given = each(Survey { examples }, Survey { examples, weights: [1.0, 100.0, 1.0, 1.0] })
  targets = [people(30_660), rented(260), children(1_500)]
  for seed in 0..100 {
    expect widest(place_gaps(given.place(targets, 10_000, seed))) <= 2
    expect widest(town_gaps(given.town([zone(10_000, targets)], [], seed))) <= 2
  }
}

// Swaps can only mend a small error, so this makes none. Rounding moves each example by less than a
// copy in each zone, and any more than that was left by rescaling.
test "totals that a real population meets are met, but for rounding" (seed: u32) {
  var rng = random.new(seed)
  for _ in 0..10 {
    north = Known(edit rng)
    south = Known { ..north, copies: north.copies.map(count => Size(rng.below(2 * count))) }
    both = Known {
      ..north,
      copies: List.filled_by(north.copies.size, at => Size(north.copies[at] + south.copies[at])),
    }

    one_each = synthpop.measure(north.given.examples, north.totals())

    options = Options { max_swaps: 0 }
    place = north.given.place(north.totals(), north.copies.sum(), seed, options)
    for at, each in place.gaps { expect each.gap.abs() <= one_each[at].count }

    // Each zone has its own total of rented homes, and the town has the rest.
    zones = [north, south].map(known => zone(known.copies.sum(), known.totals()[..1]))
    town = north.given.town(zones, [area([0, 1], both.totals()[1..])], seed, options)
    for each in town.zones { expect each.gaps[0].gap.abs() <= one_each[0].count }
    for at, each in town.areas[0].gaps { expect each.gap.abs() <= 2 * one_each[at + 1].count }
  }
}

// README.md gives this as a limit of the fit.
test "a place can miss totals that can be met by much of its largest group" {
  set_time_limit(120s)

  // The copies 50, 10, 10, 500 and 5 would meet these, but no single swap leads toward them.
  given = Survey { examples: survey() + [home(:owned, List.filled(90, 80))] }
  for seed in 0..100 {
    place = given.place([aged(65, 200, 500), children(520), rented(510)], 575, seed)
    expect given.mix(place.sources) == [0, 59, 108, 402, 6] and place_gaps(place) == [40, 0, 0]
  }
}
