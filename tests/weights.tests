// Starting weights, in one place and in a town. An example is *withdrawn* if its weight is 0.

import random
import synthpop { Gap, Refusal, TownRefusal, Unmatched, UnmatchedIn, WeightCount, WeightRefusal }
import ./homes {
  Household, Survey, area, children, expect_within, home, place_gaps, rented, survey, very_old,
  zone,
}
import ./ranges { UpTo60 }

test "with no targets, the copies are in the weights' proportions, whatever their unit" {
  unit = each(1.0, 0.25, 37.4, F64.from_bits(1), F64.max_value() / 4.0)
  given = Survey { weights: [1.0, 2.0, 3.0, 4.0].map(weight => weight * unit) }
  for seed in 0..20 {
    expect given.place_mix([], 1_000, seed) == [100, 200, 300, 400]
  }
}

test "the weights settle what a total leaves open" {
  given = Survey { weights: [1.0, 3.0, 1.0, 4.0] }
  for seed in 0..100 {
    place = given.place([rented(500)], 1_000, seed)
    expect place.gaps[0].gap == 0
    expect_within(1, given.mix(place.sources), [125, 375, 100, 400])
  }
}

test "the totals come first, however far the weights are from them" {
  given = Survey { weights: [1_000.0, 1.0, 1.0, 1.0] }
  for seed in 0..50 {
    place = given.place([rented(3_800), children(5_200)], 10_000, seed)
    expect place_gaps(place) == [0, 0]
    expect_within(3, given.mix(place.sources), [5_359, 841, 281, 3_519])
  }
}

test "a withdrawn example isn't swapped in, even to close a gap" {
  given = Survey { weights: [1.0, each(0.0, -0.0), 1.0, 1.0] }
  place = given.place([children(16)], 10, seed: each(0..20))
  expect place.sources == List.filled(10, 3) and place.groups == List.filled(10, survey()[3])
  expect place.gaps == [Gap { name: "children", total: 16, count: 10, gap: -6 }]
}

test "the least weight above 0 isn't a withdrawal" {
  heavy = F64.max_value()
  given = Survey { weights: [heavy, F64.from_bits(1), heavy, heavy] }
  expect given.place([children(16)], 10).gaps[0].gap == 0
}

test "a single home is drawn by its weight" {
  given = Survey { weights: [1.0, 0.0, 1.0, 2.0] }
  counts = given.mix(List.filled_by(4_000, seed => given.place([], 1, seed).sources[0]))

  // The standard error is at most 32.
  expect counts[1] == 0 and 1_880 < counts[3] < 2_120
  expect 900 < counts[0] < 1_100 and 900 < counts[2] < 1_100
}

// This expects it of one place and of a town, and that neither uses a random number.
fn expect_refused(examples: [Household], weights: [F64], expected: WeightRefusal) {
  targets = [very_old(each(0, 2))]
  size = each(0, 10)
  var rng = random.new(1), untouched = random.new(1)
  expect synthpop.synthesize_weighted(
    examples,
    weights,
    targets,
    size,
    edit rng,
  ) fails WeightRefusal(given) and given == expected

  zones = [zone(size, targets)]
  areas = [area([0, each(0, 7)])]
  expect synthpop.synthesize_town_weighted(
    examples,
    weights,
    zones,
    areas,
    edit rng,
  ) fails WeightRefusal(also) and also == expected

  expect rng.next() == untouched.next()
}

test "the wrong number of weights is refused first, with both counts" {
  for (weights, examples) in [(3, 4), (5, 4), (0, 4), (1, 0)] {
    expected = WeightRefusal.wrong_count(WeightCount { weights, examples })
    expect_refused(survey()[..examples], [1.0, 2.0, 3.0, 4.0, -5.0][..weights], expected)
  }
}

test "the first weight that's negative, infinite or not a number is refused" {
  bad = each(-2.0, -F64.from_bits(1), F64.infinity(), -F64.infinity(), F64.nan())
  expect_refused(survey(), [1.0, bad, 1.0, F64.infinity()], :bad_weight(1))
}

test "a refusal of weights says what's wrong" {
  expect "{WeightRefusal.wrong_count(WeightCount { weights: 3, examples: 4 })}"
    == "3 weights for 4 examples"
  expect "{WeightRefusal.bad_weight(1)}"
    == "the weight at place 1 is negative, infinite or not a number"
}

test "a positive target that only withdrawn examples match is unmatched" {
  given = Survey { weights: [1.0, 0.0, 1.0, 0.0] }
  expect given.place([rented(3), children(2)], 10) fails Refusal.unmatched([
    Unmatched { index: 1, name: "children" },
  ])
  expect given.place_mix([rented(3), children(0)], 10) == [7, 0, 3, 0]
}

test "with every example withdrawn, only an empty population can be made" {
  given = Survey { weights: List.filled(4, 0.0) }
  expect given.place([], 0).groups.is_empty()
  expect given.place([], 1) fails Refusal.no_examples
}

test "with no targets, each example gets its share, rounded up or down" (
  parts: [u16; 4],
  size: u8,
  seed: u8,
) {
  whole = parts.sum(part => Int(part))
  if whole == 0 { return }

  given = Survey { weights: parts[..].map(part => F64(part) / 10.0) }
  town = given.town([zone(size), zone(size)], seed: seed)
  for mix in [given.place_mix([], size, seed)] + given.mixes(town) {
    for at, count in mix { expect (count * whole - Int(parts[at]) * size).abs() < whole }
  }
}

test "equal weights are the same as none, and a weight of 0 is the same as no example" (
  totals: [UpTo60; 2],
  size: UpTo60,
  seed: u8,
) {
  withdrawn = each(0..4)
  var weights = List.filled(4, 37.4), others = survey()
  weights[withdrawn] = 0.0
  _ = others.remove(withdrawn)

  targets = [rented(totals[0]), children(totals[1])]
  place = Survey { weights }.place(targets, size, seed)
  plain = Survey { examples: others }.place(targets, size, seed)
  expect place.groups == plain.groups and place.gaps == plain.gaps
  expect place.groups == place.sources.map(source => survey()[source])
}

test "every zone starts from the weights" {
  given = Survey { weights: [3.0, 1.0, 1.0, 4.0] }
  zones = [zone(100, [rented(0)]), zone(200)]
  for seed in 0..100 {
    town = given.town(zones, [area([0, 1], [rented(100)])], seed)
    expect town.zones[0].gaps[0].gap == 0 and town.areas[0].gaps[0].gap == 0
    expect_within(1, given.mix(town.zones[0].sources), [75, 25, 0, 0])
    expect_within(1, given.mix(town.zones[1].sources), [75, 25, 20, 80])
  }
}

test "a withdrawn example isn't swapped into any zone" {
  given = Survey { weights: [1.0, 0.0, 1.0, 1.0] }
  zones = [zone(10, [children(16)]), zone(5)]
  town = given.town(zones, [area([0, 1], [children(30)])], each(0..20))
  expect given.mixes(town) == [[0, 0, 0, 10], [0, 0, 0, 5]]
}

test "a town is refused as though its withdrawn examples weren't there" {
  target = Unmatched { index: 1, name: "children" }
  childless = Survey { weights: [1.0, 0.0, 1.0, 0.0] }
  expect childless.town(
    [zone(5)],
    [area([7], [rented(3), children(2)])],
  ) fails TownRefusal.unmatched([
    UnmatchedIn { level: :area, index: 0, name: "Area", target: named },
  ]) and named == target

  nobody = Survey { weights: List.filled(4, 0.0) }
  expect nobody.town([zone(1)], [area([7])]) fails TownRefusal.unknown_zone(_)
  expect nobody.town([zone(0), zone(1)]) fails TownRefusal.no_examples
  expect nobody.town([zone(0)]).zones[0].groups.is_empty()
}

test "in a town too, equal weights are the same as none, and 0 is the same as no example" (
  totals: [UpTo60; 3],
  sizes: [UpTo60; 2],
  seed: u8,
) {
  withdrawn = each(0..4)
  var weights = List.filled(4, 37.4), others = survey()
  weights[withdrawn] = 0.0
  _ = others.remove(withdrawn)

  zones = [zone(sizes[0], [rented(totals[0]), children(totals[1])]), zone(sizes[1])]
  areas = [area([0, 1], [children(totals[2])])]
  town = Survey { weights }.town(zones, areas, seed)
  plain = Survey { examples: others }.town(zones, areas, seed)
  expect town.areas == plain.areas
  for index, each in town.zones {
    expect each.groups == plain.zones[index].groups and each.gaps == plain.zones[index].gaps
    expect each.groups == each.sources.map(source => survey()[source])
  }
}

test "with no targets, a very light example still gets its share of many small zones" {
  given = Survey { weights: [24_999.0, 1.0, 0.0, 0.0] }
  lots = List.filled(10_000, zone(1))
  lucky = List.filled_by(40, seed => {
    given.town(lots, seed: seed).zones.count(each => each.sources[0] == 1)
  })

  // Its share of these 400,000 homes is 16, and the standard error is 4.
  expect 4 < lucky.sum() < 28
}

test "rescaling doesn't stop while very light examples are still growing" {
  // Only the two large families can give more children than there are rented homes.
  heavy = each(1e3, 1e9, 1e15)
  given = Survey { examples: survey() + [survey()[1]], weights: [heavy, 1.0, 0.0, heavy, 3.0] }
  targets = [rented(3_800), children(3_880)]
  seed = each(1..=3)
  town = given.town([zone(10_000, targets)], seed: seed)
  for mix in [given.place_mix(targets, 10_000, seed)] + given.mixes(town) {
    expect_within(1, mix, [6_160, 10, 0, 3_800, 30])
  }
}

test "weights under 1e-180 of the heaviest all count as that much" {
  given = Survey { examples: survey()[..2] + [survey()[1]], weights: [1.0, 1e-200, 1e-250] }
  for seed in 0..100 {
    expect given.place_mix([children(80)], 100, seed) == [60, 20, 20]
  }
}

test "kinds under 1e-180 of the heaviest kind all count as that much too" {
  // A and D are each listed twice. The totals leave it to the weights how many rented homes are D.
  [a, _, c, d] = survey() else panic("the survey has four homes")
  given = Survey {
    examples: [a, a, c, d, d, home(:rented, [30, 3, 4])],
    weights: [1.0, 1.0] + List.filled(4, 1e-200),
  }

  // If D kept twice the weight of the others, they'd have 30 copies each, and it would have 60.
  expect given.place_mix([rented(120), children(120)], 200) == [40, 40, 40, 20, 20, 40]
}
