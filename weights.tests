import random
import ./tests/ranges { UpTo60 }

type Tenure = owned | rented
type Household = Group<Tenure, Int>  // A member is just an age.
type Total = Target<Tenure, Int>

// These are the README's A, B, C and D.
fn survey() -> List<Household> {
  [
    Group { shared: :owned, members: [78] },
    Group { shared: :owned, members: [41, 39, 9, 6] },
    Group { shared: :rented, members: [24] },
    Group { shared: :rented, members: [33, 3] },
  ]
}

fn is_rented(home: Household) -> Bool { home.shared == :rented }
fn is_aged(age: Int, from: Int, to: Int) -> Bool { from <= age <= to }

fn rented(total: Size) -> Total { Target { name: "rented", total, counts: :groups(is_rented) } }

fn children(total: Size) -> Total {
  Target { name: "children", total, counts: :members(is_aged(_, 0, 17)) }
}

// No example matches this.
fn very_old(total: Size) -> Total {
  Target { name: "aged 90 or more", total, counts: :members(is_aged(_, 90, 200)) }
}

fn run(weights: [F64], targets: [Total], size: Size, seed: Int = 1) -> Population<Tenure, Int> {
  var rng = random.new(seed)
  synthesize_weighted(survey(), weights, targets, size, edit rng)
}

fn zone(size: Size, take targets: List<Total> = []) -> Zone<Tenure, Int> {
  Zone { name: "Zone", size, targets }
}

fn area(take zones: List<Int>, take targets: List<Total> = []) -> Area<Tenure, Int> {
  Area { name: "Area", zones, targets }
}

fn run_town(
  weights: [F64],
  zones: [Zone<Tenure, Int>],
  areas: [Area<Tenure, Int>] = [],
  seed: Int = 1,
) -> Town<Tenure, Int> {
  var rng = random.new(seed)
  synthesize_town_weighted(survey(), weights, zones, areas, edit rng)
}

// Returns how many copies there are of A, B, C and D.
fn mix(sources: [Size]) -> List<Int> {
  List.filled_by(4, at => sources.count(source => source == at))
}

fn expect_within(slack: Int, sources: [Size], expected: [Int]) {
  for at, count in mix(sources) { expect (count - expected[at]).abs() <= slack }
}

test "with no targets, the copies are in the weights' proportions, whatever their unit" {
  unit = each(1.0, 0.25, 37.4, F64.from_bits(1), F64.max_value() / 4.0)
  weights = [1.0, 2.0, 3.0, 4.0].map(weight => weight * unit)
  for seed in 0..20 {
    expect mix(run(weights, [], 1_000, seed).sources) == [100, 200, 300, 400]
  }
}

test "the weights settle what a total leaves open" {
  for seed in 0..100 {
    place = run([1.0, 3.0, 1.0, 4.0], [rented(500)], 1_000, seed)
    expect place.gaps[0].gap == 0
    expect_within(1, place.sources, [125, 375, 100, 400])
  }
}

test "the totals come first, however far the weights are from them" {
  for seed in 0..50 {
    place = run([1_000.0, 1.0, 1.0, 1.0], [rented(3_800), children(5_200)], 10_000, seed)
    expect place.gaps.map(each => each.gap) == [0, 0]
    expect_within(3, place.sources, [5_359, 841, 281, 3_519])
  }
}

test "a withdrawn example isn't swapped in, even to close a gap" {
  place = run([1.0, each(0.0, -0.0), 1.0, 1.0], [children(16)], 10, seed: each(0..20))
  expect place.sources == List.filled(10, 3) and place.groups == List.filled(10, survey()[3])
  expect place.gaps == [Gap { name: "children", total: 16, count: 10, gap: -6 }]
}

test "the least weight above 0 isn't a withdrawal" {
  heavy = F64.max_value()
  expect run([heavy, F64.from_bits(1), heavy, heavy], [children(16)], 10).gaps[0].gap == 0
}

test "a single home is drawn by its weight" {
  counts = mix(List.filled_by(4_000, seed => run([1.0, 0.0, 1.0, 2.0], [], 1, seed).sources[0]))

  // The standard error is at most 32.
  expect counts[1] == 0 and 1_880 < counts[3] < 2_120
  expect 900 < counts[0] < 1_100 and 900 < counts[2] < 1_100
}

// This expects it of one place and of a town, and that neither uses a random number.
fn expect_refused(examples: [Household], weights: [F64], expected: WeightRefusal) {
  targets = [very_old(each(0, 2))]
  size = each(0, 10)
  var rng = random.new(1), untouched = random.new(1)
  expect synthesize_weighted(examples, weights, targets, size, edit rng) fails WeightRefusal(given)
    and given == expected

  zones = [zone(size, targets)]
  areas = [area([0, each(0, 7)])]
  expect synthesize_town_weighted(examples, weights, zones, areas, edit rng) fails WeightRefusal(
    also
  ) and also == expected

  expect rng.next() == untouched.next()
}

test "the wrong number of weights is refused first, with both counts" {
  for (weights, examples) in [(3, 4), (5, 4), (0, 4), (1, 0)] {
    expected = WeightRefusal.wrong_count(WeightCount { weights, examples })
    expect_refused(survey()[..examples], [1.0, 2.0, 3.0, 4.0, -5.0][..weights], expected)
  }
}

test "the first weight that's negative, infinite or not a number is refused" {
  bad = each(-2.0, -F64.from_bits(1), F64.infinity(), -F64.infinity(), F64.nan())
  expect_refused(survey(), [1.0, bad, 1.0, F64.infinity()], :bad_weight(1))
}

test "a refusal of weights says what's wrong" {
  expect "{WeightRefusal.wrong_count(WeightCount { weights: 3, examples: 4 })}"
    == "3 weights for 4 examples"
  expect "{WeightRefusal.bad_weight(1)}"
    == "the weight at place 1 is negative, infinite or not a number"
}

test "a positive target that only withdrawn examples match is unmatched" {
  weights = [1.0, 0.0, 1.0, 0.0]
  expect run(weights, [rented(3), children(2)], 10) fails Refusal.unmatched([
    Unmatched { index: 1, name: "children" },
  ])
  expect mix(run(weights, [rented(3), children(0)], 10).sources) == [7, 0, 3, 0]
}

test "with every example withdrawn, only an empty population can be made" {
  expect run([0.0; 4], [], 0).groups.is_empty()
  expect run([0.0; 4], [], 1) fails Refusal.no_examples
}

test "with no targets, each example gets its share, rounded up or down" (
  parts: [u16; 4],
  size: u8,
  seed: u8,
) {
  whole = parts.sum(part => Int(part))
  if whole == 0 { return }

  weights = parts.map(part => F64(part) / 10.0)
  town = run_town(weights, [zone(size), zone(size)], seed: seed)
  for sources in [run(weights, [], size, seed).sources] + town.zones.map(each => each.sources) {
    for at, count in mix(sources) { expect (count * whole - Int(parts[at]) * size).abs() < whole }
  }
}

test "equal weights are the same as none, and a weight of 0 is the same as no example" (
  totals: [UpTo60; 2],
  size: UpTo60,
  seed: u8,
) {
  withdrawn = each(0..4)
  var weights = [37.4; 4], others = survey(), rng = random.new(seed)
  weights[withdrawn] = 0.0
  _ = others.remove(withdrawn)

  targets = [rented(totals[0]), children(totals[1])]
  place = run(weights, targets, size, seed)
  plain = synthesize(others, targets, size, edit rng)
  expect place.groups == plain.groups and place.gaps == plain.gaps
  expect place.groups == place.sources.map(source => survey()[source])
}

test "every zone starts from the weights" {
  zones = [zone(100, [rented(0)]), zone(200)]
  for seed in 0..100 {
    town = run_town([3.0, 1.0, 1.0, 4.0], zones, [area([0, 1], [rented(100)])], seed)
    expect town.zones[0].gaps[0].gap == 0 and town.areas[0].gaps[0].gap == 0
    expect_within(1, town.zones[0].sources, [75, 25, 0, 0])
    expect_within(1, town.zones[1].sources, [75, 25, 20, 80])
  }
}

test "a withdrawn example isn't swapped into any zone" {
  zones = [zone(10, [children(16)]), zone(5)]
  town = run_town([1.0, 0.0, 1.0, 1.0], zones, [area([0, 1], [children(30)])], each(0..20))
  expect town.zones.map(each => mix(each.sources)) == [[0, 0, 0, 10], [0, 0, 0, 5]]
}

test "a town is refused as though its withdrawn examples weren't there" {
  target = Unmatched { index: 1, name: "children" }
  expect run_town(
    [1.0, 0.0, 1.0, 0.0],
    [zone(5)],
    [area([7], [rented(3), children(2)])],
  ) fails TownRefusal.unmatched([
    UnmatchedIn { level: :area, index: 0, name: "Area", target: named },
  ]) and named == target

  expect run_town([0.0; 4], [zone(1)], [area([7])]) fails TownRefusal.unknown_zone(_)
  expect run_town([0.0; 4], [zone(0), zone(1)]) fails TownRefusal.no_examples
  expect run_town([0.0; 4], [zone(0)]).zones[0].groups.is_empty()
}

test "in a town too, equal weights are the same as none, and 0 is the same as no example" (
  totals: [UpTo60; 3],
  sizes: [UpTo60; 2],
  seed: u8,
) {
  withdrawn = each(0..4)
  var weights = [37.4; 4], others = survey(), rng = random.new(seed)
  weights[withdrawn] = 0.0
  _ = others.remove(withdrawn)

  zones = [zone(sizes[0], [rented(totals[0]), children(totals[1])]), zone(sizes[1])]
  areas = [area([0, 1], [children(totals[2])])]
  town = run_town(weights, zones, areas, seed)
  plain = synthesize_town(others, zones, areas, edit rng)
  expect town.areas == plain.areas
  for index, each in town.zones {
    expect each.groups == plain.zones[index].groups and each.gaps == plain.zones[index].gaps
    expect each.groups == each.sources.map(source => survey()[source])
  }
}

test "with no targets, a very light example still gets its share of many small zones" {
  lots = List.filled(10_000, zone(1))
  lucky = List.filled_by(40, seed => {
    run_town([24_999.0, 1.0, 0.0, 0.0], lots, seed: seed).zones.count(each => each.sources[0] == 1)
  })

  // Its share of these 400,000 homes is 16, and the standard error is 4.
  expect 4 < lucky.sum() < 28
}

test "rescaling doesn't stop while very light examples are still growing" {
  // Only the two large families can give more children than there are rented homes.
  examples = survey() + [survey()[1]]
  heavy = each(1e3, 1e9, 1e15)
  weights = [heavy, 1.0, 0.0, heavy, 3.0]
  targets = [rented(3_800), children(3_880)]
  var rng = random.new(each(1..=3))
  place = synthesize_weighted(examples, weights, targets, 10_000, edit rng)
  expect_within(1, place.sources, [6_160, 10, 0, 3_800])

  town = synthesize_town_weighted(examples, weights, [zone(10_000, targets)], [], edit rng)
  expect_within(1, town.zones[0].sources, [6_160, 10, 0, 3_800])
}
