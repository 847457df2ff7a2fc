// When totals conflict, the compromise is shared as fairly as totals that agree would be.

import ./homes {
  Survey, adults, area, children, expect_within, people, place_gaps, rented, renters, town_gaps,
  zone,
}
import ./ranges { OneTo100, OneTo30 }

test "the weights settle what two totals of rented homes leave open, in either order" {
  set_time_limit(120s)
  given = Survey { weights: [1.0, 99.0, 1.0, 99.0] }
  targets = each([4_000, 4_200], [4_200, 4_000]).map(total => rented(total))
  for seed in 0..100 {
    mix = given.mix(given.place(targets, 10_000, seed).sources)
    expect mix[2] + mix[3] == 4_098
    expect_within(3, mix, [59, 5_843, 41, 4_057])
  }
}

test "the weights settle what's left open when zones conflict with their town" {
  set_time_limit(120s)
  given = Survey { weights: [100.0, 1.0, 100.0, 1.0] }
  zones = List.filled(2, zone(5_000, [rented(1_900)]))
  for seed in 0..100 {
    for each in given.town(zones, [area([0, 1], [rented(3_990)])], seed).zones {
      expect_within(3, given.mix(each.sources), [3_024, 30, 1_927, 19])
    }
  }
}

// A total is this many percent off.
type Error = Int where -10 <= it <= 10

fn off_by(error: Error, total: Size) -> Size { total * (100 + error) / 100 }

// These totals tell all four examples apart, and still leave one choice open.
test "totals that conflict give the same mix as asking for their compromise" (
  weights: [OneTo100; 4],
  errors: [Error; 4],
  seed: u8,
) {
  given = Survey { weights: weights.map(weight => F64(weight)) }
  targets = [
    rented(off_by(errors[0], 1_900)),
    children(off_by(errors[1], 2_600)),
    rented(off_by(errors[2], 1_900)),
    children(off_by(errors[3], 2_600)),
  ]

  place = given.place(targets, 5_000, seed)
  town = given.town([zone(5_000, targets[..2])], [area([0], targets[2..])], seed).zones[0]
  for (sources, gaps) in [(place.sources, place.gaps), (town.sources, town.gaps)] {
    agreed = given.place([rented(gaps[0].count), children(gaps[1].count)], 5_000, seed)
    expect_within(6, given.mix(sources), given.mix(agreed.sources))
  }
}

test "a hamlet beside a city gets its share of the children" {
  set_time_limit(120s)
  (own, city_is_first) = each((false, false), (false, true), (true, false))
  hamlet = zone(100, if own { [rented(38)] } else { [] })
  city = zone(9_900, if own { [rented(3_762)] } else { [] })
  zones = if city_is_first { [city, hamlet] } else { [hamlet, city] }
  areas = [area([0, 1], [children(5_200), adults(11_800), people(17_850)])]
  var sum = 0
  for seed in 0..1_000 {
    town = Survey {}.town(zones, areas, seed)
    count = town.zones[Int(city_is_first)].groups.sum(group => group.members.count(age => age < 18))
    if seed < 100 {
      expect 45 <= count <= 61
      expect_within(4, town.areas[0].gaps.map(each => each.gap), [127, 288, -435])
    }

    sum += count
  }

  expect 52_000 <= sum <= 55_000
}

test "small zones get their share of the rented homes when areas conflict" {
  set_time_limit(120s)
  zones = [20, 200, 4_780, 5_000].map(size => zone(size))
  areas = [
    area([0, 1, 2], [rented(2_000)]),
    area([3], [rented(2_000)]),
    area([0, 1, 2, 3], [rented(4_200)]),
  ]

  for seed in 0..100 {
    town = Survey {}.town(zones, areas, seed)
    expect 6 <= renters(town)[0] <= 10 and 79 <= renters(town)[1] <= 85
    expect_within(2, town_gaps(town), [49, 49, -102])
  }
}

// The zones have no totals of their own, or ones that are in proportion to their sizes.
test "each zone takes its share of a compromise, in proportion to its size" (
  weights: [OneTo100; 4],
  errors: [Error; 3],
  tens: [OneTo30; 2],
  has_own: Bool,
  seed: u8,
) {
  given = Survey { weights: weights.map(weight => F64(weight)) }
  sizes = [10 * tens[0], 5_000 - 10 * (tens[0] + tens[1]), 10 * tens[1]]
  zones = sizes.map(size => zone(size, if has_own { [rented(size * 4 / 10)] } else { [] }))
  targets = [
    children(off_by(errors[0], 2_600)),
    adults(off_by(errors[1], 5_900)),
    people(off_by(errors[2], 8_500)),
  ]

  town = given.town(zones, [area([0, 1, 2], targets)], seed)
  whole = given.mix(town.zones.flat_map(each => each.sources))
  for at, size in sizes {
    expect_within(6, given.mix(town.zones[at].sources), whole.map(count => count * size / 5_000))
  }
}

test "totals that are far too large for the size aren't refused" {
  for seed in 0..100 {
    place = Survey {}.place([rented(3_800), children(5_200)], 1_000, seed)
    expect Survey {}.mix(place.sources) == [0, 156, 0, 844]
    expect place_gaps(place) == [-2_956, -4_044]
  }
}

test "a zone's total of 0 gives way to its area's like a total of 1" {
  zones = List.filled(2, zone(100, [rented(0)]))
  for seed in 0..100 {
    town = Survey {}.town(zones, [area([0, 1], [rented(50)])], seed)
    expect renters(town) == [1, 1] and town_gaps(town) == [1, 1, -48]
  }
}

test "the one zone with no total of its own takes up all that it can of its area's" {
  zones = [zone(100, [rented(40)], "North"), zone(100, name: "South")]
  for seed in 0..100 {
    within_reach = Survey {}.town(zones, [area([0, 1], [rented(120)])], seed)
    expect renters(within_reach) == [40, 80] and town_gaps(within_reach) == [0, 0]

    beyond = Survey {}.town(zones, [area([0, 1], [rented(150)])], seed)
    expect renters(beyond) == [42, 100] and town_gaps(beyond) == [2, -8]
  }
}
