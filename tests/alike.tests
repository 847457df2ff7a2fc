// What the totals can't tell apart gets its fair share, however small the place.

import synthpop { Options }
import ./homes {
  Survey, adults, all_homes, area, children, people, place_gaps, rented, survey, town_gaps, widest,
  zone,
}
import ./ranges { OneTo100, OneTo3, UpTo12 }

test "light examples get their share of a small place" {
  given = Survey {
    examples: survey() + survey(),
    weights: List.filled(4, 1_000.0) + List.filled(4, 1.0),
  }

  targets = [rented(38), children(52)]
  var in_places = 0, in_towns = 0
  for seed in 0..1_000 {
    place = given.place(targets, 100, seed)
    town = given.town([zone(100, targets)], [], seed)
    if seed < 100 {
      expect widest(place_gaps(place)) == 0 and widest(town_gaps(town)) == 0
    }

    in_places += place.sources.count(source => source >= 4)
    in_towns += town.zones[0].sources.count(source => source >= 4)
  }

  expect 50 <= in_places <= 150 and 50 <= in_towns <= 150
}

// Adds up, over many runs, what something got and what its share was.
type Tally { got: F64 = 0.0, due: F64 = 0.0, variance: F64 = 0.0 }

fn Tally.add(edit self, got: Int, due: F64) {
  @got += F64(got)
  @due += due
  @variance += min(due, 1.0)
}

// If each run rounds its share fairly, this fails less than once in a billion (by Bernstein).
fn Tally.is_fair(self) -> Bool { (@got - @due).abs() <= 7.0 * @variance.sqrt() + 15.0 }

// The totals are counted from drawn copies, and conflict unless `excess` is 0. The survey is listed
// twice, so each example has a twin. The second zone's total can't tell A from B either, or C from
// D.
test "examples that the totals can't tell apart share their copies by their weights" (
  weights: [OneTo100; 4],
  copies: [UpTo12; 4],
  excess: UpTo12,
) {
  start = List.filled(4, 1_000.0) + weights.map(weight => F64(weight))
  given = Survey { examples: survey() + survey(), weights: start }
  (size, renters, young) = (copies.sum(), copies[2] + copies[3], 2 * copies[1] + copies[3])
  targets = [rented(renters), children(young), children(young + excess)]
  zones = [zone(size, targets), zone(size, [rented(renters), rented(renters + excess)])]
  twins: List<List<Int>> = [[0, 4], [1, 5], [2, 6], [3, 7]]
  tenures: List<List<Int>> = [[0, 1, 4, 5], [2, 3, 6, 7]]
  var tallies = List.filled(3, List.filled(8, Tally {}))
  for seed in 0..200 {
    place = given.place(targets, size, seed)
    town = given.town(zones, [], seed)
    for at, sources in [place.sources, town.zones[0].sources, town.zones[1].sources] {
      mix = given.mix(sources)
      for alike in if at < 2 { twins } else { tenures } {
        per_weight = F64(alike.sum(each => mix[each])) / alike.sum(each => start[each])
        for example in alike {
          tallies[at][example].add(mix[example], per_weight * start[example])
        }
      }
    }
  }

  for tally in tallies.flat_map(row => row) { expect tally.is_fair() }
}

test "a lone farm is as likely to be rented as a home in the village beside it" {
  // The compromise is two rented homes in the ten.
  zones = [zone(1), zone(9)]
  areas = [area([0, 1], [rented(2), rented(3)])]
  farms = List.filled_by(2_000, seed => Survey {}.town(zones, areas, seed).zones[0].groups[0])

  // The standard error is 18.
  expect 340 <= farms.count(farm => farm.shared == :rented) <= 460
}

// The first two zones are in the same areas. The third has totals of its own, and the fourth has
// one that every home meets.
test "zones that the totals can't tell apart get the same mix on average" (
  weights: [OneTo100; 4],
  totals: [UpTo12; 4],
  small: OneTo3,
  other: UpTo12,
) {
  given = Survey { weights: weights.map(weight => F64(weight)) }
  sizes = [small, 2 * other, 5, small]
  zones = [
    zone(sizes[0]),
    zone(sizes[1]),
    zone(sizes[2], [rented(totals[0])]),
    zone(sizes[3], [all_homes(small)]),
  ]

  areas = [
    area([0, 1, 3], [children(totals[1])]),
    area([0, 1, 2, 3], [rented(totals[2]), people(4 * totals[3])]),
  ]

  alike = [0, 1, 3]
  var tallies = List.filled(4, List.filled(4, Tally {}))
  for seed in 0..300 {
    mixes = given.mixes(given.town(zones, areas, seed))
    for example in 0..4 {
      per_home = F64(alike.sum(at => mixes[at][example])) / F64(alike.sum(at => sizes[at]))
      for at in alike {
        tallies[at][example].add(mixes[at][example], per_home * F64(sizes[at]))
      }
    }
  }

  for tally in tallies.flat_map(row => row) { expect tally.is_fair() }
}

// Its own total tells the farm apart, so it isn't pooled, and the town's totals need a few swaps.
test "a tiny zone with a total of its own isn't changed by swaps that a large one could make" {
  zones = [zone(2, [rented(1)]), zone(998, [rented(499)])]
  areas = [area([0, 1], [children(520), adults(1_180), people(1_785)])]
  changed = List.filled_by(300, seed => {
    [before, after] = [0, Options {}.max_swaps].map(max_swaps => {
      town = Survey {}.town(zones, areas, seed, Options { max_swaps })
      Survey {}.mix(town.zones[0].sources)
    }) else panic("there are two runs")

    before[2] + before[3] == 1 and before != after
  })

  expect changed.count(each => each) < 10
}

test "a total that counts every home alike shows its gap, and changes nothing else" {
  targets = [rented(38), children(52)]
  for seed in 0..100 {
    place = Survey {}.place([all_homes(90)] + targets, 100, seed)
    expect place_gaps(place) == [10, 0, 0]
    expect place.sources == Survey {}.place(targets, 100, seed).sources
  }
}
