// What the totals can't tell apart gets its fair share, however small the place.

import ./homes { Survey, all_gaps, children, rented, survey, widest, zone }

test "light examples get their share of a small place" {
  given = Survey {
    examples: survey() + survey(),
    weights: List.filled(4, 1_000.0) + List.filled(4, 1.0),
  }

  targets = [rented(38), children(52)]
  var in_places = 0, in_towns = 0
  for seed in 0..1_000 {
    place = given.place(targets, 100, seed)
    town = given.town([zone(100, targets)], [], seed)
    if seed < 100 {
      expect widest(place.gaps) == 0 and widest(all_gaps(town)) == 0
    }

    in_places += place.sources.count(source => source >= 4)
    in_towns += town.zones[0].sources.count(source => source >= 4)
  }

  expect 50 <= in_places <= 150 and 50 <= in_towns <= 150
}
