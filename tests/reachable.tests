// Totals that can be met are met.

import ./homes {
  Survey, Total, aged, all_gaps, alone, area, children, first_zones, home, people, rented, survey,
  widest, zone,
}

test "a town keeps its care homes" {
  set_time_limit(120s)

  // Only 100, 4,000, 4,000, 1,895 and 5 copies meet these.
  given = Survey { examples: survey() + [home(:owned, List.filled(40, 80))] }
  targets = [rented(5_895), people(24_090), aged(65, 200, 300), alone(4_100)]
  for seed in 0..100 {
    whole = given.town([zone(10_000, targets)], [], seed)
    expect given.mix(whole.zones[0].sources)[4] == 5
    expect widest(all_gaps(whole)) <= 2

    split = given.town(List.filled(10, zone(1_000)), [area(first_zones(10), targets)], seed)
    expect split.zones.sum(each => given.mix(each.sources)[4]) == 5
    expect widest(all_gaps(split)) <= 5
  }
}

test "a town meets totals that are far from its weights" {
  set_time_limit(120s)

  // Only 3,100, 100, 6,700 and 100 copies meet the first, and 100, 9,800 and 100 the second.
  families = [home(:owned, [40, 40] + List.filled(5, 9)), home(:owned, [40]), home(:owned, [40, 9])]
  cases: List<(Survey, List<Total>)> = [
    (Survey { weights: [100.0, 1.0, 1.0, 100.0] }, [rented(6_800), children(300), people(10_400)]),
    (Survey { examples: families, weights: [1.0, 1.0, 10.0] }, [children(600), people(10_700)]),
  ]

  (given, targets) = cases[each(0, 1)]
  for seed in 0..100 {
    expect widest(all_gaps(given.town([zone(10_000, targets)], [], seed))) <= 2

    split = given.town(List.filled(10, zone(1_000)), [area(first_zones(10), targets)], seed)
    expect widest(all_gaps(split)) <= 5
  }
}
