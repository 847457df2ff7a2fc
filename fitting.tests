import ./margins { across, margin }
import ./tests/ranges { UpTo3 }

fn place_weights(margins: [Margin], start: [F64], size: Size, max_rounds: Size) -> List<F64> {
  fit_weights(margins.map(each => Margin { ..each, zones: [0] }), start, [size], max_rounds)[0]
}

fn are_near(weights: [F64], expected: [F64]) -> Bool {
  weights.size == expected.size
    and every at in 0..weights.size { (weights[at] - expected[at]).abs() < 0.01 }
}

test "a table's cells are the products of its row and column shares" {
  margins = [margin(30, [1, 1, 0, 0]), margin(60, [1, 0, 1, 0])]
  expect are_near(place_weights(margins, [1.0; 4], 100, 1_000), [18.0, 12.0, 42.0, 28.0])
}

test "a total of members changes the balance of small and large groups" {
  // Everyone counts, so scaling all of the matching examples alike would get nowhere.
  expect are_near(place_weights([margin(160, [1, 3])], [1.0; 2], 100, 1_000), [70.0, 30.0])
}

test "of the weights that meet the totals, it finds the most even" {
  // Those are in a geometric series.
  expect are_near(place_weights([margin(110, [1, 2, 3])], [1.0; 3], 70, 1_000), [40.0, 20.0, 10.0])
}

test "a total of zero takes the weight from its examples" {
  margins = [margin(0, [2, 0, 0]), margin(0, [0, 0, 0]), margin(4, [1, 1, 0])]
  expect are_near(place_weights(margins, [1.0; 3], 10, 1_000), [0.0, 4.0, 6.0])
}

test "a rare, large group is fitted with the rest" {
  // Taken one at a time, each of these totals would nearly undo the other's step.
  margins = [margin(2, [0, 0, 1]), margin(2_000 + 700 + 600, [1, 2, 1_000])]
  expect are_near(place_weights(margins, [1.0; 3], 1_002, 100), [700.0, 300.0, 2.0])
}

test "with no rounds, the weights stay equal" {
  expect place_weights([margin(9, [1, 0])], [1.0; 2], 10, 0) == [5.0, 5.0]
}

test "whatever the totals, the weights are positive and add up to the size" (
  rows: List<(Size, [Size; 4])>,
  size: Size,
) {
  margins = rows.map(((total, amounts)) => margin(total, copy amounts[..]))
  wanted = max(size, 1)
  weights = place_weights(margins, [1.0; 4], wanted, 200)
  expect weights.all(weight => weight > 0.0)
  expect (weights.sum(weight => weight) / F64(wanted) - 1.0).abs() < 1e-9
}

// Rounding panics on weights that aren't usable, and no proof rules that out. These go to the ends
// of every range, and run long enough for conflicting totals to push a weight to its floor.
test "the weights stay usable for the most extreme totals, groups and sizes" {
  totals: List<Size> = [0, 1, 1 << 56]
  amounts: List<Size> = [0, 1, 1 << 48]
  size = each(1, 1 << 56)
  first = margin(each(totals), [each(amounts), each(amounts), 1])
  for total in totals {
    for amount in amounts {
      weights = place_weights([first, margin(total, [amount, 2, 0])], [1.0; 3], size, 1_000)
      expect weights.all(weight => weight > 0.0)
      expect (weights.sum(weight => weight) / F64(size) - 1.0).abs() < 1e-9
    }
  }
}

fn zone_weights(
  margins: [Margin],
  start: [F64],
  sizes: [Size],
  max_rounds: Size = 1_000,
) -> List<List<F64>> {
  fit_weights(margins, start, sizes, max_rounds)
}

test "a total for several zones gives each the same mix, and leaves the others alone" {
  weights = zone_weights([across([0, 2], 10, [1, 0])], [1.0; 2], [10, 6, 40])
  expect are_near(weights.flat_map(row => row), [2.0, 8.0, 3.0, 3.0, 8.0, 32.0])
}

test "the zones' totals and the areas' are met together" {
  margins = [across([0, 1], 7, [1, 0]), across([1, 2], 12, [1, 0]), across([2], 8, [1, 0])]
  weights = zone_weights(margins, [1.0; 2], [10, 10, 10])
  expect are_near(weights.flat_map(row => row), [3.0, 7.0, 4.0, 6.0, 8.0, 2.0])
}

test "a total that needs the most from every group is met" {
  margins = [across([0], 10, [1, 0, 1]), across([1, 2], 24, [2, 3, 0])]
  weights = zone_weights(margins, [1.0; 3], [10, 5, 3])
  expect are_near(weights.flat_map(row => row), [5.0, 0.0, 5.0, 0.0, 5.0, 0.0, 0.0, 3.0, 0.0])
}

test "an empty zone has no weight, and a total with nothing to count changes none" {
  margins = [across([0], 5, [1, 0]), across([], 3, [0, 1]), across([0, 1], 4, [1, 0])]
  weights = zone_weights(margins, [1.0; 2], [0, 10])
  expect weights[0] == [0.0, 0.0] and are_near(weights[1], [4.0, 6.0])
}

test "rounds stop once the weights do, even if the totals conflict" {
  margins = [across([0], 40, [1, 0]), across([1], 40, [1, 0]), across([0, 1], 120, [1, 0])]
  weights = zone_weights(margins, [1.0; 2], [100, 100], max_rounds: 1 << 56)
  expect weights.all(row => (row[0] + row[1] - 100.0).abs() < 1e-9)
}

fn expect_usable(weights: [List<F64>], sizes: [Size]) {
  for zone, size in sizes {
    expect weights[zone].all(weight => if size > 0 { weight > 0.0 } else { weight == 0.0 })
    expect (weights[zone].sum(weight => weight) - F64(size)).abs() <= F64(size) * 1e-9
  }
}

test "whatever the totals, each zone's weights are positive and add up to its size" (
  rows: List<([Bool; 3], Size, [Size; 3])>,
  sizes: [Size; 3],
) {
  margins = rows.map(((covers, total, amounts)) => {
    across([Size(0), 1, 2].filter(zone => covers[zone]), total, copy amounts[..])
  })

  expect_usable(zone_weights(margins, [1.0; 3], sizes, 200), sizes)
}

test "the zones' weights stay usable for the most extreme totals, groups and sizes" {
  totals: List<Size> = [0, 1, 1 << 56]
  amounts: List<Size> = [0, 1, 1 << 48]
  sizes: List<Size> = [each(1, 1 << 56), 1, 1 << 56]
  first = across([0, 1], each(totals), [each(amounts), each(amounts), 1])
  for total in totals {
    for amount in amounts {
      margins = [first, across([1, 2], total, [amount, 2, 0]), across([1], 1, [0, 1, amount])]
      expect_usable(zone_weights(margins, [1.0; 3], sizes), sizes)
    }
  }
}

test "a zone that's slow to fit isn't cut short by the many that are done" {
  // Taken one at a time, each of these totals would nearly undo the other's step.
  margins = [across([7], 2, [0, 0, 1]), across([7], 2_000 + 700 + 600, [1, 2, 1_000])]
  weights = zone_weights(margins, [1.0; 3], List.filled(20, 1_002), 100)
  expect (weights[7][0] - 700.0).abs() < 0.1 and (weights[7][1] - 300.0).abs() < 0.1
}

test "with no rounds, the weights are the starting ones' shares of each size, whatever their unit" {
  unit = each(1.0, 37.4, F64.from_bits(1), F64.max_value() / 4.0)
  expect are_near(place_weights([margin(9, [1, 0])], [unit, 4.0 * unit], 10, 0), [2.0, 8.0])

  weights = zone_weights([margin(9, [1, 0])], [unit, 4.0 * unit], [10, 0, 5], max_rounds: 0)
  expect are_near(weights.flat_map(row => row), [2.0, 8.0, 0.0, 0.0, 1.0, 4.0])
}

test "examples keep their proportions even if totals of zero rule them all out" {
  start = [1.0, 3.0]
  expect are_near(place_weights([margin(0, [1, 1])], start, 100, 1_000), [25.0, 75.0])

  weights = zone_weights([across([0, 1], 0, [1, 1]), across([2], 0, [1, 1])], start, [4, 8, 12])
  expect are_near(weights.flat_map(row => row), [1.0, 3.0, 2.0, 6.0, 3.0, 9.0])
}

test "whatever the totals, two examples that they can't tell apart keep their proportions" (
  rows: List<(UpTo3, [UpTo3; 2])>,
  parts: [u16; 3],
) {
  start = parts.map(part => F64(part) + 0.5)
  margins = rows.map(((total, amounts)) => margin(total, [amounts[0], amounts[0], amounts[1]]))
  shared = margins.map(each => Margin { ..each, zones: [0, 1] })
  for row in [place_weights(margins, start, 3, 200)] + zone_weights(shared, start, [1, 2], 200) {
    expect (row[0] / row[1] * start[1] / start[0] - 1.0).abs() < 1e-9
  }
}

test "the weights stay usable from the most extreme starts" {
  totals: List<Size> = [0, 1, 1 << 56]
  amounts: List<Size> = [0, 1, 1 << 48]
  ends = [F64.from_bits(1), F64.max_value()]
  start = [each(ends), each(ends), each(ends)]
  sizes: List<Size> = [1, 1 << 56]
  first = margin(each(totals), [each(amounts), 0, 1])
  for total in totals {
    for amount in amounts {
      margins = [first, across([0, 1], total, [amount, 2, 0])]
      expect_usable(sizes.map(size => place_weights(margins, start, size, 1_000)), sizes)
      expect_usable(zone_weights(margins, start, sizes), sizes)
    }
  }
}

test "totals that conflict give way in proportion" {
  // They add up to 1,100, and there are only 550 groups.
  margins = [margin(1_000, [1, 0]), margin(100, [0, 1])]
  expect are_near(place_weights(margins, [1.0; 2], 550, 1_000), [500.0, 50.0])
}

test "totals of zero that conflict are settled even in a vast place" {
  margins = [margin(0, [1, 0, 40]), margin(0, [0, 2, 3])]
  weights = place_weights(margins, [1.0; 3], 1_000_000, 1_000)
  expect are_near(weights, [800_000.0, 200_000.0, 0.0])
}

// The misfit is convex, so it's least when no weight would be better spent on another example.
test "whatever the totals, no weights have a lower misfit" (
  rows: List<([Bool; 3], u8, [UpTo3; 4])>,
  parts: [u16; 4],
  sizes: [u8; 3],
) {
  margins = rows.map(((covers, total, amounts)) => {
    across([Size(0), 1, 2].filter(zone => covers[zone]), total, amounts.map(each => Size(each)))
  })

  start = parts.map(part => F64(part) + 0.5)
  weights = zone_weights(margins, start, sizes.map(size => Size(size)), 10_000)
  var costs = List.filled(3, [0.0; 4])
  for each in margins {
    amounts = each.amounts.map(amount => F64(amount))
    gap = each.zones.sum(zone => dot(amounts, weights[zone])) - F64(each.total)
    for zone in each.zones {
      add_scaled(edit costs[zone], gap / F64(max(each.total, 1)), amounts)
    }
  }

  for zone, row in costs {
    least = row.min_by(cost => cost) else panic("there are four examples")
    expect dot(row.map(cost => cost - least), weights[zone]) < 0.01
  }
}
