import ./margins { across, margin }
import ./tests/ranges { UpTo3 }

const enough_rounds = 1_000

fn first_indexes(count: Size) -> List<Size> { List.filled_by(count, index => Size(index)) }

// `expected` has each pool's weights in turn.
fn are_near(weights: [List<F64>], expected: [F64]) -> Bool {
  all = weights.flat_map(row => row)
  all.size == expected.size and every at in 0..all.size { (all[at] - expected[at]).abs() < 0.01 }
}

test "a table's cells are the products of its row and column shares" {
  margins = [margin(30, [1, 1, 0, 0]), margin(60, [1, 0, 1, 0])]
  weights = fit_weights(margins, [1.0; 4], [100], enough_rounds)
  expect are_near(weights, [18.0, 12.0, 42.0, 28.0])
}

test "a total of members changes the balance of small and large groups" {
  // Everyone counts, so scaling all of the matching kinds alike would get nowhere.
  weights = fit_weights([margin(160, [1, 3])], [1.0; 2], [100], enough_rounds)
  expect are_near(weights, [70.0, 30.0])
}

test "of the weights that meet the totals, it finds the most even" {
  // Those are in a geometric series.
  weights = fit_weights([margin(110, [1, 2, 3])], [1.0; 3], [70], enough_rounds)
  expect are_near(weights, [40.0, 20.0, 10.0])
}

test "a total of zero takes the weight from its kinds" {
  margins = [margin(0, [2, 0, 0]), margin(0, [0, 0, 0]), margin(4, [1, 1, 0])]
  weights = fit_weights(margins, [1.0; 3], [10], enough_rounds)
  expect are_near(weights, [0.0, 4.0, 6.0])
}

test "a rare, large group is fitted with the rest" {
  // Taken one at a time, each of these totals would nearly undo the other's step.
  margins = [margin(2, [0, 0, 1]), margin(2_000 + 700 + 600, [1, 2, 1_000])]
  weights = fit_weights(margins, [1.0; 3], [1_002], 100)
  expect are_near(weights, [700.0, 300.0, 2.0])
}

test "a total for several pools gives each the same mix, and leaves the others alone" {
  weights = fit_weights([across([0, 2], 10, [1, 0])], [1.0; 2], [10, 6, 40], enough_rounds)
  expect are_near(weights, [2.0, 8.0, 3.0, 3.0, 8.0, 32.0])
}

test "the pools' totals and the areas' are met together" {
  margins = [across([0, 1], 7, [1, 0]), across([1, 2], 12, [1, 0]), across([2], 8, [1, 0])]
  weights = fit_weights(margins, [1.0; 2], [10, 10, 10], enough_rounds)
  expect are_near(weights, [3.0, 7.0, 4.0, 6.0, 8.0, 2.0])
}

test "a total that needs the most from every group is met" {
  margins = [across([0], 10, [1, 0, 1]), across([1, 2], 24, [2, 3, 0])]
  weights = fit_weights(margins, [1.0; 3], [10, 5, 3], enough_rounds)
  expect are_near(weights, [5.0, 0.0, 5.0, 0.0, 5.0, 0.0, 0.0, 3.0, 0.0])
}

test "an empty pool has no weight, and a total with nothing to count changes none" {
  margins = [across([0], 5, [1, 0]), across([], 3, [0, 1]), across([0, 1], 4, [1, 0])]
  weights = fit_weights(margins, [1.0; 2], [0, 10], enough_rounds)
  expect weights[0] == [0.0, 0.0] and are_near(weights[1..], [4.0, 6.0])
}

test "rescaling ends at the compromise, even with no limit on its rounds" {
  margins = [across([0], 40, [1, 0]), across([1], 40, [1, 0]), across([0, 1], 120, [1, 0])]
  weights = fit_weights(margins, [1.0; 2], [100, 100], 1 << 56)
  expect are_near(weights, [48.0, 52.0, 48.0, 52.0])
  expect weights.all(row => (row[0] + row[1] - 100.0).abs() < 1e-9)
}

fn expect_usable(margins: [Margin], start: [F64], sizes: [Size], max_rounds: Size = enough_rounds) {
  weights = fit_weights(margins, start, sizes, max_rounds)
  for pool, size in sizes {
    expect weights[pool].all(weight => if size > 0 { weight > 0.0 } else { weight == 0.0 })
    expect (weights[pool].sum(weight => weight) - F64(size)).abs() <= F64(size) * 1e-9
  }
}

test "whatever the totals, each pool's weights are positive and add up to its size" (
  rows: List<([Bool; 3], Size, [Size; 4])>,
  sizes: [Size; 3],
) {
  (pool_count, kind_count) = each((1, 4), (3, 3))
  margins = rows.map(((covers, total, amounts)) => {
    covered = first_indexes(pool_count).filter(pool => covers[pool] or pool_count == 1)
    across(covered, total, copy amounts[..kind_count])
  })

  expect_usable(margins, List.filled(kind_count, 1.0), sizes[..pool_count], 200)
}

const extreme_totals: List<Size> = [0, 1, 1 << 56]
const extreme_amounts: List<Size> = [0, 1, 1 << 48]

// Rounding panics on weights that aren't usable, and no proof rules that out. This test and the
// next go to the ends of every range, and run long enough for conflicting totals to push a weight
// to its floor.
test "the weights stay usable for the most extreme totals, groups and sizes" {
  size = each(1, 1 << 56)
  first = margin(each(extreme_totals), [each(extreme_amounts), each(extreme_amounts), 1])
  for total in extreme_totals {
    for amount in extreme_amounts {
      second = margin(total, [amount, 2, 0])
      overlapping = [
        Margin { ..first, covered: [0, 1] },
        Margin { ..second, covered: [1, 2] },
        across([1], 1, [0, 1, amount]),
      ]
      expect_usable([first, second], [1.0; 3], [size])
      expect_usable(overlapping, [1.0; 3], [size, 1, 1 << 56])
    }
  }
}

test "the weights stay usable from the most extreme starts" {
  ends = [F64.from_bits(1), F64.max_value()]
  start = [each(ends), each(ends), each(ends)]
  first = margin(each(extreme_totals), [each(extreme_amounts), 0, 1])
  choices: List<List<Size>> = [[1], [1 << 56], [1, 1 << 56]]
  for sizes in choices {
    for total in extreme_totals {
      for amount in extreme_amounts {
        margins = [first, across(first_indexes(sizes.size), total, [amount, 2, 0])]
        expect_usable(margins, start, sizes)
      }
    }
  }
}

test "one pool is fitted as closely among many that have no totals" {
  // Taken one at a time, each of these totals would nearly undo the other's step.
  margins = [across([7], 2, [0, 0, 1]), across([7], 2_000 + 700 + 600, [1, 2, 1_000])]
  weights = fit_weights(margins, [1.0; 3], List.filled(20, 1_002), 100)
  expect (weights[7][0] - 700.0).abs() < 0.1 and (weights[7][1] - 300.0).abs() < 0.1
}

test "with no rounds, the weights are the starting ones' shares of each size, whatever their unit" {
  unit = each(1.0, 37.4, F64.from_bits(1), F64.max_value() / 4.0)
  weights = fit_weights([margin(9, [1, 0])], [unit, 4.0 * unit], [10, 0, 5], max_rounds: 0)
  expect are_near(weights, [2.0, 8.0, 0.0, 0.0, 1.0, 4.0])
  expect fit_weights([margin(9, [1, 0])], [unit, unit], [10], max_rounds: 0) == [[5.0, 5.0]]
}

test "kinds keep their proportions even if totals of zero rule them all out" {
  margins = [across([0, 1], 0, [1, 1]), across([2], 0, [1, 1])]
  weights = fit_weights(margins, [1.0, 3.0], [4, 8, 100], enough_rounds)
  expect are_near(weights, [1.0, 3.0, 2.0, 6.0, 25.0, 75.0])
}

test "whatever the totals, two kinds that they can't tell apart keep their proportions" (
  rows: List<(UpTo3, [UpTo3; 2])>,
  parts: [u16; 3],
) {
  start = parts.map(part => F64(part) + 0.5)
  sizes = each([Size(3)][..], [Size(1), 2][..])
  margins = rows.map(((total, amounts)) => {
    across(first_indexes(sizes.size), total, [amounts[0], amounts[0], amounts[1]])
  })

  for row in fit_weights(margins, start, sizes, 200) {
    expect (row[0] / row[1] * start[1] / start[0] - 1.0).abs() < 1e-9
  }
}

test "totals that conflict give way in proportion" {
  // They add up to 1,100, and there are only 550 groups.
  margins = [margin(1_000, [1, 0]), margin(100, [0, 1])]
  weights = fit_weights(margins, [1.0; 2], [550], enough_rounds)
  expect are_near(weights, [500.0, 50.0])
}

test "totals of zero that conflict are settled even in a vast place" {
  margins = [margin(0, [1, 0, 40]), margin(0, [0, 2, 3])]
  weights = fit_weights(margins, [1.0; 3], [1_000_000], enough_rounds)
  expect are_near(weights, [800_000.0, 200_000.0, 0.0])
}

// The misfit is convex, so it's least when no weight would be better spent on another kind.
test "whatever the totals, no weights have a lower misfit" (
  rows: List<([Bool; 3], u8, [UpTo3; 4])>,
  parts: [u16; 4],
  sizes: [u8; 3],
) {
  margins = rows.map(((covers, total, amounts)) => {
    across(first_indexes(3).filter(pool => covers[pool]), total, amounts.map(each => Size(each)))
  })

  start = parts.map(part => F64(part) + 0.5)
  weights = fit_weights(margins, start, sizes.map(size => Size(size)), 10_000)
  var costs = List.filled(3, [0.0; 4])
  for each in margins {
    amounts = each.amounts.map(amount => F64(amount))
    gap = each.covered.sum(pool => dot(amounts, weights[pool])) - F64(each.total)
    for pool in each.covered {
      add_scaled(edit costs[pool], gap / F64(max(each.total, 1)), amounts)
    }
  }

  for pool, row in costs {
    least = row.min_by(cost => cost) else panic("there are four kinds")
    expect dot(row.map(cost => cost - least), weights[pool]) < 0.01
  }
}
