fn margin(total: Size, take amounts: List<Size>) -> Margin { Margin { total, amounts } }

fn are_near(weights: [F64], expected: [F64]) -> Bool {
  weights.size == expected.size
    and every at in 0..weights.size { (weights[at] - expected[at]).abs() < 0.01 }
}

test "a table's cells are the products of its row and column shares" {
  margins = [margin(30, [1, 1, 0, 0]), margin(60, [1, 0, 1, 0])]
  expect are_near(fit_weights(margins, 4, 100, 1_000), [18.0, 12.0, 42.0, 28.0])
}

test "a total of members changes the balance of small and large groups" {
  // Everyone counts, so scaling all of the matching examples alike would get nowhere.
  expect are_near(fit_weights([margin(160, [1, 3])], 2, 100, 1_000), [70.0, 30.0])
}

test "of the weights that meet the totals, it finds the most even" {
  // Those are in a geometric series.
  expect are_near(fit_weights([margin(110, [1, 2, 3])], 3, 70, 1_000), [40.0, 20.0, 10.0])
}

test "a total of zero takes the weight from its examples" {
  margins = [margin(0, [2, 0, 0]), margin(0, [0, 0, 0]), margin(4, [1, 1, 0])]
  expect are_near(fit_weights(margins, 3, 10, 1_000), [0.0, 4.0, 6.0])
}

test "a rare, large group is fitted with the rest" {
  // Each of these totals nearly undoes the other's step, so it takes many rounds.
  margins = [margin(2, [0, 0, 1]), margin(2_000 + 700 + 600, [1, 2, 1_000])]
  expect are_near(fit_weights(margins, 3, 1_002, 100_000), [700.0, 300.0, 2.0])
}

test "with no rounds, the weights stay equal" {
  expect fit_weights([margin(9, [1, 0])], 2, 10, 0) == [5.0, 5.0]
}

test "whatever the totals, the weights are positive and add up to the size" (
  rows: List<(Size, [Size; 4])>,
  size: Size,
) {
  margins = rows.map(((total, amounts)) => margin(total, copy amounts[..]))
  wanted = max(size, 1)
  weights = fit_weights(margins, 4, wanted, 200)
  expect weights.all(weight => weight > 0.0)
  expect (weights.sum(weight => weight) / F64(wanted) - 1.0).abs() < 1e-9
}

// Rounding panics on weights that aren't usable, and no proof rules that out. These go to the ends
// of every range, and run long enough for conflicting totals to push a weight to its floor.
test "the weights stay usable for the most extreme totals, groups and sizes" {
  totals: List<Size> = [0, 1, 1 << 56]
  amounts: List<Size> = [0, 1, 1 << 48]
  size = each(1, 1 << 56)
  first = margin(each(totals), [each(amounts), each(amounts), 1])
  for total in totals {
    for amount in amounts {
      weights = fit_weights([first, margin(total, [amount, 2, 0])], 3, size, 1_000)
      expect weights.all(weight => weight > 0.0)
      expect (weights.sum(weight => weight) / F64(size) - 1.0).abs() < 1e-9
    }
  }
}
