import ./margins { across, margin }
import ./tests/ranges { UpTo4, UpTo60 }

const no_limit = 1 << 56

fn improved(
  start: [Size],
  margins: [Margin],
  max_swaps: Size = no_limit,
  seed: Int = 1,
) -> List<Size> {
  improved_pools([copy start], margins, max_swaps, seed)[0]
}

fn improved_pools(
  start: [List<Size>],
  margins: [Margin],
  max_swaps: Size = no_limit,
  seed: Int = 1,
) -> List<List<Size>> {
  var copies = copy start, rng = random.new(seed)
  weights = start.map(row => row.map(count => F64(count)))
  improve(edit copies, margins, weights, start[0].size, max_swaps, edit rng)
  copies
}

// This is the misfit as README.md defines it, with nothing of the code's.
fn chi_square(copies: [Size], margins: [Margin]) -> F64 {
  var sum = 0.0
  for each in margins {
    var gap = -each.total
    for kind, count in copies { gap += count * each.amounts[kind] }
    sum += F64(gap * gap) / F64(max(each.total, 1))
  }

  sum
}

test "swaps close a gap" { expect improved([10, 0], [margin(16, [1, 3])]) == [7, 3] }

test "swaps stop at their limit" {
  expect improved([10, 0], [margin(16, [1, 3])], max_swaps: 2) == [8, 2]
  expect improved([10, 0], [margin(16, [1, 3])], max_swaps: 0) == [10, 0]
}

test "totals that conflict give way in proportion" {
  // They add up to 1,100, and there are only 550 groups.
  expect improved([550, 0], [margin(1_000, [1, 0]), margin(100, [0, 1])]) == [500, 50]
}

test "kinds that look alike to the targets share the swaps" {
  expect improved([5, 5, 0, 0, 0], [margin(6, [0, 0, 1, 1, 1])], seed: each(1..5))
    == [2, 2, 2, 2, 2]
}

test "the fit is never worse, and no single swap would better it" (
  start: [UpTo4; 5],
  rows: List<(UpTo60, [UpTo4; 5])>,
  seed: u8,
) {
  margins = rows.map(((total, amounts)) => margin(total, amounts.map(amount => Size(amount))))
  before = start.map(count => Size(count))
  after = improved(before, margins, seed: seed)
  misfit = chi_square(after, margins)

  expect after.sum() == before.sum()
  expect misfit <= chi_square(before, margins) + 1e-9
  for leaving in 0..5 {
    if after[leaving] == 0 { continue }
    for entering in 0..5 {
      var other = copy after
      other[leaving] -= 1
      other[entering] += 1
      expect misfit <= chi_square(other, margins) + 1e-9
    }
  }
}

test "a vast gap doesn't hide a small one" {
  expect improved([10, 0], [margin(1 << 56, [1, 1]), margin(3, [0, 1])]) == [7, 3]
}

test "of swaps that fit equally well, it makes the one that the fitted weights ask for" {
  // The last three kinds look alike to the target, and start with no copies.
  margins = [margin(6, [0, 1, 1, 1])]
  for wanted in [[4, 1, 2, 3], [4, 3, 2, 1], [4, 0, 6, 0]] {
    var copies: List<List<Size>> = [[10, 0, 0, 0]], rng = random.new(each(1..=3))
    improve(edit copies, margins, [wanted.map(count => F64(count))], 4, no_limit, edit rng)
    expect copies[0] == wanted.map(count => Size(count))
  }
}

test "a tie that the weights don't settle is as likely to go either way" {
  outcomes = List.filled_by(1_000, seed => improved([1, 0, 0], [margin(1, [0, 1, 1])], seed: seed))
  expect outcomes.all(copies => copies[0] == 0)

  // The standard error is 16.
  expect 440 < outcomes.sum(copies => copies[1]) < 560
}

test "the fitted weights only settle ties, and never outweigh a better fit" {
  var copies: List<List<Size>> = [[1, 0, 0]], rng = random.new(1)
  improve(edit copies, [margin(3, [0, 2, 3])], [[0.0, 1.0, 0.0]], 3, 1, edit rng)
  expect copies[0] == [0, 0, 1]
}

test "any kind may be the first to give up a copy" {
  firsts = List.filled_by(30, seed => improved([1, 1, 1, 0], [margin(1, [0, 0, 0, 1])], seed: seed))
  expect Set.of(firsts)
    == Set.of([[0, 1, 1, 1], [1, 0, 1, 1], [1, 1, 0, 1]].map(all => all.map(n => Size(n))))
}

test "a gain of one part in a billion is still worth a swap" {
  total = 1_000_000_000
  margins = [margin(total, [1, 0]), margin(total + 1, [0, 1])]
  expect improved([total + 1, total + 1], margins) == [total, total + 2]
}

test "a rounding error doesn't pass for a gain, which could send swaps round in a circle" {
  // 3² + 4² = 5², so the two fits are equal, though their floats may not add up alike.
  for total in 5..100 {
    margins = [
      margin(total, [total + 3, total]),
      margin(total, [total + 4, total]),
      margin(total, [total, total + 5]),
    ]
    scales = View([0, 1, 2], margins, 2).scales
    first = Fit { gaps: margins.map(each => gap_for([[1, 0]], each)), scales }
    second = Fit { gaps: margins.map(each => gap_for([[0, 1]], each)), scales }
    expect not first.is_better_than(second) and not second.is_better_than(first)
  }
}

test "a swap is made in a pool that the target counts, and nowhere else" {
  margins = [across([1], 3, [0, 1])]
  expect improved_pools([[5, 0], [5, 0], [5, 0]], margins) == [[5, 0], [2, 3], [5, 0]]
}

test "a total for several pools is met by the one that's free to change" {
  margins = [across([0], 1, [0, 1]), across([0, 1], 5, [0, 1])]

  expect improved_pools([[8, 1], [9, 0]], margins, seed: each(1..=5)) == [[8, 1], [5, 4]]
}

test "the limit on swaps is for all of the pools together" {
  margins = [across([0, 1], 20, [0, 1])]
  swapped = improved_pools([[10, 0], [10, 0]], margins, max_swaps: 6).map(row => row[1])
  expect swapped.sum() == 6 and swapped.all(count => count >= 2)
}

test "each pool's own weights settle its ties" {
  var copies: List<List<Size>> = [[1, 0, 0], [1, 0, 0]], rng = random.new(each(1..=5))
  margins = [across([0, 1], 2, [0, 1, 1])]
  improve(edit copies, margins, [[0.0, 1.0, 0.0], [0.0, 0.0, 1.0]], 3, no_limit, edit rng)
  expect copies == [[0, 1, 0], [0, 0, 1]]
}

test "any pool is as likely to make a swap that only one of them can" {
  margins = [across([0, 1, 2], 1, [0, 1])]
  outcomes =
    List.filled_by(900, seed => improved_pools(List.filled(3, [1, 0]), margins, seed: seed))

  // The standard error is 14.
  for pool in 0..3 { expect 250 < outcomes.sum(copies => copies[pool][1]) < 350 }
}

test "a town's swaps first add the kind that the whole town is short of" {
  // Either kind meets the first total. The second is a little better for the other total.
  margins = [across([0], 1, [0, 1, 1]), across([0, 1], 100, [0, 1, 0])]

  var copies: List<List<Size>> = [[1, 0, 0], [0, 1, 0]], rng = random.new(each(1..=3))
  improve(edit copies, margins, [[0.0, 0.5, 0.5], [0.0, 0.5, 0.5]], 3, 1, edit rng)
  expect copies == [[0, 0, 1], [0, 1, 0]]

  // In the end only the misfit counts.
  improve(edit copies, margins, [[0.0, 0.5, 0.5], [0.0, 0.5, 0.5]], 3, no_limit, edit rng)
  expect copies == [[0, 1, 0], [0, 1, 0]]
}
