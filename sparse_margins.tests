import ./margins { across }
import ./tests/ranges { UpTo3 }

test "each total counts just its own pools, and one with only empty pools is left out" {
  margins = [across([0, 2], 7, [1, 3]), across([1], 8, [1, 0]), across([1, 2], 9, [0, 2])]
  sparse = SparseMargins(margins, [3, 0, 30], 2)
  expect sparse.totals == [7.0, 9.0]
  expect sparse.counts([[1.0, 2.0], [0.0, 0.0], [10.0, 20.0]]) == [77.0, 40.0]
}

// This follows the words at the top of sparse_margins.stet.
fn pulled(margins: [Margin], pulls: [F64], pool: Size, weights: [F64]) -> List<F64> {
  var scaled = copy weights
  for at, margin in margins {
    if not margin.covered.has(pool) { continue }
    for kind, amount in margin.amounts { scaled[kind] *= (pulls[at] * F64(amount)).exp() }
  }

  scaled.map(weight => weight * weights.sum(each => each) / scaled.sum(each => each))
}

test "the response is how far small pulls move the counts" (
  amounts: [[UpTo3; 3]; 3],
  given: [i8; 3],
) {
  covers: List<List<Size>> = [[0], [0, 1], [0, 1]]
  margins = List.filled_by(3, at => across(covers[at], 1, amounts[at].map(amount => Size(amount))))
  sparse = SparseMargins(margins, [6, 60], 3)
  weights: List<List<F64>> = [[1.0, 2.0, 3.0], [45.0, 10.0, 5.0]]
  pulls = given.map(pull => F64(pull) * 1e-8)

  before = sparse.counts(weights)
  after = sparse.counts(List.filled_by(2, pool => pulled(margins, pulls, pool, weights[pool])))
  for at, move in sparse.response(pulls, weights) {
    expect move.is_near(after[at] - before[at], 1e-7)
  }
}

test "for one place, the estimate finds the very pulls that made a response" (
  amounts: [[UpTo3; 3]; 4],
  given: [i8; 4],
) {
  sparse =
    SparseMargins(amounts.map(row => across([0], 1, row.map(amount => Size(amount)))), [6], 3)
  weights: List<List<F64>> = [[1.0, 2.0, 3.0]]
  pulls = given.map(pull => F64(pull))
  var moves = sparse.response(pulls, weights)
  add_scaled(edit moves, 0.5, pulls)

  for at, pull in sparse.estimate(weights, [0.5; 4]).pulls_for(moves) {
    expect pull.is_near(pulls[at], 1e-6)
  }
}

test "a long list of totals is cut into blocks, and none is lost" {
  sparse = SparseMargins(List.filled_by(450, at => across([0], 1, [at, 0])), [2], 2)
  expect sparse.blocks.map(block => block.targets.size) == [200, 200, 50]
  expect sparse.counts([[1.0, 1.0]]) == List.filled_by(450, at => F64(at))
}
