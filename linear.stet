// The little linear algebra that the fitting needs.

// A symmetric, positive definite matrix, in a form that's quick to solve. The rows are those of its
// Cholesky factor, up to the diagonal.
pub type Factor { pub readonly rows: List<List<F64>> }
  claim is_triangle(@rows)

// Factors `matrix` with `extra` added to its diagonal. `matrix` has each row up to the diagonal,
// and may be singular, as a covariance often is, so long as each of `extra` is positive.
pub fn Factor.new(matrix: [List<F64>], extra: [F64]) -> Factor {
  proved require is_triangle(matrix) and extra.size == matrix.size
  claim result.rows.size == matrix.size

  var rows = List<List<F64>>()
  for at, given in matrix {
    var row = List<F64>()
    for column, above in rows {
      row.push((given[column] - dot(row, above[..column])) / above[column])
    }

    // Only a rounding error can take more from the diagonal than it has.
    row.push((max(given[at] - dot(row, row), 0.0) + extra[at]).sqrt())
    rows.push(row)
  }

  Factor { rows }
}

// Returns the numbers that the matrix would turn into `wanted`.
pub fn Factor.solve(self, wanted: [F64]) -> List<F64> {
  proved require wanted.size == @rows.size
  claim result.size == wanted.size

  var answer = copy wanted
  for at, row in @rows {
    answer[at] = (answer[at] - dot(answer[..at], row[..at])) / row[at]
  }

  for at, row in reverse @rows {
    found = answer[at] / row[at]
    answer[at] = found
    add_scaled(edit answer[..at], -found, row[..at])
  }

  answer
}

pub fn dot(left: [F64], right: [F64]) -> F64 {
  require left.size == right.size

  var sum = 0.0
  for at, number in left { sum += number * right[at] }
  sum
}

pub fn add_scaled(edit sums: [F64], factor: F64, added: [F64]) {
  require sums.size == added.size

  for at, number in added { sums[at] += factor * number }
}

pub spec fn is_triangle(rows: [List<F64>]) -> Bool {
  every at, row in rows { row.size == at + 1 }
}

pub spec fn is_grid(rows: [List<F64>], row_count: Int, column_count: Int) -> Bool {
  rows.size == row_count and every row in rows { row.size == column_count }
}
