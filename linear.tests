expect dot([1.0, 2.0, 3.0], [4.0, 5.0, -6.0]) == -4.0

test "a multiple of one list is added to another" {
  var sums = [1.0, 2.0]
  add_scaled(edit sums, 3.0, [10.0, -1.0])
  expect sums == [31.0, -1.0]
}

// The columns' products with each other make a matrix like a covariance, which is often singular.
test "solving undoes multiplying by the matrix and its extra diagonal" (
  columns: [[i8; 3]; 4],
  answer: [i8; 4],
) {
  floats = columns.map(column => column.map(number => F64(number)))
  full = floats.map(left => floats.map(right => dot(left, right)))
  extra = [0.5, 1.0, 2.0, 4.0]
  given = answer.map(number => F64(number))
  wanted = List.filled_by(4, at => dot(full[at], given) + extra[at] * given[at])

  factor = Factor(List.filled_by(4, at => copy full[at][..at + 1]), extra)
  for at, found in factor.solve(wanted) { expect found.is_near(given[at], 1e-6) }
}

test "a rounding error that leaves less than nothing on the diagonal does no harm" {
  factor = Factor([[1.0], [1.0, 1.0 - 1e-9]], [1e-12, 1e-12])
  expect factor.solve([1.0, 2.0]).all(number => number.is_finite())
}
