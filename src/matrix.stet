// The little linear algebra that the fit needs.

// A list of rows.
pub type Matrix = List<List<F64>>

pub fn dot(left: [F64], right: [F64]) -> F64 {
  require left.size == right.size

  var total = 0.0
  for i, value in left { total += value * right[i] }
  total
}

// The Cholesky factor of a symmetric, positive definite matrix. Each row ends at the diagonal.
pub type Cholesky { rows: Matrix }

pub fn Cholesky.new(matrix: Matrix) -> Cholesky {
  var rows = Matrix()
  for i, given in matrix {
    var row = List<F64>()
    for j, above in rows { row.push((given[j] - dot(row, above[..j])) / above[j]) }

    pivot = given[i] - dot(row, row)
    if not (pivot > 0.0) { panic("the matrix isn't positive definite") }
    row.push(pivot.sqrt())
    rows.push(row)
  }

  Cholesky { rows }
}

// Returns the vector that the matrix takes to `target`.
pub fn Cholesky.solve(self, target: [F64]) -> List<F64> {
  var x = List<F64>()
  for i, row in @rows { x.push((target[i] - dot(x, row[..i])) / row[i]) }

  for i, row in reverse @rows {
    x[i] /= row[i]
    for j in 0..i { x[j] -= row[j] * x[i] }
  }

  x
}

pub fn Cholesky.inverse(self) -> Matrix {
  size = @rows.size
  List.filled_by(size, i => @solve(List.filled_by(size, j => if i == j { 1.0 } else { 0.0 })))
}
