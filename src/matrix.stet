// The little linear algebra that the fit needs.

// A list of rows.
pub type Matrix = List<List<F64>>

pub fn dot(left: [F64], right: [F64]) -> F64 {
  require left.size == right.size

  var total = 0.0
  for i, value in left { total += value * right[i] }
  total
}

pub fn unit(vector: [F64]) -> List<F64> {
  length = dot(vector, vector).sqrt()
  vector.map(value => value / length)
}

// `direction` has to have a length of one.
pub fn remove_direction(edit vector: List<F64>, direction: [F64]) {
  along = dot(vector, direction)
  for i, value in direction { vector[i] -= along * value }
}

// The Cholesky factor of a symmetric, positive definite matrix. Each row ends at the diagonal.
pub type Cholesky { rows: Matrix }

pub fn Cholesky.new(matrix: Matrix) -> Cholesky {
  var rows = Matrix()
  for i, given in matrix {
    var row = List<F64>()
    for j, above in rows { row.push((given[j] - dot(row, above[..j])) / above[j]) }

    pivot = given[i] - dot(row, row)
    if not (pivot > 0.0) { panic("the matrix isn't positive definite") }
    row.push(pivot.sqrt())
    rows.push(row)
  }

  Cholesky { rows }
}

// Returns the vector that the matrix takes to `target`.
pub fn Cholesky.solve(self, target: [F64]) -> List<F64> {
  var x = List<F64>()
  for i, row in @rows { x.push((target[i] - dot(x, row[..i])) / row[i]) }

  for i, row in reverse @rows {
    x[i] /= row[i]
    for j in 0..i { x[j] -= row[j] * x[i] }
  }

  x
}

// The upper triangle of a QR factorization, which is built up a row at a time.
pub type Triangle { rows: Matrix }

pub fn Triangle.new(size: Size, diagonal: F64) -> Triangle {
  var rows = List.filled(size, List.filled(size, 0.0))
  for i in 0..size { rows[i][i] = diagonal }
  Triangle { rows }
}

// Folds the row in by Givens rotations.
pub fn Triangle.add_row(edit self, take added: List<F64>) {
  for i in 0..@rows.size {
    if added[i] == 0.0 { continue }

    edit row = @rows[i]
    length = (row[i] * row[i] + added[i] * added[i]).sqrt()
    (cosine, sine) = (row[i] / length, added[i] / length)
    for j in i..row.size {
      (kept, passed_on) = (cosine * row[j] + sine * added[j], cosine * added[j] - sine * row[j])
      row[j] = kept
      added[j] = passed_on
    }
  }
}

pub fn Triangle.inverse(self) -> Matrix {
  size = @rows.size
  var inverse = List.filled(size, List.filled(size, 0.0))
  for i, row in reverse @rows {
    inverse[i][i] = 1.0 / row[i]
    for later in i + 1..size {
      for j in later..size { inverse[i][j] -= row[later] / row[i] * inverse[later][j] }
    }
  }

  inverse
}
