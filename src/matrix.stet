// The little linear algebra that the fit needs.

// A list of rows.
pub type Matrix = List<List<F64>>

pub fn dot(left: [F64], right: [F64]) -> F64 {
  require left.size == right.size

  var total = 0.0
  for i, value in left { total += value * right[i] }
  total
}

pub fn unit(vector: [F64]) -> List<F64> {
  length = dot(vector, vector).sqrt()
  vector.map(value => value / length)
}

// `direction` has to have a length of one.
pub fn remove_direction(edit vector: List<F64>, direction: [F64]) {
  along = dot(vector, direction)
  for i, value in direction { vector[i] -= along * value }
}

// Any number of equations, boiled down by QR factorization to one for each unknown. They have the
// same least squares solution. Normal equations would be shorter, but lose the digits that show a
// few scoops beside many thousands.
pub type Triangle { pub readonly rows: Matrix, pub readonly targets: List<F64> }

// Starts with the equation `diagonal * x = 0` for each unknown.
pub fn Triangle.new(size: Size, diagonal: F64) -> Triangle {
  var rows = List.filled(size, List.filled(size, 0.0))
  for i in 0..size { rows[i][i] = diagonal }
  Triangle { rows, targets: List.filled(size, 0.0) }
}

// Folds an equation in by Givens rotations.
pub fn Triangle.add(edit self, take factors: List<F64>, take target: F64) {
  for i in 0..@rows.size {
    if factors[i] == 0.0 { continue }

    edit row = @rows[i]
    length = row[i].hypot(factors[i])
    (cosine, sine) = (row[i] / length, factors[i] / length)
    for j in i..row.size { rotate(edit row[j], edit factors[j], cosine, sine) }
    rotate(edit @targets[i], edit target, cosine, sine)
  }
}

fn rotate(edit x: F64, edit y: F64, cosine: F64, sine: F64) {
  turned = cosine * x + sine * y
  y = cosine * y - sine * x
  x = turned
}

pub fn Triangle.solve(self) -> List<F64> {
  var x = List.filled(@rows.size, 0.0)
  for i, row in reverse @rows {
    x[i] = (@targets[i] - dot(row[i + 1..], x[i + 1..])) / row[i]
  }

  x
}

// How far each equation's target is above what `x` gives.
pub fn Triangle.shortfalls(self, x: [F64]) -> List<F64> {
  List.filled_by(@rows.size, i => @targets[i] - dot(@rows[i], x))
}

pub fn Triangle.inverse(self) -> Matrix {
  size = @rows.size
  var inverse = List.filled(size, List.filled(size, 0.0))
  for i, row in reverse @rows {
    inverse[i][i] = 1.0 / row[i]
    for later in i + 1..size {
      for j in later..size { inverse[i][j] -= row[later] / row[i] * inverse[later][j] }
    }
  }

  inverse
}
