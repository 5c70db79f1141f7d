import ./least_squares { Equation, Term }

// Takes a column of scoop counts for each loader.
fn groups_of(columns: [List<Int>]) -> List<List<Int>> {
  equations = List.filled_by(columns[0].size, at => Equation {
    terms: List.filled_by(columns.size, i => Term { unknown: i, factor: F64(columns[i][at]) }),
    total: 0.0,
  })

  find(System(columns.size, equations))
}

test "loaders that work different amounts at different times are told apart" {
  expect groups_of([[7]]).is_empty()
  expect groups_of([[10, 0], [0, 10]]).is_empty()
  expect groups_of([[100, 100], [100, 130]]).is_empty()
}

test "one survey can't tell two loaders apart" { expect groups_of([[1_000], [1]]) == [[0, 1]] }

test "nor can many, if the loaders always work in step, or nearly so" {
  expect groups_of([[10, 20, 30], [20, 40, 60]]) == [[0, 1]]
  expect groups_of([[100, 200, 300], [101, 198, 303]]) == [[0, 1]]
}

test "the line is drawn at 5%" {
  expect groups_of([[1_000, 0], [1_000, 49]]) == [[0, 1]]
  expect groups_of([[1_000, 0], [1_000, 51]]).is_empty()
}

test "a loader that's the sum of two others is grouped with both" {
  expect groups_of([[10, 0, 5], [0, 10, 5], [10, 10, 10]]) == [[0, 1, 2]]
}

test "a loader that works beside a pair isn't drawn into it" {
  expect groups_of([[10, 10], [10, 20], [10, 10]]) == [[0, 2]]
}

test "separate pairs are separate groups" {
  expect groups_of([[5, 0], [0, 3], [9, 0], [0, 4]]) == [[0, 2], [1, 3]]
}

test "a loader is found however small its part in the match" {
  expect groups_of([[1_000_000, 1], [1_000_000, 0], [0, 1]]) == [[0, 1, 2]]
  expect groups_of([
    [1, 6, 11, 5, 12],
    [0, 0, 0, 1, 0],
    [8, 0, 2, 5, 12],
    [12, 11, 12, 12, 12],
    [10, 8, 11, 11, 0],
    [4, 7, 2, 3, 6],
  ]) == [[0, 1, 2, 3, 4, 5]]
}

test "two hundred loaders and one survey are one group" {
  expect groups_of(List.filled_by(200, i => [i + 1])).map(group => group.size) == [200]
}

// ## A plain version

// The share of a column that no mix of `others` matches, by Gram-Schmidt.
fn left_over(column: [Int], others: [List<Int>]) -> F64 {
  var basis = Matrix()
  for other in others {
    rest = without(basis, other)
    if length(rest) > 1e-9 { basis.push(rest.map(x => x / length(rest))) }
  }

  length(without(basis, column)) / length(column.map(n => F64(n)))
}

fn length(vector: [F64]) -> F64 { vector.sum(x => x * x).sqrt() }

fn without(basis: Matrix, column: [Int]) -> List<F64> {
  var rest = column.map(n => F64(n))
  for unit in basis {
    along = List.filled_by(rest.size, i => rest[i] * unit[i]).sum()
    for i in 0..rest.size { rest[i] -= along * unit[i] }
  }

  rest
}

type Count = Int where 0 <= it <= 12
type Columns = List<[Count; 5]> where it.size <= 7

test "the groups agree with Gram-Schmidt" (drawn: Columns) {
  columns: List<List<Int>> =
    drawn.filter(column => column.sum() > 0).map(column => column.map(n => Int(n)))
  if columns.is_empty() { return }

  everyone = List.filled_by(columns.size, i => i)
  groups = groups_of(columns)
  for i in everyone {
    if groups.any(group => group.has(i)) { continue }
    expect left_over(columns[i], everyone.filter(j => j != i).map(j => columns[j])) > 0.0499
  }

  for group in groups {
    expect group.any(
      i => left_over(columns[i], group.filter(j => j != i).map(j => columns[j])) < 0.0501
    )
  }
}
