// Finds the loaders that surveys can't tell apart.
//
// A loader's column is its count of scoops between each two surveys. If some mix of other columns
// nearly matches it, weight can be moved between those loaders and hardly change any survey.
import graph { UnionFind }
import ./least_squares { Equation }
import ./matrix { Matrix, Triangle, dot }

// A column is matched if less than this share of its length is left over.
const least_left_over = 0.05

// Keeps the triangle invertible when a match is exact. It's well above rounding errors, and well
// below one scoop's share of a column.
const slack = 1e-10

// Returns groups of two or more columns. Each is matched by others in its group, or is needed for
// such a match. Every column has to have a factor that isn't zero.
pub fn find(column_count: Size, equations: [Equation]) -> List<List<Int>> {
  duals = dual_vectors(column_count, equations)

  // Those that are in doubt anyway go last, so a sound loader only joins a group that needs it.
  order = List.filled_by(column_count, i => i).sorted_by(i => is_matched(duals[i]))

  var joined = UnionFind()
  for column in order.filter(i => is_matched(duals[i])) {
    others = order.filter(i => i != column)
    for at in needed_to_match(duals[column], others.map(i => duals[i])) {
      _ = joined.union(column, others[at])
    }
  }

  var groups = Map<Int, List<Int>>()
  for column in 0..column_count { groups.get_or_insert(joined.find(column), []).push(column) }
  groups.values().filter(group => group.size > 1)
}

// A column's dual is at right angles to all of the other columns, and its length is one over the
// share of the column that they leave over. Normal equations would be a shorter way to these, but
// would lose the digits that show a few scoops beside many thousands.
fn dual_vectors(column_count: Size, equations: [Equation]) -> Matrix {
  var squares = List.filled(column_count, 0.0)
  for equation in equations {
    for term in equation.terms { squares[term.unknown] += term.factor * term.factor }
  }

  var triangle = Triangle(column_count, diagonal: slack)
  for equation in equations {
    var row = List.filled(column_count, 0.0)
    for term in equation.terms {
      row[term.unknown] = term.factor / squares[term.unknown].sqrt()
    }

    triangle.add_row(row)
  }

  triangle.inverse()
}

fn is_matched(dual: [F64]) -> Bool { dot(dual, dual).sqrt() * least_left_over > 1.0 }

// Drops each of the other columns in turn, unless the match needs it, and returns the positions of
// those that stay. Dropping a column takes its dual's direction out of the rest.
fn needed_to_match(take dual: List<F64>, take others: Matrix) -> List<Int> {
  var needed = List<Int>()
  for at in 0..others.size {
    direction = matrix.unit(others[at])
    var without = copy dual
    matrix.remove_direction(edit without, direction)
    if is_matched(without) {
      dual = without
      for edit later in others[at + 1..] { matrix.remove_direction(edit later, direction) }
    } else {
      needed.push(at)
    }
  }

  needed
}
