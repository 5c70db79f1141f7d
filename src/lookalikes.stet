// Finds the loaders that surveys can't tell apart.
//
// A loader's column is its count of scoops between each two surveys. If some mix of other columns
// nearly matches it, weight can be moved between those loaders and hardly change any survey.
import graph { UnionFind }
import ./least_squares { System }
import ./matrix { Matrix, dot }

// A column is matched if less than this share of its length is left over.
const least_left_over = 0.05

// Returns groups of two or more columns. Each is matched by others in its group, or is needed for
// such a match.
pub fn find(system: System) -> List<List<Int>> {
  // A column's dual is at right angles to all of the other columns, and its length is one over the
  // share of the column that they leave over.
  duals = system.triangle.inverse()

  // Those that are in doubt anyway go last, so a sound loader only joins a group that needs it.
  order = List.filled_by(duals.size, i => i).sorted_by(i => is_matched(duals[i]))

  var joined = UnionFind()
  for column in order.filter(i => is_matched(duals[i])) {
    others = order.filter(i => i != column)
    for at in needed_to_match(duals[column], others.map(i => duals[i])) {
      _ = joined.union(column, others[at])
    }
  }

  var groups = Map<Int, List<Int>>()
  for column in 0..duals.size { groups.get_or_insert(joined.find(column), []).push(column) }
  groups.values().filter(group => group.size > 1)
}

fn is_matched(dual: [F64]) -> Bool { dot(dual, dual).sqrt() * least_left_over > 1.0 }

// Drops each of the other columns in turn, unless the match needs it, and returns the positions of
// those that stay. Dropping a column takes its dual's direction out of the rest.
fn needed_to_match(take dual: List<F64>, take others: Matrix) -> List<Int> {
  var needed = List<Int>()
  for at in 0..others.size {
    direction = matrix.unit(others[at])
    var without = copy dual
    matrix.remove_direction(edit without, direction)
    if is_matched(without) {
      dual = without
      for edit later in others[at + 1..] { matrix.remove_direction(edit later, direction) }
    } else {
      needed.push(at)
    }
  }

  needed
}
