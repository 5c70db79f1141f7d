// Finds the loaders that surveys can't tell apart.
//
// A loader's column is its count of scoops between each two surveys. If some mix of other columns
// nearly matches it, weight can be moved between those loaders and hardly change any survey.
import big { Integer }
import graph { UnionFind }
import ./least_squares { System }
import ./matrix { Matrix, dot }

// A column is matched if less than one part in this many of its length is left over.
const parts = 20

// Returns groups of two or more columns. Every column that's matched is in one. The rest are sound,
// and are left out, except that a match made only of sound columns brings in the one that has least
// left over. `system` has to be made from the same columns.
pub fn find(columns: [List<Int>], system: System) -> List<List<Int>> {
  claim every group in result {
    every column in group { 0 <= column < columns.size }
  }

  claim every one in 0..columns.size {
    every other in 0..columns.size {
      if one != other and are_alike(columns[one], columns[other]) {
        are_grouped(one, other, result)
      }
    }
  }

  var joined = UnionFind()
  join_mixes(edit joined, system)

  // That takes just one match for each column, which may pass over another that's much like it.
  join_pairs(edit joined, columns)

  groups_in(joined, columns.size)
}

// The nearest multiple of either column misses the other by less than 5% of its length. That share
// is the sine of the angle between them.
pub spec fn are_alike(one: [Int], other: [Int]) -> Bool {
  whole = inner_product(one, one) * inner_product(other, other)
  400 * (whole - inner_product(one, other) * inner_product(one, other)) < whole
}

spec fn inner_product(one: [Int], other: [Int]) -> Int {
  range_list(0, min(one.size, other.size)).sum(i => (one.get(i) else 0) * (other.get(i) else 0))
}

pub spec fn are_grouped(one: Int, other: Int, groups: [List<Int>]) -> Bool {
  any group in groups { group.has(one) and group.has(other) }
}

spec fn is_joined_if_alike(joined: UnionFind, columns: [List<Int>], one: Int, other: Int) -> Bool {
  not (0 <= other < one < columns.size and are_alike(columns[one], columns[other]))
    or joined.smallest_in_set(one) == joined.smallest_in_set(other)
}

fn join_pairs(edit joined: UnionFind, columns: [List<Int>]) {
  claim every one in 0..columns.size {
    every other in 0..one { is_joined_if_alike(joined, columns, one, other) }
  }

  squares = columns.map(column => overlap(column, column))
  for one in 0..columns.size {
    for other in 0..one {
      invariant every i in 0..one {
        every j in 0..i { is_joined_if_alike(joined, columns, i, j) }
      }

      invariant every j in 0..other { is_joined_if_alike(joined, columns, one, j) }

      if is_close(squares[one], squares[other], overlap(columns[one], columns[other])) {
        _ = joined.union(one, other)
      }
    }
  }
}

fn overlap(one: [Int], other: [Int]) -> i128 {
  require one.size == other.size
  claim result == inner_product(one, other)

  var total: i128 = 0
  for i, count in one { total += i128(count) * other[i] }
  total
}

// The square of the share that either column leaves of the other is `1 - shared² / (one * other)`.
fn is_close(one: i128, other: i128, shared: i128) -> Bool {
  claim result == (400 * (one * other - shared * shared) < one * other)

  whole = Integer.from_i128(one).mul(Integer.from_i128(other))
  left_over = whole.sub(Integer.from_i128(shared).mul(Integer.from_i128(shared)))
  left_over.mul_int(parts * parts).compare(whole) < 0
}

fn groups_in(joined: UnionFind, size: Size) -> List<List<Int>> {
  claim every group in result {
    every column in group { 0 <= column < size }
  }

  claim every one in 0..size {
    every other in 0..one {
      if joined.smallest_in_set(one) == joined.smallest_in_set(other) {
        are_grouped(one, other, result)
      }
    }
  }

  labels = joined.labels(size)
  columns = List.filled_by(size, i => i)
  sets = columns.map(label => columns.filter(i => labels[i] == label))
  prove every i in 0..size { columns[i] == i and sets[labels[i]].has(i) }
  sets.filter(set => set.size > 1)
}

fn join_mixes(edit joined: UnionFind, system: System) {
  // A column's dual is at right angles to all of the other columns, and its length is one over the
  // share of the column that they leave over.
  duals = system.triangle.inverse()

  // Those that are in doubt anyway go last, so a sound loader only joins a group that needs it.
  order = List.filled_by(duals.size, i => i).sorted_by(i => is_matched(duals[i]))

  for column in order.filter(i => is_matched(duals[i])) {
    others = order.filter(i => i != column)
    needed = needed_to_match(duals[column], others.map(i => duals[i])).map(at => others[at])

    // A sound loader may have only a sliver of the match, and joining costs it its fitted weight.
    // So one joins only if the column would have nobody else to name.
    least_sure = needed.max_by(i => dot(duals[i], duals[i]))
    for other in needed {
      if is_matched(duals[other]) or other == least_sure { _ = joined.union(column, other) }
    }
  }
}

fn is_matched(dual: [F64]) -> Bool { dot(dual, dual).sqrt() > F64(parts) }

// Drops each of the other columns in turn, unless the match needs it, and returns the positions of
// those that stay. Dropping a column takes its dual's direction out of the rest.
fn needed_to_match(take dual: List<F64>, take others: Matrix) -> List<Int> {
  var needed = List<Int>()
  for at in 0..others.size {
    direction = matrix.unit(others[at])
    var without = copy dual
    matrix.remove_direction(edit without, direction)
    if is_matched(without) {
      dual = without
      for edit later in others[at + 1..] { matrix.remove_direction(edit later, direction) }
    } else {
      needed.push(at)
    }
  }

  needed
}

proof fn alike_both_ways(one: [Int], other: [Int]) {
  about are_alike(one, other)
  claim are_alike(one, other) == are_alike(other, one)
}
