// Finds the loaders that surveys can't tell apart.
//
// A loader's column is its count of scoops between each two surveys. If some mix of other columns
// nearly matches it, weight can be moved between those loaders and hardly change any survey.
import big { Integer }
import graph { UnionFind }
import ./counts { Counts }
import ./least_squares { System }
import ./matrix { Matrix, dot }

// A column is matched if less than one part in this many of its length is left over.
const parts = 20

// A loader worked alone if, in some one stretch, it took at least this many scoops, and at least
// this share of all the columns'. That stretch then weighs it, whatever mix matches it elsewhere.
const lone_scoops = 50
const lone_percent = 95

// Returns groups of two or more columns. Every column that's in doubt is in one. A column is in
// doubt if it's matched, except that a lone worker has to be matched by one other column, and not
// by a mix. The rest are sound, and are left out, except that a match made only of sound columns
// brings in the nearest. Without `spares_lone_workers`, nobody counts as one.
pub fn find(counts: Counts, spares_lone_workers: Bool) -> List<List<Int>> {
  claim every group in result {
    every column in group { 0 <= column < counts.columns.size }
  }

  claim every one in 0..counts.columns.size {
    every other in 0..counts.columns.size {
      if one != other and are_alike(counts.columns[one], counts.columns[other]) {
        are_grouped(one, other, result)
      }
    }
  }

  columns = counts.columns
  is_lone = if spares_lone_workers { lone_workers(columns) } else { columns.map(_ => false) }

  var joined = UnionFind()
  join_pairs(edit joined, columns)
  join_mixes(edit joined, counts.system, is_lone)
  groups_in(joined, columns.size)
}

// Says of each column whether its loader worked alone.
fn lone_workers(columns: [List<Int>]) -> List<Bool> {
  totals = List.filled_by(columns.first()?.size else 0, at => columns.sum(column => column[at]))
  columns.map(column => {
    for at, count in column {
      if count >= lone_scoops and 100 * count >= lone_percent * totals[at] { return true }
    }

    false
  })
}

// The nearest multiple of either column misses the other by less than 5% of its length. That share
// is the sine of the angle between them.
pub spec fn are_alike(one: [Int], other: [Int]) -> Bool {
  whole = inner_product(one, one) * inner_product(other, other)
  400 * (whole - inner_product(one, other) * inner_product(one, other)) < whole
}

spec fn inner_product(one: [Int], other: [Int]) -> Int {
  range_list(0, min(one.size, other.size)).sum(i => (one.get(i) else 0) * (other.get(i) else 0))
}

pub spec fn are_grouped(one: Int, other: Int, groups: [List<Int>]) -> Bool {
  any group in groups { group.has(one) and group.has(other) }
}

spec fn is_joined_if_alike(joined: UnionFind, columns: [List<Int>], one: Int, other: Int) -> Bool {
  not (0 <= other < one < columns.size and are_alike(columns[one], columns[other]))
    or joined.smallest_in_set(one) == joined.smallest_in_set(other)
}

fn join_pairs(edit joined: UnionFind, columns: [List<Int>]) {
  claim every one in 0..columns.size {
    every other in 0..one { is_joined_if_alike(joined, columns, one, other) }
  }

  squares = columns.map(column => overlap(column, column))
  for one in 0..columns.size {
    for other in 0..one {
      invariant every i in 0..one {
        every j in 0..i { is_joined_if_alike(joined, columns, i, j) }
      }

      invariant every j in 0..other { is_joined_if_alike(joined, columns, one, j) }

      if is_close(squares[one], squares[other], overlap(columns[one], columns[other])) {
        _ = joined.union(one, other)
      }
    }
  }
}

fn overlap(one: [Int], other: [Int]) -> i128 {
  require one.size == other.size
  claim result == inner_product(one, other)

  var total: i128 = 0
  for i, count in one { total += i128(count) * other[i] }
  total
}

// The square of the share that either column leaves of the other is `1 - shared² / (one * other)`.
fn is_close(one: i128, other: i128, shared: i128) -> Bool {
  claim result == (400 * (one * other - shared * shared) < one * other)

  whole = Integer.from_i128(one).mul(Integer.from_i128(other))
  left_over = whole.sub(Integer.from_i128(shared).mul(Integer.from_i128(shared)))
  left_over.mul_int(parts * parts).compare(whole) < 0
}

fn groups_in(joined: UnionFind, size: Size) -> List<List<Int>> {
  claim every group in result {
    every column in group { 0 <= column < size }
  }

  claim every one in 0..size {
    every other in 0..one {
      if joined.smallest_in_set(one) == joined.smallest_in_set(other) {
        are_grouped(one, other, result)
      }
    }
  }

  labels = joined.labels(size)
  columns = List.filled_by(size, i => i)
  sets = columns.map(label => columns.filter(i => labels[i] == label))
  prove every i in 0..size { columns[i] == i and sets[labels[i]].has(i) }
  sets.filter(set => set.size > 1)
}

// `joined` starts with the pairs that are alike. This takes just one match for each column.
fn join_mixes(edit joined: UnionFind, system: System, is_lone: [Bool]) {
  claim every one: Int {
    every other: Int {
      if (old joined).smallest_in_set(one) == (old joined).smallest_in_set(other) {
        joined.smallest_in_set(one) == joined.smallest_in_set(other)
      }
    }
  }

  // A column's dual is at right angles to all of the other columns, and its length is one over the
  // share of the column that they leave over.
  duals = system.triangle.inverse()
  is_paired = has_company(joined, duals.size)
  is_in_doubt =
    List.filled_by(duals.size, i => is_matched(duals[i]) and (is_paired[i] or not is_lone[i]))

  // Those that are in doubt anyway go last, so a sound loader only joins a group that needs it.
  order = List.filled_by(duals.size, i => i).sorted_by(i => is_in_doubt[i])

  var last_resorts = List<(Int, Int)>()
  for column in order.filter(i => is_in_doubt[i]) {
    others = order.filter(i => i != column).map(i => Part { column: i, dual: duals[i] })
    needed = needed_to_match(duals[column], others)

    // A sound loader may have only a sliver of the match, and joining costs it its fitted weight.
    // So one joins only if the column would have nobody else to name.
    doubtful = needed.filter(part => is_in_doubt[part.column])
    for part in doubtful { _ = joined.union(column, part.column) }
    if doubtful.is_empty() and nearest_of(needed, duals) is some(nearest) {
      if is_lone[nearest] {
        last_resorts.push((column, nearest))
      } else {
        _ = joined.union(column, nearest)
      }
    }
  }

  // A lone worker is spared if another loader's match has given the column somebody to name.
  is_named = has_company(joined, duals.size)
  for (column, nearest) in last_resorts {
    if not is_named[column] { _ = joined.union(column, nearest) }
  }
}

// Says of each column whether it's joined to another.
fn has_company(joined: UnionFind, size: Size) -> List<Bool> {
  labels = joined.labels(size)
  labels.map(label => labels.count(other => other == label) > 1)
}

fn is_matched(dual: [F64]) -> Bool { dot(dual, dual).sqrt() > F64(parts) }

// A column in a match, and its dual among the columns that haven't been dropped.
data Part { column: Int, dual: List<F64> }

// Drops each of the other columns in turn, unless the match needs it, and returns those that stay.
// Dropping a column takes its dual's direction out of the rest.
fn needed_to_match(take dual: List<F64>, take others: List<Part>) -> List<Part> {
  var needed = List<Part>()
  for at in 0..others.size {
    direction = matrix.unit(others[at].dual)
    var without = copy dual
    matrix.remove_direction(edit without, direction)
    if is_matched(without) {
      dual = without
      for edit part in needed { matrix.remove_direction(edit part.dual, direction) }
      for edit part in others[at + 1..] { matrix.remove_direction(edit part.dual, direction) }
    } else {
      needed.push(others[at])
    }
  }

  needed
}

// Of a match's sound columns, the one that has least left over. A lone worker may have nothing left
// over because of some other mix, so for one that's matched, only this match counts.
fn nearest_of(needed: [Part], duals: Matrix) -> Int? {
  needed.max_by(part => {
    dual = if is_matched(duals[part.column]) { part.dual } else { duals[part.column] }
    dot(dual, dual)
  })?.column
}

proof fn alike_both_ways(one: [Int], other: [Int]) {
  about are_alike(one, other)
  claim are_alike(one, other) == are_alike(other, one)
}
