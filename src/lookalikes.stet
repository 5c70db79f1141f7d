// Finds the loaders that surveys can't tell apart.
//
// A loader's column is its count of scoops in each of the stretches. If some mix of other columns
// nearly matches it, weight can be moved between those loaders and hardly change any survey.
import big { Integer }
import graph { UnionFind }
import ./counts { Counts }
import ./matrix { Matrix, dot }

// A column is matched if less than one part in this many of its length is left over.
const parts = 20

// Returns groups of two or more columns. Two that are alike are in the same group, and so are a
// column that's in doubt and those that it names. The rest are left out.
pub fn find(counts: Counts, spares_lone_workers: Bool) -> List<List<Int>> {
  claim every group in result {
    every column in group { 0 <= column < counts.columns.size }
  }

  claim every one in 0..counts.columns.size {
    every other in 0..counts.columns.size {
      if one != other and are_alike(counts.columns[one], counts.columns[other]) {
        are_grouped(one, other, result)
      }
    }
  }

  columns = counts.columns
  is_lone = if spares_lone_workers { lone_workers(columns) } else { columns.map(_ => false) }

  var joined = UnionFind()
  join_pairs(edit joined, columns)

  duals = counts.system.triangle.inverse()
  is_paired = has_company(joined, columns.size)
  join_links(edit joined, links_from_mixes(duals, is_paired, is_lone))
  groups_in(joined, columns.size)
}

// ## Two that are alike

fn join_pairs(edit joined: UnionFind, columns: [List<Int>]) {
  claim every one in 0..columns.size {
    every other in 0..one { is_joined_if_alike(joined, columns, one, other) }
  }

  squares = columns.map(column => overlap(column, column))
  for one in 0..columns.size {
    for other in 0..one {
      invariant every i in 0..one {
        every j in 0..i { is_joined_if_alike(joined, columns, i, j) }
      }

      invariant every j in 0..other { is_joined_if_alike(joined, columns, one, j) }

      if is_close(squares[one], squares[other], overlap(columns[one], columns[other])) {
        _ = joined.union(one, other)
      }
    }
  }
}

fn overlap(one: [Int], other: [Int]) -> i128 {
  require one.size == other.size
  claim result == inner_product(one, other)

  var total: i128 = 0
  for i, count in one { total += i128(count) * other[i] }
  total
}

// The square of the share that either column leaves of the other is `1 - shared² / (one * other)`.
fn is_close(one: i128, other: i128, shared: i128) -> Bool {
  claim result == (400 * (one * other - shared * shared) < one * other)

  whole = Integer.from_i128(one).mul(Integer.from_i128(other))
  left_over = whole.sub(Integer.from_i128(shared).mul(Integer.from_i128(shared)))
  left_over.mul_int(parts * parts).compare(whole) < 0
}

// ## Working alone

// A loader worked alone if, in some one stretch, it took at least this many scoops, and at least
// this share of all the columns'. That stretch then weighs it, whatever mix matches it elsewhere.
const lone_scoops = 50
const lone_percent = 95

// Says of each column whether its loader worked alone.
fn lone_workers(columns: [List<Int>]) -> List<Bool> {
  var totals = List.filled(columns.first()?.size else 0, 0)
  for column in columns {
    for at, count in column { totals[at] += count }
  }

  columns.map(column => {
    for at, count in column {
      if count >= lone_scoops and 100 * count >= lone_percent * totals[at] { return true }
    }

    false
  })
}

// ## Mixes
// A column's dual is at right angles to all of the other columns, and its length is one over the
// share of the column that they leave over.

fn is_matched(dual: [F64]) -> Bool { dot(dual, dual).sqrt() > F64(parts) }

// A column that isn't in doubt is sound. It's only in a group if one that's in doubt names it.
type Standing = in_doubt | sound | sound_and_lone

// A lone worker is in doubt only if one other column is like it, and not if a mix is.
table standing_of(has_match: Bool, is_paired: Bool, is_lone: Bool) -> Standing {
  true | _    | false => :in_doubt
  true | true | true  => :in_doubt
  _    | _    | true  => :sound_and_lone
  _    | _    | false => :sound
}

// A column that's in doubt, and one that it names.
data Link { column: Int, named: Int }

fn links_from_mixes(duals: Matrix, is_paired: [Bool], is_lone: [Bool]) -> List<Link> {
  standings =
    List.filled_by(duals.size, i => standing_of(is_matched(duals[i]), is_paired[i], is_lone[i]))

  var links = List<Link>()
  for column, standing in standings {
    if standing != :in_doubt { continue }
    for named in named_by(column, duals, standings) { links.push(Link { column, named }) }
  }

  // A lone worker is spared if the column has somebody else to name.
  links.filter(link => {
    standings[link.named] != :sound_and_lone
      or not (is_paired[link.column] or links.any(other => other.named == link.column))
  })
}

// Finds just one match for the column, and returns those in it that the column names.
fn named_by(column: Int, duals: Matrix, standings: [Standing]) -> List<Int> {
  // Those that are in doubt anyway go last, so a sound loader is only in a match that needs it.
  others = List
    .filled_by(duals.size, i => i)
    .filter(i => i != column)
    .sorted_by(i => standings[i] == :in_doubt)
  needed = needed_to_match(duals[column], others.map(i => Part { column: i, dual: duals[i] }))

  // A sound loader may have only a sliver of the match, and being named costs it its fitted weight.
  // So one is named only if the match has nobody who's in doubt.
  doubtful = needed.map(part => part.column).filter(i => standings[i] == :in_doubt)
  if doubtful.is_empty() and nearest_of(needed, duals) is some(nearest) { return [nearest] }
  doubtful
}

// A column in a match, and its dual among the columns that haven't been dropped.
data Part { column: Int, dual: List<F64> }

// Drops each of the other columns in turn, unless the match needs it, and returns those that stay.
// Dropping a column takes its dual's direction out of the rest.
fn needed_to_match(take dual: List<F64>, take others: List<Part>) -> List<Part> {
  var needed = List<Part>()
  for at in 0..others.size {
    direction = matrix.unit(others[at].dual)
    var without = copy dual
    matrix.remove_direction(edit without, direction)
    if is_matched(without) {
      dual = without
      for edit part in needed { matrix.remove_direction(edit part.dual, direction) }
      for edit part in others[at + 1..] { matrix.remove_direction(edit part.dual, direction) }
    } else {
      needed.push(others[at])
    }
  }

  needed
}

// Of a match's sound columns, the one that has least left over. A lone worker may have nothing left
// over because of some other mix, so for one that's matched, only this match counts.
fn nearest_of(needed: [Part], duals: Matrix) -> Int? {
  needed.max_by(part => {
    dual = if is_matched(duals[part.column]) { part.dual } else { duals[part.column] }
    dot(dual, dual)
  })?.column
}

// ## Groups

fn join_links(edit joined: UnionFind, links: [Link]) {
  claim every one: Int {
    every other: Int {
      if (old joined).smallest_in_set(one) == (old joined).smallest_in_set(other) {
        joined.smallest_in_set(one) == joined.smallest_in_set(other)
      }
    }
  }

  for link in links { _ = joined.union(link.column, link.named) }
}

// Says of each column whether it's joined to another.
fn has_company(joined: UnionFind, size: Size) -> List<Bool> {
  labels = joined.labels(size)
  labels.map(label => labels.count(other => other == label) > 1)
}

fn groups_in(joined: UnionFind, size: Size) -> List<List<Int>> {
  claim every group in result {
    every column in group { 0 <= column < size }
  }

  claim every one in 0..size {
    every other in 0..one {
      if joined.smallest_in_set(one) == joined.smallest_in_set(other) {
        are_grouped(one, other, result)
      }
    }
  }

  labels = joined.labels(size)
  columns = List.filled_by(size, i => i)
  sets = columns.map(label => columns.filter(i => labels[i] == label))
  prove every i in 0..size { columns[i] == i and sets[labels[i]].has(i) }
  sets.filter(set => set.size > 1)
}

// ## What the claims mean

// The nearest multiple of either column misses the other by less than 5% of its length. That share
// is the sine of the angle between them.
pub spec fn are_alike(one: [Int], other: [Int]) -> Bool {
  whole = inner_product(one, one) * inner_product(other, other)
  400 * (whole - inner_product(one, other) * inner_product(one, other)) < whole
}

spec fn inner_product(one: [Int], other: [Int]) -> Int {
  range_list(0, min(one.size, other.size)).sum(i => (one.get(i) else 0) * (other.get(i) else 0))
}

pub spec fn are_grouped(one: Int, other: Int, groups: [List<Int>]) -> Bool {
  any group in groups { group.has(one) and group.has(other) }
}

spec fn is_joined_if_alike(joined: UnionFind, columns: [List<Int>], one: Int, other: Int) -> Bool {
  not (0 <= other < one < columns.size and are_alike(columns[one], columns[other]))
    or joined.smallest_in_set(one) == joined.smallest_in_set(other)
}

proof fn alike_both_ways(one: [Int], other: [Int]) {
  about are_alike(one, other)
  claim are_alike(one, other) == are_alike(other, one)
}
