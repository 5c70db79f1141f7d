import random

// Takes a column of scoop counts for each loader.
fn groups_of(columns: [List<Int>]) -> List<List<Int>> {
  find(Counts(copy columns, totals: columns[0].map(_ => 0.0)), spares_lone_workers: true)
}

test "loaders that work different amounts at different times are told apart" {
  expect groups_of([[7]]).is_empty()
  expect groups_of([[10, 0], [0, 10]]).is_empty()
  expect groups_of([[100, 100], [100, 130]]).is_empty()
}

test "one survey can't tell two loaders apart" { expect groups_of([[1_000], [1]]) == [[0, 1]] }

test "nor can many, if the loaders always work in step, or nearly so" {
  expect groups_of([[10, 20, 30], [20, 40, 60]]) == [[0, 1]]
  expect groups_of([[100, 200, 300], [101, 198, 303]]) == [[0, 1]]
}

test "the line is drawn at 5%" {
  expect groups_of([[1_000, 0], [1_000, 49]]) == [[0, 1]]
  expect groups_of([[1_000, 0], [1_000, 51]]).is_empty()
}

test "a loader that's the sum of two others is grouped with both" {
  expect groups_of([[10, 0, 5], [0, 10, 5], [10, 10, 10]]) == [[0, 1, 2]]
}

test "a loader that works beside a pair isn't drawn into it" {
  expect groups_of([[10, 10], [10, 20], [10, 10]]) == [[0, 2]]
}

test "a loader that's only nearly a mix of sound ones is grouped with the least sure of them" {
  expect groups_of([[0, 600, 0], [800, 600, 45], [800, 0, 0]]) == [[1, 2]]
}

test "a loader that's a mix of lone workers names just the nearest" {
  expect groups_of([[400, 0], [0, 100], [20, 5]]) == [[0, 2]]
  expect groups_of([[400, 0], [0, 100], [5, 20]]) == [[1, 2]]
}

test "a lone worker isn't the nearest just because some other mix matches it" {
  expect groups_of([[900, 0, 0], [0, 900, 0], [0, 0, 900], [0, 16, 12], [10, 0, 30]])
    == [[1, 3], [2, 4]]
}

test "no lone worker is named by a loader that has somebody else to name, whatever their order" {
  var columns: List<List<Int>> = [[400, 0, 0], [0, 400, 0], [0, 0, 400]]
  columns.swap(2, each(0..3))
  expect groups_of(columns + [[10, 10, 0], [10, 10, 10]]) == [[3, 4]]
}

test "a lone worker that has a lookalike is in doubt, so a mix names it and spares the others" {
  expect groups_of([[400, 0, 0], [400, 0, 1], [0, 400, 0], [5, 20, 0]]) == [[0, 1, 3]]
}

test "separate pairs are separate groups" {
  expect groups_of([[5, 0], [0, 3], [9, 0], [0, 4]]) == [[0, 2], [1, 3]]
}

test "two loaders that are alike are in one group, even if each is also like another" {
  expect groups_of([[1_000, 0, 0, 0], [1_000, 40, 0, 0], [1_000, 0, 40, 0], [1_000, 40, 0, 40]])
    == [[0, 1, 2, 3]]
}

test "the largest counts can be compared" {
  most = 1_000_000_000_000
  expect groups_of([[most, most, 0], [most, most, 1], [0, most, most]]) == [[0, 1]]
}

test "a loader is found however small its part in the match" {
  expect groups_of([[1_000_000, 1], [1_000_000, 0], [0, 1]]) == [[0, 1, 2]]
  expect groups_of([
    [1, 6, 11, 5, 12],
    [0, 0, 0, 1, 0],
    [8, 0, 2, 5, 12],
    [12, 11, 12, 12, 12],
    [10, 8, 11, 11, 0],
    [4, 7, 2, 3, 6],
  ]) == [[0, 1, 2, 3, 4, 5]]
}

test "two hundred loaders and one survey are one group" {
  expect groups_of(List.filled_by(200, i => [i + 1])).map(group => group.size) == [200]
}

// ## A plain version

// The share of a column that no mix of `others` matches, by Gram-Schmidt.
fn left_over(column: [Int], others: [List<Int>]) -> F64 {
  var basis = Matrix()
  for other in others {
    rest = without(basis, other)
    if length(rest) > 1e-9 { basis.push(rest.map(x => x / length(rest))) }
  }

  length(without(basis, column)) / length(column.map(n => F64(n)))
}

fn length(vector: [F64]) -> F64 { vector.sum(x => x * x).sqrt() }

fn without(basis: Matrix, column: [Int]) -> List<F64> {
  var rest = column.map(n => F64(n))
  for unit in basis {
    along = List.filled_by(rest.size, i => rest[i] * unit[i]).sum()
    for i in 0..rest.size { rest[i] -= along * unit[i] }
  }

  rest
}

// The plain version and the real one may round differently, so either answer will do between these.
const surely_matched = 0.0499
const surely_unmatched = 0.0501

// A match by at most six others has one that does about a sixth of it, and so has less than this
// left over itself. There's no need to name a loader that has more.
const clearly_weighed = 1.0 / 3.0

type Fleet { columns: List<List<Int>> }

fn Fleet.everyone(self) -> List<Int> { List.filled_by(@columns.size, i => i) }

fn Fleet.left_over(self, loader: Int, among: [Int]) -> F64 {
  left_over(@columns[loader], among.filter(i => i != loader).map(i => @columns[i]))
}

// In some stretch it took at least 50 scoops, and at least 95% of them all.
fn Fleet.has_worked_alone(self, loader: Int) -> Bool {
  List
    .filled_by(@columns[loader].size, at => @columns.map(column => column[at]))
    .any(counts => counts[loader] >= 50 and 100 * counts[loader] >= 95 * counts.sum())
}

// No one other loader leaves less than this share of it over.
fn Fleet.is_unlike_each(self, loader: Int, share: F64) -> Bool {
  @everyone().all(other => @left_over(loader, [other]) > share)
}

// Some of `optional`, together with all of `given`, match the loader with the helper and don't
// without it.
fn Fleet.needs(self, loader: Int, helper: Int, optional: [Int], given: [Int] = []) -> Bool {
  subsets(optional.filter(i => i != loader and i != helper)).any(chosen => {
    rest = chosen + given.filter(i => i != helper)
    @left_over(loader, rest + [helper]) < surely_unmatched
      and @left_over(loader, rest) > surely_matched
  })
}

fn subsets(items: [Int]) -> List<List<Int>> {
  var all: List<List<Int>> = [[]]
  for item in items { all += all.map(subset => subset + [item]) }
  all
}

// No part of the group is joined to the rest without a reason. Its matches may also use `sound`.
fn Fleet.hangs_together(self, group: [Int], sound: [Int]) -> Bool {
  among = Set.of(group).union(Set.of(sound)).keys()
  var reached: List<Int> = [group[0]]
  while reached.size < group.size {
    next = group.first_where(i => {
      not reached.has(i) and reached.any(j => @needs(i, j, among) or @needs(j, i, among))
    })

    reached.push(next else return false)
  }

  true
}

fn check_groups(columns: [List<Int>]) {
  fleet = Fleet { columns: columns.filter(column => column.sum() > 0) }
  if fleet.columns.is_empty() { return }

  everyone = fleet.everyone()
  lone = everyone.filter(i => fleet.has_worked_alone(i) and fleet.is_unlike_each(i, surely_matched))
  surely_lone = lone.filter(i => fleet.is_unlike_each(i, surely_unmatched))
  in_doubt = everyone.filter(i => fleet.left_over(i, everyone) < surely_matched and not lone.has(i))
  sound =
    everyone.filter(i => fleet.left_over(i, everyone) > surely_unmatched or surely_lone.has(i))
  spare = everyone.filter(i => not in_doubt.has(i))
  groups = groups_of(fleet.columns)

  for i in in_doubt { expect groups.any(group => group.has(i)) }
  for i in everyone { expect groups.count(group => group.has(i)) <= 1 }

  // Whatever the others do, a loader that the surveys weigh clearly never loses its fitted weight.
  for i in everyone.filter(i => fleet.left_over(i, everyone) > clearly_weighed) {
    expect not groups.any(group => group.has(i))
  }

  for group in groups {
    expect group.size > 1 and fleet.hangs_together(group, spare)
    expect group.any(i => not sound.has(i))

    for i in group {
      if in_doubt.has(i) { expect fleet.left_over(i, group + spare) < surely_unmatched }

      // A sound loader loses its fitted weight here, so those in doubt anyway mustn't be enough.
      if sound.has(i) {
        expect group.any(j => j != i and fleet.needs(j, i, spare, given: in_doubt))

        // And it's the least sure loader of some match.
        own_share = fleet.left_over(i, everyone)
        surer = everyone.filter(j => fleet.left_over(j, everyone) > own_share - 1e-6 or lone.has(j))
        expect group.any(j => j != i and fleet.needs(j, i, surer))
      }

      // One that worked alone is only ever named by loaders that have nobody else to name.
      if surely_lone.has(i) {
        for j in group.filter(j => j != i) {
          expect not sound.has(j) and fleet.is_unlike_each(j, surely_matched)
          expect fleet.needs(j, i, spare, given: in_doubt)
        }
      }

      for j in everyone {
        if fleet.left_over(i, [j]) < surely_matched { expect group.has(j) }
      }
    }
  }
}

type Count = Int where 0 <= it <= 12
type Columns = List<[Count; 5]> where it.size <= 7

test "the groups agree with Gram-Schmidt" (drawn: Columns) {
  check_groups(drawn.map(column => column.map(n => Int(n))))
}

// Unrelated columns are seldom near the line. Here a loader works by itself, or does about what one
// or two earlier ones did, give or take some 5%.
test "so do the groups of loaders that nearly keep in step" (seed: Int) {
  var rng = random.new(seed), columns = List<List<Int>>()
  surveys = 3 + rng.below(6)
  for at in 0..3 + rng.below(5) {
    leaders = List.filled_by(min(rng.below(3), at), _ => columns[rng.below(at)])
    spread = if leaders.is_empty() { 400 } else { 1 + rng.below(60) }
    columns.push(List.filled_by(surveys, i => leaders.sum(leader => leader[i]) + rng.below(spread)))
  }

  rng.shuffle(edit columns)
  check_groups(columns)
}

// Two that are just over 5% apart may be under it once some of the others' work is allowed for.
test "so do the groups of a fleet with one pair that's near the line" (seed: Int) {
  var rng = random.new(seed)
  var columns = List.filled_by(2 + rng.below(5), _ => {
    List.filled_by(12, _ => if rng.below(3) == 0 { 0 } else { 10 + rng.below(110) })
  })

  columns.push(columns[0].map(count => count * (86 + rng.below(29)) / 100))
  rng.shuffle(edit columns)
  check_groups(columns)
}

// In each stretch, two loaders work together, or one works by itself. Others may add a few scoops.
test "so do the groups of loaders that often work alone" (seed: Int) {
  var rng = random.new(seed)
  var columns = List.filled(3 + rng.below(5), List<Int>())
  for _ in 0..2 + rng.below(4) {
    var counts = columns.map(_ => if rng.below(4) == 0 { 1 + rng.below(12) } else { 0 })
    busy = [49, 50, 95, 190, 400][rng.below(5)]
    for _ in 0..1 + rng.below(2) { counts[rng.below(counts.size)] = busy }
    for at, count in counts { columns[at].push(count) }
  }

  check_groups(columns)
}
