import random

// Loaders 0, 1 and so on, which are said to take 2 tons, and may take from 1 to 3.
fn fleet(size: Size) -> List<Loader> {
  List.filled_by(size, id => Loader {
    id,
    name: "L{id}",
    nominal_tons: 2,
    min_tons: 1,
    max_tons: 3,
  })
}

fn stretch(counts: [Int], tons_gone: Tons) -> TrustedStretch {
  var scoops = Map<Int, Int>()
  for id, count in counts {
    if count > 0 { scoops[id] = count }
  }

  TrustedStretch { tons_gone, scoops }
}

fn summary(loaders: [Loader], stretches: [TrustedStretch]) -> Text {
  scoop_weights(loaders, stretches, :revised)
    .map(weight => "{weight.scoop_tons} {weight.basis.name}")
    .join(", ")
}

test "surveys find each loader's real scoop" {
  stretches = [stretch([100, 20], 250), stretch([10, 80], 142)]
  expect summary(fleet(2), stretches) == "2.2000 fitted, 1.5000 fitted"
}

test "a scoop weight stops at the loader's bounds" {
  stretches = [stretch([100, 0], 5_000), stretch([0, 100], -400)]
  expect summary(fleet(2), stretches) == "3.0000 at_maximum, 1.0000 at_minimum"
}

test "the others are fitted around a loader that stops at either of two uneven bounds" {
  uneven = Loader { id: 1, name: "L1", nominal_tons: 2, min_tons: 1.9, max_tons: 2.3 }
  loaders = fleet(1) + [uneven]
  expect summary(loaders, [stretch([100, 100], 350), stretch([0, 100], 100)])
    == "1.6000 fitted, 1.9000 at_minimum"
  expect summary(loaders, [stretch([100, 100], 480), stretch([0, 100], 300)])
    == "2.5000 fitted, 2.3000 at_maximum"
}

test "a loader that no survey has followed keeps its nominal weight" {
  expect summary(fleet(1), []) == "2.0000 unsurveyed"
  expect summary(fleet(2), [stretch([0, 100], 250), stretch([], 9)])
    == "2.0000 unsurveyed, 2.5000 fitted"
}

test "a loader needs 50 scoops in all the stretches together, even to stop at a bound" {
  for (tons, fitted) in [
    (Tons(0), "1.0000 at_minimum"),
    (55, "2.2000 fitted"),
    (99, "3.0000 at_maximum"),
  ] {
    expect summary(fleet(1), [stretch([25], tons), stretch([24], tons)]) == "2.0000 too_few_scoops"
    expect summary(fleet(1), [stretch([25], tons), stretch([25], tons)]) == fitted
  }
}

test "lookalikes keep their nominal weights, and name each other" {
  stretches = [stretch([0, 10, 20], 75), stretch([0, 30, 60], 225)]
  expect summary(fleet(3), stretches)
    == "2.0000 unsurveyed, 2.0000 indistinguishable, 2.0000 indistinguishable"
  expect scoop_weights(fleet(3), stretches, :revised).map(weight => weight.indistinguishable_from)
    == [[], [2], [1]]
}

test "two lookalikes name each other, even if each is also like another" {
  stretches = [
    stretch([1_000, 1_000, 1_000, 1_000], 8_800),
    stretch([0, 40, 0, 40], 176),
    stretch([0, 0, 40, 0], 88),
    stretch([0, 0, 0, 40], 88),
  ]
  expect scoop_weights(fleet(4), stretches, :revised).map(weight => weight.indistinguishable_from)
    == [[1, 2, 3], [0, 2, 3], [0, 1, 3], [0, 1, 2]]
}

test "the error in lookalikes' nominal weights isn't pushed onto another loader" {
  // The pair really take 5 tons between them, and the third takes 1.8.
  stretches = [stretch([100, 100, 0], 500), stretch([100, 100, 100], 680)]
  expect summary(fleet(3), stretches)
    == "2.0000 indistinguishable, 2.0000 indistinguishable, 1.8000 fitted"
}

test "a loader that was surveyed by itself is fitted, though it once worked beside a pair" {
  // The third takes 2.4 tons, as the last survey shows.
  stretches = [
    stretch([1_000, 1_000, 0], 4_000),
    stretch([0, 51, 100], 384),
    stretch([0, 0, 400], 960),
  ]
  expect summary(fleet(3), stretches)
    == "2.0000 indistinguishable, 2.0000 indistinguishable, 2.4000 fitted"
}

test "working alone takes 50 scoops in one stretch, and a fixed loader's don't count against it" {
  weighed = Loader { id: 3, name: "L3", nominal_tons: 2, min_tons: 2, max_tons: 2 }
  for (own, basis) in [(49, Basis.indistinguishable), (50, :fitted)] {
    alone = stretch([1, 0, own, 500], Tons(2 * (own + 501)))
    stretches = [stretch([400, 400], 1_600), copy alone, alone]
    expect scoop_weights(fleet(3) + [weighed], stretches, :revised)[2].basis == basis
    expect scoop_weights(fleet(3) + [weighed], stretches, :original)[2].basis == :indistinguishable
  }
}

test "weighing one of a pair settles the other" {
  weighed = Loader { id: 1, name: "L1", nominal_tons: 1.5, min_tons: 1.5, max_tons: 1.5 }
  expect summary(fleet(1) + [weighed], [stretch([100, 100], 400)]) == "2.5000 fitted, 1.5000 fixed"
}

type Count = Int where 0 <= it <= 400
type RealTons = Tons where 1 <= it <= 3

test "with exact surveys, a weight that's fitted is the real one, but for stray scoops" (
  real: [RealTons; 4],
  log: List<[Count; 4]>,
) {
  stretches = log.map(counts => {
    stretch(counts.map(count => Int(count)), List.filled_by(4, i => real[i] * counts[i]).sum())
  })

  original = scoop_weights(fleet(4), stretches, :original)
  for id, weight in scoop_weights(fleet(4), stretches, :revised) {
    if weight.basis is :fitted | :at_minimum | :at_maximum and weight.scoop_tons != real[id] {
      // A mix matches it, but it worked alone. Each stray scoop beside it may be out by 2 tons.
      expect original[id].basis == :indistinguishable
      expect log.any(counts => {
        (own, strays) = (Int(counts[id]), counts.sum(count => Int(count)) - counts[id])
        error = (weight.scoop_tons - real[id]).abs() - 0.0001
        own >= 50 and own >= 19 * strays and error * own <= Tons(2) * strays
      })
    }
  }
}

type FewScoops = Int where 0 <= it <= 30

test "a loader's having too few scoops changes no other's weight or basis" (
  real: [RealTons; 4],
  log: List<[FewScoops; 4]>,
) {
  stretches = log.map(counts => {
    stretch(counts.map(count => Int(count)), List.filled_by(4, i => real[i] * counts[i]).sum() + 1)
  })

  revised = scoop_weights(fleet(4), stretches, :revised)
  for id, original in scoop_weights(fleet(4), stretches, :original) {
    if original.basis is :fitted | :at_minimum | :at_maximum
        and log.sum(counts => counts[id]) < 50 {
      expect revised[id].basis == :too_few_scoops and revised[id].scoop_tons == 2
    } else {
      expect revised[id] == original
    }
  }
}

// The claims say nothing of a call that panics, as one would if the floats overflowed or became
// NaN.
test "the lightest and heaviest scoops, and the smallest and largest counts, can be fitted" (
  seed: Int,
) {
  var rng = random.new(seed)
  scoops: [ScoopTons] = [0.0001, 0.0002, 0.5, 2, 49.9999, 50]
  counts: [Int] = [0, 0, 1, 2, 100_000, 100_001, 100_000_000_000]
  gone: [Tons] = [-5_000_000_000, -1, 0, 0.0001, 250, 5_000_000_000]

  loaders = List.filled_by(1 + rng.below(6), id => {
    tons = List.filled_by(3, _ => scoops[rng.below(scoops.size)]).sorted()
    Loader { id, name: "L{id}", min_tons: tons[0], nominal_tons: tons[1], max_tons: tons[2] }
  })

  stretches = List.filled_by(rng.below(8), _ => {
    stretch(loaders.map(_ => counts[rng.below(counts.size)]), gone[rng.below(gone.size)])
  })

  for weight in scoop_weights(loaders, stretches, :revised) {
    expect weight.loader.min_tons <= weight.scoop_tons <= weight.loader.max_tons
  }
}
