fn equation(factors: [F64], total: F64) -> Equation {
  Equation {
    terms: List.filled_by(factors.size, i => Term { unknown: i, factor: factors[i] }),
    total,
  }
}

fn is_near(found: [F64], expected: [F64]) -> Bool {
  found.size == expected.size
    and List.filled_by(found.size, i => found[i] - expected[i]).all(gap => gap.abs() < 1e-6)
}

const wide = Range { low: -100.0, high: 100.0 }

test "equations that agree are solved exactly" {
  system = System(2, [equation([1.0, 1.0], 3.0), equation([2.0, 1.0], 5.0)])
  expect is_near(system.solve_within([wide, wide]), [2.0, 1.0])
}

test "equations that disagree are met halfway" {
  system = System(1, [equation([1.0], 3.0), equation([1.0], 5.0)])
  expect is_near(system.solve_within([wide]), [4.0])
}

test "when one unknown meets its bound, the other is solved again" {
  system = System(2, [equation([1.0, 1.0], 3.0), equation([1.0, 0.0], 2.0)])
  expect is_near(system.solve_within([Range { low: 0.0, high: 1.0 }, wide]), [1.0, 2.0])
}

test "one equation in two unknowns is still met" {
  system = System(2, [equation([1.0, 1.0], 4.0)])
  expect is_near(system.solve_within([Range { low: -1.0, high: 1.0 }, wide]), [1.0, 3.0])
}

test "an unknown that has no room doesn't end the search" {
  system = System(4, [
    equation([1.0, 1.0, 1.0, 1.0], 0.0),
    equation([0.0, 5.0, 6.0, 2.0], 0.0),
    equation([0.0, 5.0, 5.0, 5.0], 19.0),
  ])
  stuck = Range { low: 0.0, high: 0.0 }
  ranges = [stuck, stuck, Range { low: -1.0, high: 0.0 }, Range { low: 0.0, high: 4.0 }]
  expect is_near(system.solve_within(ranges), [0.0, 0.0, -57.0 / 62.0, 4.0])
}

test "two unknowns that are nearly alike don't disturb a third" {
  system = System(3, [
    equation([1.0, 0.0, 8.0], -5.0),
    equation([173.0, 1.0, 0.0], -173.5),
    equation([1.0, 0.0, 9.0], -5.5),
  ])
  expect is_near(system.solve_within([wide, wide, wide]), [-1.0, -0.5, -0.5])
}

expect System(0, []).solve_within([]).is_empty()

type Factor = Int where 0 <= it <= 6
type Total = Int where -60 <= it <= 60
data Sample { factors: [Factor; 4], total: Total }

// The error is convex, so a point is the best one just if no single unknown can improve on it. This
// works that out from the equations themselves.
test "no move within the ranges lowers the error" (
  first: Total,
  rest: List<Sample>,
  ends: [(Factor, Factor); 4],
) {
  samples = [Sample { factors: [1, 1, 1, 1], total: first }] + rest
  equations = samples.map(sample => equation(sample.factors.map(n => F64(n)), F64(sample.total)))
  ranges = ends.map(((below, above)) => Range { low: -F64(below), high: F64(above) })
  found = System(4, equations).solve_within(ranges)

  for i, value in found {
    pull = equations.sum(row => {
      row.terms[i].factor * (row.total - row.terms.sum(term => term.factor * found[term.unknown]))
    })

    expect ranges[i].low - 1e-9 <= value <= ranges[i].high + 1e-9
    if pull > 1e-3 { expect value > ranges[i].high - 1e-9 }
    if pull < -1e-3 { expect value < ranges[i].low + 1e-9 }
  }
}
