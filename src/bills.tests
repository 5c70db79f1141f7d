import ./books { Activity, Pile }
import ./fit { Loader }

const streets = 1
const parks = 2

// A scoop is 2 tons.
fn took(department_id: Int, scoops: Int) -> Tally { Tally { department_id, loader_id: 1, scoops } }

fn pile_of(id: Int, tons: Tons, cost: Usd, tallies: [Tally]) -> Pile {
  Pile {
    id,
    name: "Pile {id}",
    opening: Lot { tons, cost },
    surveys: [],
    since_survey: Activity { tallies: copy tallies },
  }
}

fn books_of(piles: [Pile]) -> Books {
  Books {
    starts_at: Moment.epoch(),
    departments: [
      Department { id: streets, name: "Streets" },
      Department { id: parks, name: "Parks" },
    ],
    loaders: [Loader { id: 1, name: "Cat", nominal_tons: 2, min_tons: 1.6, max_tons: 2.5 }],
    piles: copy piles,
    storms: [],
    planned_tons_per_storm: 100,
    fit_rules: :revised,
  }
}

fn all_new(piles: [Pile]) -> NewScoops {
  Map.of(piles, pile => (pile.id, copy pile.since_survey.tallies))
}

// What was billed before, what's due, and how much of that is new and how much a true-up.
fn Line.amounts(self) -> List<Usd> { [@billed_before, @amount_due, @new_cost, @true_up] }

test "a dearer delivery is trued up on the next bill, and a correction is a credit" {
  november = [pile_of(1, 1_000, 80_000, [took(streets, 200), took(parks, 100)])]
  first = work_out(books_of(november), all_new(november), []).lines
  expect first.map(line => line.amounts()) == [[0, 32_000, 32_000, 0], [0, 16_000, 16_000, 0]]

  december = [pile_of(1, 2_000, 190_000, [took(streets, 300), took(parks, 100)])]
  second = work_out(books_of(december), Map.of_pairs([(1, [took(streets, 100)])]), first).lines
  expect second[0].amounts() == [32_000, 25_000, 19_000, 6_000]
  expect second[1].amounts() == [16_000, 3_000, 0, 3_000]

  corrected = [pile_of(1, 2_000, 190_000, [took(streets, 300), took(parks, 50)])]
  third = work_out(books_of(corrected), Map(), first + second).lines
  expect third.map(line => line.amounts()) == [[57_000, 0, 0, 0], [19_000, -9_500, 0, -9_500]]
}

test "a department that was billed, credited and removed has no line" {
  mistaken = [pile_of(1, 1_000, 80_000, [took(streets, 200), took(parks, 100)])]
  first = work_out(books_of(mistaken), all_new(mistaken), []).lines

  corrected = books_of([pile_of(1, 1_000, 80_000, [took(parks, 300)])])
  second = work_out(corrected, Map(), first).lines
  expect second.map(line => line.amount_due) == [-32_000, 32_000]

  without_streets = Books { ..corrected, departments: [Department { id: parks, name: "Parks" }] }
  third = work_out(without_streets, Map(), first + second).lines
  expect third.map(line => (line.department_id, line.amounts())) == [(parks, [48_000, 0, 0, 0])]
}

test "new salt costs what its own pile does" {
  piles = [
    pile_of(4, 100, 8_000, [took(streets, 10)]),
    pile_of(7, 100, 12_000, [took(streets, 10), took(parks, 5)]),
  ]

  lines =
    work_out(books_of(piles), Map.of_pairs([(7, [took(streets, 1), took(parks, 5)])]), []).lines
  expect lines.map(line => (line.new_tons, line.new_cost)) == [(2, 240), (10, 1_200)]
}

test "a new cost is rounded to the nearest cent, and a half goes up" {
  for (cost, rounded) in [(Usd(0.01), Usd(0)), (0.02, 0.01), (0.03, 0.01), (0.10, 0.03)] {
    expect part_of(Charge { department_id: 1, name: "", tons: 8, cost }, 2).cost == rounded
  }
}

test "salt that was scooped from a pile before any was bought is new, and costs nothing" {
  piles = [pile_of(1, 0, 0, [took(parks, 5)])]
  line = work_out(books_of(piles), all_new(piles), []).lines[1]
  expect line.new_tons == 10 and line.amounts() == [0, 0, 0, 0]
}

test "the dearest and largest piles don't overflow" {
  piles = [pile_of(1, 100_000_000_000, 10_000_000_000_000, [took(streets, 50_000_000_000)])]
  new: NewScoops = Map.of_pairs([(1, [took(streets, 25_000_000_000)])])
  expect work_out(books_of(piles), new, []).lines[0].new_cost == 5_000_000_000_000
}
