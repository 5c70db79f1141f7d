import ./books { Activity }
import ./fit { Loader }

const streets = 1
const parks = 2
const big_loader = 7
const small_loader = 8

fn books_of(piles: [Pile]) -> Books {
  Books {
    starts_at: Moment.epoch(),
    departments: [
      Department { id: streets, name: "Streets" },
      Department { id: parks, name: "Parks" },
    ],
    loaders: [
      Loader { id: big_loader, name: "Big", nominal_tons: 2, min_tons: 1.5, max_tons: 2.5 },
      Loader { id: small_loader, name: "Small", nominal_tons: 0.5, min_tons: 0.3, max_tons: 0.7 },
    ],
    piles: copy piles,
    storms: [],
    planned_tons_per_storm: 100,
    fit_rules: :revised,
  }
}

// A pile that opens with 1,000 tons at $80.
fn pile_of(surveys: [Survey], since_survey: Activity = Activity {}) -> Pile {
  Pile {
    id: 1,
    name: "North",
    opening: Lot { tons: 1_000, cost: 80_000 },
    surveys: copy surveys,
    since_survey,
  }
}

fn drew(department_id: Int, loader_id: Int, scoops: Int) -> Activity {
  Activity { tallies: [Tally { department_id, loader_id, scoops }] }
}

fn then_found(before: Activity, tons: Tons) -> Survey {
  Survey { id: 1, at: Moment.epoch(), tons, before }
}

fn charged(account: Account) -> List<Usd> { account.charges.map(charge => charge.cost) }

test "a winter with no piles charges nothing" {
  expect charged(report(books_of([])).total) == [0, 0]
}

test "before any survey, scoops are charged at their nominal weights" {
  total = report(books_of([pile_of([], drew(parks, big_loader, 10))])).total
  expect charged(total) == [0, 1_600]
  expect total.remaining.tons == 980 and total.unexplained_loss.tons == 0
}

test "a fitted weight also applies to scoops after the last survey, and at other piles" {
  surveyed =
    pile_of([then_found(drew(streets, big_loader, 100), 780)], drew(streets, big_loader, 10))
  found = report(books_of([surveyed, pile_of([], drew(parks, big_loader, 10))]))
  expect found.loaders[0].scoop_tons == 2.2
  expect found.piles.map(pile => pile.account.remaining.tons) == [758, 978]
  expect found.total.charges.map(charge => charge.tons) == [242, 22]
}

test "salt that goes while nobody scoops is a loss" {
  pile = pile_of([then_found(drew(streets, big_loader, 100), 780), then_found(Activity {}, 750)])
  total = report(books_of([pile])).total
  expect charged(total) == [17_600, 0]
  expect total.unexplained_loss == Lot { tons: 30, cost: 2_400 }
}

test "so is salt that the heaviest scoops can't account for" {
  total = report(books_of([pile_of([then_found(drew(streets, big_loader, 100), 700)])])).total
  expect total.charges[0].tons == 250 and total.unexplained_loss.tons == 50
}

test "deliveries count toward the fit, and are priced with the opening stock" {
  activity = Activity {
    ..drew(parks, small_loader, 100),
    delivered: Lot { tons: 1_000, cost: 100_000 },
  }

  found = report(books_of([pile_of([then_found(activity, 1_940)])]))
  expect found.loaders[1].scoop_tons == 0.6
  expect charged(found.total) == [0, 5_400]
}

test "a department pays the price of the pile that it drew from" {
  dear = Pile {
    ..pile_of([], drew(parks, big_loader, 10)),
    opening: Lot { tons: 100, cost: 12_000 },
  }

  expect charged(report(books_of([pile_of([], drew(streets, big_loader, 10)), dear])).total)
    == [1_600, 2_400]
}

test "an overdrawn pile is flagged, and has nothing left" {
  found = report(books_of([pile_of([], drew(streets, big_loader, 600))]))
  expect found.piles[0].is_overdrawn and found.total.remaining == Lot {}
  expect charged(found.total) == [80_000, 0] and found.total.surplus_tons == 200
}

type Scoops = Int where 1 <= it <= 300
type Load = Tons where 0 < it <= 2_000
type SomeCost = Usd where 0 <= it <= 200_000
data Visit { is_big: Bool, scoops: Scoops, delivered: Load, cost: SomeCost, found: Load }

test "whatever the surveys find, a department that drew nothing pays nothing" (
  log: List<List<Visit>>,
) {
  piles = log.map(visits => pile_of(visits.map(visit => {
    scooped = drew(streets, if visit.is_big { big_loader } else { small_loader }, visit.scoops)
    then_found(
      Activity { ..scooped, delivered: Lot { tons: visit.delivered, cost: visit.cost } },
      visit.found,
    )
  })))

  total = report(books_of(piles)).total
  paid = log.sum(visits => Usd(80_000) + visits.sum(visit => visit.cost))
  expect charged(total) == [paid - total.unexplained_loss.cost - total.remaining.cost, 0]
}

// What's charged to the others, what's lost and what remains, in total and at each pile.
fn apart_from(department_id: Int, found: Report) -> List<(List<costs.Charge>, Lot, Lot, Tons)> {
  ([found.total] + found.piles.map(pile => pile.account)).map(
    account => (
      account.charges.filter(charge => charge.department_id != department_id),
      account.unexplained_loss,
      account.remaining,
      account.surplus_tons,
    )
  )
}

// With so few cents and scoops, shares often tie for an odd cent.
type FewCents = Usd where 0 <= it <= 0.20
type Few = Int where 1 <= it <= 3
data SmallPile { cost: FewCents, scoops: [Few; 2], lost: Few, found: Few }

test "removing a department that has no scoops moves nothing else, not even an odd cent" (
  small: List<SmallPile>,
  removed: Few,
) {
  everyone = List.filled_by(3, at => Department { id: at + 1, name: "D{at}" })
  others = everyone.filter(department => department.id != removed)
  piles = small.map(pile => {
    tallies = List.filled_by(2, at => Tally {
      department_id: others[at].id,
      loader_id: big_loader,
      scoops: pile.scoops[at],
    })

    Pile {
      ..pile_of([then_found(Activity { tallies }, Tons(2 * pile.found))]),
      opening: Lot {
        tons: Tons(2 * (pile.scoops.sum() + pile.lost + pile.found)),
        cost: pile.cost,
      },
    }
  })

  before = report(Books { ..books_of(piles), departments: everyone })
  after = report(Books { ..books_of(piles), departments: others })
  expect apart_from(removed, after) == apart_from(removed, before)
  expect after.loaders == before.loaders and after.supply == before.supply
}
