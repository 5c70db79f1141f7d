// Works out a winter's report from its books. Nothing here reads the database.
import json { Json }
import ./books { Books, Department, Pile, Survey, Tally }
import ./costs { Account, Lot }
import ./fit { ScoopWeight }
import ./scale { Scale, drawn_by, scooped }
import ./stretches { StretchReport, agree_where_trusted, known_after, lists_stretches }
import ./supply { Supply }
import ./units { Tons, Usd }

pub data Report is Json {
  total: Account,
  supply: Supply,
  piles: List<PileReport>,
  loaders: List<ScoopWeight>,
}

pub data PileReport {
  id: Int,
  name: Text,
  last_surveyed_at: Moment?,
  is_overdrawn: Bool,  // More has been scooped since the last survey than the books had left.
  account: Account,
  stretches: List<StretchReport>,  // One for each survey, oldest first.
}

pub fn report(books: Books) -> Report {
  // The total divides all that was paid, and no more.
  claim result.total.supplied.cost == books.piles.sum(pile => paid_for(pile))
  claim is_total(result.total, result.piles)
  claim lists_each(result.total, books.departments)
  claim result.piles.size == books.piles.size
  claim every i in 0..books.piles.size {
    accounts_for(result.piles[i], books.piles[i], books.departments, result.loaders)
  }

  claim every i in 0..books.piles.size {
    lists_stretches(result.piles[i].stretches, books.piles[i], books.starts_at, result.loaders)
  }

  claim every pile in result.piles { traces_its_loss(pile) }

  // Whatever the surveys find, nobody pays toward a pile that they never drew from.
  claim every i in 0..books.piles.size {
    every charge in result.piles[i].account.charges {
      charge.cost == 0 or has_drawn(books.piles[i], charge.department_id)
    }
  }

  claim supply.is_forecast(
    result.supply,
    result.total.remaining.tons,
    books.storms.size,
    books.storms.sum(storm => scooped(storm.tallies, result.loaders)),
    books.planned_tons_per_storm,
  )

  claim result.loaders.size == books.loaders.size
  claim every i in 0..books.loaders.size { result.loaders[i].loader == books.loaders[i] }

  // The scoop weights are the fit's own, from every stretch that isn't set aside.
  spec stretches = books.piles.flat_map(pile => stretches.trusted(pile))
  claim result.loaders == fit.scoop_weights(books.loaders, stretches, books.fit_rules)
  claim fit.names_alike_pairs(result.loaders, stretches)
  claim if books.fit_rules is :revised { fit.rest_on_enough_scoops(result.loaders, stretches) }

  loaders = fit.scoop_weights(
    books.loaders,
    books.piles.flat_map(pile => stretches.trusted(pile)),
    books.fit_rules,
  )
  scale = Scale(loaders)
  proof rising_ids_differ(books.departments)

  var total = costs.divide(Lot {}, scale.usages(books.departments, []), 0)
  prove every charge in total.charges { charge.tons == 0 }
  var piles = List<PileReport>()
  for pile in books.piles {
    invariant is_total(total, piles) and lists_each(total, books.departments)

    pile_report = report_on(pile, books.starts_at, books.departments, scale)
    total = total.plus(pile_report.account)
    piles.push(pile_report)
  }

  used = books.storms.map(storm => scale.weigh(storm.tallies))
  Report {
    total,
    supply: supply.forecast(total.remaining.tons, used, books.planned_tons_per_storm),
    piles,
    loaders,
  }
}

// Whatever was delivered or scooped in the stretches that are set aside, each loader has the same
// scoop weight and basis.
pub proof fn set_aside_moves_no_weight(one: Books, other: Books) {
  require one.loaders == other.loaders and one.fit_rules == other.fit_rules
  require one.piles.size == other.piles.size
  require every i in 0..one.piles.size { agree_where_trusted(one.piles[i], other.piles[i]) }

  // Working out a report could panic, as when a sum overflows.
  require every pile in one.piles { stretches.trusted(pile) returns _ }
  require every pile in other.piles { stretches.trusted(pile) returns _ }

  claim if report(one) returns first and report(other) returns second {
    first.loaders == second.loaders
  }

  prove every i in 0..one.piles.size {
    identical(stretches.trusted(one.piles[i]), stretches.trusted(other.piles[i]))
  } by {
    stretches.same_trusted_stretches(one.piles[i], other.piles[i])
  }

  flat_map_same(
    one.piles,
    pile => stretches.trusted(pile),
    other.piles,
    pile => stretches.trusted(pile),
  )
}

fn report_on(pile: Pile, starts_at: Moment, departments: [Department], scale: Scale) -> PileReport {
  proved require departments.all_distinct(department => department.id)

  claim accounts_for(result, pile, departments, scale.weights)
  claim traces_its_loss(result)
  claim lists_stretches(result.stretches, pile, starts_at, scale.weights)

  var supplied = pile.opening.plus(pile.since_survey.delivered)
  for survey in pile.surveys { supplied = supplied.plus(survey.before.delivered) }

  last_known = pile.surveys.last()?.tons else pile.opening.tons
  on_the_books =
    last_known + pile.since_survey.delivered.tons - scale.weigh(pile.since_survey.tallies)

  tallies = pile.surveys.flat_map(survey => survey.before.tallies) + pile.since_survey.tallies
  prove every department in departments {
    drawn_by(department.id, tallies, scale.weights)
      == drawn_from(pile, department.id, scale.weights)
  } by {
    drawn_across(pile.surveys, department.id, scale.weights)
  }

  usages = scale.usages(departments, tallies)

  // The departments are charged for the same tons that the stretches call scooped, and any since.
  proof each_scoop_is_drawn_once(departments, tallies, scale.weights)
  prove usages.sum(usage => usage.tons) == scooped(tallies, scale.weights)
  proof scooped_across(pile.surveys, scale.weights)

  PileReport {
    id: pile.id,
    name: pile.name,
    last_surveyed_at: pile.surveys.last()?.at,
    is_overdrawn: on_the_books < 0,
    account: costs.divide(supplied, usages, max(on_the_books, 0)),
    stretches: stretches.reported(pile, starts_at, scale),
  }
}

// ## What the claims mean
// These work from the books and the reported scoop weights, and share nothing with the code above.

// Each figure in the total is the sum of the piles' figures.
spec fn is_total(total: Account, piles: [PileReport]) -> Bool {
  total.supplied.tons == piles.sum(pile => pile.account.supplied.tons)
    and total.supplied.cost == piles.sum(pile => pile.account.supplied.cost)
    and total.unexplained_loss.tons == piles.sum(pile => pile.account.unexplained_loss.tons)
    and total.unexplained_loss.cost == piles.sum(pile => pile.account.unexplained_loss.cost)
    and total.remaining.tons == piles.sum(pile => pile.account.remaining.tons)
    and total.remaining.cost == piles.sum(pile => pile.account.remaining.cost)
    and total.surplus_tons == piles.sum(pile => pile.account.surplus_tons)
    and every at, charge in total.charges {
      charge.tons == piles.sum(pile => pile.account.charges.get(at)?.tons else 0)
        and charge.cost == piles.sum(pile => pile.account.charges.get(at)?.cost else 0)
    }
}

// The account has one charge for each department, in the same order.
pub spec fn lists_each(account: Account, departments: [Department]) -> Bool {
  account.charges.size == departments.size and every at, department in departments {
    account.charges[at].department_id == department.id
      and account.charges[at].name == department.name
  }
}

// What a report has to say of one pile, at the scoop weights that it reports.
spec fn accounts_for(
  shown: PileReport,
  pile: Pile,
  departments: [Department],
  weights: [ScoopWeight],
) -> Bool {
  account = shown.account
  shown.id == pile.id
    and shown.name == pile.name
    and account.supplied.tons == supplied_to(pile)
    and account.supplied.cost == paid_for(pile)
    and lists_each(account, departments)
    and account.charges.all(
      charge => charge.tons == drawn_from(pile, charge.department_id, weights)
    )
    and account.remaining.tons == max(left_in(pile, weights), 0)
    and shown.is_overdrawn == (left_in(pile, weights) < 0)
    and (account.unexplained_loss.tons == 0 or account.surplus_tons == 0)
    and costs.is_fairly_divided(account)
}

// Each ton of the pile's net loss went missing in one of its stretches.
spec fn traces_its_loss(shown: PileReport) -> Bool {
  shown.is_overdrawn
    or shown.stretches.sum(stretch => stretch.missing_tons)
      == shown.account.unexplained_loss.tons - shown.account.surplus_tons
}

spec fn supplied_to(pile: Pile) -> Tons {
  pile.opening.tons
    + pile.surveys.sum(survey => survey.before.delivered.tons)
    + pile.since_survey.delivered.tons
}

spec fn paid_for(pile: Pile) -> Usd {
  pile.opening.cost
    + pile.surveys.sum(survey => survey.before.delivered.cost)
    + pile.since_survey.delivered.cost
}

spec fn drawn_from(pile: Pile, department_id: Int, weights: [ScoopWeight]) -> Tons {
  pile.surveys.sum(survey => drawn_by(department_id, survey.before.tallies, weights))
    + drawn_by(department_id, pile.since_survey.tallies, weights)
}

spec fn has_drawn(pile: Pile, department_id: Int) -> Bool {
  pile.since_survey.tallies.any(tally => tally.department_id == department_id)
    or pile.surveys.any(
      survey => survey.before.tallies.any(tally => tally.department_id == department_id)
    )
}

spec fn left_in(pile: Pile, weights: [ScoopWeight]) -> Tons {
  known_after(pile, pile.surveys.size)
    + pile.since_survey.delivered.tons
    - scooped(pile.since_survey.tallies, weights)
}

proof fn drawn_across(surveys: [Survey], department_id: Int, weights: [ScoopWeight]) {
  claim drawn_by(department_id, surveys.flat_map(survey => survey.before.tallies), weights)
    == surveys.sum(survey => drawn_by(department_id, survey.before.tallies, weights))
}

proof fn scooped_across(surveys: [Survey], weights: [ScoopWeight]) {
  claim scooped(surveys.flat_map(survey => survey.before.tallies), weights)
    == surveys.sum(survey => scooped(survey.before.tallies, weights))
}

proof fn rising_ids_differ(departments: [Department]) {
  require every i in 1..departments.size { departments[i - 1].id < departments[i].id }
  claim departments.all_distinct(department => department.id)
}

proof fn each_scoop_is_drawn_once(
  departments: [Department],
  tallies: [Tally],
  weights: [ScoopWeight],
) {
  require departments.all_distinct(department => department.id)
  require every tally in tallies {
    departments.any(department => department.id == tally.department_id)
  }

  claim departments.sum(department => drawn_by(department.id, tallies, weights))
    == scooped(tallies, weights)
}

proof fn no_scoops_no_tons(pile: Pile, department_id: Int, weights: [ScoopWeight]) {
  about drawn_from(pile, department_id, weights)
  claim has_drawn(pile, department_id) or drawn_from(pile, department_id, weights) == 0
}
