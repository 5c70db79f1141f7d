// Works out a winter's report from its books. Nothing here reads the database.
import json { Json }
import ./books { Books, Department, Pile, Survey, Tally }
import ./costs { Account, Lot }
import ./fit { ScoopWeight }
import ./scale { Scale, drawn_by, scooped }
import ./stretches { StretchReport, agree_where_trusted, known_after, lists_stretches }
import ./supply { Supply }
import ./units { Tons, Usd }

part reconcile/claims, reconcile/lemmas

pub data Report is Json {
  total: Account,
  supply: Supply,
  piles: List<PileReport>,
  loaders: List<ScoopWeight>,
}

pub data PileReport {
  id: Int,
  name: Text,
  last_surveyed_at: Moment?,
  is_overdrawn: Bool,  // More has been scooped since the last survey than the books had left.
  account: Account,
  stretches: List<StretchReport>,  // One for each survey, oldest first.
}

pub fn report(books: Books) -> Report {
  // The total divides all that was paid, and no more.
  claim result.total.supplied.cost == books.piles.sum(pile => paid_for(pile))
  claim is_total(result.total, result.piles)
  claim lists_each(result.total, books.departments)
  claim result.piles.size == books.piles.size
  claim every i in 0..books.piles.size {
    accounts_for(result.piles[i], books.piles[i], books.departments, result.loaders)
  }

  claim every i in 0..books.piles.size {
    lists_stretches(result.piles[i].stretches, books.piles[i], books.starts_at, result.loaders)
  }

  claim every pile in result.piles { traces_its_loss(pile) }

  // Whatever the surveys find, nobody pays toward a pile that they never drew from.
  claim every i in 0..books.piles.size {
    every charge in result.piles[i].account.charges {
      charge.cost == 0 or has_drawn(books.piles[i], charge.department_id)
    }
  }

  claim supply.is_forecast(
    result.supply,
    result.total.remaining.tons,
    books.storms.size,
    books.storms.sum(storm => scooped(storm.tallies, result.loaders)),
    books.planned_tons_per_storm,
  )

  claim result.loaders.size == books.loaders.size
  claim every i in 0..books.loaders.size { result.loaders[i].loader == books.loaders[i] }

  // The scoop weights are the fit's own, from every stretch that isn't set aside.
  spec trusted = books.piles.flat_map(pile => stretches.trusted(pile))
  claim result.loaders == fit.scoop_weights(books.loaders, trusted, books.fit_rules)
  claim fit.names_alike_pairs(result.loaders, trusted)
  claim if books.fit_rules is :revised { fit.rest_on_enough_scoops(result.loaders, trusted) }

  loaders = fit.scoop_weights(
    books.loaders,
    books.piles.flat_map(pile => stretches.trusted(pile)),
    books.fit_rules,
  )
  scale = Scale(loaders)
  proof rising_ids_differ(books.departments)

  var total = costs.divide(Lot {}, scale.usages(books.departments, []), 0)
  prove every charge in total.charges { charge.tons == 0 }
  var piles = List<PileReport>()
  for pile in books.piles {
    invariant is_total(total, piles) and lists_each(total, books.departments)

    pile_report = report_on(pile, books.starts_at, books.departments, scale)
    total = total.plus(pile_report.account)
    piles.push(pile_report)
  }

  used = books.storms.map(storm => scale.weigh(storm.tallies))
  Report {
    total,
    supply: supply.forecast(total.remaining.tons, used, books.planned_tons_per_storm),
    piles,
    loaders,
  }
}

fn report_on(pile: Pile, starts_at: Moment, departments: [Department], scale: Scale) -> PileReport {
  proved require departments.all_distinct(department => department.id)

  claim accounts_for(result, pile, departments, scale.weights)
  claim traces_its_loss(result)
  claim lists_stretches(result.stretches, pile, starts_at, scale.weights)

  var supplied = pile.opening.plus(pile.since_survey.delivered)
  for survey in pile.surveys { supplied = supplied.plus(survey.before.delivered) }

  last_known = pile.surveys.last()?.tons else pile.opening.tons
  on_the_books =
    last_known + pile.since_survey.delivered.tons - scale.weigh(pile.since_survey.tallies)

  tallies = pile.surveys.flat_map(survey => survey.before.tallies) + pile.since_survey.tallies
  prove every department in departments {
    drawn_by(department.id, tallies, scale.weights)
      == drawn_from(pile, department.id, scale.weights)
  } by {
    drawn_across(pile.surveys, department.id, scale.weights)
  }

  usages = scale.usages(departments, tallies)

  // The departments are charged for the same tons that the stretches call scooped, and any since.
  proof each_scoop_is_drawn_once(departments, tallies, scale.weights)
  prove usages.sum(usage => usage.tons) == scooped(tallies, scale.weights)
  proof scooped_across(pile.surveys, scale.weights)

  PileReport {
    id: pile.id,
    name: pile.name,
    last_surveyed_at: pile.surveys.last()?.at,
    is_overdrawn: on_the_books < 0,
    account: costs.divide(supplied, usages, max(on_the_books, 0)),
    stretches: stretches.reported(pile, starts_at, scale),
  }
}
