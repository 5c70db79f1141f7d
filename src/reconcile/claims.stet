// A claim that compares two reports, and the terms in which reconcile.stet makes its own claims.
part of reconcile

// Whatever was delivered or scooped in the stretches that are set aside, each loader has the same
// scoop weight and basis.
pub proof fn set_aside_moves_no_weight(one: Books, other: Books) {
  require one.loaders == other.loaders and one.fit_rules == other.fit_rules
  require one.piles.size == other.piles.size
  require every i in 0..one.piles.size { agree_where_trusted(one.piles[i], other.piles[i]) }

  // Working out a report could panic, as when a sum overflows.
  require every pile in one.piles { stretches.trusted(pile) returns _ }
  require every pile in other.piles { stretches.trusted(pile) returns _ }

  claim if report(one) returns first and report(other) returns second {
    first.loaders == second.loaders
  }

  prove every i in 0..one.piles.size {
    identical(stretches.trusted(one.piles[i]), stretches.trusted(other.piles[i]))
  } by {
    stretches.same_trusted_stretches(one.piles[i], other.piles[i])
  }

  flat_map_same(
    one.piles,
    pile => stretches.trusted(pile),
    other.piles,
    pile => stretches.trusted(pile),
  )
}

// ## What the claims mean
// These work from the books and the reported scoop weights, and call none of the code that they
// check.

// Each figure in the total is the sum of the piles' figures.
spec fn is_total(total: Account, piles: [PileReport]) -> Bool {
  total.supplied.tons == piles.sum(pile => pile.account.supplied.tons)
    and total.supplied.cost == piles.sum(pile => pile.account.supplied.cost)
    and total.unexplained_loss.tons == piles.sum(pile => pile.account.unexplained_loss.tons)
    and total.unexplained_loss.cost == piles.sum(pile => pile.account.unexplained_loss.cost)
    and total.remaining.tons == piles.sum(pile => pile.account.remaining.tons)
    and total.remaining.cost == piles.sum(pile => pile.account.remaining.cost)
    and total.surplus_tons == piles.sum(pile => pile.account.surplus_tons)
    and every at, charge in total.charges {
      charge.tons == piles.sum(pile => pile.account.charges.get(at)?.tons else 0)
        and charge.cost == piles.sum(pile => pile.account.charges.get(at)?.cost else 0)
    }
}

// The account has one charge for each department, in the same order.
pub spec fn lists_each(account: Account, departments: [Department]) -> Bool {
  account.charges.size == departments.size and every at, department in departments {
    account.charges[at].department_id == department.id
      and account.charges[at].name == department.name
  }
}

// What a report has to say of one pile, at the scoop weights that it reports.
spec fn accounts_for(
  shown: PileReport,
  pile: Pile,
  departments: [Department],
  weights: [ScoopWeight],
) -> Bool {
  account = shown.account
  shown.id == pile.id
    and shown.name == pile.name
    and account.supplied.tons == supplied_to(pile)
    and account.supplied.cost == paid_for(pile)
    and lists_each(account, departments)
    and account.charges.all(
      charge => charge.tons == drawn_from(pile, charge.department_id, weights)
    )
    and account.remaining.tons == max(left_in(pile, weights), 0)
    and shown.is_overdrawn == (left_in(pile, weights) < 0)
    and (account.unexplained_loss.tons == 0 or account.surplus_tons == 0)
    and costs.is_fairly_divided(account)
}

// Each ton of the pile's net loss went missing in one of its stretches.
spec fn traces_its_loss(shown: PileReport) -> Bool {
  shown.is_overdrawn
    or shown.stretches.sum(stretch => stretch.missing_tons)
      == shown.account.unexplained_loss.tons - shown.account.surplus_tons
}

spec fn supplied_to(pile: Pile) -> Tons {
  pile.opening.tons
    + pile.surveys.sum(survey => survey.before.delivered.tons)
    + pile.since_survey.delivered.tons
}

spec fn paid_for(pile: Pile) -> Usd {
  pile.opening.cost
    + pile.surveys.sum(survey => survey.before.delivered.cost)
    + pile.since_survey.delivered.cost
}

spec fn drawn_from(pile: Pile, department_id: Int, weights: [ScoopWeight]) -> Tons {
  pile.surveys.sum(survey => drawn_by(department_id, survey.before.tallies, weights))
    + drawn_by(department_id, pile.since_survey.tallies, weights)
}

spec fn has_drawn(pile: Pile, department_id: Int) -> Bool {
  pile.since_survey.tallies.any(tally => tally.department_id == department_id)
    or pile.surveys.any(
      survey => survey.before.tallies.any(tally => tally.department_id == department_id)
    )
}

spec fn left_in(pile: Pile, weights: [ScoopWeight]) -> Tons {
  known_after(pile, pile.surveys.size)
    + pile.since_survey.delivered.tons
    - scooped(pile.since_survey.tallies, weights)
}
