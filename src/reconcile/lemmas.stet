// Steps in the proofs of the report's claims.
part of reconcile

proof fn drawn_across(surveys: [Survey], department_id: Int, weights: [ScoopWeight]) {
  claim drawn_by(department_id, surveys.flat_map(survey => survey.before.tallies), weights)
    == surveys.sum(survey => drawn_by(department_id, survey.before.tallies, weights))
}

proof fn scooped_across(surveys: [Survey], weights: [ScoopWeight]) {
  claim scooped(surveys.flat_map(survey => survey.before.tallies), weights)
    == surveys.sum(survey => scooped(survey.before.tallies, weights))
}

proof fn rising_ids_differ(departments: [Department]) {
  require every i in 1..departments.size { departments[i - 1].id < departments[i].id }
  claim departments.all_distinct(department => department.id)
}

proof fn each_scoop_is_drawn_once(
  departments: [Department],
  tallies: [Tally],
  weights: [ScoopWeight],
) {
  require departments.all_distinct(department => department.id)
  require every tally in tallies {
    departments.any(department => department.id == tally.department_id)
  }

  claim departments.sum(department => drawn_by(department.id, tallies, weights))
    == scooped(tallies, weights)
}

proof fn no_scoops_no_tons(pile: Pile, department_id: Int, weights: [ScoopWeight]) {
  about drawn_from(pile, department_id, weights)
  claim has_drawn(pile, department_id) or drawn_from(pile, department_id, weights) == 0
}
