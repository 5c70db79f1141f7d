// The budget office sets aside the stretches that it distrusts. Each set-aside is kept with the
// survey that ends its stretch.
import error
import json { Json }
import server/db { Tx }
import server/http
import server/row_ids { Id }
import server/verbs { Verbs }
import ./access { BudgetOffice, Credential, Surveys }
import ./piles
import ./surveys

pub fn add_routes(edit router: http.Router<Credential>) {
  router.change("POST /surveys/:id/set-aside", set_aside)
  router.change("DELETE /surveys/:id/set-aside", put_back)
}

type Reason = Text
  where not it.is_blank() and it.char_count() <= 500, "must have 1 to 500 characters"

data NewSetAside is Json { reason: Reason }

fn set_aside(office: BudgetOffice, edit tx: Tx, id: Id<Surveys>, new: NewSetAside) {
  check_survey(edit tx, id)
  tx.execute("""
    insert into {access.set_asides_for(office)} (survey_id, reason, set_by, set_at)
    values ({id}, {new.reason}, {office.account_id}, now())
    on conflict (survey_id) do update
    set reason = excluded.reason, set_by = excluded.set_by, set_at = excluded.set_at
    """)
}

fn put_back(office: BudgetOffice, edit tx: Tx, id: Id<Surveys>) {
  check_survey(edit tx, id)
  tx.execute("delete from {access.set_asides_for(office)} where survey_id = {id}")
}

// Fails with 404 if there's no such survey. Fails with 409 if it's voided, and so ends no stretch,
// or if its winter is closed.
fn check_survey(edit tx: Tx, id: Id<Surveys>) {
  survey = surveys.find(edit tx, id)
  if survey.voided_at is not none {
    fail error.conflict("That survey was voided.", code: "survey_voided")
  }

  piles.winter_of(edit tx, survey.pile_id).check_open()
}
