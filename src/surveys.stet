// A surveyor's measurements of a pile.
import error
import json { AsText, Json }
import sql { Row }
import server/db { Page, Tx }
import server/http { Created }
import server/row_ids { Id }
import server/verbs { Verbs }
import ./access { Credential, Employee, Piles, Surveyor, Surveys }
import ./entries { Trail }
import ./piles { Pile }
import ./shapes { Shapes }
import ./units { CubicFeet, Paging, Tons }

pub fn add_routes(edit router: http.Router<Credential>) {
  router.query("GET /piles/:pile_id/surveys", list_surveys)
  router.change("POST /piles/:pile_id/surveys", log_survey)
  router.change("POST /surveys/:id/void", void_survey)
}

data Measured is Json { shapes: Shapes }

// A survey's weight isn't saved, so that correcting a pile's density corrects its surveys too.
data Saved is Row {
  id: Id<Surveys>,
  at: Moment,
  measured: AsText<Measured>,
  cubic_ft: CubicFeet,
  trail: Trail,
}

data Survey is Json {
  id: Id<Surveys>,
  pile_id: Id<Piles>,
  at: Moment,
  shapes: Shapes,
  cubic_ft: CubicFeet,
  tons: Tons,
  trail: Trail,
}

fn Saved.weighed(self, pile: Pile) -> Survey {
  Survey {
    id: @id,
    pile_id: pile.id,
    at: @at,
    shapes: @measured.value.shapes,
    cubic_ft: @cubic_ft,
    tons: shapes.weight(@cubic_ft, pile.lb_per_cubic_ft),
    trail: @trail,
  }
}

data NewSurvey is Json { at: Moment, shapes: Shapes }

fn list_surveys(_: Employee, edit tx: Tx, pile_id: Id<Piles>, paging: Paging) -> Page<Survey> {
  pile = piles.find(edit tx, pile_id)
  page = tx.page<Saved>(access.surveys().where("pile_id = {pile.id}"), "at, id", paging.page())
  Page { items: page.items.map(saved => saved.weighed(pile)), next: page.next }
}

fn log_survey(
  surveyor: Surveyor,
  edit tx: Tx,
  pile_id: Id<Piles>,
  new: NewSurvey,
) -> Created<Survey> {
  (pile, winter) = entries.place_for(edit tx, pile_id, new.at)
  measured = AsText(Measured { shapes: new.shapes })
  saved = tx.execute_one<Saved>("""
    insert into {access.surveys_for(surveyor)} (pile_id, at, measured, cubic_ft, logged_by)
    values ({pile.id}, {new.at}, {measured}, {shapes.volume(new.shapes)}, {surveyor.account_id})
    on conflict (pile_id, at) where voided_at is null do nothing returning *
    """)
    else fail error.conflict("The pile has a survey at that time.", code: "already_surveyed")

  // These follow the insert so that `already_surveyed` is the first refusal. Failing undoes it.
  check_not_set_aside(edit tx, surveyor, pile.id, saved.at)
  winter.check_open()
  Created(saved.weighed(pile))
}

pub data Placed is Row { pile_id: Id<Piles>, at: Moment, voided_at: Moment? }

// Finds where a survey is in its pile's log, without reading its shapes. Fails with 404 if there's
// none.
pub fn find(edit tx: Tx, id: Id<Surveys>) -> Placed {
  error.found(tx.one<Placed>("select * from {access.surveys()} where id = {id}"))
}

fn void_survey(surveyor: Surveyor, edit tx: Tx, id: Id<Surveys>) {
  // A voided survey ends no stretch. So this has to come before the write, and one that's already
  // voided changes none.
  survey = find(edit tx, id)
  if survey.voided_at is none {
    check_not_set_aside(edit tx, surveyor, survey.pile_id, survey.at)
  }

  winter = piles.winter_of(edit tx, survey.pile_id)
  entries.void(edit tx, access.surveys_for(surveyor), id, winter, surveyor.account_id)
}

// Fails with 409 if a stretch that's set aside ends at this time, starts at it or runs through it.
// In the last two cases, the next survey ends it.
fn check_not_set_aside(edit tx: Tx, surveyor: Surveyor, pile_id: Id<Piles>, at: Moment) {
  set_aside = tx.one<Int>("""
    select set_aside.survey_id from {access.set_aside_ends(surveyor)} set_aside
    where set_aside.survey_id in (
      (select survey.id from {access.surveys()}
        where survey.pile_id = {pile_id} and survey.at = {at} and survey.voided_at is null),
      (select survey.id from {access.surveys()}
        where survey.pile_id = {pile_id} and survey.at > {at} and survey.voided_at is null
        order by survey.at limit 1))
    limit 1
    """)

  if set_aside is not none {
    fail error.conflict(
      "That would change a stretch that's set aside, so the budget office has to put it back first.",
      code: "stretch_set_aside",
    )
  }
}
