// A surveyor's measurements of a pile.
import error
import json { AsText, Json }
import sql { Row }
import server/db { Page, Tx }
import server/http { Created }
import server/row_ids { Id }
import server/verbs { Verbs }
import ./access { Credential, Employee, Piles, Surveyor, Surveys }
import ./entries { Trail }
import ./piles { Pile }
import ./shapes { Shapes }
import ./units { CubicFeet, Paging, Tons }

pub fn add_routes(edit router: http.Router<Credential>) {
  router.query("GET /piles/:pile_id/surveys", list_surveys)
  router.change("POST /piles/:pile_id/surveys", log_survey)
  router.change("POST /surveys/:id/void", void_survey)
}

data Measured is Json { shapes: Shapes }

// A survey's weight isn't saved, so that correcting a pile's density corrects its surveys too.
data Saved is Row {
  id: Id<Surveys>,
  at: Moment,
  measured: AsText<Measured>,
  cubic_ft: CubicFeet,
  trail: Trail,
}

data Survey is Json {
  id: Id<Surveys>,
  pile_id: Id<Piles>,
  at: Moment,
  shapes: Shapes,
  cubic_ft: CubicFeet,
  tons: Tons,
  trail: Trail,
}

fn Saved.weighed(self, pile: Pile) -> Survey {
  Survey {
    id: @id,
    pile_id: pile.id,
    at: @at,
    shapes: @measured.value.shapes,
    cubic_ft: @cubic_ft,
    tons: shapes.weight(@cubic_ft, pile.lb_per_cubic_ft),
    trail: @trail,
  }
}

data NewSurvey is Json { at: Moment, shapes: Shapes }

fn list_surveys(_: Employee, edit tx: Tx, pile_id: Id<Piles>, paging: Paging) -> Page<Survey> {
  pile = piles.find(edit tx, pile_id)
  page = tx.page<Saved>(access.surveys().where("pile_id = {pile.id}"), "at, id", paging.page())
  Page { items: page.items.map(saved => saved.weighed(pile)), next: page.next }
}

fn log_survey(
  surveyor: Surveyor,
  edit tx: Tx,
  pile_id: Id<Piles>,
  new: NewSurvey,
) -> Created<Survey> {
  (pile, winter) = entries.place_for(edit tx, pile_id, new.at)
  measured = AsText(Measured { shapes: new.shapes })
  saved = tx.execute_one<Saved>("""
    insert into {access.surveys_for(surveyor)} (pile_id, at, measured, cubic_ft, logged_by)
    values ({pile.id}, {new.at}, {measured}, {shapes.volume(new.shapes)}, {surveyor.account_id})
    on conflict (pile_id, at) where voided_at is null do nothing returning *
    """)
    else fail error.conflict("The pile has a survey at that time.", code: "already_surveyed")

  winter.check_open()
  Created(saved.weighed(pile))
}

fn void_survey(surveyor: Surveyor, edit tx: Tx, id: Id<Surveys>) {
  voided = entries.voiding<Surveys>(surveyor.account_id)
  pile_id = tx.execute_one<Id<Piles>>(
    "update {access.surveys_for(surveyor)} set {voided} where id = {id} returning pile_id"
  )
  piles.winter_of(edit tx, error.found(pile_id)).check_open()
}
