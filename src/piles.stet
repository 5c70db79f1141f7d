// A winter's salt piles.
import error
import json { Json }
import sql { Row }
import server/db { Page, Tx }
import server/http { Created }
import server/row_ids { Id }
import server/verbs { Verbs }
import ./access { Admin, Credential, Employee, Piles, Winters }
import ./units { Density, Name, Paging, Price, StockTons, Tons, Usd }
import ./winters { Winter }

pub fn add_routes(edit router: http.Router<Credential>) {
  router.query("GET /winters/:winter_id/piles", list_piles)
  router.change("POST /winters/:winter_id/piles", add_pile)
  router.change("PATCH /piles/:id", correct_pile)
}

pub data Pile is Json, Row {
  id: Id<Piles>,
  winter_id: Id<Winters>,
  name: Text,
  lb_per_cubic_ft: Density,
  opening_tons: Tons,
  opening_cost: Usd,
}

// The opening stock has no default, since the fit would take a forgotten one as an empty floor.
data Details is Json, Row {
  name: Name,
  lb_per_cubic_ft: Density,
  opening_tons: StockTons,
  opening_cost: Price,
} where opening_tons > 0 or opening_cost == 0, "an empty pile can't have an opening cost"

// Fails with 404 if there's none.
pub fn find(edit tx: Tx, id: Id<Piles>) -> Pile { error.found(tx.find<Pile>(access.piles(), id)) }

pub fn winter_of(edit tx: Tx, id: Id<Piles>) -> Winter {
  winters.find(edit tx, find(edit tx, id).winter_id)
}

fn list_piles(_: Employee, edit tx: Tx, winter_id: Id<Winters>, paging: Paging) -> Page<Pile> {
  winter = winters.find(edit tx, winter_id)
  tx.page<Pile>(access.piles().where("winter_id = {winter.id}"), "id", paging.page())
}

fn add_pile(admin: Admin, edit tx: Tx, winter_id: Id<Winters>, new: Details) -> Created<Pile> {
  winter = winters.find(edit tx, winter_id)
  added = tx.execute_one<Pile>("""
    insert into {access.piles_for(admin)} (winter_id, name, lb_per_cubic_ft, opening_tons, opening_cost)
    values ({winter.id}, {new.name}, {new.lb_per_cubic_ft}, {new.opening_tons}, {new.opening_cost})
    on conflict (winter_id, name) do nothing returning *
    """)
    else fail error.conflict("A pile has that name this winter.", code: "name_taken")

  winter.check_open()
  Created(added)
}

data Editable is Row { id: Id<Piles>, details: Details }

fn correct_pile(admin: Admin, edit tx: Tx, id: Id<Piles>, patch: http.Patch<Details>) -> Pile {
  before = error.found(tx.find<Editable>(access.piles(), id))
  tx.save(access.piles_for(admin), before, Editable {
    id,
    details: patch.applied_to(before.details),
  })

  pile = find(edit tx, id)
  winters.find(edit tx, pile.winter_id).check_open()
  pile
}
