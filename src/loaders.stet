// A winter's loaders, and what each one's scoop is said to weigh.
import error
import json { Json }
import sql { Row }
import server/db { Page, Tx }
import server/http { Created }
import server/row
import server/row_ids { Id }
import server/verbs { Verbs }
import ./access { Admin, Credential, Employee, Loaders, Winters }
import ./units { Name, Paging, ScoopTons, Tons }
import ./winters

pub fn add_routes(edit router: http.Router<Credential>) {
  router.query("GET /winters/:winter_id/loaders", list_loaders)
  router.change("POST /winters/:winter_id/loaders", add_loader)
  router.change("PATCH /loaders/:id", correct_loader)
}

// At worst, the time to find lookalikes grows with the fourth power of this.
const most_per_winter = 200

data Loader is Json, Row {
  id: Id<Loaders>,
  winter_id: Id<Winters>,
  name: Text,
  nominal_tons: Tons,
  min_tons: Tons,
  max_tons: Tons,
}

data Details is Json, Row {
  name: Name,
  nominal_tons: ScoopTons,
  min_tons: ScoopTons,
  max_tons: ScoopTons,
} where min_tons <= nominal_tons <= max_tons, "the nominal weight has to be within the bounds"

fn list_loaders(_: Employee, edit tx: Tx, winter_id: Id<Winters>, paging: Paging) -> Page<Loader> {
  winter = winters.find(edit tx, winter_id)
  tx.page<Loader>(access.loaders().where("winter_id = {winter.id}"), "id", paging.page())
}

fn add_loader(admin: Admin, edit tx: Tx, winter_id: Id<Winters>, new: Details) -> Created<Loader> {
  winter = winters.find(edit tx, winter_id)
  count = tx.one<Int>("select count(*) from {access.loaders()} where winter_id = {winter.id}")
  if row.required(count) >= most_per_winter {
    fail error.conflict("A winter can have {most_per_winter} loaders.", code: "too_many_loaders")
  }

  added = tx.execute_one<Loader>("""
    insert into {access.loaders_for(admin)} (winter_id, name, nominal_tons, min_tons, max_tons)
    values ({winter.id}, {new.name}, {new.nominal_tons}, {new.min_tons}, {new.max_tons})
    on conflict (winter_id, name) do nothing returning *
    """)
    else fail error.conflict("A loader has that name this winter.", code: "name_taken")

  winter.check_open()
  Created(added)
}

data Editable is Row { id: Id<Loaders>, details: Details }

fn correct_loader(
  admin: Admin,
  edit tx: Tx,
  id: Id<Loaders>,
  patch: http.Patch<Details>,
) -> Loader {
  before = error.found(tx.find<Editable>(access.loaders(), id))
  tx.save(access.loaders_for(admin), before, Editable {
    id,
    details: patch.applied_to(before.details),
  })

  loader = row.required(tx.find<Loader>(access.loaders(), id))
  winters.find(edit tx, loader.winter_id).check_open()
  loader
}
