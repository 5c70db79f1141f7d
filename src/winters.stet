// Each winter has its own piles, loaders and storms, and is reconciled by itself.
import error
import json { Json }
import sql { Row }
import server/db { Page, Tx }
import server/http { Created }
import server/row_ids { Id }
import server/verbs { Verbs }
import ./access { Admin, Employee, Winters }
import ./units { Name, Paging, SomeTons }

pub fn add_routes(edit router: http.Router<Text>) {
  router.read("GET /winters", list_winters)
  router.change("POST /winters", add_winter)
}

pub data Winter is Json, Row {
  id: Id<Winters>,
  name: Text,
  starts_at: Moment,
  ends_at: Moment,
  planned_tons_per_storm: SomeTons,
}

data Details is Json {
  name: Name,
  starts_at: Moment,
  ends_at: Moment,
  planned_tons_per_storm: SomeTons,
} where starts_at < ends_at, "a winter has to end after it starts"

// Fails with 404 if there's none.
pub fn find(edit tx: Tx, id: Id<Winters>) -> Winter {
  error.found(tx.find<Winter>(access.winters(), id))
}

// A client's clock may be this far ahead of the server's.
const clock_allowance = 5m

// Refuses the time of something that can't have happened this winter, with a 400 that names
// `field`.
pub fn Winter.check_time(self, field: Str, at: Moment, now: Moment) {
  if not (@starts_at <= at <= @ends_at) {
    fail error.with_field(error.bad_request("isn't in this winter", code: "outside_winter"), field)
  }

  if at > now + clock_allowance {
    fail error.with_field(error.bad_request("is in the future", code: "in_future"), field)
  }
}

fn list_winters(_: Employee, paging: Paging) -> Page<Winter> {
  db.page<Winter>(access.winters(), "id", paging.page())
}

fn add_winter(admin: Admin, edit tx: Tx, new: Details) -> Created<Winter> {
  added = tx.execute_one<Winter>("""
    insert into {access.winters_for(admin)} (name, starts_at, ends_at, planned_tons_per_storm)
    values ({new.name}, {new.starts_at}, {new.ends_at}, {new.planned_tons_per_storm})
    on conflict (name) do nothing returning *
    """)
  Created(added else fail error.conflict("A winter has that name.", code: "name_taken"))
}
