// The times when crews were loading for a storm. The scoops taken then show what a storm needs.
import error
import json { Json }
import sql { Row }
import server/db { Page, Tx }
import server/http { Created }
import server/row_ids { Id }
import server/verbs { Verbs }
import ./access { Credential, Employee, Storms, Winters, YardStaff }
import ./entries { Trail }
import ./units { Paging }
import ./winters { Winter }

pub fn add_routes(edit router: http.Router<Credential>) {
  router.query("GET /winters/:winter_id/storms", list_storms)
  router.change("POST /winters/:winter_id/storms", log_storm)
  router.change("POST /storms/:id/void", void_storm)
}

data Storm is Json, Row {
  id: Id<Storms>,
  winter_id: Id<Winters>,
  starts_at: Moment,
  ends_at: Moment,
  trail: Trail,
}

// A storm includes its start but not its end, so the next one may start just then.
data NewStorm is Json { starts_at: Moment, ends_at: Moment }
  where starts_at < ends_at, "a storm has to end after it starts"

fn list_storms(_: Employee, edit tx: Tx, winter_id: Id<Winters>, paging: Paging) -> Page<Storm> {
  winter = winters.find(edit tx, winter_id)
  tx.page<Storm>(access.storms().where("winter_id = {winter.id}"), "starts_at, id", paging.page())
}

// A storm has to be over, since part of one would make the supply look longer than it is.
fn log_storm(
  staff: YardStaff,
  edit tx: Tx,
  winter_id: Id<Winters>,
  new: NewStorm,
) -> Created<Storm> {
  winter = winters.find(edit tx, winter_id)
  winter.check_time("starts_at", new.starts_at, Clock.now())
  winter.check_time("ends_at", new.ends_at, Clock.now())

  added = tx.execute_one<Storm>("""
    insert into {access.storms_for(staff)} (winter_id, starts_at, ends_at, logged_by)
    values ({winter.id}, {new.starts_at}, {new.ends_at}, {staff.account_id})
    on conflict do nothing returning *
    """)
    else fail error.conflict("That overlaps another storm.", code: "storms_overlap")

  winter.check_open()
  Created(added)
}

fn void_storm(staff: YardStaff, edit tx: Tx, id: Id<Storms>) {
  winter = error.found(tx.one<Winter>("""
    select winter.* from {access.storms()}
    join {access.winters()} on winter.id = storm.winter_id
    where storm.id = {id}
    """))

  entries.void(edit tx, access.storms_for(staff), id, winter, staff.account_id)
}
