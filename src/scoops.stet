// Scoops that one loader took from a pile for one department. An entry may be a truckload, or a
// whole shift's tally.
import error
import json { Json }
import sql { Row }
import server/db { Page, Tx }
import server/http { Created }
import server/row
import server/row_ids { Id }
import server/verbs { Verbs }
import ./access { Credential, Departments, Employee, Loaders, Piles, Scoops, YardStaff }
import ./entries { Trail }
import ./piles
import ./units { Paging }
import ./winters { Winter }

pub fn add_routes(edit router: http.Router<Credential>) {
  router.query("GET /piles/:pile_id/scoops", list_scoops)
  router.change("POST /piles/:pile_id/scoops", log_scoops)
  router.change("POST /scoops/:id/void", void_scoops)
}

data Entry is Json, Row {
  id: Id<Scoops>,
  pile_id: Id<Piles>,
  at: Moment,
  loader_id: Id<Loaders>,
  department_id: Id<Departments>,
  count: Int,
  trail: Trail,
}

type Count = Int where 1 <= it <= 100_000

data NewEntry is Json {
  at: Moment,
  loader_id: Id<Loaders>,
  department_id: Id<Departments>,
  count: Count,
}

fn list_scoops(_: Employee, edit tx: Tx, pile_id: Id<Piles>, paging: Paging) -> Page<Entry> {
  pile = piles.find(edit tx, pile_id)
  tx.page<Entry>(access.scoops().where("pile_id = {pile.id}"), "at, id", paging.page())
}

fn log_scoops(staff: YardStaff, edit tx: Tx, pile_id: Id<Piles>, new: NewEntry) -> Created<Entry> {
  (pile, winter) = entries.place_for(edit tx, pile_id, new.at)

  loader = tx.one<Int>(
    "select id from {access.loaders()} where id = {new.loader_id} and winter_id = {pile.winter_id}"
  )
  loader_id = error.check_field("loader_id", loader, "isn't one of this winter's loaders")

  department = tx.one<Int>("select id from {access.departments()} where id = {new.department_id}")
  department_id = error.check_field("department_id", department, "isn't a department")

  winter.check_open()
  Created(row.required(tx.execute_one<Entry>("""
    insert into {access.scoops_for(staff)}
      (winter_id, pile_id, at, loader_id, department_id, count, logged_by)
    values ({pile.winter_id}, {pile.id}, {new.at}, {loader_id}, {department_id}, {new.count},
      {staff.account_id})
    returning *
    """)))
}

fn void_scoops(staff: YardStaff, edit tx: Tx, id: Id<Scoops>) {
  winter = error.found(tx.one<Winter>("""
    select winter.* from {access.scoops()}
    join {access.winters()} on winter.id = scoop_entry.winter_id
    where scoop_entry.id = {id}
    """))

  entries.void(edit tx, access.scoops_for(staff), id, winter, staff.account_id)
}
