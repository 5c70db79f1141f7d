// Each winter has its own piles, loaders and storms, and is reconciled by itself.
import error
import json { Json }
import sql { Row }
import server/db { Page, Tx }
import server/http { Created }
import server/row_ids { Id }
import server/verbs { Verbs }
import ./access { Admin, BudgetOffice, Credential, Employee, Winters }
import ./units { Name, Paging, SomeTons }

pub fn add_routes(edit router: http.Router<Credential>) {
  router.read("GET /winters", list_winters)
  router.change("POST /winters", add_winter)
  router.change("PATCH /winters/:id", correct_winter)
  router.change("POST /winters/:id/reopen", reopen_winter)
}

pub data Winter is Json, Row {
  id: Id<Winters>,
  name: Text,
  starts_at: Moment,
  ends_at: Moment,
  planned_tons_per_storm: SomeTons,
  is_closed: Bool,
}

data Details is Json, Row {
  name: Name,
  starts_at: Moment,
  ends_at: Moment,
  planned_tons_per_storm: SomeTons,
} where starts_at < ends_at, "a winter has to end after it starts"

// Fails with 404 if there's none.
pub fn find(edit tx: Tx, id: Id<Winters>) -> Winter {
  error.found(tx.find<Winter>(access.winters(), id))
}

// A client's clock may be this far ahead of the server's.
const clock_allowance = 5m

// Refuses the time of something that can't have happened this winter, with a 400 that names
// `field`.
pub fn Winter.check_time(self, field: Str, at: Moment, now: Moment) {
  if not (@starts_at <= at <= @ends_at) {
    fail error.with_field(error.bad_request("isn't in this winter", code: "outside_winter"), field)
  }

  if at > now + clock_allowance {
    fail error.with_field(error.bad_request("is in the future", code: "in_future"), field)
  }
}

// Each write to a winter calls this in its own transaction, so it can't slip past a final
// statement. It comes after the write's other checks, even if those are part of the write itself,
// since failing undoes that.
pub fn Winter.check_open(self) {
  if @is_closed {
    fail error.conflict("That winter is closed.", code: "winter_closed")
  }
}

fn list_winters(_: Employee, paging: Paging) -> Page<Winter> {
  db.page<Winter>(access.winters(), "id", paging.page())
}

fn add_winter(admin: Admin, edit tx: Tx, new: Details) -> Created<Winter> {
  added = tx.execute_one<Winter>("""
    insert into {access.winters_for(admin)} (name, starts_at, ends_at, planned_tons_per_storm)
    values ({new.name}, {new.starts_at}, {new.ends_at}, {new.planned_tons_per_storm})
    on conflict (name) do nothing returning *
    """)
  Created(added else fail error.conflict("A winter has that name.", code: "name_taken"))
}

data Editable is Row { id: Id<Winters>, details: Details }

fn correct_winter(
  admin: Admin,
  edit tx: Tx,
  id: Id<Winters>,
  patch: http.Patch<Details>,
) -> Winter {
  before = error.found(tx.find<Editable>(access.winters(), id))
  details = patch.applied_to(before.details)

  is_narrower =
    details.starts_at > before.details.starts_at or details.ends_at < before.details.ends_at
  if is_narrower and has_entry_outside(edit tx, id, details.starts_at, details.ends_at) {
    fail error.conflict("Those dates would leave out an entry.", code: "entries_outside")
  }

  if is_narrower and has_statement_outside(edit tx, admin, id, details) {
    fail error.conflict("Those dates would leave out a statement.", code: "statements_outside")
  }

  tx.save(access.winters_for(admin), before, Editable { id, details })
  winter = find(edit tx, id)
  winter.check_open()
  winter
}

fn reopen_winter(office: BudgetOffice, edit tx: Tx, id: Id<Winters>) {
  tx.must_change(
    "update {access.winters_to_close_or_reopen(office)} set is_closed = false where id = {id}"
  )
}

fn has_entry_outside(edit tx: Tx, id: Id<Winters>, starts_at: Moment, ends_at: Moment) -> Bool {
  tx.one<Int>("""
    select 1 from (
      select at, voided_at from {access.deliveries()}
        where pile_id in (select pile.id from {access.piles()} where pile.winter_id = {id})
      union all select at, voided_at from {access.surveys()}
        where pile_id in (select pile.id from {access.piles()} where pile.winter_id = {id})
      union all select at, voided_at from {access.scoops()} where winter_id = {id}
      union all select starts_at, voided_at from {access.storms()} where winter_id = {id}
      union all select ends_at, voided_at from {access.storms()} where winter_id = {id}) entry
    where voided_at is null and at not between {starts_at} and {ends_at} limit 1
    """)
    is not none
}

fn has_statement_outside(edit tx: Tx, admin: Admin, id: Id<Winters>, details: Details) -> Bool {
  tx.one<Int>("""
    select id from {access.issued_statements(admin)}
    where winter_id = {id} and through not between {details.starts_at} and {details.ends_at} limit 1
    """)
    is not none
}
