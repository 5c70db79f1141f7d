// The departments that draw salt, such as streets, parks and schools.
import error
import json { Json }
import sql { Row }
import server/db { Page, Tx }
import server/http { Created }
import server/row
import server/row_ids { Id }
import server/verbs { Verbs }
import ./access { Admin, Credential, Departments, Employee }
import ./units { Name, Paging }

pub fn add_routes(edit router: http.Router<Credential>) {
  router.read("GET /departments", list_departments)
  router.change("POST /departments", add_department)
  router.change("DELETE /departments/:id", remove_department)
}

pub data Department is Json, Row { id: Id<Departments>, name: Text }
data NewDepartment is Json { name: Name }

fn list_departments(_: Employee, paging: Paging) -> Page<Department> {
  db.page<Department>(access.departments(), "id", paging.page())
}

fn add_department(admin: Admin, edit tx: Tx, new: NewDepartment) -> Created<Department> {
  if is_taken(edit tx, new.name) {
    fail error.conflict("A department has that name.", code: "name_taken")
  }

  Created(
    row.required(
      tx.execute_one<Department>(
        "insert into {access.departments_for(admin)} (name) values ({new.name}) returning *"
      )
    )
  )
}

// A unique index can't say this, since older departments may match each other. With the "C"
// collation, `lower` changes just A to Z, whatever the database's language is.
fn is_taken(edit tx: Tx, name: Str) -> Bool {
  tx.one<Int>("""
    select id from {access.departments()}
    where lower(btrim(name) collate "C") = lower(btrim({name}) collate "C") limit 1
    """)
    is not none
}

// New scoops and statements read the departments in their own transactions, so neither can slip
// past these checks.
fn remove_department(admin: Admin, edit tx: Tx, id: Id<Departments>) {
  if has_scoops(edit tx, id) {
    fail error.conflict("That department has scoops that aren't voided.", code: "department_in_use")
  }

  // Later statements leave it out, so it would never get its credit.
  if is_billed(edit tx, admin, id) {
    fail error.conflict(
      "That department has been billed, so a statement has to credit it first.",
      code: "department_in_use",
    )
  }

  tx.must_change("update {access.departments_for(admin)} set is_removed = true where id = {id}")
}

fn has_scoops(edit tx: Tx, id: Id<Departments>) -> Bool {
  tx.one<Int>(
    "select id from {access.scoops()} where department_id = {id} and voided_at is null limit 1"
  ) is not none
}

// Whether its amounts due fail to add up to zero in any winter.
fn is_billed(edit tx: Tx, admin: Admin, id: Id<Departments>) -> Bool {
  tx.one<Int>("""
    select winter_id from {access.issued_statements(admin)},
      jsonb_to_recordset(bill -> 'lines') line (department_id bigint, amount_due numeric)
    where line.department_id = {id}
    group by winter_id having sum(line.amount_due) <> 0 limit 1
    """)
    is not none
}
