// The departments that draw salt, such as streets, parks and schools.
import error
import json { Json }
import sql { Row }
import server/db { Page, Tx }
import server/http { Created }
import server/row_ids { Id }
import server/verbs { Verbs }
import ./access { Admin, Credential, Departments, Employee }
import ./units { Name, Paging }

pub fn add_routes(edit router: http.Router<Credential>) {
  router.read("GET /departments", list_departments)
  router.change("POST /departments", add_department)
}

pub data Department is Json, Row { id: Id<Departments>, name: Text }
data NewDepartment is Json { name: Name }

fn list_departments(_: Employee, paging: Paging) -> Page<Department> {
  db.page<Department>(access.departments(), "id", paging.page())
}

fn add_department(admin: Admin, edit tx: Tx, new: NewDepartment) -> Created<Department> {
  added = tx.execute_one<Department>("""
    insert into {access.departments_for(admin)} (name) values ({new.name})
    on conflict (name) do nothing returning *
    """)
  Created(added else fail error.conflict("A department has that name.", code: "name_taken"))
}
