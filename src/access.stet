// Who is calling, and which tables they may read or change. A statement takes each table from one
// of these functions, so a handler can't write without a caller who may.

import error
import json { Json }
import keys
import sql { Row }
import server/auth
import server/http { SignedIn, Staff }
import server/row_ids
import server/tables
import server/verbs { NoDatabase }

// ## Callers

// The library knows a role by its number, and lets in the last of these as `Staff`.
pub type Role = yard | surveyor | budget | admin
pub Role is Json
pub Role is Row

pub type Employee = SignedIn<Text>
pub type Admin = Staff<Text>

pub check YardStaff { pub account_id: Int }

pub YardStaff is verbs.Caller<Text> {
  checks = refused_roles(:yard)
  fn admit(take by: Employee, _given: (), edit _tx: NoDatabase) -> YardStaff {
    claim succeeds == (by.role == Int(Role.yard) or by.role == Int(Role.admin))

    YardStaff { account_id: admit_as(by, :yard) }
  }
}

pub check Surveyor { pub account_id: Int }

pub Surveyor is verbs.Caller<Text> {
  checks = refused_roles(:surveyor)
  fn admit(take by: Employee, _given: (), edit _tx: NoDatabase) -> Surveyor {
    claim succeeds == (by.role == Int(Role.surveyor) or by.role == Int(Role.admin))

    Surveyor { account_id: admit_as(by, :surveyor) }
  }
}

pub check BudgetOffice { pub account_id: Int }

pub BudgetOffice is verbs.Caller<Text> {
  checks = refused_roles(:budget)
  fn admit(take by: Employee, _given: (), edit _tx: NoDatabase) -> BudgetOffice {
    claim succeeds == (by.role == Int(Role.budget) or by.role == Int(Role.admin))

    BudgetOffice { account_id: admit_as(by, :budget) }
  }
}

// An admin may do anyone's job.
fn Role.may_act_as(self, needed: Role) -> Bool { self == needed or self == :admin }

fn refused_roles(needed: Role) -> List<Str> {
  Role.all.filter(role => not role.may_act_as(needed)).map(role => role.name)
}

// Returns the caller's account id, or fails with 403. No route changes an account's role, so the
// one that was read at sign-in still holds.
fn admit_as(by: Employee, needed: Role) -> Int {
  if not Role.all[by.role].may_act_as(needed) { fail error.forbidden() }
  by.id.to_int() else panic("sign_in returns an account's number")
}

// The first migration adds this account, which is an admin.
const admin_id: Str = "1"

data TokenOwner is Row { id: Int, role: Role }

// The admin's token is a setting. Every other is stored, as its hash.
pub fn sign_in(request: http.SignInRequest, admin_token: keys.Key) -> auth.SignIn<Text> {
  proof = auth.verify_key("ADMIN_TOKEN", request.bearer(), admin_token) catch e {
    return auth.key_unavailable(e)
  }

  if proof is not none {
    return auth.by_proof_lookup(proof, _ => :found(copy admin_id, Int(Role.admin)))
  }

  auth.by_hash(request.bearer(), hash => {
    owner = Accounts.whole().find_by_token<TokenOwner>("token_hash", hash) else return :unknown
    :found("{owner.id}", Int(owner.role))
  })
}

// ## Tables
// Apart from the accounts, any employee may read them all.

pub type Accounts {}

Accounts is tables.OfMember {
  name = "account"
  member_column = "id"
}

pub fn accounts_for(admin: Admin) -> sql.Writable<Accounts, sql.Everyone> {
  Accounts.whole().for_staff(admin)
}

pub type Departments {}
Departments is tables.Shared { name = "department" }

pub Departments is row_ids.Table {
  Key = Int
  fn column() -> row_ids.Column { Departments.whole().ids_in("id") }
}

pub fn departments() -> sql.Rows<Departments> { Departments.rows().read_only() }
pub fn departments_for(_: Admin) -> sql.Writable<Departments, sql.Everyone> { Departments.rows() }

pub type Winters {}
Winters is tables.Shared { name = "winter" }

pub Winters is row_ids.Table {
  Key = Int
  fn column() -> row_ids.Column { Winters.whole().ids_in("id") }
}

pub fn winters() -> sql.Rows<Winters> { Winters.rows().read_only() }
pub fn winters_for(_: Admin) -> sql.Writable<Winters, sql.Everyone> { Winters.rows() }

pub type Piles {}

Piles is tables.Shared {
  name = "pile"
  fixed = ["winter_id"]
}

pub Piles is row_ids.Table {
  Key = Int
  fn column() -> row_ids.Column { Piles.whole().ids_in("id") }
}

pub fn piles() -> sql.Rows<Piles> { Piles.rows().read_only() }
pub fn piles_for(_: Admin) -> sql.Writable<Piles, sql.Everyone> { Piles.rows() }

pub type Loaders {}

Loaders is tables.Shared {
  name = "loader"
  fixed = ["winter_id"]
}

pub Loaders is row_ids.Table {
  Key = Int
  fn column() -> row_ids.Column { Loaders.whole().ids_in("id") }
}

pub fn loaders() -> sql.Rows<Loaders> { Loaders.rows().read_only() }
pub fn loaders_for(_: Admin) -> sql.Writable<Loaders, sql.Everyone> { Loaders.rows() }

pub type Deliveries {}

Deliveries is tables.Shared {
  name = "delivery"
  fixed = ["pile_id", "at", "tons", "cost"]
}

pub Deliveries is row_ids.Table {
  Key = Int
  fn column() -> row_ids.Column { Deliveries.whole().ids_in("id") }
}

pub fn deliveries() -> sql.Rows<Deliveries> { Deliveries.rows().read_only() }
pub fn deliveries_for(_: YardStaff) -> sql.Writable<Deliveries, sql.Everyone> { Deliveries.rows() }

pub type Scoops {}

Scoops is tables.Shared {
  name = "scoop_entry"
  fixed = ["pile_id", "at", "loader_id", "department_id", "count"]
}

pub Scoops is row_ids.Table {
  Key = Int
  fn column() -> row_ids.Column { Scoops.whole().ids_in("id") }
}

pub fn scoops() -> sql.Rows<Scoops> { Scoops.rows().read_only() }
pub fn scoops_for(_: YardStaff) -> sql.Writable<Scoops, sql.Everyone> { Scoops.rows() }

pub type Surveys {}

Surveys is tables.Shared {
  name = "survey"
  fixed = ["pile_id", "at", "measured", "cubic_ft"]
}

pub Surveys is row_ids.Table {
  Key = Int
  fn column() -> row_ids.Column { Surveys.whole().ids_in("id") }
}

pub fn surveys() -> sql.Rows<Surveys> { Surveys.rows().read_only() }
pub fn surveys_for(_: Surveyor) -> sql.Writable<Surveys, sql.Everyone> { Surveys.rows() }

pub type Storms {}

Storms is tables.Shared {
  name = "storm"
  fixed = ["winter_id", "starts_at", "ends_at"]
}

pub Storms is row_ids.Table {
  Key = Int
  fn column() -> row_ids.Column { Storms.whole().ids_in("id") }
}

pub fn storms() -> sql.Rows<Storms> { Storms.rows().read_only() }
pub fn storms_for(_: YardStaff) -> sql.Writable<Storms, sql.Everyone> { Storms.rows() }
