// Who is calling, and which tables they may read or change. A statement takes each table from one
// of these functions, so a handler can't write without a caller who may.

import error
import json { Json }
import keys
import sql { Row }
import server/auth
import server/db { Tx }
import server/http { SignedIn, Staff }
import server/row_ids
import server/tables
import server/verbs

// ## Callers

// The library knows a role by its number, and lets in the last of these as `Staff`.
pub type Role = yard | surveyor | budget | admin
pub Role is Json
pub Role is Row

// What a caller signed in with. The admin's token from the settings has no hash.
pub type Credential { account_id: Int, token_hash: [u8; 32]? }
  // That token acts as the first account, and no stored one does.
  claim (@account_id == 1) == (@token_hash is none)

pub check Employee {}

pub Employee is verbs.Caller<Credential> {
  checks = []
  fn admit(take by: SignedIn<Credential>, _given: (), edit tx: Tx) -> Employee {
    confirm_token(edit tx, by)
    Employee {}
  }
}

pub check Admin { staff: Staff<Credential> }

pub Admin is verbs.Caller<Credential> {
  checks = refused_roles(:admin)
  fn admit(take by: Staff<Credential>, _given: (), edit tx: Tx) -> Admin {
    confirm_token(edit tx, http.caller_of_staff(by))
    Admin { staff: by }
  }
}

pub check YardStaff { pub account_id: Int }

pub YardStaff is verbs.Caller<Credential> {
  checks = refused_roles(:yard)
  fn admit(take by: SignedIn<Credential>, _given: (), edit tx: Tx) -> YardStaff {
    claim succeeds == (has_role(by, :yard) and confirm_token returned _)
    claim confirm_token called

    confirm_token(edit tx, by)
    YardStaff { account_id: admit_as(by, :yard) }
  }
}

pub check Surveyor { pub account_id: Int }

pub Surveyor is verbs.Caller<Credential> {
  checks = refused_roles(:surveyor)
  fn admit(take by: SignedIn<Credential>, _given: (), edit tx: Tx) -> Surveyor {
    claim succeeds == (has_role(by, :surveyor) and confirm_token returned _)
    claim confirm_token called

    confirm_token(edit tx, by)
    Surveyor { account_id: admit_as(by, :surveyor) }
  }
}

pub check BudgetOffice { pub account_id: Int }

pub BudgetOffice is verbs.Caller<Credential> {
  checks = refused_roles(:budget)
  fn admit(take by: SignedIn<Credential>, _given: (), edit tx: Tx) -> BudgetOffice {
    claim succeeds == (has_role(by, :budget) and confirm_token returned _)
    claim confirm_token called

    confirm_token(edit tx, by)
    BudgetOffice { account_id: admit_as(by, :budget) }
  }
}

// An admin may do anyone's job.
fn Role.may_act_as(self, needed: Role) -> Bool { self == needed or self == :admin }

spec fn has_role(by: SignedIn<Credential>, role: Role) -> Bool {
  by.role == Int(role) or by.role == Int(Role.admin)
}

fn refused_roles(needed: Role) -> List<Str> {
  Role.all.filter(role => not role.may_act_as(needed)).map(role => role.name)
}

// Returns the caller's account id, or fails with 403. No route changes an account's role, so the
// one that was read at sign-in still holds.
fn admit_as(by: SignedIn<Credential>, needed: Role) -> Int {
  if not Role.all[by.role].may_act_as(needed) { fail error.forbidden() }
  by.id.account_id
}

// Fails with 401 if the caller's token has been revoked or replaced. They were signed in when their
// headers arrived, and could take their time over the body. So each `admit` calls this, which for a
// write is in its own transaction.
fn confirm_token(edit tx: Tx, by: SignedIn<Credential>) {
  hash = by.id.token_hash else return
  own = Accounts.readable(by.owner())
  if tx.one<Int>("select id from {own} where token_hash = {hash}") is none {
    fail error.new(401, "sign in to do this")
  }
}

// The first migration adds this account, which is an admin. Only the settings' token signs in as
// it.
pub const admin_id = 1

data TokenOwner is Row { id: Int, role: Role }

// The admin's token is a setting. Every other is stored, as its hash.
pub fn sign_in(request: http.SignInRequest, admin_token: keys.Key) -> auth.SignIn<Credential> {
  proof = auth.verify_key("ADMIN_TOKEN", request.bearer(), admin_token) catch e {
    return auth.key_unavailable(e)
  }

  if proof is not none {
    admin = Credential { account_id: admin_id, token_hash: none }
    return auth.by_proof_lookup_with_id(proof, _ => :found(admin, Int(Role.admin)), account_of)
  }

  auth.by_hash_with_id(request.bearer(), hash => {
    owner = Accounts.whole().find_by_token<TokenOwner>("token_hash", hash) else return :unknown
    if owner.id == admin_id { return :unknown }  // An older build may have stored one for it.
    :found(Credential { account_id: owner.id, token_hash: hash }, Int(owner.role))
  }, account_of)
}

// A retry's key belongs to this, so it outlasts a change of token.
fn account_of(credential: Credential) -> Text { "{credential.account_id}" }

// ## Tables
// Apart from the accounts, what's set aside and the statements, any employee may read them all.

pub type Accounts {}

Accounts is tables.OfMember {
  name = "account"
  member_column = "id"
}

pub fn accounts_for(admin: Admin) -> sql.Writable<Accounts, sql.Everyone> {
  Accounts.whole().for_staff(admin.staff)
}

pub type Departments {}
Departments is tables.Shared { name = "department" }

pub Departments is row_ids.Table {
  Key = Int
  fn column() -> row_ids.Column { Departments.whole().ids_in("id") }
}

// A removed department keeps its row, for its voided entries to refer to. No query reaches it.
fn current_departments() -> sql.Writable<Departments, sql.Everyone> {
  Departments.rows().where("not is_removed")
}

pub fn departments() -> sql.Rows<Departments> { current_departments().read_only() }

pub fn departments_for(_: Admin) -> sql.Writable<Departments, sql.Everyone> {
  current_departments()
}

pub type Winters {}
Winters is tables.Shared { name = "winter" }

pub Winters is row_ids.Table {
  Key = Int
  fn column() -> row_ids.Column { Winters.whole().ids_in("id") }
}

pub fn winters() -> sql.Rows<Winters> { Winters.rows().read_only() }
pub fn winters_for(_: Admin) -> sql.Writable<Winters, sql.Everyone> { Winters.rows() }

pub fn winters_to_close_or_reopen(_: BudgetOffice) -> sql.Writable<Winters, sql.Everyone> {
  Winters.rows()
}

pub type Piles {}

Piles is tables.Shared {
  name = "pile"
  fixed = ["winter_id"]
}

pub Piles is row_ids.Table {
  Key = Int
  fn column() -> row_ids.Column { Piles.whole().ids_in("id") }
}

pub fn piles() -> sql.Rows<Piles> { Piles.rows().read_only() }
pub fn piles_for(_: Admin) -> sql.Writable<Piles, sql.Everyone> { Piles.rows() }

pub type Loaders {}

Loaders is tables.Shared {
  name = "loader"
  fixed = ["winter_id"]
}

pub Loaders is row_ids.Table {
  Key = Int
  fn column() -> row_ids.Column { Loaders.whole().ids_in("id") }
}

pub fn loaders() -> sql.Rows<Loaders> { Loaders.rows().read_only() }
pub fn loaders_for(_: Admin) -> sql.Writable<Loaders, sql.Everyone> { Loaders.rows() }

pub type Deliveries {}

Deliveries is tables.Shared {
  name = "delivery"
  fixed = ["pile_id", "at", "tons", "cost"]
}

pub Deliveries is row_ids.Table {
  Key = Int
  fn column() -> row_ids.Column { Deliveries.whole().ids_in("id") }
}

pub fn deliveries() -> sql.Rows<Deliveries> { Deliveries.rows().read_only() }
pub fn deliveries_for(_: YardStaff) -> sql.Writable<Deliveries, sql.Everyone> { Deliveries.rows() }

pub type Scoops {}

Scoops is tables.Shared {
  name = "scoop_entry"
  fixed = ["pile_id", "at", "loader_id", "department_id", "count"]
}

pub Scoops is row_ids.Table {
  Key = Int
  fn column() -> row_ids.Column { Scoops.whole().ids_in("id") }
}

pub fn scoops() -> sql.Rows<Scoops> { Scoops.rows().read_only() }
pub fn scoops_for(_: YardStaff) -> sql.Writable<Scoops, sql.Everyone> { Scoops.rows() }

pub type Surveys {}

Surveys is tables.Shared {
  name = "survey"
  fixed = ["pile_id", "at", "measured", "cubic_ft"]
}

pub Surveys is row_ids.Table {
  Key = Int
  fn column() -> row_ids.Column { Surveys.whole().ids_in("id") }
}

pub fn surveys() -> sql.Rows<Surveys> { Surveys.rows().read_only() }
pub fn surveys_for(_: Surveyor) -> sql.Writable<Surveys, sql.Everyone> { Surveys.rows() }

pub type SetAsides {}

SetAsides is tables.Shared {
  name = "set_aside"
  fixed = ["survey_id"]
}

pub fn set_asides_for(_: BudgetOffice) -> sql.Writable<SetAsides, sql.Everyone> { SetAsides.rows() }

// Says which surveys end a stretch that's set aside, and leaves out the reasons.
pub fn set_aside_ends(_: Surveyor) -> sql.Rows<SetAsideEnd> {
  "select survey_id from {SetAsides.rows()}"
}

pub data SetAsideEnd is Row { survey_id: Int }

pub type Storms {}

Storms is tables.Shared {
  name = "storm"
  fixed = ["winter_id", "starts_at", "ends_at"]
}

pub Storms is row_ids.Table {
  Key = Int
  fn column() -> row_ids.Column { Storms.whole().ids_in("id") }
}

pub fn storms() -> sql.Rows<Storms> { Storms.rows().read_only() }
pub fn storms_for(_: YardStaff) -> sql.Writable<Storms, sql.Everyone> { Storms.rows() }

pub type Statements {}
Statements is tables.Shared { name = "statement" }

pub Statements is row_ids.Table {
  Key = Int
  fn column() -> row_ids.Column { Statements.whole().ids_in("id") }
}

// An admin's change to a winter's dates, or removal of a department, has to suit what was billed.
pub fn issued_statements(_: Admin) -> sql.Rows<Statements> { Statements.rows().read_only() }

pub fn statements_for(_: BudgetOffice) -> sql.Writable<Statements, sql.Everyone> {
  Statements.rows()
}
