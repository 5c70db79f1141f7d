// The bills that the budget office has issued. Each is saved whole, and is never worked out again.
import error
import format { Flat }
import json { AsText, Json }
import sql { Row }
import server/db { Page, Tx }
import server/http { Created }
import server/row
import server/row_ids { Id }
import server/verbs { Verbs }
import ./access { BudgetOffice, Credential, Statements, Winters }
import ./bills { Bill }
import ./reports
import ./stored_books
import ./units { Paging }
import ./winters

// A transaction can't hand its work to another thread, as the report does. So a large winter's bill
// keeps both a core and the database waiting for longer than they usually allow.
const longest_to_work_out = 60s

pub fn add_routes(edit router: http.Router<Credential>) {
  router.with(reports.limits, group => {
    group.query("GET /winters/:winter_id/statements", list_statements)
    group.query("GET /statements/:id", show_statement)
    group.with(http.Options { cpu: longest_to_work_out }, slow => {
      // A retry's reply is read again, since one with thousands of lines is too large to be kept.
      slow.change_then("POST /winters/:winter_id/statements", issue_statement, show_issued)
    })
  })
}

data Heading is Json, Row {
  id: Id<Statements>,
  winter_id: Id<Winters>,
  number: Int,
  through: Moment,
  final: Bool,
  issued_by: Int,
  issued_at: Moment,
}

data Saved is Row { heading: Heading, bill: AsText<Bill> }
data Statement is Json { heading: Flat<Heading>, bill: Flat<Bill> }

fn Saved.shown(self) -> Statement {
  Statement { heading: Flat(@heading), bill: Flat(@bill.value) }
}

fn list_statements(
  office: BudgetOffice,
  edit tx: Tx,
  winter_id: Id<Winters>,
  paging: Paging,
) -> Page<Statement> {
  winter = winters.find(edit tx, winter_id)
  rows = access.statements_for(office).where("winter_id = {winter.id}")
  page = tx.page<Saved>(rows, "number", paging.page())
  Page { items: page.items.map(saved => saved.shown()), next: page.next }
}

fn show_statement(office: BudgetOffice, edit tx: Tx, id: Id<Statements>) -> Statement {
  error.found(tx.one<Saved>("select * from {access.statements_for(office)} where id = {id}"))
    .shown()
}

data NewStatement is Json { through: Moment, final: Bool = false }

// The books and the earlier statements are read in the transaction that saves this one. So it's
// worked out again if another statement gets in first, or if it's final and an entry does.
fn issue_statement(
  office: BudgetOffice,
  edit tx: Tx,
  winter_id: Id<Winters>,
  new: NewStatement,
) -> http.Noted<db.NoNote, Id<Statements>> {
  winter = winters.find(edit tx, winter_id)
  winter.check_time("through", new.through, Clock.now())
  if new.final and new.through != winter.ends_at {
    refusal = error.bad_request("has to be the winter's end", code: "not_winter_end")
    fail error.with_field(refusal, "through")
  }

  earlier = tx.all<Saved>(
    "select * from {access.statements_for(office)} where winter_id = {winter.id} order by number"
  )
  billed_through = earlier.last()?.heading.through
  if billed_through is some(previous) and new.through < previous {
    fail error.conflict("The last statement goes further than that.", code: "out_of_order")
  }

  winter.check_open()

  allow_idling(edit tx)
  loaded = stored_books.load(edit tx, office, winter, new.through)
  bill = bills.work_out(
    loaded,
    stored_books.load_new_scoops(edit tx, winter, billed_through, new.through),
    earlier.flat_map(saved => saved.bill.value.lines),
  )

  if new.final {
    tx.must_change(
      "update {access.winters_to_close_or_reopen(office)} set is_closed = true where id = {winter.id}"
    )
  }

  id = tx.execute_one<Id<Statements>>("""
    insert into {access.statements_for(office)}
      (winter_id, number, through, final, issued_by, bill, fit_rules)
    values ({winter.id}, {earlier.size + 1}, {new.through}, {new.final}, {office.account_id},
      {AsText(bill)}, {loaded.fit_rules})
    returning id
    """)
  http.Noted { note: (), reply: row.required(id) }
}

fn show_issued(office: BudgetOffice, edit tx: Tx, id: Id<Statements>) -> Created<Statement>? {
  Created(show_statement(office, edit tx, id))
}

// It only lasts until this transaction ends.
fn allow_idling(edit tx: Tx) {
  limit = "{longest_to_work_out.ms()}ms"
  _ = tx.one<Text>("select set_config('idle_in_transaction_session_timeout', {limit}, true)")
}
