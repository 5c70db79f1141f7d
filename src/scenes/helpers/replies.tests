// Reads figures and refusals from the server's replies.
import server/scenarios { Reply }
import ../../units { Tons, Usd }

pub fn id_of(reply: Reply) -> Int {
  expect reply.status() == 201
  reply.int_at("id")
}

pub fn is_conflict(reply: Reply, code: Str) -> Bool {
  reply.status() == 409 and reply.text_at("code") == code
}

pub fn usd_at(reply: Reply, path: Str) -> Usd {
  Usd.read(reply.json_at(path)) else panic("it has two places")
}

pub fn tons_at(reply: Reply, path: Str) -> Tons {
  Tons.read(reply.json_at(path)) else panic("it has four places")
}

// The name of each item in the list at this path.
pub fn names_in(reply: Reply, path: Str) -> List<Text> {
  List.filled_by(reply.int_at("{path}.size"), at => reply.text_at("{path}.{at}.name"))
}

// ## Reports

// What Streets pays, what Parks pays, what's lost and what remains.
pub fn costs_in(report: Reply) -> List<Usd> {
  ["charges.0", "charges.1", "unexplained_loss", "remaining"].map(
    part => usd_at(report, "total.{part}.cost")
  )
}

pub fn scoop_in(report: Reply, loader: Int = 0) -> Text {
  report.json_at("loaders.{loader}.scoop_tons") + " " + report.text_at("loaders.{loader}.basis")
}

pub fn is_fitted_within(report: Reply, loader: Int, low: Tons, high: Tons) -> Bool {
  tons = tons_at(report, "loaders.{loader}.scoop_tons")
  report.text_at("loaders.{loader}.basis") == "fitted" and low <= tons <= high
}

// One figure from each of the first pile's stretches.
pub fn tons_in(report: Reply, field: Str) -> List<Tons> {
  List.filled_by(report.int_at("piles.0.stretches.size"), at => {
    tons_at(report, "piles.0.stretches.{at}.{field}")
  })
}

// Whether each of the first pile's stretches is set aside.
pub fn set_asides_in(report: Reply) -> List<Bool> {
  List.filled_by(report.int_at("piles.0.stretches.size"), at => {
    report.json_at("piles.0.stretches.{at}").contains(`"set_aside"`)
  })
}

// ## Statements

pub type Figure = Decimal(4)  // Tons or dollars.

// A line's tons, cost, billed_before, amount_due, new_tons, new_cost and true_up.
pub fn line_in(statement: Reply, at: Int) -> List<Figure> {
  ["tons", "cost", "billed_before", "amount_due", "new_tons", "new_cost", "true_up"].map(field => {
    Figure.read(statement.json_at("lines.{at}.{field}")) else panic("it's a number")
  })
}

// What was supplied, what's lost and what remains.
pub fn totals_in(statement: Reply) -> List<Usd> {
  ["supplied", "unexplained_loss", "remaining"].map(part => usd_at(statement, "{part}.cost"))
}
