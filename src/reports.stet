// The budget office's report. It's worked out afresh each time, from one snapshot of the books.
import error
import url
import server/db
import server/http
import server/row_ids { Id }
import server/verbs { Verbs }
import ./access { BudgetOffice, Credential, Winters }
import ./reconcile { Report }
import ./stored_books
import ./winters

// The usual limits are too small to read the tallies of a winter with a million entries.
pub const limits = http.Options { cpu: 10s, memory: 1 << 30, time_limit: 2m }

pub fn add_routes(edit router: http.Router<Credential>) {
  router.with(limits, group => group.read("GET /winters/:winter_id/report", show_report))
}

// An empty `through` is refused, so that a slip can't pass the whole winter off as a preview.
data Preview { through: Moment? }
Preview is http.Query { null_is_none = false }

fn show_report(
  office: BudgetOffice,
  request: http.Request,
  winter_id: Id<Winters>,
  preview: Preview,
) -> Report {
  check_query_names(request)
  loaded = db.snapshot(tx => {
    winter = winters.find(edit tx, winter_id)
    if preview.through is some(through) { winter.check_time("through", through, Clock.now()) }
    stored_books.load(edit tx, office, winter, preview.through else winter.ends_at)
  })

  request.compute(() => reconcile.report(loaded))
}

// The library ignores a name that it doesn't know, so a misspelled one would give the whole winter.
fn check_query_names(request: http.Request) {
  query = request.target().cut('?').1 else return
  if url.parse_query(query).first_where(param => param.name != "through") is some(unknown) {
    refusal = error.bad_request("isn't a known field", code: "unknown_name")
    fail error.with_field(refusal, unknown.name)
  }
}
