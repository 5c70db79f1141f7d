// Compares generated winters with what src/plain_log.tests makes of them.
import json
import server/scenarios { Reply }
import ../plain_log { Day, Finding, Logged, Machine, PlainPile }
import ../units { Tons }
import ./helpers/replies { costs_in, id_of, tons_at, usd_at }
import ./helpers/server { admin, with_server }
import ./helpers/yards { Yard, add_loader, january, open_yard, put_back, set_aside, void }

with scenarios

fn Yard.log(self, entry: Logged, loader_ids: [Int]) -> Reply {
  at = january(entry.day)
  match entry.kind {
    :deliveries => @deliver(at, entry.amount, entry.cost)
    :scoops => @scoop(
      at,
      loader_ids[Int(entry.loader)],
      if entry.is_parks { @parks } else { @streets },
      entry.amount,
    )
    :surveys => @survey(at, entry.amount)
    :storms => @storm(at, january(entry.last_day() + 1))
  }
}

// Returns the north pile, the south pile and an id for each Machine.
fn plain_yards() -> (Yard, Yard, [Int; 3]) {
  north = open_yard()
  south = north.open_south()
  loader_ids = [north.cat, north.deere, id_of(add_loader(north.winter, "Weighed"))]
  for at, loader in Machine.all {
    body = json.object()
      .put("nominal_tons", loader.nominal)
      .put("min_tons", loader.lightest)
      .put("max_tons", loader.heaviest)
    expect admin().patch("/loaders/{loader_ids[at]}", body.finish()).status() == 200
  }

  (north, south, loader_ids)
}

// Sends each entry to a new server, and compares the whole report with what plain_log makes of
// them.
fn check_against_plain_log(logbook: [Logged]) {
  with_server(() => {
    (north, south, loader_ids) = plain_yards()
    var counted = List<Logged>(), to_set_aside = List<Int>()
    for entry in logbook {
      reply = (if entry.is_south { south } else { north }).log(entry, loader_ids)
      if counted.any(other => entry.clashes_with(other)) {
        expect reply.status() == 409
        continue
      }

      if entry.is_voided {
        expect void(admin(), entry.kind, id_of(reply)).status() == 204
      } else {
        expect reply.status() == 201
        counted.push(entry)
        if entry.kind == :surveys and entry.is_set_aside { to_set_aside.push(id_of(reply)) }
      }
    }

    for id in to_set_aside { expect set_aside(admin(), id).status() == 204 }

    report = north.report()
    check_figures(report, counted, checked_weights(report, counted, loader_ids))
  })
}

// Returns the reported weights, since one that's halfway may be rounded either way.
fn checked_weights(report: Reply, log: [Logged], loader_ids: [Int]) -> List<Tons> {
  var reported = List<Tons>()
  for at, plain in plain_log.weights(log) {
    tons = tons_at(report, "loaders.{at}.scoop_tons")
    expect (F64(tons) - plain.tons).abs() < 0.000_050_1

    loader = Machine.all[at]
    basis = plain.kept
      else if tons == loader.lightest {
        "at_minimum"
      } else if tons == loader.heaviest {
        "at_maximum"
      } else {
        "fitted"
      }

    expect report.text_at("loaders.{at}.basis") == basis
    expect report.json_at("loaders.{at}.indistinguishable_from")
      == if basis == "indistinguishable" { "[{loader_ids[1 - at]}]" } else { "[]" }
    reported.push(tons)
  }

  reported
}

fn check_figures(report: Reply, log: [Logged], scoop_tons: [Tons]) {
  both = [plain_log.pile(log, false, scoop_tons), plain_log.pile(log, true, scoop_tons)]
  for at, pile in both {
    check_account(report, "piles.{at}.account", [pile])
    expect report.json_at("piles.{at}.is_overdrawn") == "{pile.is_overdrawn}"
    check_stretches(report, "piles.{at}.stretches", pile.findings)
  }

  check_account(report, "total", both)
  expect report.json_at("supply")
    == plain_log.supply(log, scoop_tons, both.sum(pile => pile.tons[4]))
}

fn check_account(report: Reply, path: Str, summed: [PlainPile]) {
  expect report.json_at("{path}.surplus_tons") == "{summed.sum(pile => pile.surplus)}"
  for at, part in ["supplied", "charges.0", "charges.1", "unexplained_loss", "remaining"] {
    expect report.json_at("{path}.{part}.tons") == "{summed.sum(pile => pile.tons[at])}"
    expect report.json_at("{path}.{part}.cost") == "{summed.sum(pile => pile.costs[at])}"
  }
}

fn check_stretches(report: Reply, path: Str, findings: [Finding]) {
  expect report.int_at("{path}.size") == findings.size
  var starts_at = "2026-11-01T00:00:00.000Z"
  for at, finding in findings {
    expect report.text_at("{path}.{at}.starts_at") == starts_at
    expect report.text_at("{path}.{at}.ends_at") == january(finding.survey.day)
    expect report.json_at("{path}.{at}.gone_tons") == "{finding.scooped + finding.missing}"
    expect report.json_at("{path}.{at}.scooped_tons") == "{finding.scooped}"
    expect report.json_at("{path}.{at}.missing_tons") == "{finding.missing}"
    expect report.json_at("{path}.{at}").contains(`"set_aside"`) == finding.survey.is_set_aside
    starts_at = january(finding.survey.day)
  }
}

type Logbook = List<Logged> where it.size <= 12

test "in whatever order entries are logged, the report agrees with a plain log" (logbook: Logbook) {
  set_time_limit(2m)
  check_against_plain_log(logbook)
}

// Surveys that find any amount at all mostly push the weights to their bounds.
test "the report of a busy winter, with likely surveys, agrees with a plain log too" (seed: Int) {
  set_time_limit(2m)
  check_against_plain_log(plain_log.likely_winter(seed))
}

// Compares the preview and the next statement with plain_log. `billed_day` is 0 at first.
fn Yard.check_statement(self, log: [Logged], loader_ids: [Int], billed_day: Int, day: Int) {
  (preview, so_far) = (@preview(january(day)), plain_log.through(log, day))
  scoop_tons = checked_weights(preview, so_far, loader_ids)
  check_figures(preview, so_far, scoop_tons)

  billed = @checked_bills()
  statement = @issue(january(day))
  for part in ["supplied", "unexplained_loss", "remaining"] {
    expect statement.json_at(part) == preview.json_at("total.{part}")
  }

  for at, is_parks in [false, true] {
    plain = plain_log.line(so_far, is_parks, scoop_tons, billed_day)
    due = plain.cost - billed[at]
    expect statement.json_at("lines.{at}.tons") == "{plain.tons}"
    expect statement.json_at("lines.{at}.new_tons") == "{plain.new_tons}"
    expect ["cost", "billed_before", "amount_due", "new_cost", "true_up"].map(field => {
      usd_at(statement, "lines.{at}.{field}")
    }) == [plain.cost, billed[at], due, plain.new_cost, due - plain.new_cost]
  }
}

// The entries come in no order, so many are logged or voided after their day has been billed.
test "previews and statements agree with a plain log that keeps being corrected" (
  seed: Int,
  days: [Day; 3],
) {
  set_time_limit(2m)
  with_server(() => {
    (north, south, loader_ids) = plain_yards()
    logbook = plain_log.likely_winter(seed)
    var counted = List<(Int, Logged)>(), billed_day = 0
    for round, day in days.sorted() {
      // The last round's set-asides are put back for now, so that this one's surveys aren't
      // refused.
      for (id, entry) in counted {
        if entry.kind == :surveys { expect put_back(admin(), id).status() == 204 }
      }

      for (id, entry) in counted {
        if entry.is_voided { expect void(admin(), entry.kind, id).status() == 204 }
      }

      counted.retain(((_, entry)) => not entry.is_voided)
      to_set_aside = counted.filter(((_, entry)) => entry.kind == :surveys and entry.is_set_aside)
      var log = counted.map(((_, entry)) => entry)
      for at in round..logbook.size by 3 {
        entry = logbook[at]
        if log.any(other => entry.clashes_with(other)) { continue }

        id = id_of((if entry.is_south { south } else { north }).log(entry, loader_ids))
        counted.push((id, entry))
        log.push(Logged { ..entry, is_set_aside: false })
      }

      for (id, _) in to_set_aside { expect set_aside(admin(), id).status() == 204 }
      north.check_statement(log, loader_ids, billed_day, day)
      billed_day = day
    }

    expect north.checked_bills() == costs_in(north.preview(january(billed_day)))[..2]
  })
}
