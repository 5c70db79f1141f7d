// Works out what a statement asks of each department. Nothing here reads the database.
import json { Json }
import ./books { Books, Department, Tally }
import ./costs { Charge, Lot }
import ./reconcile { PileReport, Report }
import ./scale { Scale, drawn_by }
import ./units { Tons, Usd }

// A statement's figures.
pub data Bill is Json { supplied: Lot, unexplained_loss: Lot, remaining: Lot, lines: List<Line> }

pub data Line {
  department_id: Int,
  name: Text,
  tons: Tons,
  cost: Usd,
  billed_before: Usd,
  amount_due: Usd,  // It's a credit if it's negative.
  new_tons: Tons,
  new_cost: Usd,
  true_up: Usd,  // What changed prices, changed weights and corrections did to the earlier bills.
}

// Those of the books' scoops that are dated after the previous statement, by the id of their pile.
pub type NewScoops = Map<Int, List<Tally>>

// `earlier` has the lines of all the winter's earlier statements, even those of a department that
// has since been removed, and so isn't in the books.
pub fn work_out(books: Books, new_scoops: NewScoops, earlier: [Line]) -> Bill {
  // All that has been billed, with the loss and the stock, comes to what the city paid.
  claim earlier.sum(line => line.amount_due)
      + result.lines.sum(line => line.amount_due)
      + result.unexplained_loss.cost
      + result.remaining.cost
    == result.supplied.cost

  // Nothing is billed twice or left out: each department has now been billed its charge.
  spec report = reconcile.report(books)
  claim result.lines.size == books.departments.size
  claim every at, line in result.lines {
    line.department_id == books.departments[at].id
      and billed_to(line.department_id, earlier) + billed_to(line.department_id, result.lines)
        == report.total.charges[at].cost
  }

  // Nobody who is left off this bill has paid for anything, or is owed a credit.
  claim the_removed_owe_nothing(books.departments, earlier)

  claim every line in result.lines {
    0 <= line.new_tons <= line.tons and 0 <= line.new_cost <= line.cost
  }

  claim result.supplied == report.total.supplied
    and result.unexplained_loss == report.total.unexplained_loss
    and result.remaining == report.total.remaining
  claim every at, line in result.lines {
    bills_charge(line, report.total.charges[at], earlier)
      and is_new_salt(line.new_tons, line.new_cost, at, report.piles, new_scoops, report)
  }

  preview = reconcile.report(books)
  new = new_salt(preview, books.departments, new_scoops)
  billed = billed_by_department(books.departments, earlier)

  var lines = List<Line>()
  for at, charge in preview.total.charges {
    invariant lines.size == at
    invariant every i, line in lines {
      line.department_id == books.departments[i].id
        and line.new_tons == new[i].tons
        and line.new_cost == new[i].cost
    }

    lines.push(line_for(charge, billed[at], new[at]))
  }

  proof no_amount_is_left_out(books.departments, earlier)

  Bill {
    supplied: preview.total.supplied,
    unexplained_loss: preview.total.unexplained_loss,
    remaining: preview.total.remaining,
    lines,
  }
}

// Has one for each department.
fn new_salt(preview: Report, departments: [Department], new_scoops: NewScoops) -> List<Lot> {
  proved require preview.loaders.all_distinct(weight => weight.loader.id)
  proved require every pile in preview.piles { reconcile.lists_each(pile.account, departments) }

  claim result.size == departments.size
  claim every at, lot in result {
    is_new_salt(lot.tons, lot.cost, at, preview.piles, new_scoops, preview)
  }

  scale = Scale(preview.loaders)
  var new = List.filled(departments.size, Lot {})
  for done, pile in preview.piles {
    invariant new.size == departments.size
    invariant every at, lot in new {
      is_new_salt(lot.tons, lot.cost, at, preview.piles[..done], new_scoops, preview)
    }

    usages = scale.usages(departments, new_scoops.get(pile.id) else [])
    new = List.filled_by(new.size, at => {
      new[at].plus(part_of(pile.account.charges[at], usages[at].tons))
    })
  }

  new
}

// Prices some of the tons that a department drew from one pile.
fn part_of(charge: Charge, tons: Tons) -> Lot {
  require 0 <= tons <= charge.tons
  claim result.tons == tons and result.cost.units == nearest_cents(charge, tons)
  claim if charge.cost >= 0 { result.cost <= charge.cost }

  if tons == 0 { return Lot {} }
  cost =
    charge.cost.mul_div_decimal(tons, charge.tons, :half_up) else panic("it's at most the whole")
  Lot { tons, cost }
}

fn billed_by_department(departments: [Department], lines: [Line]) -> List<Usd> {
  claim result.size == departments.size
  claim every at, department in departments { result[at] == billed_to(department.id, lines) }
  claim the_removed_owe_nothing(departments, lines)

  var billed = Map<Int, Usd>()
  for at, line in lines {
    invariant every id: Int { (billed.get(id) else 0) == billed_to(id, lines[..at]) }

    billed.get_or_insert(line.department_id, 0) += line.amount_due
  }

  listed = Set.of(departments.map(department => department.id))
  if billed.any((id, amount) => amount != 0 and not listed.has(id)) {
    panic("a department is only removed once its bills add up to zero")
  }

  departments.map(department => billed.get(department.id) else 0)
}

fn line_for(charge: Charge, billed_before: Usd, new: Lot) -> Line {
  amount_due = charge.cost - billed_before
  Line {
    department_id: charge.department_id,
    name: charge.name,
    tons: charge.tons,
    cost: charge.cost,
    billed_before,
    amount_due,
    new_tons: new.tons,
    new_cost: new.cost,
    true_up: amount_due - new.cost,
  }
}

// ## What the claims mean

spec fn billed_to(department_id: Int, lines: [Line]) -> Usd {
  lines.sum(line => if line.department_id == department_id { line.amount_due } else { 0 })
}

// Whoever has one of these lines, and isn't among the departments, was billed zero in all.
spec fn the_removed_owe_nothing(departments: [Department], lines: [Line]) -> Bool {
  every line in lines {
    departments.any(department => department.id == line.department_id)
      or billed_to(line.department_id, lines) == 0
  }
}

spec fn bills_charge(line: Line, charge: Charge, earlier: [Line]) -> Bool {
  line.department_id == charge.department_id
    and line.name == charge.name
    and line.tons == charge.tons
    and line.cost == charge.cost
    and line.billed_before == billed_to(charge.department_id, earlier)
    and line.billed_before + line.amount_due == charge.cost
    and line.new_cost + line.true_up == line.amount_due
}

// These three are of the department at this position.
spec fn is_new_salt(
  tons: Tons,
  cost: Usd,
  at: Int,
  piles: [PileReport],
  new_scoops: NewScoops,
  report: Report,
) -> Bool {
  tons == piles.sum(pile => new_tons_at(pile, at, new_scoops, report))
    and cost.units == piles.sum(pile => new_cents_at(pile, at, new_scoops, report))
    and tons <= piles.sum(pile => pile.account.charges.get(at)?.tons else 0)
    and cost <= piles.sum(pile => pile.account.charges.get(at)?.cost else 0)
}

spec fn new_tons_at(pile: PileReport, at: Int, new_scoops: NewScoops, report: Report) -> Tons {
  charge = pile.account.charges.get(at) else return 0
  tallies = new_scoops.get(pile.id) else return 0
  drawn_by(charge.department_id, tallies, report.loaders)
}

spec fn new_cents_at(pile: PileReport, at: Int, new_scoops: NewScoops, report: Report) -> Int {
  charge = pile.account.charges.get(at) else return 0
  nearest_cents(charge, new_tons_at(pile, at, new_scoops, report))
}

// The exact share, plus half a cent, rounded down.
spec fn nearest_cents(charge: Charge, tons: Tons) -> Int {
  if charge.tons <= 0 { return 0 }
  (2 * charge.cost.units * tons.units + charge.tons.units) / (2 * charge.tons.units)
}

// Takes away one removed department's lines at a time, until the rest are all of the departments.
proof fn no_amount_is_left_out(departments: [Department], lines: [Line]) {
  require departments.all_distinct(department => department.id)
  require the_removed_owe_nothing(departments, lines)

  claim departments.sum(department => billed_to(department.id, lines))
    == lines.sum(line => line.amount_due)

  decreases lines.size

  removed = lines.first_where(line => {
    not departments.any(department => department.id == line.department_id)
  })

  if removed is some(gone) {
    rest = lines.filter(line => line.department_id != gone.department_id)
    apart_from(gone.department_id, lines)
    no_amount_is_left_out(departments, rest)
  } else {
    each_line_is_billed_once(departments, lines)
  }
}

proof fn apart_from(department_id: Int, lines: [Line]) {
  spec rest = lines.filter(line => line.department_id != department_id)
  claim rest.sum(line => line.amount_due) + billed_to(department_id, lines)
    == lines.sum(line => line.amount_due)
  claim every other: Int {
    other == department_id or billed_to(other, rest) == billed_to(other, lines)
  }
}

proof fn each_line_is_billed_once(departments: [Department], lines: [Line]) {
  require departments.all_distinct(department => department.id)
  require every line in lines {
    departments.any(department => department.id == line.department_id)
  }

  claim departments.sum(department => billed_to(department.id, lines))
    == lines.sum(line => line.amount_due)
}
