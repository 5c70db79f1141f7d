// Works out what a statement asks of each department. Nothing here reads the database.
import json { Json }
import ./costs { Charge, Lot }
import ./reconcile { Books, Scale, Tally }
import ./units { Tons, Usd }

// A statement's figures.
pub data Bill is Json { supplied: Lot, unexplained_loss: Lot, remaining: Lot, lines: List<Line> }

pub data Line {
  department_id: Int,
  name: Text,
  tons: Tons,
  cost: Usd,
  billed_before: Usd,
  amount_due: Usd,  // It's a credit if it's negative.
  new_tons: Tons,
  new_cost: Usd,
  true_up: Usd,  // What changed prices, changed weights and corrections did to the earlier bills.
}

// Those of the books' scoops that are dated after the previous statement, by the id of their pile.
pub type NewScoops = Map<Int, List<Tally>>

// `earlier` has the lines of all the winter's earlier statements.
pub fn work_out(books: Books, new_scoops: NewScoops, earlier: [Line]) -> Bill {
  preview = reconcile.report(books)
  scale = Scale(preview.loaders)

  var new = List.filled(books.departments.size, Lot {})
  for pile in preview.piles {
    usages = scale.usages(books.departments, new_scoops.get(pile.id) else [])
    for at, usage in usages {
      new[at] = new[at].plus(part_of(pile.account.charges[at], usage.tons))
    }
  }

  billed = billed_by_department(earlier)
  Bill {
    supplied: preview.total.supplied,
    unexplained_loss: preview.total.unexplained_loss,
    remaining: preview.total.remaining,
    lines: List.filled_by(new.size, at => {
      charge = preview.total.charges[at]
      line_for(charge, billed.get(charge.department_id) else 0, new[at])
    }),
  }
}

// Prices some of the tons that a department drew from one pile.
fn part_of(charge: Charge, tons: Tons) -> Lot {
  require 0 <= tons <= charge.tons

  if tons == 0 { return Lot {} }
  cost =
    charge.cost.mul_div_decimal(tons, charge.tons, :half_up) else panic("it's at most the whole")
  Lot { tons, cost }
}

// Leaves out a department that has never had a line.
fn billed_by_department(lines: [Line]) -> Map<Int, Usd> {
  var billed = Map<Int, Usd>()
  for line in lines {
    billed.get_or_insert(line.department_id, 0) += line.amount_due
  }

  billed
}

fn line_for(charge: Charge, billed_before: Usd, new: Lot) -> Line {
  amount_due = charge.cost - billed_before
  Line {
    department_id: charge.department_id,
    name: charge.name,
    tons: charge.tons,
    cost: charge.cost,
    billed_before,
    amount_due,
    new_tons: new.tons,
    new_cost: new.cost,
    true_up: amount_due - new.cost,
  }
}
