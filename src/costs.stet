// Divides what salt cost among the departments, the unexplained loss and the remaining stock.
import json { Json }
import sql { Row }
import ./units { Tons, Usd }

// Some salt, and what it cost.
pub data Lot is Json, Row { tons: Tons = 0, cost: Usd = 0 }
  where tons >= 0 and cost >= 0 and (tons > 0 or cost == 0)

pub fn Lot.plus(self, other: Lot) -> Lot {
  Lot { tons: @tons + other.tons, cost: @cost + other.cost }
}

pub data Usage { department_id: Int, name: Text, tons: Tons } where tons >= 0
pub data Charge { department_id: Int, name: Text, tons: Tons, cost: Usd }

// Where the salt of one pile, or of several, went.
pub type Account {
  pub readonly supplied: Lot,  // The opening stock and the deliveries.
  pub readonly charges: List<Charge>,
  pub readonly unexplained_loss: Lot,
  pub readonly remaining: Lot,
  pub readonly surplus_tons: Tons,  // Salt that was drawn or found, beyond what was supplied.
}
  claim @charges.sum(charge => charge.cost) + @unexplained_loss.cost + @remaining.cost
    == @supplied.cost
  claim @charges.sum(charge => charge.tons) + @unexplained_loss.tons + @remaining.tons
    == @supplied.tons + @surplus_tons
  claim every charge in @charges { charge.tons >= 0 and charge.cost >= 0 }
  claim every charge in @charges { charge.tons > 0 or charge.cost == 0 }
  claim @surplus_tons >= 0

pub Account is Json

// Every ton of a pile costs the same. So if more came out than went in, each costs less, and the
// departments are never billed for more than was paid.
pub fn divide(supplied: Lot, usages: [Usage], remaining_tons: Tons) -> Account {
  require remaining_tons >= 0

  claim result.supplied == supplied and result.remaining.tons == remaining_tons
  claim result.unexplained_loss.tons == 0 or result.surplus_tons == 0
  claim result.charges.size == usages.size
  claim every i in 0..usages.size {
    result.charges[i].department_id == usages[i].department_id
      and result.charges[i].name == usages[i].name
      and result.charges[i].tons == usages[i].tons
  }

  claim is_fairly_divided(result)

  missing = supplied.tons - usages.sum(usage => usage.tons) - remaining_tons
  lost_tons = max(missing, 0)
  surplus_tons = max(-missing, 0)

  weights = usages.map(usage => usage.tons.units) + [lost_tons.units, remaining_tons.units]
  shares = split(supplied.cost, weights)
  prove weights.sum() == supplied.tons.units + surplus_tons.units

  var charges = List<Charge>()
  for i, usage in usages {
    invariant charges.sum(charge => charge.cost) == shares[..i].sum()

    Usage { department_id, name, tons } = usage
    charges.push(Charge { department_id, name, tons, cost: shares[i] })
  }

  Account {
    supplied,
    charges,
    unexplained_loss: Lot { tons: lost_tons, cost: shares[usages.size] },
    remaining: Lot { tons: remaining_tons, cost: shares[usages.size + 1] },
    surplus_tons,
  }
}

// Each share of the cost is less than a cent from its share of the tons.
pub spec fn is_fairly_divided(account: Account) -> Bool {
  account.charges.all(charge => is_fair(account, charge.tons, charge.cost))
    and is_fair(account, account.unexplained_loss.tons, account.unexplained_loss.cost)
    and is_fair(account, account.remaining.tons, account.remaining.cost)
}

spec fn is_fair(account: Account, tons: Tons, cost: Usd) -> Bool {
  is_share(
    cost,
    account.supplied.cost,
    tons.units,
    account.supplied.tons.units + account.surplus_tons.units,
  )
}

// The share is less than a cent from `cost * part / whole`.
spec fn is_share(share: Usd, cost: Usd, part: Int, whole: Int) -> Bool {
  if whole == 0 { return share == 0 }
  -whole < share.units * whole - cost.units * part < whole
}

fn split(cost: Usd, weights: [Int]) -> List<Usd> {
  claim result.size == weights.size and result.sum() == cost
  claim if weights.sum() >= 0 {
    every i in 0..weights.size { is_share(result[i], cost, weights[i], weights.sum()) }
  }

  if cost == 0 { return List.filled(weights.size, cost) }
  cost.split_by_weights(weights) else panic("salt that cost something weighs something")
}

// Both have to list the same departments, in the same order.
pub fn Account.plus(self, other: Account) -> Account {
  require @charges.size == other.charges.size

  claim is_sum(result.supplied, @supplied, other.supplied)
  claim is_sum(result.unexplained_loss, @unexplained_loss, other.unexplained_loss)
  claim is_sum(result.remaining, @remaining, other.remaining)
  claim result.surplus_tons == @surplus_tons + other.surplus_tons
  claim result.charges.size == @charges.size
  claim every i in 0..@charges.size {
    result.charges[i].department_id == @charges[i].department_id
      and result.charges[i].name == @charges[i].name
      and result.charges[i].tons == @charges[i].tons + other.charges[i].tons
      and result.charges[i].cost == @charges[i].cost + other.charges[i].cost
  }

  var charges = List<Charge>()
  for i, charge in @charges {
    added = other.charges[i]
    charges.push(Charge {
      ..copy charge,
      tons: charge.tons + added.tons,
      cost: charge.cost + added.cost,
    })
  }

  Account {
    supplied: @supplied.plus(other.supplied),
    charges,
    unexplained_loss: @unexplained_loss.plus(other.unexplained_loss),
    remaining: @remaining.plus(other.remaining),
    surplus_tons: @surplus_tons + other.surplus_tons,
  }
}

spec fn is_sum(both: Lot, one: Lot, other: Lot) -> Bool {
  both.tons == one.tons + other.tons and both.cost == one.cost + other.cost
}
