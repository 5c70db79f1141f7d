fn account(tons: Tons, cost: Usd, drawn: [Tons], remaining: Tons) -> Account {
  usages = List.filled_by(drawn.size, i => Usage { department_id: i, name: "D{i}", tons: drawn[i] })
  divide(Lot { tons, cost }, usages, remaining)
}

// The charges, then the loss, and then the stock.
fn Account.costs(self) -> List<Usd> {
  @charges.map(charge => charge.cost) + [@unexplained_loss.cost, @remaining.cost]
}

test "loss is a figure of its own, and isn't in anyone's charge" {
  pile = account(100, 8_000, [50, 0, 20], 25)
  expect pile.costs() == [4_000, 0, 1_600, 400, 2_000]
  expect pile.unexplained_loss.tons == 5 and pile.surplus_tons == 0
}

test "an odd cent goes to the share that rounding took most from, or else to the first" {
  expect account(3, 1, [1, 2], 0).costs() == [0.33, 0.67, 0, 0]
  expect account(3, 1, [1, 1], 1).costs() == [0.34, 0.33, 0, 0.33]
}

test "a surplus makes each ton cheaper, and nobody is billed for more than was paid" {
  pile = account(100, 8_000, [120], 40)
  expect pile.costs() == [6_000, 0, 2_000]
  expect pile.unexplained_loss.tons == 0 and pile.surplus_tons == 60
}

test "a pile that had nothing costs nothing" {
  expect account(0, 0, [0], 0).costs() == [0, 0, 0]
  expect account(0, 0, [7], 0).costs() == [0, 0, 0]
}

test "a pile that vanished is all loss" { expect account(10, 700, [], 0).costs() == [700, 0] }

test "one pile's surplus doesn't hide another's loss" {
  both = account(100, 8_000, [50, 0], 40).plus(account(10, 1_000, [10, 10], 0))
  expect both.costs() == [4_500, 500, 800, 3_200]
  expect both.unexplained_loss.tons == 10 and both.surplus_tons == 10
}

test "a billion tons and a trillion dollars are divided exactly" {
  pile = account(3_000_000_000, 1_000_000_000_000, [1_000_000_000], 1_000_000_000)
  expect pile.costs() == [333_333_333_333.34, 333_333_333_333.33, 333_333_333_333.33]
}
