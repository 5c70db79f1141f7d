// The kinds of value that the whole service shares, and the ranges that a request has to keep to.
import server/owned

// Reads a list's `after` and `limit` from the query string.
pub type Paging = owned.Wanted<500>

pub type Name = Text
  where not it.is_blank() and it.char_count() <= 100, "must have 1 to 100 characters"

// US short tons, of 2,000 pounds.
pub type Tons = Decimal(4)
pub type StockTons = Tons where 0 <= it <= 10_000_000
pub type SomeTons = Tons where 0 < it <= 10_000_000
pub type ScoopTons = Tons where 0 < it <= 50

pub type Usd = Decimal(2)
pub type Price = Usd where 0 <= it <= 1_000_000_000

pub type CubicFeet = Decimal(2)
pub type PoundsPerCubicFoot = Decimal(2)

// Rock salt is about 72 to 80. The range refuses a figure in tons per yard or kilograms per meter.
pub type Density = PoundsPerCubicFoot where 20 <= it <= 200
