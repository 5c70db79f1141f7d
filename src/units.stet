// The kinds of value that the whole service shares, and the ranges that a request has to keep to.

pub type Name = Text
  where not it.is_blank() and it.char_count() <= 100, "must have 1 to 100 characters"

// US short tons, of 2,000 pounds.
pub type Tons = Decimal(4)

pub type Usd = Decimal(2)

pub type CubicFeet = Decimal(2)
pub type PoundsPerCubicFoot = Decimal(2)

// Rock salt is about 72 to 80. The range refuses a figure in tons per yard or kilograms per meter.
pub type Density = PoundsPerCubicFoot where 20 <= it <= 200

pub type ScoopTons = Tons where 0 < it <= 50
