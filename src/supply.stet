// How many storms the remaining salt will cover.
import json { Json }
import ./units { SomeTons, Tons }

pub type Storms = Decimal(1)

// With no `storms_averaged`, `tons_per_storm` is the winter's planned figure.
pub data Supply is Json { storms_left: Storms, tons_per_storm: Tons, storms_averaged: Int }

// `used` has the tons that were scooped in each storm that had any. Both figures are rounded so as
// not to promise salt that isn't there.
pub fn forecast(remaining: Tons, used: [Tons], planned: SomeTons) -> Supply {
  require remaining >= 0, used.all(tons => tons > 0)

  claim is_forecast(result, remaining, used.size, used.sum(), planned)

  // At the storms' exact average, too, the stock lasts as long as was promised.
  claim result.storms_left.units * used.sum().units <= remaining.units * 10 * used.size

  tons_per_storm: Tons = if used.is_empty() {
    planned
  } else {
    Tons.units(used.sum().units.ceil_div(used.size))
  }

  Supply {
    storms_left: Storms.units(remaining.units * 10 / tons_per_storm.units),
    tons_per_storm,
    storms_averaged: used.size,
  }
}

// `used` is the tons that were scooped in all of the `storms` together.
pub spec fn is_forecast(
  supply: Supply,
  remaining: Tons,
  storms: Int,
  used: Tons,
  planned: Tons,
) -> Bool {
  (tenths, per_storm) = (supply.storms_left.units, supply.tons_per_storm.units)
  is_average = if storms == 0 {
    per_storm == planned.units
  } else {
    0 <= per_storm * storms - used.units < storms
  }

  // The stock covers that many storms, and not a tenth of a storm more.
  supply.storms_averaged == storms
    and is_average
    and tenths * per_storm <= remaining.units * 10 < (tenths + 1) * per_storm
}
