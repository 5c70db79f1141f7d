// How many storms the remaining salt will cover.
import json { Json }
import ./units { SomeTons, Tons }

pub type Storms = Decimal(1)

// With no `storms_averaged`, `tons_per_storm` is the winter's planned figure.
pub data Supply is Json { storms_left: Storms, tons_per_storm: Tons, storms_averaged: Int }

// `used` has the tons that were scooped in each storm that had any. Both figures are rounded so as
// not to promise salt that isn't there.
pub fn forecast(remaining: Tons, used: [Tons], planned: SomeTons) -> Supply {
  require remaining >= 0, used.all(tons => tons > 0)

  claim if used.is_empty() { result.tons_per_storm == planned }
  claim if not used.is_empty() {
    0 <= result.tons_per_storm.units * used.size - used.sum().units < used.size
  }

  // The stock covers that many storms, and not a tenth of a storm more.
  claim result.storms_left.units * result.tons_per_storm.units <= remaining.units * 10
  claim (result.storms_left.units + 1) * result.tons_per_storm.units > remaining.units * 10

  tons_per_storm: Tons = if used.is_empty() {
    planned
  } else {
    Tons.units(used.sum().units.ceil_div(used.size))
  }

  Supply {
    storms_left: Storms.units(remaining.units * 10 / tons_per_storm.units),
    tons_per_storm,
    storms_averaged: used.size,
  }
}
