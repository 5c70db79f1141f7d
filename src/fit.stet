// Fits one scoop weight for each loader to all of a winter's surveys.
import json { Json }
import sql { Row }
import ./counts { Counts }
import ./least_squares { Range }
import ./lookalikes
import ./units { ScoopTons, Tons }

pub data Loader is Json, Row {
  id: Int,
  name: Text,
  nominal_tons: ScoopTons,
  min_tons: ScoopTons,
  max_tons: ScoopTons,
} where min_tons <= nominal_tons <= max_tons

// A stretch that isn't set aside, as the fit sees it. `tons_gone` is the pile's weight at its
// start, plus deliveries, less the weight at its end. `scoops` has a count above zero for each
// loader's id that it lists.
pub data TrustedStretch { tons_gone: Tons, scoops: Map<Int, Int> }

// The `original` rules are kept only for the winters that were closed under them, whose reports
// have to stay as they were billed. Each statement stores its rules by these names.
// - `needs_enough_scoops`: a loader with fewer than `fewest_scoops` keeps its nominal weight.
// - `spares_lone_workers`: a mix of other loaders doesn't put one in doubt if it worked alone.
pub table Rules | needs_enough_scoops: Bool | spares_lone_workers: Bool {
  original      | false                     | false
  revised       | true                      | true
}

pub Rules is Row

// With fewer, a weight says more about the surveys' errors than about the loader.
const fewest_scoops = 50

// Where a scoop weight comes from.
pub type Basis =
  | fitted
  | at_minimum  // The fit stopped at one of the loader's bounds.
  | at_maximum
  | indistinguishable
  | too_few_scoops
  | unsurveyed  // No survey has followed any of its scoops, apart from those set aside.
  | fixed       // Its bounds are equal, as when its bucket has been weighed.

pub type ScoopWeight {
  pub readonly loader: Loader,
  pub readonly scoop_tons: Tons,
  pub readonly basis: Basis,
  pub readonly indistinguishable_from: List<Int> = [],
}
  claim @loader.min_tons <= @scoop_tons <= @loader.max_tons
  claim if @basis is :indistinguishable | :too_few_scoops | :unsurveyed | :fixed {
    @scoop_tons == @loader.nominal_tons
  }
  claim if @basis is :at_minimum { @scoop_tons == @loader.min_tons }
  claim if @basis is :at_maximum { @scoop_tons == @loader.max_tons }
  claim if @basis is :fitted { @loader.min_tons < @scoop_tons < @loader.max_tons }
  claim (@basis is :fixed) == (@loader.min_tons == @loader.max_tons)
  claim (@basis is :indistinguishable) == (@indistinguishable_from.size > 0)

pub ScoopWeight is Json

pub fn scoop_weights(
  loaders: [Loader],
  stretches: [TrustedStretch],
  rules: Rules,
) -> List<ScoopWeight> {
  proved require loaders.all_distinct(loader => loader.id)

  claim result.size == loaders.size
  claim every i in 0..loaders.size { result[i].loader == loaders[i] }
  claim every weight in result {
    (weight.basis is :unsurveyed)
      == (weight.basis is not :fixed and not is_surveyed(weight.loader, stretches))
  }

  claim names_alike_pairs(result, stretches)
  claim if rules is :revised { rest_on_enough_scoops(result, stretches) }
  claim every weight in result {
    if weight.basis is :too_few_scoops {
      rules is :revised and counts_of(weight.loader, stretches).sum() < 50
    }
  }

  // A loader names those that the search grouped with it, and no others.
  spec unknowns = unknowns_among(loaders, stretches)
  spec groups = lookalikes.find(counts_for(unknowns, loaders, stretches), rules.spares_lone_workers)
  claim every weight in result {
    every at, unknown in unknowns {
      if weight.loader == unknown {
        names_group(weight.indistinguishable_from, at, unknowns, groups)
      }
    }
  }

  estimates = estimate(loaders, stretches, rules)
  weights = loaders.map(loader => settle(loader, estimates.get(loader.id), rules))
  prove every i, weight in weights {
    weight.loader == loaders[i]
      and if estimates.get(loaders[i].id) is some(entry) {
        weight.indistinguishable_from == entry.lookalike_ids
      }
  }

  weights
}

spec fn is_surveyed(loader: Loader, stretches: [TrustedStretch]) -> Bool {
  any stretch in stretches { stretch.scoops.has(loader.id) }
}

spec fn is_unknown(loader: Loader, stretches: [TrustedStretch]) -> Bool {
  loader.min_tons < loader.max_tons and is_surveyed(loader, stretches)
}

// A loader with fewer than 50 scoops in the stretches gets no weight from the surveys.
pub spec fn rest_on_enough_scoops(weights: [ScoopWeight], stretches: [TrustedStretch]) -> Bool {
  every weight in weights {
    if weight.scoop_tons != weight.loader.nominal_tons or is_from_surveys(weight.basis) {
      counts_of(weight.loader, stretches).sum() >= 50
    }
  }
}

spec fn is_from_surveys(basis: Basis) -> Bool { basis is :fitted | :at_minimum | :at_maximum }

// Any two loaders whose scoop counts are alike name each other, unless one of them needs no fit.
pub spec fn names_alike_pairs(weights: [ScoopWeight], stretches: [TrustedStretch]) -> Bool {
  every one in weights {
    every other in weights {
      if is_alike_pair(one.loader, other.loader, stretches) {
        one.indistinguishable_from.has(other.loader.id)
      }
    }
  }
}

spec fn is_alike_pair(one: Loader, other: Loader, stretches: [TrustedStretch]) -> Bool {
  one.id != other.id
    and is_unknown(one, stretches)
    and is_unknown(other, stretches)
    and lookalikes.are_alike(counts_of(one, stretches), counts_of(other, stretches))
}

spec fn counts_of(loader: Loader, stretches: [TrustedStretch]) -> [Int] {
  stretches.map(stretch => stretch.scoops.get(loader.id) else 0)
}

// `ids` are those of the other unknowns that share a group with the one at this position.
spec fn names_group(ids: [Int], at: Int, unknowns: [Loader], groups: [List<Int>]) -> Bool {
  ids.all(id => unknowns.any(unknown => unknown.id == id)) and every other, unknown in unknowns {
    ids.has(unknown.id) == (other != at and lookalikes.are_grouped(at, other, groups))
  }
}

data Estimate { tons: Tons, scoops: Int, lookalike_ids: List<Int> }

fn settle(loader: Loader, estimate: read Estimate?, rules: Rules) -> ScoopWeight {
  proved require estimate is none or loader.min_tons < loader.max_tons

  claim result.loader == loader
  claim (result.basis is :unsurveyed | :fixed) == (estimate is none)
  claim if estimate is some(found) and found.lookalike_ids.size > 0 {
    result.basis is :indistinguishable and result.indistinguishable_from == found.lookalike_ids
  }

  claim if estimate is some(found) and found.lookalike_ids.is_empty() {
    if rules is :revised and found.scoops < 50 {
      result.basis is :too_few_scoops
    } else {
      is_from_surveys(result.basis)
        and result.scoop_tons == max(loader.min_tons, min(found.tons, loader.max_tons))
    }
  }

  found = estimate else {
    basis: Basis = if loader.is_fixed() { :fixed } else { :unsurveyed }
    return ScoopWeight { loader, scoop_tons: loader.nominal_tons, basis }
  }

  if not found.lookalike_ids.is_empty() {
    ScoopWeight {
      loader,
      scoop_tons: loader.nominal_tons,
      basis: :indistinguishable,
      indistinguishable_from: found.lookalike_ids,
    }
  } else if rules.needs_enough_scoops and found.scoops < fewest_scoops {
    ScoopWeight { loader, scoop_tons: loader.nominal_tons, basis: :too_few_scoops }
  } else if found.tons <= loader.min_tons {
    ScoopWeight { loader, scoop_tons: loader.min_tons, basis: :at_minimum }
  } else if found.tons >= loader.max_tons {
    ScoopWeight { loader, scoop_tons: loader.max_tons, basis: :at_maximum }
  } else {
    ScoopWeight { loader, scoop_tons: found.tons, basis: :fitted }
  }
}

fn Loader.is_fixed(self) -> Bool { @min_tons == @max_tons }

// Has an entry for the id of each loader that the surveys say anything about.
//
// Lookalikes, and loaders with too few scoops, take part in the fit, although their estimates are
// then thrown away. If they were held at their nominal weights, their error would be pushed onto
// the loaders that worked beside them.
fn estimate(loaders: [Loader], stretches: [TrustedStretch], rules: Rules) -> Map<Int, Estimate> {
  proved require loaders.all_distinct(loader => loader.id)

  claim every loader in loaders { result.has(loader.id) == is_unknown(loader, stretches) }
  claim every loader in loaders {
    if result.get(loader.id) is some(entry) { entry.scoops == counts_of(loader, stretches).sum() }
  }

  spec claimed_unknowns = unknowns_among(loaders, stretches)
  spec claimed_groups =
    lookalikes.find(counts_for(claimed_unknowns, loaders, stretches), rules.spares_lone_workers)
  claim every at, unknown in claimed_unknowns {
    result.get(unknown.id) is some(entry)
      and names_group(entry.lookalike_ids, at, claimed_unknowns, claimed_groups)
  }

  claim every one in loaders {
    every other in loaders {
      if is_alike_pair(one, other, stretches) {
        result.get(one.id) is some(entry) and entry.lookalike_ids.has(other.id)
      }
    }
  }

  unknowns = unknowns_among(loaders, stretches)
  counts = counts_for(unknowns, loaders, stretches)
  corrections = counts.system.solve_within(unknowns.map(loader => Range {
    low: F64(loader.min_tons - loader.nominal_tons),
    high: F64(loader.max_tons - loader.nominal_tons),
  }))

  groups = lookalikes.find(counts, rules.spares_lone_workers)

  prove every i, one in unknowns {
    every j, other in unknowns {
      if is_alike_pair(one, other, stretches) { lookalikes.are_grouped(i, j, groups) }
    }
  }

  var estimates = Map<Int, Estimate>()
  for at, loader in unknowns {
    invariant every i in 0..at {
      estimates.get(unknowns[i].id) is some(entry)
        and entry.scoops == counts.columns[i].sum()
        and names_group(entry.lookalike_ids, i, unknowns, groups)
    }

    invariant every id, _ in estimates {
      any i in 0..at { unknowns[i].id == id }
    }

    correction = Tons.from_float(corrections[at], :half_even) else panic("it's within its range")
    estimates[loader.id] = Estimate {
      tons: loader.nominal_tons + correction,
      scoops: counts.columns[at].sum(),
      lookalike_ids: lookalike_ids(at, unknowns, groups),
    }
  }

  estimates
}

fn lookalike_ids(at: Int, unknowns: [Loader], groups: [List<Int>]) -> List<Int> {
  proved require unknowns.all_distinct(unknown => unknown.id)
  claim names_group(result, at, unknowns, groups)

  own = groups.filter(group => group.has(at))
  var ids = List<Int>()
  for other, unknown in unknowns {
    if other != at and own.any(group => group.has(other)) { ids.push(unknown.id) }
  }

  ids
}

// The loaders whose weights are to be fitted.
fn unknowns_among(loaders: [Loader], stretches: [TrustedStretch]) -> List<Loader> {
  claim if loaders.all_distinct(loader => loader.id) { result.all_distinct(loader => loader.id) }
  claim every loader in result { loaders.has(loader) and is_unknown(loader, stretches) }
  claim every loader in loaders { result.has(loader) or not is_unknown(loader, stretches) }

  loaders.filter(loader => {
    not loader.is_fixed() and stretches.any(stretch => stretch.scoops.has(loader.id))
  })
}

// Each unknown is how much a loader's scoop is over its nominal weight. In each stretch, those
// should account for the tons that nominal scoops don't.
fn counts_for(unknowns: [Loader], loaders: [Loader], stretches: [TrustedStretch]) -> Counts {
  claim result.columns.size == unknowns.size
  claim every at, loader in unknowns { result.columns[at] == counts_of(loader, stretches) }

  columns = unknowns.map(loader => stretches.map(stretch => stretch.scoops.get(loader.id) else 0))
  Counts(columns, tons_beyond_nominal(loaders, stretches))
}

fn tons_beyond_nominal(loaders: [Loader], stretches: [TrustedStretch]) -> List<F64> {
  nominal_tons = Map.of(loaders, loader => (loader.id, loader.nominal_tons))
  stretches.map(stretch => {
    var unaccounted = stretch.tons_gone
    for id, count in stretch.scoops {
      unaccounted -= (nominal_tons.get(id) else panic("scoops name a known loader")) * count
    }

    F64(unaccounted)
  })
}
