// A slow and obvious version of the report and the statements, for the scenes to compare the server
// with. It works from the log as README.md and NOTES.md describe it, and calls none of the code
// that it checks.
import random
import ./units { Tons, Usd }

pub type Kind = deliveries | scoops | surveys | storms

pub table Machine | nominal: Tons | lightest: Tons | heaviest: Tons {
  cat             | 2             | 1.5            | 2.5
  deere           | 1.2           | 0.9            | 1.6
  weighed         | 0.75          | 0.75           | 0.75
}

pub type Day = Int where 1 <= it <= 6  // With so few, entries often share a time.
pub type Amount = Int where 1 <= it <= 2_000
pub type Invoice = Usd where 0 <= it <= 100_000

// `amount` is a delivery's or a survey's tons, or a count of scoops.
pub data Logged {
  kind: Kind,
  day: Day,
  amount: Amount,
  cost: Invoice,
  loader: Machine,
  is_south: Bool,
  is_parks: Bool,
  is_long: Bool,  // A storm lasts two days, and not one.
  is_voided: Bool,
  is_set_aside: Bool,  // Only a survey's is used.
}

pub fn Logged.last_day(self) -> Int {
  if @is_long { @day + 1 } else { @day }
}

pub fn Logged.clashes_with(self, other: Logged) -> Bool {
  @kind == other.kind and match @kind {
    :surveys => @day == other.day and @is_south == other.is_south
    :storms => @day <= other.last_day() and other.day <= @last_day()
    :deliveries | :scoops => false
  }
}

// One pile's entries, in the order that they count.
fn history(log: [Logged], is_south: Bool) -> List<Logged> {
  log
    .filter(entry => entry.kind != :storms and entry.is_south == is_south)
    .sorted_by(entry => (entry.day, entry.kind == :surveys))
}

// Up to 30 entries, in no order. Its surveys are within 5 tons of what the real scoops would leave.
pub fn likely_winter(seed: Int) -> List<Logged> {
  var rng = random.new(seed)
  kinds: [Kind] = [:deliveries, :storms, :surveys, :surveys, :scoops, :scoops, :scoops, :scoops]
  var log = List.filled_by(10 + rng.below(21), _ => Logged {
    kind: kinds[rng.below(kinds.size)],
    day: 1 + rng.below(6),
    amount: 1 + rng.below(80),
    cost: Usd.units(rng.below(1_000_000)),
    loader: Machine.all[rng.below(3)],
    is_south: rng.below(2) == 0,
    is_parks: rng.below(2) == 0,
    is_long: rng.below(2) == 0,
    is_voided: rng.below(8) == 0,
    is_set_aside: rng.below(4) == 0,
  })

  real = Machine.all.map(loader => loader.limit(F64(loader.nominal) + rng.float() * 0.6 - 0.3))
  counted = log.filter(entry => not entry.is_voided)
  for edit survey in log {
    if survey.kind != :surveys { continue }

    var tons = 995.0 + rng.float() * 10.0
    for entry in history(counted, survey.is_south).filter(entry => entry.day <= survey.day) {
      if entry.kind == :deliveries { tons += F64(entry.amount) }
      if entry.kind == :scoops { tons -= F64(entry.amount) * real[Int(entry.loader)] }
    }

    survey.amount = tons.to_int_clamped(1, 2_000)
  }

  log
}

// ## Scoop weights

// From one survey to the next: two loaders' scoops, and the tons that they have to account for.
data PlainStretch { cat: Int = 0, deere: Int = 0, tons: F64 }

fn stretches(log: [Logged]) -> List<PlainStretch> {
  var ended = List<PlainStretch>()
  for is_south in [false, true] {
    var open = PlainStretch { tons: 1_000.0 }
    for entry in history(log, is_south) {
      match (entry.kind, entry.loader) {
        (:deliveries, _) => open.tons += F64(entry.amount)
        (:scoops, :cat) => open.cat += entry.amount
        (:scoops, :deere) => open.deere += entry.amount
        (:scoops, :weighed) => open.tons -= F64(Machine.weighed.nominal * entry.amount)
        (:surveys, _) => {
          if not entry.is_set_aside {
            ended.push(PlainStretch { ..open, tons: open.tons - F64(entry.amount) })
          }

          open = PlainStretch { tons: F64(entry.amount) }
        }
        (:storms, _) => {}
      }
    }
  }

  ended
}

// `kept` is the basis of a loader that keeps its nominal weight.
pub data PlainWeight { tons: F64, kept: Str? = none }

fn Machine.kept(self, basis: Str) -> PlainWeight {
  PlainWeight { tons: F64(@nominal), kept: basis }
}

fn Machine.limit(self, tons: F64) -> F64 { tons.clamp(F64(@lightest), F64(@heaviest)) }

// Has one for each Machine, before any rounding.
pub fn weights(log: [Logged]) -> List<PlainWeight> {
  all = stretches(log)
  (cat_squared, deere_squared) = (all.sum(s => s.cat * s.cat), all.sum(s => s.deere * s.deere))
  both = all.sum(s => s.cat * s.deere)
  if F64(both) > (F64(cat_squared) * F64(deere_squared) * (1.0 - 0.05 * 0.05)).sqrt() {
    return [
      Machine.cat.kept("indistinguishable"),
      Machine.deere.kept("indistinguishable"),
      Machine.weighed.kept("fixed"),
    ]
  }

  // Each in turn takes the weight that suits the other's best. That leaves at most 99.75% of the
  // gap each time, since they aren't alike.
  (cat_tons, deere_tons) = (all.sum(s => F64(s.cat) * s.tons), all.sum(s => F64(s.deere) * s.tons))
  var cat = 0.0, deere = 0.0
  for _ in 0..20_000 {
    if cat_squared > 0 {
      cat = Machine.cat.limit((cat_tons - F64(both) * deere) / F64(cat_squared))
    }

    if deere_squared > 0 {
      deere = Machine.deere.limit((deere_tons - F64(both) * cat) / F64(deere_squared))
    }
  }

  [
    Machine.cat.settled(cat, all.sum(s => s.cat)),
    Machine.deere.settled(deere, all.sum(s => s.deere)),
    Machine.weighed.kept("fixed"),
  ]
}

fn Machine.settled(self, tons: F64, scoops: Int) -> PlainWeight {
  match scoops {
    0 => @kept("unsurveyed")
    1..=49 => @kept("too_few_scoops")
    else => PlainWeight { tons }
  }
}

// ## Piles

// `tons` and `costs` are what was supplied, what each department drew, what was lost and what
// remains.
pub data PlainPile {
  tons: List<Tons>,
  costs: List<Usd>,
  surplus: Tons,
  is_overdrawn: Bool,
  findings: List<Finding>,
}

// What was scooped since the last survey, and how far this one fell short of the books.
pub data Finding { survey: Logged, scooped: Tons, missing: Tons }

// Each pile opens with 1,000 tons at $80.
pub fn pile(log: [Logged], is_south: Bool, scoop_tons: [Tons]) -> PlainPile {
  var supplied = Tons(1_000), stock = Tons(1_000), paid = Usd(80_000)
  var streets = Tons(0), parks = Tons(0), findings = List<Finding>()
  for entry in history(log, is_south) {
    match entry.kind {
      :deliveries => {
        supplied += Tons(entry.amount)
        stock += Tons(entry.amount)
        paid += entry.cost
      }
      :scoops => {
        tons = scoop_tons[Int(entry.loader)] * entry.amount
        if entry.is_parks { parks += tons } else { streets += tons }
        stock -= tons
      }
      :surveys => {
        scooped = streets + parks - findings.sum(finding => finding.scooped)
        findings.push(Finding { survey: entry, scooped, missing: stock - Tons(entry.amount) })
        stock = Tons(entry.amount)
      }
      :storms => {}
    }
  }

  remaining = max(stock, 0)
  missing = supplied - streets - parks - remaining
  parts: List<Tons> = [streets, parks, max(missing, 0), remaining]
  PlainPile {
    tons: [supplied] + parts,
    costs: [paid] + shares(paid, parts),
    surplus: max(-missing, 0),
    is_overdrawn: stock < 0,
    findings,
  }
}

// Rounds each share down, and then hands out the odd cents one at a time.
fn shares(paid: Usd, parts: [Tons]) -> List<Usd> {
  whole = parts.sum().units
  var cents = parts.map(part => paid.units * part.units / whole)
  while cents.sum() < paid.units {
    owed = List.filled_by(parts.size, i => paid.units * parts[i].units - cents[i] * whole)
    cents[owed.find_where(amount => amount == owed.max()) else panic("there are parts")] += 1
  }

  cents.map(share => Usd.units(share))
}

// ## Storms

// Returns the report's `supply`, as JSON, for a plan of 100 tons a storm.
pub fn supply(log: [Logged], scoop_tons: [Tons], remaining: Tons) -> Text {
  used = log
    .filter(entry => entry.kind == :storms)
    .map(storm => {
      log
        .filter(entry => entry.kind == :scoops and storm.day <= entry.day <= storm.last_day())
        .sum(entry => scoop_tons[Int(entry.loader)] * entry.amount)
    })
    .filter(tons => tons > 0)

  per_storm = if used.is_empty() { Tons(100) } else { used.sum().div(used.size, :ceiling) }
  var tenths = 0
  while per_storm * (tenths + 1) <= remaining * 10 { tenths += 1 }

  "\{\"storms_left\":{tenths / 10}.{tenths % 10},\"tons_per_storm\":{per_storm},\"storms_averaged\":{used.size}}"
}

// ## Statements

// The entries up to the start of this day, and the storms that were over by then.
pub fn through(log: [Logged], day: Int) -> List<Logged> {
  log.filter(entry => if entry.kind == :storms { entry.last_day() < day } else { entry.day <= day })
}

pub data PlainLine { tons: Tons = 0, cost: Usd = 0, new_tons: Tons = 0, new_cost: Usd = 0 }

// One department's figures, where the scoops after `billed_day` are new.
pub fn line(log: [Logged], is_parks: Bool, scoop_tons: [Tons], billed_day: Int) -> PlainLine {
  var sum = PlainLine {}
  for is_south in [false, true] {
    (account, at) = (pile(log, is_south, scoop_tons), if is_parks { 2 } else { 1 })
    (tons, cost) = (account.tons[at], account.costs[at])
    new_tons = history(log, is_south)
      .filter(
        entry => entry.kind == :scoops and entry.is_parks == is_parks and entry.day > billed_day
      )
      .sum(entry => scoop_tons[Int(entry.loader)] * entry.amount)

    sum.tons += tons
    sum.cost += cost
    sum.new_tons += new_tons
    if tons > 0 {
      sum.new_cost += Usd.units((2 * cost.units * new_tons.units + tons.units) / (2 * tons.units))
    }
  }

  sum
}

// ## Setting a stretch aside

pub data PlainSurvey { id: Int, pile: Int, day: Int, is_voided: Bool = false }

// A stretch as it was when it was set aside. `from_day` is 0 if it's the pile's first.
pub data PlainSetAside { from_day: Int, end: PlainSurvey }

pub fn PlainSetAside.ending_at(end: PlainSurvey, surveys: [PlainSurvey]) -> PlainSetAside {
  earlier =
    surveys.filter(other => other.pile == end.pile and other.day < end.day and not other.is_voided)
  PlainSetAside { from_day: earlier.map(other => other.day).max() else 0, end }
}

// That includes both of its ends.
pub fn PlainSetAside.covers(self, pile: Int, day: Int) -> Bool {
  pile == @end.pile and @from_day <= day <= @end.day
}

// ## Removing a department

// It draws from two winters, in which a scoop always costs $160. `entries` has the id and the
// winter of each of its entries that isn't voided, and each of those is one scoop.
pub data PlainDepartment {
  id: Int,
  name: Text,
  entries: List<(Int, Int)> = [],
  billed: [Usd; 2] = [0, 0],
  is_removed: Bool = false,
}

pub fn PlainDepartment.charge(self, winter: Int) -> Usd {
  Usd(160) * @entries.count(entry => entry.1 == winter)
}

pub fn PlainDepartment.removal_status(self) -> Int {
  if @is_removed { return 404 }
  if @entries.is_empty() and @billed == [0, 0] { 204 } else { 409 }
}
