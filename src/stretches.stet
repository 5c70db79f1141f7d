// A stretch is the time from one known weight of a pile to the next. It starts at a survey, or at
// the opening stock, and ends at the next survey. The time since the last survey isn't one yet.
//
// The books keep each stretch with the `Survey` that ends it. From that, this module makes a
// `StretchReport` for the report and, unless it's set aside, a `TrustedStretch` for the fit.
import ./books { Pile, SetAside, Survey, Tally }
import ./fit { ScoopWeight, TrustedStretch }
import ./scale { Scale, scooped }
import ./units { Tons }

// A stretch as the report shows it.
pub data StretchReport {
  survey_id: Int,  // The survey that ends it.
  starts_at: Moment,
  ends_at: Moment,
  gone_tons: Tons,
  scooped_tons: Tons,
  missing_tons: Tons,  // It's negative if the survey found more than the scoops would leave.
  set_aside: SetAside?,
}

pub fn reported(pile: Pile, winter_starts_at: Moment, scale: Scale) -> List<StretchReport> {
  claim lists_stretches(result, pile, winter_starts_at, scale.weights)
  claim result.sum(stretch => stretch.missing_tons)
    == missing_up_to(pile, pile.surveys.size, scale.weights)

  var stretches = List<StretchReport>()
  for at, survey in pile.surveys {
    (gone_tons, scooped_tons) = (tons_gone(pile, at), scale.weigh(survey.before.tallies))
    stretches.push(StretchReport {
      survey_id: survey.id,
      starts_at: if at == 0 { winter_starts_at } else { pile.surveys[at - 1].at },
      ends_at: survey.at,
      gone_tons,
      scooped_tons,
      missing_tons: gone_tons - scooped_tons,
      set_aside: survey.set_aside,
    })
  }

  stretches
}

// What the fit goes by: one for each stretch that isn't set aside.
pub fn trusted(pile: Pile) -> List<TrustedStretch> {
  claim are_trusted_stretches(result, pile, pile.surveys.size)

  // Even the order of each one's counts depends on that stretch alone.
  claim every i, at in trusted_among(pile, pile.surveys.size) {
    identical(result[i].scoops, scoops_by_loader(pile.surveys[at].before.tallies))
  }

  var stretches = List<TrustedStretch>()
  for at, survey in pile.surveys {
    if survey.set_aside is not none { continue }
    stretches.push(TrustedStretch {
      tons_gone: tons_gone(pile, at),
      scoops: scoops_by_loader(survey.before.tallies),
    })
  }

  stretches
}

// What left the pile in the stretch that the survey at this position ends. The opening stock counts
// as the first known weight.
fn tons_gone(pile: Pile, at: Int) -> Tons {
  known = if at == 0 { pile.opening.tons } else { pile.surveys[at - 1].tons }
  known + pile.surveys[at].before.delivered.tons - pile.surveys[at].tons
}

fn scoops_by_loader(tallies: [Tally]) -> Map<Int, Int> {
  claim counts_each_loader(result, tallies)

  var scoops = Map<Int, Int>()
  for at, tally in tallies {
    invariant counts_each_loader(scoops, tallies[..at])

    scoops.get_or_insert(tally.loader_id, 0) += tally.scoops
  }

  scoops
}

// ## What the claims mean
// These work from the books and the reported scoop weights, and share nothing with the code above.

// There's one for each survey, in the same order.
pub spec fn lists_stretches(
  shown: [StretchReport],
  pile: Pile,
  winter_starts_at: Moment,
  weights: [ScoopWeight],
) -> Bool {
  shown.size == pile.surveys.size and every at, survey in pile.surveys {
    shown[at].survey_id == survey.id
      and shown[at].starts_at == (pile.surveys.get(at - 1)?.at else winter_starts_at)
      and shown[at].ends_at == survey.at
      and known_after(pile, at) + survey.before.delivered.tons - shown[at].gone_tons == survey.tons
      and shown[at].scooped_tons == scooped(survey.before.tallies, weights)
      and shown[at].scooped_tons + shown[at].missing_tons == shown[at].gone_tons
      and shown[at].set_aside == survey.set_aside
  }
}

// How far the pile was short of its books, once it had been surveyed this many times.
pub spec fn missing_up_to(pile: Pile, surveys: Int, weights: [ScoopWeight]) -> Tons {
  if not (0 <= surveys <= pile.surveys.size) { return 0 }
  pile.opening.tons
    + pile.surveys[..surveys].sum(survey => survey.before.delivered.tons)
    - pile.surveys[..surveys].sum(survey => scooped(survey.before.tallies, weights))
    - known_after(pile, surveys)
}

// What the pile was last known to weigh, once it had been surveyed this many times.
pub spec fn known_after(pile: Pile, surveys: Int) -> Tons {
  if 0 < surveys <= pile.surveys.size { pile.surveys[surveys - 1].tons } else { pile.opening.tons }
}

// The positions of those among the pile's first so many surveys whose stretches aren't set aside.
spec fn trusted_among(pile: Pile, surveys: Int) -> [Int] {
  range_list(0, surveys).filter(at => pile.surveys.get(at)?.set_aside is none)
}

// There's one for each of those stretches, in the same order.
spec fn are_trusted_stretches(stretches: [TrustedStretch], pile: Pile, surveys: Int) -> Bool {
  positions = trusted_among(pile, surveys)
  stretches.size == positions.size and every i, at in positions {
    pile.surveys.get(at) is some(survey)
      and leads_up_to(stretches[i], survey, known_after(pile, at))
  }
}

spec fn leads_up_to(stretch: TrustedStretch, survey: Survey, tons_before: Tons) -> Bool {
  tons_before + survey.before.delivered.tons - stretch.tons_gone == survey.tons
    and counts_each_loader(stretch.scoops, survey.before.tallies)
}

spec fn counts_each_loader(scoops: Map<Int, Int>, tallies: [Tally]) -> Bool {
  every id: Int {
    scoops.has(id) == tallies.any(tally => tally.loader_id == id)
      and (scoops.get(id) else 0)
        == tallies.sum(tally => if tally.loader_id == id { tally.scoops } else { 0 })
  }
}

// They've had the same known weights, and the same entries in each stretch that isn't set aside.
pub spec fn agree_where_trusted(one: Pile, other: Pile) -> Bool {
  one.opening.tons == other.opening.tons
    and one.surveys.size == other.surveys.size
    and every at, survey in one.surveys {
      survey.tons == other.surveys[at].tons
        and (survey.set_aside is none) == (other.surveys[at].set_aside is none)
        and (survey.set_aside is not none or survey.before == other.surveys[at].before)
    }
}

pub proof fn same_trusted_stretches(one: Pile, other: Pile) {
  require agree_where_trusted(one, other)
  claim identical(trusted(one), trusted(other))

  prove trusted_among(one, one.surveys.size) == trusted_among(other, other.surveys.size)
}
