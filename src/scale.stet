// Turns scoops into tons, for the report and for the bills.
import ./books { Department, Tally }
import ./costs { Usage }
import ./fit { ScoopWeight }
import ./units { Tons }

// `scoop_tons` is by each loader's id. `weights` is only there for the claims to go by.
pub type Scale { pub readonly weights: List<ScoopWeight>, scoop_tons: Map<Int, Tons> }
  claim every id, tons in @scoop_tons { tons == scoop_of(id, @weights) }

pub fn Scale.new(weights: [ScoopWeight]) -> Scale {
  proved require weights.all_distinct(weight => weight.loader.id)
  claim result.weights == weights

  Scale {
    weights: copy weights,
    scoop_tons: Map.of(weights, weight => (weight.loader.id, weight.scoop_tons)),
  }
}

fn Scale.tons_of(self, tally: Tally) -> Tons {
  claim result == weight_of(tally, @weights)

  (@scoop_tons.get(tally.loader_id) else panic("scoops name a known loader")) * tally.scoops
}

pub fn Scale.weigh(self, tallies: [Tally]) -> Tons {
  claim result == scooped(tallies, @weights)

  tallies.sum(tally => @tons_of(tally))
}

pub fn Scale.usages(self, departments: [Department], tallies: [Tally]) -> List<Usage> {
  claim result.size == departments.size
  claim every at, usage in result {
    usage.department_id == departments[at].id
      and usage.name == departments[at].name
      and usage.tons == drawn_by(usage.department_id, tallies, @weights)
  }

  claim every tally in tallies {
    departments.any(department => department.id == tally.department_id)
  }

  var drawn = Map.of(departments, department => (department.id, Tons(0)))
  for at, tally in tallies {
    invariant every id, tons in drawn { tons == drawn_by(id, tallies[..at], @weights) }

    edit tons = drawn.get(tally.department_id) else panic("scoops name a known department")
    tons += @tons_of(tally)
  }

  departments.map(department => Usage {
    department_id: department.id,
    name: department.name,
    tons: drawn.get(department.id) else panic("each department was added above"),
  })
}

// ## What the claims mean
// These work from the tallies and the scoop weights, and share nothing with the code above.

pub spec fn drawn_by(department_id: Int, tallies: [Tally], weights: [ScoopWeight]) -> Tons {
  tallies.sum(tally => if tally.department_id == department_id {
    weight_of(tally, weights)
  } else {
    0
  })
}

pub spec fn scooped(tallies: [Tally], weights: [ScoopWeight]) -> Tons {
  tallies.sum(tally => weight_of(tally, weights))
}

spec fn weight_of(tally: Tally, weights: [ScoopWeight]) -> Tons {
  scoop_of(tally.loader_id, weights) * tally.scoops
}

spec fn scoop_of(loader_id: Int, weights: [ScoopWeight]) -> Tons {
  weights.first_where(weight => weight.loader.id == loader_id)?.scoop_tons else 0
}
