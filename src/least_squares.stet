// Least squares with a range for each unknown, by the active set method.
import ./matrix { Cholesky, Matrix, dot }

// Says that some multiples of the unknowns should add up to `total`. It names each at most once.
pub data Equation { terms: List<Term>, total: F64 }
pub data Term { unknown: Size, factor: F64 }

// The search starts with every unknown at zero, so each range includes that.
pub data Range { low: F64, high: F64 } where low <= 0.0 and 0.0 <= high

// A slight pull toward zero, which gives one answer even if the equations allow many. It's too
// small to move an unknown that they do settle.
const ridge = 1e-10

// The normal equations. Each unknown's column of factors is scaled to a length of one, so `gram`
// has the cosines of the angles between the columns.
pub type System { gram: Matrix, targets: List<F64>, lengths: List<F64> }

// Each unknown has to have a factor that isn't zero in some equation.
pub fn System.new(unknowns: Size, equations: [Equation]) -> System {
  var gram = List.filled(unknowns, List.filled(unknowns, 0.0))
  var targets = List.filled(unknowns, 0.0)
  for equation in equations {
    for term in equation.terms {
      targets[term.unknown] += term.factor * equation.total
      edit row = gram[term.unknown]
      for other in equation.terms { row[other.unknown] += term.factor * other.factor }
    }
  }

  lengths = List.filled_by(unknowns, i => gram[i][i].sqrt())
  for i in 0..unknowns {
    targets[i] /= lengths[i]
    for j in 0..unknowns { gram[i][j] /= lengths[i] * lengths[j] }
    gram[i][i] += ridge
  }

  System { gram, targets, lengths }
}

// Returns the values in `ranges` that make the sum of the equations' squared errors least.
pub fn System.solve_within(self, ranges: [Range]) -> List<F64> {
  require ranges.size == @lengths.size

  var search = List.filled_by(ranges.size, i => Unknown {
    low: ranges[i].low * @lengths[i],
    high: ranges[i].high * @lengths[i],
  })

  var least_error = F64.infinity()
  loop {
    while not @step(edit search) {}

    // Each round lowers the error, until rounding is all that's left. So no round is repeated.
    error = @error_at(values_of(search))
    if not (error < least_error) { break }
    least_error = error

    search[@most_held_back(search) else break].hold = :free
  }

  List.filled_by(search.size, i => search[i].value / @lengths[i])
}

type Hold = free | at_low | at_high
data Unknown { low: F64, high: F64, value: F64 = 0.0, hold: Hold = :free }

fn values_of(search: [Unknown]) -> List<F64> { search.map(unknown => unknown.value) }

// Moves the free unknowns toward their best values. Returns true if they get there, and otherwise
// holds the first one that meets an end of its range.
fn System.step(self, edit search: List<Unknown>) -> Bool {
  free = List.filled_by(search.size, i => i).filter(i => search[i].hold == :free)
  values = values_of(search)
  moves =
    Cholesky(free.map(i => free.map(j => @gram[i][j]))).solve(free.map(i => @pull_on(i, values)))

  var share = 1.0
  var blocked: (Int, Hold)? = none
  for at, i in free {
    if moves[at] == 0.0 { continue }
    is_rising = moves[at] > 0.0
    room = ((if is_rising { search[i].high } else { search[i].low }) - values[i]) / moves[at]
    if room < share {
      share = room
      blocked = (i, if is_rising { Hold.at_high } else { Hold.at_low })
    }
  }

  for at, i in free { search[i].value += share * moves[at] }

  (first, hold) = blocked else return true
  edit unknown = search[first]
  unknown.hold = hold
  unknown.value = if hold == :at_high { unknown.high } else { unknown.low }
  false
}

// Returns the held unknown that's pulled hardest back into its range, if any is.
fn System.most_held_back(self, search: [Unknown]) -> Int? {
  values = values_of(search)
  pulls = List.filled_by(search.size, i => match search[i].hold {
    :free => 0.0
    _ if search[i].low == search[i].high => 0.0  // It has nowhere to go.
    :at_low => @pull_on(i, values)
    :at_high => -@pull_on(i, values)
  })

  hardest = try pulls.find_max_by(pull => pull)
  if pulls[hardest] > 0.0 { hardest } else { none }
}

// It's positive if raising this unknown would lower the error.
fn System.pull_on(self, unknown: Int, values: [F64]) -> F64 {
  @targets[unknown] - dot(@gram[unknown], values)
}

// The sum of the squared errors, less what it is when every unknown is zero.
fn System.error_at(self, values: [F64]) -> F64 {
  dot(values, @gram.map(row => dot(row, values))) - 2.0 * dot(values, @targets)
}
