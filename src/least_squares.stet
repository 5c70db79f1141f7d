// Least squares with a range for each unknown, by the active set method.
import ./matrix { Triangle, dot }

// Says that some multiples of the unknowns should add up to `total`. It names each at most once.
pub data Equation { terms: List<Term>, total: F64 }
pub data Term { unknown: Size, factor: F64 }

// The search starts with every unknown at zero, so each range includes that.
pub data Range { low: F64, high: F64 } where low <= 0.0 and 0.0 <= high

// A slight pull toward zero, which gives one answer even if the equations allow many. It's well
// above rounding errors, and well below one scoop's share of a winter's work.
const slack = 1e-10

// Each unknown's column of factors is divided by its length, so that `slack` suits them all.
pub type System { pub readonly triangle: Triangle, lengths: List<F64> }

// Each unknown has to have a factor that isn't zero in some equation.
pub fn System.new(unknowns: Size, equations: [Equation]) -> System {
  var squares = List.filled(unknowns, 0.0)
  for equation in equations {
    for term in equation.terms { squares[term.unknown] += term.factor * term.factor }
  }

  lengths = squares.map(square => square.sqrt())

  var triangle = Triangle(unknowns, diagonal: slack)
  for equation in equations {
    var factors = List.filled(unknowns, 0.0)
    for term in equation.terms { factors[term.unknown] = term.factor / lengths[term.unknown] }
    triangle.add(factors, equation.total)
  }

  System { triangle, lengths }
}

// Returns the values in `ranges` that make the sum of the equations' squared errors least.
pub fn System.solve_within(self, ranges: [Range]) -> List<F64> {
  require ranges.size == @lengths.size

  var search = List.filled_by(ranges.size, i => Unknown {
    low: ranges[i].low * @lengths[i],
    high: ranges[i].high * @lengths[i],
  })

  var least_error = F64.infinity()
  loop {
    while not @step(edit search) {}

    // Each round lowers the error, until rounding is all that's left. So no round is repeated.
    shortfalls = @triangle.shortfalls(values_of(search))
    error = dot(shortfalls, shortfalls)
    if not (error < least_error) { break }
    least_error = error

    search[@most_held_back(search, shortfalls) else break].hold = :free
  }

  List.filled_by(search.size, i => search[i].value / @lengths[i])
}

type Hold = free | at_low | at_high
data Unknown { low: F64, high: F64, value: F64 = 0.0, hold: Hold = :free }

fn values_of(search: [Unknown]) -> List<F64> { search.map(unknown => unknown.value) }

// Moves the free unknowns toward their best values. Returns true if they get there, and otherwise
// holds the first one that meets an end of its range.
fn System.step(self, edit search: List<Unknown>) -> Bool {
  free = List.filled_by(search.size, i => i).filter(i => search[i].hold == :free)
  values = values_of(search)

  var among_free = Triangle(free.size, diagonal: 0.0)
  for at, shortfall in @triangle.shortfalls(values) {
    among_free.add(free.map(i => @triangle.rows[at][i]), shortfall)
  }

  moves = among_free.solve()

  var share = 1.0
  var blocked: (Int, Hold)? = none
  for at, i in free {
    if moves[at] == 0.0 { continue }
    is_rising = moves[at] > 0.0
    room = ((if is_rising { search[i].high } else { search[i].low }) - values[i]) / moves[at]
    if room < share {
      share = room
      blocked = (i, if is_rising { Hold.at_high } else { Hold.at_low })
    }
  }

  for at, i in free { search[i].value += share * moves[at] }

  (first, hold) = blocked else return true
  edit unknown = search[first]
  unknown.hold = hold
  unknown.value = if hold == :at_high { unknown.high } else { unknown.low }
  false
}

// Returns the held unknown that's pulled hardest back into its range, if any is.
fn System.most_held_back(self, search: [Unknown], shortfalls: [F64]) -> Int? {
  pulls = List.filled_by(search.size, i => match search[i].hold {
    :free => 0.0
    _ if search[i].low == search[i].high => 0.0  // It has nowhere to go.
    :at_low => @pull_on(i, shortfalls)
    :at_high => -@pull_on(i, shortfalls)
  })

  hardest = try pulls.find_max_by(pull => pull)
  if pulls[hardest] > 0.0 { hardest } else { none }
}

// It's positive if raising this unknown would lower the error.
fn System.pull_on(self, unknown: Int, shortfalls: [F64]) -> F64 {
  dot(@triangle.rows.map(row => row[unknown]), shortfalls)
}
