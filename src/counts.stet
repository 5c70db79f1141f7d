// The loaders' scoop counts, in the two forms that the fit and the search for lookalikes share.
// Only `Counts.new` can make one, so the two always agree.
import ./least_squares { Equation, System, Term }

// A loader's column has its count of scoops in each stretch. `system` has an unknown for each
// column, and an equation for each stretch.
pub type Counts { pub readonly columns: List<List<Int>>, pub readonly system: System }

// `totals` has what each stretch's scoops should come to. No column may be all zeros.
pub fn Counts.new(take columns: List<List<Int>>, totals: [F64]) -> Counts {
  claim result.columns == columns

  var equations = totals.map(total => Equation { terms: [], total })
  for unknown, column in columns {
    for at, count in column {
      if count > 0 {
        equations[at].terms.push(Term { unknown, factor: F64(count) })
      }
    }
  }

  system = System(columns.size, equations)
  Counts { columns, system }
}
