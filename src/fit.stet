// Fits a nonnegative cost to each term, so that the terms active in a slice add up to its power.
import ./least_squares { Equations }
import ./slices { TimeSlice }

// Which terms are active in each slice. Slices share rows, since there are far fewer of those.
pub data Design { term_count: Int, rows: List<List<Int>>, row_of: List<Int> }

pub data Fit {
  costs: List<F64>,
  residuals: List<F64>,  // each slice's power, less the costs of its terms
}

// A thousandth of a microwatt, which is well below anything that's reported.
const precision = 0.001

// A slice's weight is its length times its trust, which is from 0 to 1.
fn Design.equations(self, slices: [TimeSlice], trust: [F64]) -> Equations {
  var weights = List.filled(@rows.size, 0.0), totals = List.filled(@rows.size, 0.0)
  for at, slice in slices {
    weight = slice.length() * trust[at]
    weights[@row_of[at]] += weight
    totals[@row_of[at]] += weight * slice.power
  }

  var equations = Equations(@term_count)
  for row, terms in @rows {
    if weights[row] > 0.0 {
      equations.observe(terms, totals[row] / weights[row], weights[row])
    }
  }

  equations
}

pub fn Design.fit(self, slices: [TimeSlice], trust: [F64]) -> Fit {
  costs = @equations(slices, trust).solve(precision)
  predicted = @rows.map(terms => terms.sum(term => costs[term]))
  residuals = List.filled_by(slices.size, at => slices[at].power - predicted[@row_of[at]])
  Fit { costs, residuals }
}

// The weighted residuals of some slices.
data Block { weight: F64, total: F64 }

// Estimates the variance at a weight of one, or returns none if the costs could fit any data.
fn scatter(blocks: [Block], term_count: Int) -> F64? {
  if blocks.size <= term_count { return none }
  blocks.sum(block => block.total.powi(2) / block.weight) / F64(blocks.size - term_count)
}

// Each cost's standard error. A state's power may differ from one use to the next by far more than
// the noise within each use would suggest, so this goes by the larger of the two.
pub fn Design.standard_errors(self, slices: [TimeSlice], trust: [F64], fit: Fit) -> List<F64>? {
  var singles = List<Block>(), runs = List<Block>()
  var last_row = -1, last_end = 0
  for at, slice in slices {
    if trust[at] < 1.0 { continue }
    single = Block { weight: slice.length(), total: slice.length() * fit.residuals[at] }
    singles.push(single)
    if @row_of[at] == last_row and slice.span.start == last_end and edit runs.last() is some(run) {
      run = Block { weight: run.weight + single.weight, total: run.total + single.total }
    } else {
      runs.push(single)
    }

    (last_row, last_end) = (@row_of[at], slice.span.end)
  }

  within = try scatter(singles, @term_count)
  variance = max(within, scatter(runs, @term_count) else within)
  @equations(slices, trust).variances().map(each => (each * variance).sqrt())
}
