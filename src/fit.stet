// Fits a nonnegative cost to each term, so that the terms active in a slice add up to its power.
import ./least_squares { Equations }
import ./slices { TimeSlice }

// Which terms are active in each slice. Slices share rows, since there are far fewer of those.
pub data Design { term_count: Int, rows: List<List<Int>>, row_of: List<Int> }

// Adds a term that's active in these ranges of slices, which don't overlap.
pub fn Design.add_term(edit self, ranges: [(Int, Int)]) {
  var with_term = Map<Int, Int>()
  for (first, end) in ranges {
    for at in first..end {
      row = @row_of[at]
      if not with_term.has(row) {
        with_term[row] = @rows.size
        @rows.push(@rows[row] + [@term_count])
      }

      @row_of[at] = with_term[row]
    }
  }

  @term_count += 1
}

pub data Fit {
  costs: List<F64>,
  residuals: List<F64>,  // each slice's power, less the costs of its terms
}

// A thousandth of a microwatt, which is well below anything that's reported.
const precision = 0.001

// A slice's weight is its length times its trust, which is from 0 to 1.
fn Design.equations(self, slices: [TimeSlice], trust: [F64]) -> Equations {
  var weights = List.filled(@rows.size, 0.0), totals = List.filled(@rows.size, 0.0)
  for at, slice in slices {
    weight = slice.length() * trust[at]
    weights[@row_of[at]] += weight
    totals[@row_of[at]] += weight * slice.power
  }

  var equations = Equations(@term_count)
  for row, terms in @rows {
    if weights[row] > 0.0 {
      equations.observe(terms, totals[row] / weights[row], weights[row])
    }
  }

  equations
}

pub fn Design.fit(self, slices: [TimeSlice], trust: [F64]) -> Fit {
  costs = @equations(slices, trust).solve(precision)
  Fit { residuals: @residuals(slices, costs), costs }
}

pub fn Design.residuals(self, slices: [TimeSlice], costs: [F64]) -> List<F64> {
  predicted = @rows.map(terms => terms.sum(term => costs[term]))
  List.filled_by(slices.size, at => slices[at].power - predicted[@row_of[at]])
}

// The residuals of some blocks of slices.
data Scatter { blocks: Int = 0, squares: F64 = 0.0 }

fn Scatter.add_block(edit self, time: F64, energy: F64) {
  @blocks += 1
  @squares += energy * energy / time
}

// The variance at a weight of one, or none if that many costs could fit any data.
fn variance_of(scatters: [Scatter], cost_count: Int) -> F64? {
  blocks = scatters.sum(each => each.blocks)
  if blocks <= cost_count { return none }
  scatters.sum(each => each.squares) / F64(blocks - cost_count)
}

// How well a row's slices fit, one by one and in unbroken runs. Only trusted slices count.
data Evidence {
  slices: Scatter = Scatter {},
  runs: Scatter = Scatter {},
  trusted_time: F64 = 0.0,
  doubted_time: F64 = 0.0,
}

fn Design.evidence(self, slices: [TimeSlice], trust: [F64], fit: Fit) -> List<Evidence> {
  var by_row = List.filled(@rows.size, Evidence {}), run_time = 0.0, run_energy = 0.0
  for at, slice in slices {
    edit row = by_row[@row_of[at]]
    if trust[at] < 1.0 {
      row.doubted_time += slice.length()
      continue
    }

    energy = slice.length() * fit.residuals[at]
    row.trusted_time += slice.length()
    row.slices.add_block(slice.length(), energy)
    run_time += slice.length()
    run_energy += energy
    run_goes_on = at + 1 < slices.size
      and slices[at + 1].span.start == slice.span.end
      and @row_of[at + 1] == @row_of[at]
      and trust[at + 1] == 1.0
    if not run_goes_on {
      row.runs.add_block(run_time, run_energy)
      (run_time, run_energy) = (0.0, 0.0)
    }
  }

  by_row
}

// A state's power may differ from one use to the next by far more than the noise within each use
// would suggest, so this is the larger of the two.
fn worst_variance(rows: [Evidence], cost_count: Int) -> F64? {
  within = try variance_of(rows.map(row => row.slices), cost_count)
  max(within, variance_of(rows.map(row => row.runs), cost_count) else within)
}

// For each entry, which is a set of terms, the standard error of what they add on average while
// any is active. It's none if there's too little data to say, or if most of that time isn't
// trusted, since the rest may then not be typical.
pub fn Design.standard_errors(
  self,
  slices: [TimeSlice],
  trust: [F64],
  fit: Fit,
  entries: [List<Int>],
) -> List<F64?> {
  by_row = @evidence(slices, trust, fit)
  var rows_with = List.filled(@term_count, List<Int>())
  for row, terms in @rows {
    for term in terms { rows_with[term].push(row) }
  }

  trusted_times = entries.map(terms => {
    var times = List.filled(@term_count, 0.0)
    for term in terms {
      times[term] = rows_with[term].sum(row => by_row[row].trusted_time)
    }

    times
  })

  energy_variances = @equations(slices, trust).variances(trusted_times)
  overall = worst_variance(by_row, @term_count)
  List.filled_by(entries.size, at => {
    own = Set.of(entries[at].flat_map(term => rows_with[term])).map(row => by_row[row])
    time = own.sum(row => row.trusted_time)
    if own.sum(row => row.doubted_time) > time { return none }
    (energy_variances[at] * max(try overall, try worst_variance(own, entries[at].size))).sqrt()
      / time
  })
}
