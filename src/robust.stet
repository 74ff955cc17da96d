// Fits the costs without the unexplained periods, so that hidden drain isn't blamed on whichever
// states happened to be active.
import ./fit { Design, Fit }
import ./least_squares
import ./slices { Sliced, TimeSlice }
import ./unexplained { Period }

pub data RobustFit {
  fit: Fit,
  periods: List<Period>,  // which include the design's steady drains
  trust: List<F64>,
}

// This isn't zero, so that a state that only occurs in such periods still gets a cost.
const trust_in_unexplained = 1e-6

// Each of the two searches below usually settles in a few rounds, but neither is sure to.
const max_rounds = 50

pub fn solve(design: Design, sliced: Sliced, min_power: F64) -> RobustFit {
  claim least_squares.none_negative(result.fit.costs)

  var found = review(design, sliced, usual_levels(design, sliced, min_power), min_power)
  for _ in 0..max_rounds {
    next = review(design, sliced, design.fit(sliced.slices, found.trust), min_power)
    before = replace(edit found, next)
    if found.trust == before.trust { break }
  }

  found
}

// Finds what a fit leaves unexplained, and so how far to trust each slice. Those in a steady drain
// are trusted, unless something else is unexplained there too.
fn review(design: Design, sliced: Sliced, take fit: Fit, min_power: F64) -> RobustFit {
  beyond_drains = unexplained.find(sliced, fit.residuals, min_power)
  trust_in_drains = trust_without(beyond_drains, sliced.slices)
  if design.drains.is_empty() {
    return RobustFit { fit, periods: beyond_drains, trust: trust_in_drains }
  }

  beyond_costs = design.residuals(sliced.slices, fit.costs)
  periods = unexplained.find_with_drains(sliced, beyond_costs, design.drains, min_power)
  var trust = trust_without(periods, sliced.slices)
  for (first, end) in design.drains { trust[first..end].copy_from(trust_in_drains[first..end]) }

  // A drain may fill only part of a slice at its edge, so that's left out if another can stand in.
  for (first, end) in design.drains {
    for (at, next) in [
      (first - 1, first - 2),
      (first, first + 1),
      (end - 1, end - 2),
      (end, end + 1),
    ] {
      if design.row_of.get(next) is some(row) and design.row_of.get(at) == row {
        trust[at] = trust_in_unexplained
      }
    }
  }

  RobustFit { fit, periods, trust }
}

// The time in the slices that are clear of every unexplained period, steady or not.
pub fn RobustFit.explained_time(self, slices: [TimeSlice]) -> Int {
  var time = 0
  for at, trust in trust_without(@periods, slices) {
    if trust == 1.0 { time += slices[at].span.length() }
  }

  time
}

// A period may start or end partway through the slice beside it, so that isn't trusted either.
fn trust_without(periods: [Period], slices: [TimeSlice]) -> List<F64> {
  var trust = List.filled(slices.size, 1.0)
  for period in periods {
    start = slices[period.first].span.start
    end = slices[period.last].span.end
    for at in max(period.first - 1, 0)..min(period.last + 2, slices.size) {
      if slices[at].span.end >= start and slices[at].span.start <= end {
        trust[at] = trust_in_unexplained
      }
    }
  }

  trust
}

// A first fit that goes by the power that each state usually draws, and not by its mean, which a
// drain would pull. It's close to a regression on the lower third, since hidden drain is far more
// common than its opposite. So a drain may fill up to two thirds of a state's time.
fn usual_levels(design: Design, sliced: Sliced, min_power: F64) -> Fit {
  var fitted = design.fit(sliced.slices, List.filled(sliced.slices.size, 1.0))
  for _ in 0..max_rounds {
    trust = fitted.residuals.map(residual => {
      min_power / max(residual.abs(), min_power) * if residual > 0.0 { 0.5 } else { 1.0 }
    })

    before = replace(edit fitted, design.fit(sliced.slices, trust))
    moves = List.filled_by(design.term_count, term => fitted.costs[term] - before.costs[term])
    if moves.all(move => move.abs() < min_power / 100.0) { break }
  }

  fitted
}
