// Fits the costs without the unexplained periods, so that hidden drain isn't blamed on whichever
// states happened to be active.
import ./fit { Design, Fit }
import ./slices { Sliced, TimeSlice }
import ./unexplained { Period }

pub data RobustFit { fit: Fit, periods: List<Period>, trust: List<F64> }

// This isn't zero, so that a state that only occurs in such periods still gets a cost.
const trust_in_unexplained = 1e-6

// Each of the two searches below usually settles in a few rounds, but neither is sure to.
const max_rounds = 50

pub fn solve(design: Design, sliced: Sliced, min_power: F64) -> RobustFit {
  var fitted = usual_levels(design, sliced, min_power)
  var periods = unexplained.find(sliced, fitted.residuals, min_power), round = 0
  loop {
    trust = trust_without(periods, sliced.slices)
    fitted = design.fit(sliced.slices, trust)
    next = unexplained.find(sliced, fitted.residuals, min_power)
    round += 1
    if next == periods or round == max_rounds {
      return RobustFit { fit: fitted, periods: next, trust }
    }

    periods = next
  }
}

// A period may start or end partway through the slice beside it, so that isn't trusted either.
fn trust_without(periods: [Period], slices: [TimeSlice]) -> List<F64> {
  var trust = List.filled(slices.size, 1.0)
  for period in periods {
    start = slices[period.first].span.start
    end = slices[period.last].span.end
    for at in max(period.first - 1, 0)..min(period.last + 2, slices.size) {
      if slices[at].span.end >= start and slices[at].span.start <= end {
        trust[at] = trust_in_unexplained
      }
    }
  }

  trust
}

// A first fit that goes by the power that each state usually draws, and not by its mean, which a
// drain would pull. It's close to a regression on the lower third, since hidden drain is far more
// common than its opposite. So a drain may fill up to two thirds of a state's time.
fn usual_levels(design: Design, sliced: Sliced, min_power: F64) -> Fit {
  var fitted = design.fit(sliced.slices, List.filled(sliced.slices.size, 1.0))
  for _ in 0..max_rounds {
    trust = fitted.residuals.map(residual => {
      min_power / max(residual.abs(), min_power) * if residual > 0.0 { 0.5 } else { 1.0 }
    })

    before = replace(edit fitted, design.fit(sliced.slices, trust))
    moves = List.filled_by(design.term_count, term => fitted.costs[term] - before.costs[term])
    if moves.all(move => move.abs() < min_power / 100.0) { break }
  }

  fitted
}
