// Fits the costs without the unexplained periods, so that hidden drain isn't blamed on whichever
// states happened to be active.
import ./allowance { Variation }
import ./fit { Design, Fit }
import ./hiding { Hiding }
import ./least_squares
import ./slices { SliceRange, Sliced, TimeSlice }
import ./unexplained { Period }

pub data RobustFit {
  fit: Fit,
  periods: List<Period>,  // which include the design's steady drains
  trust: List<F64>,
  is_left_out: List<Bool>,  // for each slice, whether a steady drain may start or stop unseen there
}

// This isn't zero, so that a state that only occurs in such periods still gets a cost. It has to
// count for less than varying time too.
fn trust_in_unexplained(design: Design) -> F64 {
  1e-6 * if design.varying_mixes.is_empty() { 1.0 } else { fit.weight_of_varying }
}

// Each of the two searches below usually settles in a few rounds, but neither is sure to.
const max_rounds = 50

pub fn solve(design: Design, given: Sliced, variation: Variation, min_power: F64) -> RobustFit {
  claim least_squares.none_negative(result.fit.costs)

  found =
    settled(design, given, variation, usual_levels(design, given, variation, min_power), min_power)
  has_varying_dip =
    found.periods.any(each => each.sign < 0.0 and design.varies_in(given.slices[each.range.first]))
  if not has_varying_dip { return found }

  // A drain in a state's little steady time can pass for its cost, which makes dips of all its
  // other time. So this starts again with that time counted in full, and keeps whichever explains
  // more.
  start = usual_levels(design.with_varying_in_full(), given, variation, min_power)
  other = settled(design, given, variation, start, min_power)
  if other.explained_time(given.slices) > found.explained_time(given.slices) {
    other
  } else {
    found
  }
}

// Fits again without the unexplained periods, until those stay the same.
fn settled(
  design: Design,
  given: Sliced,
  variation: Variation,
  take first: Fit,
  min_power: F64,
) -> RobustFit {
  claim if least_squares.none_negative(old first.costs) {
    least_squares.none_negative(result.fit.costs)
  }

  var sliced = given.allowing(variation.allowances(first.costs))
  var found = review(design, sliced, first, min_power)
  for _ in 0..max_rounds {
    fitted = design.fit(sliced.slices, found.trust)
    sliced.allowances = variation.allowances(fitted.costs)
    next = review(design, sliced, fitted, min_power)
    before = replace(edit found, next)
    if found.trust == before.trust { break }
  }

  found
}

// Finds what a fit leaves unexplained, and so how far to trust each slice. Those in a steady drain
// are trusted, unless something else is unexplained there too.
fn review(design: Design, sliced: Sliced, take fit: Fit, min_power: F64) -> RobustFit {
  doubt = trust_in_unexplained(design)
  beyond_drains = unexplained.find(sliced, fit.residuals, min_power)
  trust_in_drains = trust_without(beyond_drains, sliced.slices, doubt)
  if design.drains.is_empty() {
    is_left_out = List.filled(sliced.slices.size, false)
    return RobustFit { fit, periods: beyond_drains, trust: trust_in_drains, is_left_out }
  }

  beyond_costs = design.residuals(sliced.slices, fit.costs)
  levels = List.filled_by(beyond_costs.size, at => beyond_costs[at] - fit.residuals[at])
  periods = unexplained.find_with_drains(sliced, beyond_costs, design.drains, levels, min_power)
  var trust = trust_without(periods, sliced.slices, doubt)
  for SliceRange { first, end } in design.drains {
    trust[first..end].copy_from(trust_in_drains[first..end])
  }

  // A drain may fill only part of a slice at its edge, so that's left out if another can stand in.
  for SliceRange { first, end } in design.drains {
    for (at, next) in [
      (first - 1, first - 2),
      (first, first + 1),
      (end - 1, end - 2),
      (end, end + 1),
    ] {
      if design.row_of.get(next) is some(row) and design.row_of.get(at) == row { trust[at] = doubt }
    }
  }

  is_left_out =
    Hiding { sliced, residuals: beyond_costs, levels, min_power }.unsure_slices(design.drains)
  for at, is_out in is_left_out {
    if is_out { trust[at] = doubt }
  }

  RobustFit { fit, periods, trust, is_left_out }
}

// The time in the fitted slices that are clear of every unexplained period, steady or not.
pub fn RobustFit.explained_time(self, slices: [TimeSlice]) -> Int {
  var time = 0
  for at, trust in trust_without(@periods, slices, 0.0) {
    if trust == 1.0 and not @is_left_out[at] { time += slices[at].span.length() }
  }

  time
}

// A period may start or end partway through the slice beside it, so that isn't trusted either.
fn trust_without(periods: [Period], slices: [TimeSlice], doubt: F64) -> List<F64> {
  var trust = List.filled(slices.size, 1.0)
  for Period { range, .. } in periods {
    start = slices[range.first].span.start
    end = slices[range.last()].span.end
    for at in max(range.first - 1, 0)..min(range.end + 1, slices.size) {
      if slices[at].span.end >= start and slices[at].span.start <= end { trust[at] = doubt }
    }
  }

  trust
}

// A first fit that goes by the power that each state usually draws, and not by its mean, which a
// drain would pull. It's close to a regression on the lower third, since hidden drain is far more
// common than its opposite. So a drain may fill up to two thirds of a state's time.
//
// Power near the allowance counts in full, so a state that stays there starts from its mean.
fn usual_levels(design: Design, sliced: Sliced, variation: Variation, min_power: F64) -> Fit {
  var fitted = design.plain_fit(sliced.slices)
  for _ in 0..max_rounds {
    allowances = variation.allowances(fitted.costs)
    trust = List.filled_by(sliced.slices.size, at => {
      (residual, allowed) = (fitted.residuals[at], allowances[sliced.slices[at].mix])
      reach = allowed + min_power
      is_high = residual > if allowed > 0.0 { 2.0 * reach } else { 0.0 }
      reach / max(residual.abs(), reach) * if is_high { 0.5 } else { 1.0 }
    })

    before = replace(edit fitted, design.fit(sliced.slices, trust))
    moves = List.filled_by(design.term_count, term => fitted.costs[term] - before.costs[term])
    if moves.all(move => move.abs() < min_power / 100.0) { break }
  }

  fitted
}
