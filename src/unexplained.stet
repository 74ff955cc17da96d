// Finds the periods in which the meter and the fitted costs clearly disagree.
import ./slices { Sliced }
import ./units { Span }

// The slices from `first` to `last`, and their mean residual. That's positive for a drain, and
// negative for a dip, when the phone drew less than its logged activity accounts for.
pub data Period { first: Int, last: Int, power: F64 }

pub fn Period.span(self, sliced: Sliced) -> Span {
  Span { start: sliced.slices[@first].span.start, end: sliced.slices[@last].span.end }
}

// In order of their starts. `min_power` is the least disagreement that counts.
pub fn find(sliced: Sliced, residuals: [F64], min_power: F64) -> List<Period> {
  periods =
    with_sign(sliced, residuals, min_power, 1.0) + with_sign(sliced, residuals, min_power, -1.0)
  periods.sorted_by(period => period.first)
}

fn with_sign(sliced: Sliced, residuals: [F64], min_power: F64, sign: F64) -> List<Period> {
  excess = List.filled_by(residuals.size, at => {
    slice = sliced.slices[at]
    (sign * residuals[at] - max(min_power, sliced.deviation(slice.mix) / 2.0)) * slice.length()
  })

  var periods = List<Period>(), first = 0
  while first < excess.size {
    if excess[first] <= 0.0 {
      first += 1
      continue
    }

    last = end_of_excess(sliced, excess, first)
    if clear_period(sliced, residuals, first, last, min_power) is some(period) {
      periods.push(period)
    }

    first = last + 1
  }

  periods
}

// Follows the running total of the excess to its peak. That carries a period across noise, a state
// change or the pauses in a bursty drain, but not across a long lull or a long gap.
fn end_of_excess(sliced: Sliced, excess: [F64], first: Int) -> Int {
  var total = excess[first], peak = total, last = first
  var time_since_peak = 0, variance_since_peak = 0.0
  for at in first + 1..excess.size {
    slice = sliced.slices[at]
    total += excess[at]
    if total <= 0.0 or sliced.has_long_gap_before(at) { break }
    if total > peak {
      (peak, last, time_since_peak, variance_since_peak) = (total, at, 0, 0.0)
      continue
    }

    time_since_peak += slice.span.length()
    variance_since_peak += sliced.noises[slice.mix] * slice.length()
    if time_since_peak >= units.second and peak - total > 3.0 * variance_since_peak.sqrt() { break }
  }

  last
}

// A period has to hold a second's worth of `min_power`, and be far beyond what noise could do.
fn clear_period(
  sliced: Sliced,
  residuals: [F64],
  first: Int,
  last: Int,
  min_power: F64,
) -> Period? {
  var time = 0.0, energy = 0.0, variance = 0.0
  for at in first..=last {
    slice = sliced.slices[at]
    time += slice.length()
    energy += residuals[at] * slice.length()
    variance += sliced.noises[slice.mix] * slice.length()
  }

  if energy.abs() < max(min_power * F64(units.second), 6.0 * variance.sqrt()) { return none }
  Period { first, last, power: energy / time }
}
