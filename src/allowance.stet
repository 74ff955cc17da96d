// How far the power may stray from the fitted costs, because states vary with their work.
import ./fit { weight_of_varying }
import ./model { Model, baseline }
import ./profile { Profile }
import ./slices { TimeSlice }
import ./varies { Percentage, Varies }

// A row's percentage, or none if it doesn't vary. A resting state is in no row.
pub fn percentage_of(states: [Int], estimates: Profile, varies: Varies) -> Percentage? {
  claim if states.has(baseline) { result is none }
  claim if not states.has(baseline) {
    every state in states {
      if varies.get(estimates.states[state].component) is some(own) {
        result is some(largest) and largest >= own
      }
    }
  }

  claim if result is some(largest) {
    any state in states { varies.get(estimates.states[state].component) == largest }
  }

  if states.has(baseline) { return none }
  states.filter_map(state => varies.get(estimates.states[state].component)).max()
}

// How far a residual is outside an allowance, with its sign.
pub fn beyond(residual: F64, allowance: F64) -> F64 {
  residual - max(min(residual, allowance), -allowance)
}

// Whether this much power over the costs is too close to the allowance to be listed. Where nothing
// varies, nothing is hidden, however weak it is.
pub fn hides(allowance: F64, excess: F64, min_power: F64) -> Bool {
  allowance > 0.0 and excess < allowance + min_power
}

// Whether a drain would be hidden if what varies were at its lowest. That takes an allowance off
// the drain's power before it's seen, so the limit is one allowance higher.
pub fn hides_at_worst(allowance: F64, drain: F64, min_power: F64) -> Bool {
  allowance > 0.0 and drain < 2.0 * allowance + min_power
}

// One of the model's entries, and the part of its fitted time that each of its groups fills.
data VaryingRow { entry: Int, percentage: Percentage, fills: List<(Int, F64)> }

fn VaryingRow.mean(self, costs: [F64]) -> F64 { @fills.sum(((group, fill)) => costs[group] * fill) }

fn VaryingRow.allowance_at(self, power: F64) -> F64 { F64(@percentage) * power / 100.0 }

pub type Variation {
  rows: List<VaryingRow>,
  active: List<List<(Int, List<Int>)>>,  // for each mix, positions in `rows` and their groups there
  pub readonly weights: Map<Int, F64>,   // in the fit, of each mix in which some row varies
}

pub fn Variation.new(
  fitted: Model,
  estimates: Profile,
  varies: Varies,
  slices: [TimeSlice],
) -> Variation {
  var mix_times = List.filled(fitted.groups_by_mix.size, 0), rows = List<VaryingRow>()
  for slice in slices { mix_times[slice.mix] += slice.span.length() }
  var row_of = Map<Int, Int>()
  for entry, groups in fitted.entries {
    states = groups.flat_map(group => fitted.groups[group])
    percentage = percentage_of(states, estimates, varies) else continue
    (time, times) = fitted.times_of(groups, mix_times)
    for group in groups { row_of[group] = rows.size }
    fills = List.filled_by(groups.size, at => (groups[at], F64(times[at]) / F64(time)))
    rows.push(VaryingRow { entry, percentage, fills })
  }

  active = fitted.groups_by_mix.map(groups => {
    groups
      .filter(group => row_of.has(group))
      .group_by(group => row_of[group])
      .map((row, own) => { (row, own) })
  })

  var weights = Map<Int, F64>()
  for mix, own in active {
    if not own.is_empty() { weights[mix] = weight_of_varying }
  }

  Variation { rows, active, weights }
}

// A narrow allowance could be overrun by a cost that a far wider one had pulled off its mean. So
// each mix is given less weight the more its widest row varies. That row's time all counts alike.
pub fn Variation.weighted_for(take self, costs: [F64], min_power: F64) -> Variation {
  widths = @rows.map(row => row.allowance_at(row.mean(costs)) + min_power / 4.0)
  narrowest = widths.min_by(width => width) else return self
  var weighted = self
  for mix, edit weight in weighted.weights {
    widest = weighted.active[mix].map(((row, _)) => widths[row]).max_by(width => width)
      else panic("some row varies there")

    // Any less would be lost in the fit's rounding.
    weight = weight_of_varying * max((narrowest / widest).powi(2), 1e-3)
  }

  weighted
}

pub fn Variation.is_empty(self) -> Bool { @rows.is_empty() }

// An entry's own allowance, or none if it doesn't vary.
pub fn Variation.allowance_of(self, entry: Int, costs: [F64]) -> F64? {
  row = try @rows.first_where(each => each.entry == entry)
  row.allowance_at(row.mean(costs))
}

// The allowance in each mix. A pool's is wider while it's fitted to add more than its mean.
pub fn Variation.allowances(self, costs: [F64]) -> List<F64> {
  means = @rows.map(row => row.mean(costs))
  @active.map(rows => rows.sum(((row, groups)) => {
    @rows[row].allowance_at(max(means[row], groups.sum(group => costs[group])))
  }))
}

expect [90.0, -90.0, 110.0, -110.0][..].map(each => beyond(each, 90.0)) == [0.0, 0.0, 20.0, -20.0]

test hides {
  90.0, 109.0, 20.0 => true
  90.0, 110.0, 20.0 => false
  0.0, 5.0, 20.0    => false
}

test hides_at_worst {
  90.0, 199.0, 20.0 => true
  90.0, 200.0, 20.0 => false
  0.0, 5.0, 20.0    => false
}
