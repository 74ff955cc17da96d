// Finds each cost from how the power steps when its term is switched. Unlike a fit of the power
// itself, that isn't moved by a drain that goes on across the switch.
import ./fit { Design }
import ./least_squares { Equations }
import ./levels
import ./slices { Sliced }
import ./units

// How far the power moved when these terms were switched.
data Step { switches: List<(Int, F64)>, height: F64 }

// The search usually settles in a few rounds, but isn't sure to.
const max_rounds = 50

// Mends fitted costs by what most of the steps show. Where the steps can't decide, as for the
// baseline or between a state's only start and its only end, a cost stays as it was.
pub fn mend(design: Design, sliced: Sliced, take costs: List<F64>, min_power: F64) -> List<F64> {
  // Better costs leave longer levels, which measure the steps better.
  for _ in 0..3 {
    costs = usual_costs(measure(design, sliced, costs, min_power), costs, min_power)
  }

  costs
}

// The power may follow the log late, which would look like no step at all. So each one is measured
// twice: at the change, and from half a second before it to half a second after.
fn measure(design: Design, sliced: Sliced, costs: [F64], min_power: F64) -> List<Step> {
  residuals = design.residuals(sliced.slices, costs)
  smooth = levels.find(sliced, design.row_of, residuals, min_power / 4.0)
    .flat_map(level => List.filled(level.end - level.first, level.power))
  reach = units.second / 2 / sliced.length
  var steps = List<Step>()
  for at in 1..smooth.size {
    switches = design.switches(at - 1, at)
    if switches.is_empty() { continue }
    near = (at - 1, at)
    far = (max(at - 1 - reach, 0), min(at + reach, smooth.size - 1))
    lasting = design.switches(far.0, far.1)
    for (from, to) in [near, if switches.all(each => lasting.has(each)) { far } else { near }] {
      steps.push(Step { switches, height: total(switches, costs) + smooth[to] - smooth[from] })
    }
  }

  steps
}

fn total(switches: [(Int, F64)], costs: [F64]) -> F64 {
  switches.sum(((term, sign)) => sign * costs[term])
}

fn Step.miss(self, costs: [F64]) -> F64 { (@height - total(@switches, costs)).abs() }

// Least absolute error, so that a drain which starts at one of the changes is outvoted.
fn usual_costs(steps: [Step], take costs: List<F64>, min_power: F64) -> List<F64> {
  close = min_power / 20.0
  for _ in 0..max_rounds {
    var equations = Equations(costs.size)
    for term, cost in costs { equations.observe([term], cost, 1e-6) }
    for step in steps {
      equations.observe_scaled(step.switches, step.height, close / max(step.miss(costs), close))
    }

    before = replace(edit costs, equations.solve(fit.precision))
    moves = List.filled_by(costs.size, term => costs[term] - before[term])
    if moves.all(move => move.abs() < close / 10.0) { break }
  }

  costs
}
