// Finds each cost from how the power steps when its term is switched. Unlike a fit of the power
// itself, that isn't moved by a drain that goes on across the switch.
import ./fit { Design }
import ./least_squares { Equations }
import ./levels { Level }
import ./slices { Sliced }

part close_votes

// How far the power moved when these terms were switched, between slices `from` and `to`.
data Step {
  switches: List<(Int, F64)>,
  from: Int,
  to: Int,
  height: F64,
  deviation: F64,
  weight: F64,
}

// The power may follow the log a little late, so steps are measured between levels that last. Those
// between adjacent slices count for less, but are all that a brief state has.
data Steps { settled: List<Step>, immediate: List<Step> }

// The search usually settles in a few rounds, but isn't sure to.
const max_rounds = 50

// Mends fitted costs by what most of the steps show. Where the steps can't decide, as for the
// baseline or between a state's starts and its ends, a cost stays as it was. `expected_costs` are
// the phone's, for the terms that come first.
pub fn mend(
  design: Design,
  sliced: Sliced,
  fitted: [F64],
  expected_costs: [Int?],
  min_power: F64,
) -> List<F64> {
  // The first steps owe nothing to the fitted costs. Once the costs are close, levels reach across
  // the logged changes, and so measure the steps with less noise.
  min_step = min_power / 4.0
  residuals = design.residuals(sliced.slices, fitted)
  var points = points_of(levels.between_changes(sliced, design.row_of, residuals, min_step), sliced)
  var costs = fitted.list()
  for _ in 0..3 {
    steps = measure(design, points, costs)
    costs = usual_costs(steps.settled + steps.immediate, costs, min_power)
    points = points_around(design, sliced, costs, min_step)
  }

  close_votes = CloseVotes(measure(design, points, costs), costs, min_power)
  by_steps = close_votes.count_evenly(close_votes.allow_for_near_edges(costs))
  recounted = close_votes.settle_ties(by_steps, expected_costs)
  if recounted != costs {
    costs = recounted
    points = points_around(design, sliced, costs, min_step)
  }

  settled_uses = uses_by_term(design, points.filter(point => point.lasts))
  for term, uses in uses_by_term(design, points) {
    (cost, estimate) = (costs[term], expected_costs.get(term) else none)
    costs[term] = late_cost(uses, cost, fitted[term], min_power)
      else expected_cost(uses, cost, estimate, min_power)
      else cost_between_locks(settled_uses[term], cost, estimate, min_power)
      else cost
  }

  // A state that varies shows its mean better in the fit than in its steps.
  for term, allowance in least_allowances(design, sliced) {
    is_close = (costs[term] - fitted[term]).abs() < allowance + min_power
    if allowance > 0.0 and is_close { costs[term] = fitted[term] }
  }

  costs
}

// For each term that's switched, how far variation could move the surest of its steps.
fn least_allowances(design: Design, sliced: Sliced) -> Map<Int, F64> {
  var least = Map<Int, F64>()
  for at in 1..sliced.slices.size {
    allowance = sliced.allowance(at - 1) + sliced.allowance(at)
    for (term, _) in design.switches(at - 1, at) {
      least[term] = min(least.get(term) else allowance, allowance)
    }
  }

  least
}

// A state whose power follows the log very late shows no step at all, but rises in most uses.
fn late_cost(uses: [Use], cost: F64, fitted: F64, min_power: F64) -> F64? {
  if cost >= min_power / 2.0 or uses.is_empty() { return none }
  rises = uses.map(each => each.last - each.before).sorted_by(rise => rise)
  rise = min(fitted, cost + rises[(rises.size - 1) / 2])
  if rise >= min_power { rise } else { none }
}

// A drain that starts or stops with a state spoils one or two of its steps, which may be too many
// to outvote. The meter can't say which are spoiled, so those that the phone expects are believed.
fn expected_cost(uses: [Use], cost: F64, estimate: Int?, min_power: F64) -> F64? {
  expected = F64(try estimate)
  heights = uses.flat_map(each => [cost + each.first - each.before, cost + each.last - each.after])
  agreeing = heights.filter(height => (height - expected).abs() < min_power)
  if not 1 <= heights.size - agreeing.size <= min(agreeing.size, 2) { return none }
  mean = agreeing.sum() / F64(agreeing.size)
  if (mean - cost).abs() >= min_power { mean } else { none }
}

// Locks that fill a state's pauses can spoil most of its steps, which then show a lower cost on top
// of one long drain. That leaves all of its uses above the lowest level that's seen beside them.
fn cost_between_locks(uses: [Use], cost: F64, estimate: Int?, min_power: F64) -> F64? {
  lowest = try uses.flat_map(each => [each.before, each.after]).min_by(level => level)
  during = uses.flat_map(each => [each.first, each.last]).sorted_by(level => level)
  lock = during[(during.size - 1) / 2] - lowest
  (higher, halfway) = (cost + lock, lowest + lock / 2.0)
  if lock < min_power or during[0] < halfway { return none }

  // Power that starts and stops with a use is the state's own.
  if uses.any(each => max(each.before, each.after) < halfway) { return higher }
  if max(uses[0].before, uses[uses.size - 1].after) >= halfway { return none }

  // The meter can't tell the two apart. If the estimate can't either, the steps vote, and the locks
  // win a tie.
  if estimate is some(expected) {
    (to_lower, to_higher) = ((F64(expected) - cost).abs(), (F64(expected) - higher).abs())
    if min(to_lower, to_higher) < min_power {
      return if to_higher < to_lower { higher } else { none }
    }
  }

  if uses.all(each => min(each.before, each.after) < halfway) { higher } else { none }
}

// A slice, and the level that the costs leave over around it.
data Point { at: Int, level: F64, variance: F64, lasts: Bool }

fn points_around(design: Design, sliced: Sliced, costs: [F64], min_step: F64) -> List<Point> {
  left = design.residuals(sliced.slices, costs)
  points_of(levels.find(sliced, design.row_of, left, min_step), sliced)
}

fn points_of(all: [Level], sliced: Sliced) -> List<Point> {
  all.flat_map(level => {
    (variance, lasts) = (1.0 / level.weight, level.lasts(sliced))
    List.filled_by(level.range.size(), i => {
      at = level.range.first + i

      // An allowance counts as three standard deviations.
      strays = (sliced.allowance(at) / 3.0).powi(2)
      Point { at, level: level.power, variance: variance + strays, lasts }
    })
  })
}

// The levels on both sides of where a term is switched on, and of where it's switched off.
data Use { before: F64, first: F64, last: F64, after: F64 }

fn uses_by_term(design: Design, points: [Point]) -> List<List<Use>> {
  var uses = List.filled(design.term_count, List<Use>()), starts = Map<Int, Int>()
  for at in 1..points.size {
    for (term, sign) in design.switches(points[at - 1].at, points[at].at) {
      if sign > 0.0 {
        starts[term] = at
      } else if starts.get(term) is some(start) {
        uses[term].push(Use {
          before: points[start - 1].level,
          first: points[start].level,
          last: points[at - 1].level,
          after: points[at].level,
        })
      }
    }
  }

  uses
}

fn measure(design: Design, points: [Point], costs: [F64]) -> Steps {
  Steps {
    settled: steps_between(points.filter(point => point.lasts), design, costs, 1.0),
    immediate: steps_between(points, design, costs, 0.1),
  }
}

fn steps_between(points: [Point], design: Design, costs: [F64], weight: F64) -> List<Step> {
  var steps = List<Step>()
  for i in 1..points.size {
    (from, to) = (points[i - 1], points[i])
    switches = design.switches(from.at, to.at)
    if switches.is_empty() { continue }
    height = fit.total(switches, costs) + to.level - from.level
    deviation = (from.variance + to.variance).sqrt()
    steps.push(Step { switches, from: from.at, to: to.at, height, deviation, weight })
  }

  steps
}

fn Step.miss(self, costs: [F64]) -> F64 { (@height - fit.total(@switches, costs)).abs() }

// The most that noise, or a drain too weak to report, could add to it.
fn Step.leeway(self, min_power: F64) -> F64 { min_power + 3.0 * @deviation }

fn Step.fits(self, costs: [F64], min_power: F64) -> Bool { @miss(costs) <= @leeway(min_power) }

// Least absolute error, so that a drain which starts at one of the changes is outvoted. Steps that
// agree with the given costs count double, or a stray vote could tip a tie between starts and ends.
fn usual_costs(steps: [Step], given: [F64], min_power: F64, agreeing_vote: F64 = 2.0) -> List<F64> {
  close = min_power / 20.0
  votes =
    steps.map(step => step.weight * if step.miss(given) < min_power { agreeing_vote } else { 1.0 })
  var costs = given.list()
  for _ in 0..max_rounds {
    weights = List.filled_by(steps.size, at => {
      step = steps[at]
      sureness = min_power / (min_power + step.deviation)
      votes[at] * sureness * close / max(step.miss(costs), close + step.deviation)
    })

    before = replace(edit costs, fit_steps(steps, weights, costs))
    moves = List.filled_by(costs.size, term => costs[term] - before[term])
    if moves.all(move => move.abs() < close / 10.0) { break }
  }

  // In noise, even the outvoted steps pull a little, so they're left out in the end.
  weights = steps.map(step => {
    is_outvoted = not step.fits(costs, min_power)
    if is_outvoted { 0.0 } else { step.weight * (close / (close + step.deviation)).powi(2) }
  })

  fit_steps(steps, weights, costs)
}

// What the steps say nothing about stays as it's given.
fn fit_steps(steps: [Step], weights: [F64], given: [F64]) -> List<F64> {
  var equations = Equations(given.size)
  for term, cost in given { equations.observe([term], cost, 1e-6) }
  for at, step in steps {
    equations.observe_scaled(step.switches, step.height, weights[at])
  }

  equations.solve(fit.precision)
}
