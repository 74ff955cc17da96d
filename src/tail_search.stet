// Finds which endings have tails, and fits those.
import ./endings { Ending }
import ./model { Model }
import ./profile { Profile }
import ./problem { Problem }
import ./solution { Solution, Tail }
import ./steady { Drain }
import ./tails { Curve }
import ./units { Span, compared_power }

// Whether a step goes down, by the estimates or by these costs. `change` is what those leave over.
pub fn steps_down(
  step: Ending,
  estimates: Profile,
  fitted: Model,
  costs: [F64],
  change: F64 = 0.0,
) -> Bool {
  estimates.is_cheaper(step.to, step.from)
    or (fitted.least_cost(step.from, costs) is some(before)
      and fitted.least_cost(step.to, costs) is some(after)
      and compared_power(units.nearest(before - after - change)) > 0)
}

// A fit without a tail may have taken it for the cost of the state that it runs in. So a step also
// counts if the power falls low enough later on, once the other states' steps are taken out.
pub fn find_endings(problem: Problem, without_tails: Solution) -> List<Ending> {
  (estimates, timeline) = (problem.inputs.estimates, problem.inputs.timeline)
  (rests, fitted) = (problem.model.rests, without_tails.powers())
  by_fit = endings.find(timeline, rests, step => steps_down(step, estimates, problem.model, fitted))
  if by_fit.size == endings.find(timeline, rests, _ => true).size { return by_fit }

  sliced = problem.sliced_for(without_tails)
  design = problem.design(sliced, [])
  costs = problem.mended([], design, sliced, fitted)
  residuals = design.residuals(sliced.slices, costs)
  endings.find(timeline, rests, step => {
    by_fit.has(step)
      or (tails.net_change(step, sliced, residuals, problem.min_power()) is some(change)
        and steps_down(step, estimates, problem.model, costs, change))
  })
}

// Adds tails one at a time, the most useful first. One component's tail also shows after any other
// that often stops with it, but no longer once it's been fitted.
pub fn add_tails(
  problem: Problem,
  take without_tails: Solution,
  take untried: List<Ending>,
) -> Solution {
  var best = without_tails
  loop {
    proposals = propose(problem, untried, best)
    chosen = proposals.min_by(tail => problem.squared_error(copy best.tails + [tail])) else break
    untried.retain(ending => ending != chosen.ending)
    best = problem.fit(take best.tails + [chosen])
  }

  // Each tail was measured against costs that it or the later ones still distorted.
  if not best.tails.is_empty() {
    again = List.filled_by(best.tails.size, at => measure_again(problem, best, at))
    best = problem.fit(again.filter_map(tail => tail))
  }

  with_strong_tails(problem, best)
}

pub fn with_strong_tails(problem: Problem, take solved: Solution) -> Solution {
  claim identical(result.model, problem.model) or identical(result, old solved)

  loop {
    strong = without_weak_stages(problem, solved)
    if strong == solved.tails { return solved }
    solved = problem.fit(strong, solved.drains)
  }
}

fn tail_of(ending: Ending, curve: Curve) -> Tail? {
  stages = curve.stages()
  if stages.is_empty() { none } else { Tail { ending, stages } }
}

// A trial takes a whole fit, and a phone with many speeds has hundreds of endings that show some
// step by chance. A tail that hides its own shape is a large one, so only the largest are tried.
const max_trials = 4

fn propose(problem: Problem, untried: [Ending], solved: Solution) -> List<Tail> {
  (known, sliced) = (solved.tails, problem.sliced_for(solved))
  residuals = problem.residuals(known, solved.costs)
  var proposals = List<Tail>(), trials = List<(F64, Tail)>()
  for ending in untried {
    curve = Curve(ending, sliced, residuals, problem.min_power())
    if tail_of(ending, curve) is some(tail) {
      proposals.push(tail)
    } else if curve.trial() is some(trial) {
      trials.push((trial.gain, Tail { ending, stages: trial.stages }))
    }
  }

  // A long tail can distort the costs enough to hide its own shape, until it's roughly fitted.
  trials.sort_by(each => -each.0)
  for (_, trial) in trials.first_items(max_trials) {
    rough = problem.fit(copy known + [trial])
    proposals.push(measure_again(problem, rough, known.size) else continue)
  }

  proposals
}

// Looks for a fitted tail in what all the other terms leave.
pub fn measure_again(problem: Problem, solved: Solution, tail: Int) -> Tail? {
  var costs = copy solved.costs
  for term in solved.first_term(tail)..solved.first_term(tail + 1) { costs[term] = 0 }
  ending = solved.tails[tail].ending
  residuals = problem.residuals(solved.tails, costs)
  tail_of(ending, Curve(ending, problem.sliced_for(solved), residuals, problem.min_power()))
}

// Ends each tail at its first stage that's never outside the allowance by the least power to
// report.
fn without_weak_stages(problem: Problem, solved: Solution) -> List<Tail> {
  sliced = problem.sliced_for(solved)
  var strong = List<Tail>()
  for at, tail in solved.tails {
    costs = solved.costs[solved.first_term(at)..solved.first_term(at + 1)]
    outside = List.filled_by(costs.size, stage => {
      F64(costs[stage]) - sliced.least_allowance(tail.ending.spans_at(tail.stages[stage]))
    })

    kept = outside.find_where(power => power < problem.min_power()) else costs.size
    if kept > 0 { strong.push(Tail { ..tail, stages: tail.stages[..kept] }) }
  }

  strong
}

// The tail that would explain why a drain ends at the same lag in most of an ending's lulls.
pub fn tail_among(problem: Problem, drains: [Drain], ending: Ending) -> Tail? {
  // A slice that holds the end of a drain may be a drain of its own, but that's no second end.
  var ends = List<Int>()
  for end in drains.map(drain => drain.span.end).sorted() {
    if not (ends.last() is some(last) and end - last <= problem.sliced.length) { ends.push(end) }
  }

  var lags = List<Int>()
  for lull in ending.lulls {
    later = ends[ends.partition_point(end => end <= lull.start)..]
    lags += later[..later.partition_point(end => end < lull.end)].map(end => end - lull.start)
  }

  lags.sort()
  counts = List.filled_by(lags.size, at => {
    lags[at..].partition_point(other => other <= lags[at] + problem.sliced.length)
  })

  best = try counts.find_max_by(count => count)
  if counts[best] < 2 or 2 * counts[best] <= ending.lulls.size { return none }
  Tail { ending, stages: [Span { start: 0, end: lags[best + counts[best] / 2] }] }
}
