// A rarely used state has too few steps to outvote those that a drain's edges spoil. This tries
// other costs for such states, and goes by which logged changes they account for.
part of steps

// A term that's switched more often than this is left as most of its steps show it.
const max_switches = 10

data CloseVotes {
  steps: Steps,      // just those that switch a rare term, so that each trial is quick
  held: List<Step>,  // one for each of the other terms
  rare_terms: List<Int>,
  close: F64,  // half of the least drain, since a fit may have split its edge between two steps
}

fn CloseVotes.new(all: Steps, costs: [F64], min_power: F64) -> CloseVotes {
  var counts = List.filled(costs.size, 0), held = List<Step>(), rare_terms = List<Int>()
  for step in all.immediate {
    for (term, _) in step.switches { counts[term] += 1 }
  }

  for term, count in counts {
    if count > max_switches {
      held.push(hold(term, costs[term]))
    } else if count > 0 {
      rare_terms.push(term)
    }
  }

  steps = Steps {
    settled: with_rare_term(all.settled, counts),
    immediate: with_rare_term(all.immediate, counts),
  }

  CloseVotes { steps, held, rare_terms, close: min_power / 2.0 }
}

fn with_rare_term(steps: [Step], counts: [Int]) -> List<Step> {
  steps.filter(step => step.switches.any(((term, _)) => counts[term] <= max_switches))
}

// A made-up step that no others can outvote.
fn hold(term: Int, cost: F64) -> Step {
  Step { switches: [(term, 1.0)], from: 0, to: 0, height: cost, deviation: 0.0, weight: 1e6 }
}

// The logged changes that these costs don't account for, either at once or when the power has
// settled. If a lone switch does nothing at once, the power may just be late, so that doesn't
// count.
fn CloseVotes.unexplained(self, costs: [F64]) -> Set<Int> {
  var changes = Set<Int>()
  for step in @steps.immediate {
    is_late = step.switches.size == 1 and step.height.abs() <= step.leeway(@close)
    if not is_late and step.fits(costs, @close) { continue }
    next = @steps.settled.partition_point(each => each.to < step.to)
    fits_later = @steps.settled.get(next) is some(around)
      and around.from <= step.from
      and around.switches == step.switches
      and around.fits(costs, @close)
    if not fits_later { changes.add(step.to) }
  }

  changes
}

// A drain that starts or stops a moment from a logged change spoils the settled step there, but not
// the immediate one. So the steps that skip such a moment are tried with under half a vote. A state
// that's slow to start has them too, and keeps its cost because the trial may lose no change.
fn CloseVotes.allow_for_near_edges(self, take costs: List<F64>) -> List<F64> {
  doubted = @steps.settled.map(step => {
    if step.to == step.from + 1 { step } else { Step { ..step, weight: 0.4 } }
  })

  trial = usual_costs(doubted + @steps.immediate + @held, costs, @close)
  (before, after) = (@unexplained(costs), @unexplained(trial))
  if after.size < before.size and before.has_all(after) { trial } else { costs }
}

// A lock may spoil two of a state's steps alike, and the fit that the costs started from agrees
// with those if it was misled too. So the steps are tried with no extra vote for agreeing. That has
// to account for two more changes, since one may be a stray.
fn CloseVotes.count_evenly(self, take costs: List<F64>) -> List<F64> {
  trial = usual_costs(@steps.settled + @steps.immediate + @held, costs, @close, agreeing_vote: 1.0)
  if @unexplained(trial).size + 2 <= @unexplained(costs).size { trial } else { costs }
}

// The meter can't say which of a state's changes a drain's edge fell on. So a cost is moved to the
// phone's estimate if that fits some step better, leaves no more changes unexplained and makes more
// estimates right. The states that it steps to or from, or is switched with, may move too.
fn CloseVotes.settle_ties(self, take costs: List<F64>, expected_costs: [Int?]) -> List<F64> {
  all = @steps.settled + @steps.immediate + @held
  for term in @rare_terms {
    expected = F64((expected_costs.get(term) else none) else continue)
    if (costs[term] - expected).abs() < @close { continue }
    var moved = copy costs
    moved[term] = expected
    limit = @unexplained(costs).size
    if @lone_misses(term, moved) > limit { continue }
    moved = usual_costs(copy all + [hold(term, expected)], moved, @close)

    // Letting go again leaves it near the estimate only if the steps themselves bear that out.
    trial = usual_costs(all, moved, @close)
    is_tie = @unexplained(trial).size <= limit
      and @steps.settled.any(step => step.miss(costs) - step.miss(trial) > @close / 2.0)
    if is_tie and @right_count(trial, expected_costs) > @right_count(costs, expected_costs) {
      costs = trial
    }
  }

  costs
}

// The unexplained changes that switch just this term, which no other cost could mend. Counting them
// rules out most trials before they're solved.
fn CloseVotes.lone_misses(self, term: Int, costs: [F64]) -> Int {
  changes = @unexplained(costs)
  @steps.immediate.count(step => {
    step.switches is [(switched, _)] and switched == term and changes.has(step.to)
  })
}

fn CloseVotes.right_count(self, costs: [F64], expected_costs: [Int?]) -> Int {
  @rare_terms.count(term => {
    expected_costs.get(term) is some(some(estimate))
      and (costs[term] - F64(estimate)).abs() < @close
  })
}
