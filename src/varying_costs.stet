// Finishes a solution in which some costs rest on varying time.
import ./findings
import ./measurements { Subject, Survey }
import ./model
import ./problem { Problem }
import ./robust
import ./solution { Solution }
import ./steady { Drain }
import ./ties
import ./units { Span }

// Gives the costs that rest on varying time their margins.
pub fn with_measurements(problem: Problem, take solved: Solution) -> Solution {
  claim identical(result.model, old solved.model)

  if problem.variation.is_empty() { return solved }
  var subjects = List.filled_by(problem.model.entries.size, at => {
    terms = problem.model.entries[at]
    parts = measurements.parts_where(problem.inputs.timeline, problem.inputs.logged, mix => {
      problem.model.groups_by_mix[mix].any(group => terms.has(group))
    })

    Subject { terms, parts, allowance: problem.variation.allowance_of(at, solved.powers()) }
  })

  for (term, spans) in problem.unsliced(solved).stages {
    parts = spans.flat_map(span => measurements.parts_of(span, span.length()))
    subjects.push(Subject { terms: [term], parts, allowance: none })
  }

  sliced = problem.slices_clear_of(solved.tails)
  design = problem.design(sliced, solved.tails, solved.drains)
  found = robust.solve(design, sliced, problem.variation, problem.min_power())
  for at, each in Survey { design, sliced, found }.measure(subjects) {
    measured = each else continue
    for term in subjects[at].terms {
      solved.standard_errors[term] = measured.error
      solved.excesses[term] = measured.excesses.map(excess => units.nearest(excess))
      solved.allowances[term] = units.nearest(subjects[at].allowance else continue)
    }
  }

  solved
}

// A drain that's seen on both sides of a varying use is taken to run through it. But locks that
// only fill a state's pauses look the same, and that would get its right estimate called too high.
// So just where that's the verdict, the estimate may settle it the other way.
pub fn with_locks_in_pauses(problem: Problem, take solved: Solution) -> Solution {
  claim identical(result.model, problem.model) or identical(result, old solved)

  (estimates, reach) = (problem.inputs.estimates, problem.inputs.reach)
  for entry in problem.model.entries {
    [term] = entry else continue
    basis = model.basis_of(estimates, problem.model.groups[term], problem.model.rests)
    (some(estimate), some(margin)) = (basis.estimate, solved.margin(term)) else continue
    cost = basis.assumed + solved.costs[term]
    is_blamed = findings.judge(estimate, cost, margin, reach.tolerance) == :too_high
    if not is_blamed or not solved.allowances.has(term) { continue }

    locks = solved.drains.flat_map(drain => in_pauses(problem, drain, term))
    if locks.size == solved.drains.size { continue }
    trial = Solution { ..problem.fit(copy solved.tails, locks), other_costs: solved.other_costs }
    with_locks = basis.assumed + trial.costs[term]
    if ties.choose(estimate, favored: with_locks, rival: cost, reach: reach) == :favored {
      solved = with_measurements(problem, problem.with_misfits_checked(trial))
    }
  }

  solved
}

// Cuts a term's uses out of a drain, if that lasts from one of them to another.
fn in_pauses(problem: Problem, drain: Drain, term: Int) -> List<Drain> {
  range = problem.sliced.range_in(drain.span)
  active = problem.model.groups_by_mix
  beside = [range.first - 1, range.end][..].filter_map(at => problem.sliced.slices.get(at)?.mix)
  if beside.count(mix => active[mix].has(term)) < 2 { return [drain] }
  problem.sliced.slices_in(range)
    .split_where(slice => active[slice.mix].has(term))
    .filter(pause => not pause.is_empty())
    .map(pause => Drain {
      ..drain,
      span: Span { start: pause[0].span.start, end: pause[pause.size - 1].span.end },
    })
}
