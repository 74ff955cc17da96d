// Finishes a solution in which some costs rest on varying time.
part of solution

// Gives the costs that rest on varying time their margins.
fn Problem.with_measurements(self, take solved: Solution) -> Solution {
  claim identical(result.model, old solved.model)

  if @variation.is_empty() { return solved }
  var subjects = List.filled_by(@model.entries.size, at => {
    terms = @model.entries[at]
    parts = measurements.parts_where(@inputs.timeline, @inputs.logged, mix => {
      @model.groups_by_mix[mix].any(group => terms.has(group))
    })

    Subject { terms, parts, allowance: @variation.allowance_of(at, solved.powers()) }
  })

  for (term, spans) in @unsliced(solved).stages {
    parts = spans.flat_map(span => measurements.parts_of(span, span.length()))
    subjects.push(Subject { terms: [term], parts, allowance: none })
  }

  sliced = @slices_clear_of(solved.tails)
  design = @design(sliced, solved.tails, solved.drains)
  found = robust.solve(design, sliced, @variation, @min_power())
  for at, each in Survey { design, sliced, found }.measure(subjects) {
    measured = each else continue
    for term in subjects[at].terms {
      solved.standard_errors[term] = measured.error
      solved.excesses[term] = measured.excesses.map(excess => units.nearest(excess))
      solved.allowances[term] = units.nearest(subjects[at].allowance else continue)
    }
  }

  solved
}

// A drain that's seen on both sides of a varying use is taken to run through it. But locks that
// only fill a state's pauses look the same, and that would get its right estimate called too high.
// So just where that's the verdict, the estimate may settle it the other way.
fn Problem.with_locks_in_pauses(self, take solved: Solution) -> Solution {
  claim identical(result.model, @model) or identical(result, old solved)

  for entry in @model.entries {
    [term] = entry else continue
    basis = model.basis_of(@inputs.estimates, @model.groups[term], @model.rests)
    (some(estimate), some(margin)) = (basis.estimate, solved.margin(term)) else continue
    cost = basis.assumed + solved.costs[term]
    is_blamed = findings.judge(estimate, cost, margin, @inputs.reach.tolerance) == :too_high
    if not is_blamed or not solved.allowances.has(term) { continue }

    locks = solved.drains.flat_map(drain => @in_pauses(drain, term))
    if locks.size == solved.drains.size { continue }
    trial = Solution { ..@fit(copy solved.tails, locks), other_costs: solved.other_costs }
    with_locks = basis.assumed + trial.costs[term]
    if ties.choose(estimate, favored: with_locks, rival: cost, reach: @inputs.reach) == :favored {
      solved = @with_measurements(@with_misfits_checked(trial))
    }
  }

  solved
}

// Cuts a term's uses out of a drain, if that lasts from one of them to another.
fn Problem.in_pauses(self, drain: Drain, term: Int) -> List<Drain> {
  range = @sliced.range_in(drain.span)
  beside = [range.first - 1, range.end][..].filter_map(at => @sliced.slices.get(at)?.mix)
  if beside.count(mix => @model.groups_by_mix[mix].has(term)) < 2 { return [drain] }
  @sliced.slices_in(range)
    .split_where(slice => @model.groups_by_mix[slice.mix].has(term))
    .filter(pause => not pause.is_empty())
    .map(pause => Drain {
      ..drain,
      span: Span { start: pause[0].span.start, end: pause[pause.size - 1].span.end },
    })
}
