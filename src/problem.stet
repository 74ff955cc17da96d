// Fits a recording with given resting states, tails and drains. The searches for those build on it.
import ./allowance { Variation }
import ./fit { Design }
import ./meter { Meter }
import ./model { Model }
import ./phone_log { Timeline }
import ./profile { Profile }
import ./robust
import ./slices { Sliced }
import ./solution { Solution, Tail }
import ./steady { Drain }
import ./steps
import ./ties { Choice, Reach }
import ./units { Cost, Span, compared_power }
import ./unsliced { Unsliced }
import ./varies { Varies }

// What's known of a run before anything is fitted.
pub data Inputs {
  estimates: read Profile,
  timeline: read Timeline,  // the log's, on the meter's clock
  logged: read Timeline,    // the same on the phone's clock, by which a use's length goes
  meter: read Meter,
  varies: read Varies,
  reach: Reach,
}

// The fit that's to be made, for one choice of resting states.
pub data Problem { inputs: Inputs, model: Model, sliced: Sliced, variation: Variation }

// Is none if every slice splits a pair.
pub fn Problem.new(inputs: Inputs, take fitted: Model, whole: Sliced) -> Problem? {
  claim if result is some(made) { identical(made.model, old fitted) }

  var sliced = fitted.without_splits(inputs.timeline, whole)
  if sliced.slices.is_empty() { return none }

  // What states do within their allowances isn't noise. A plain fit sizes those well enough for
  // that, and for the weights.
  var variation = Variation(fitted, inputs.estimates, inputs.varies, sliced.slices)
  if not variation.is_empty() {
    costs = fitted.design(sliced, variation.weights).plain_fit(sliced.slices).costs
    sliced = sliced.with_noise_beyond(variation.allowances(costs))
    variation = variation.weighted_for(costs, F64(inputs.reach.min_power))
  }

  Problem { inputs, model: fitted, sliced, variation }
}

// The least power that's reported.
pub fn Problem.min_power(self) -> F64 { F64(@inputs.reach.min_power) }

pub fn Problem.fit(self, take with_tails: List<Tail>, drains: [Drain] = []) -> Solution {
  claim identical(result.model, @model)

  var sliced = @slices_clear_of(with_tails)
  design = @design(sliced, with_tails, drains)
  found = robust.solve(design, sliced, @variation, @min_power())
  sliced.allowances = @variation.allowances(found.fit.costs)
  residuals = design.residuals(sliced.slices, found.fit.costs)
  stages: List<List<Int>> =
    List.filled_by(design.term_count - @model.groups.size, at => [@model.groups.size + at])
  entries = @model.entries + stages
  var standard_errors = List<F64?>()
  standard_errors.grow_by(design.term_count, none)
  for at, error in design.standard_errors(sliced.slices, found.trust, found.fit, entries) {
    for term in entries[at] { standard_errors[term] = error }
  }

  Solution {
    model: @model,
    tails: with_tails,
    drains,
    costs: found.fit.costs.map(cost => whole_cost(cost)),
    standard_errors,
    misfits: found.periods.map(
      each => each.measure(@inputs.meter, sliced, residuals, @min_power())
    ),
    fitted_time: found.explained_time(sliced.slices),
  }
}

// No fitted cost is above the highest reading, apart from rounding.
fn whole_cost(cost: F64) -> Cost {
  Cost.of(min(units.nearest(cost), units.max_power)) else panic("the solver gives no negative cost")
}

pub fn Problem.design(self, sliced: Sliced, with_tails: [Tail], drains: [Drain] = []) -> Design {
  var design = @model.design(sliced, @variation.weights)
  for tail in with_tails {
    for stage in tail.stages {
      design.add_term(tail.ending.spans_at(stage).map(span => sliced.range_in(span)))
    }
  }

  for drain in drains { design.add_drain(sliced.range_in(drain.span)) }
  design
}

pub fn Problem.residuals(self, with_tails: [Tail], costs: [Cost]) -> List<F64> {
  @design(@sliced, with_tails).residuals(@sliced.slices, costs.map(cost => F64(cost)))
}

// Counts every slice, since a tail that isn't fitted yet looks like unexplained drain.
pub fn Problem.squared_error(self, with_tails: [Tail]) -> F64 {
  design = @design(@sliced, with_tails)
  var total = 0.0
  for at, residual in design.plain_fit(@sliced.slices).residuals {
    total += residual * residual * design.weight(@sliced.slices[at], 1.0)
  }

  total
}

// The costs as the steps show them. A step from one steady time to the next is surer than any
// other, even if there's varying time between them.
pub fn Problem.mended(
  self,
  with_tails: [Tail],
  design: Design,
  sliced: Sliced,
  fitted: [F64],
) -> List<F64> {
  var costs = steps.mend(design, sliced, fitted, @model.expected_costs, @min_power())
  if @variation.is_empty() { return costs }
  steady =
    sliced.without(sliced.slices.filter(slice => design.varies_in(slice)).map(slice => slice.span))
  steady_design = @design(steady, with_tails)
  surer = steps.mend(steady_design, steady, fitted, @model.expected_costs, @min_power())
  for at in 1..steady.slices.size {
    for (term, _) in steady_design.switches(at - 1, at) { costs[term] = surer[term] }
  }

  costs
}

// A tail's steps are as uncertain as any other change of state, so the slices there are left out.
pub fn Problem.slices_clear_of(self, with_tails: [Tail]) -> Sliced {
  var unsettled = List<Span>()
  for tail in with_tails {
    for stage in tail.stages {
      unsettled += tail.ending.spans_at(Span {
        start: stage.end - @sliced.length,
        end: stage.end + @sliced.length,
      })
    }
  }

  @sliced.without(unsettled)
}

// The slices, with the allowances that these costs give.
pub fn Problem.sliced_for(self, solved: Solution) -> Sliced {
  @sliced.allowing(@variation.allowances(solved.powers()))
}

pub fn Problem.unsliced(self, solved: Solution) -> Unsliced {
  var stages = List<(Int, List<Span>)>()
  for at, tail in solved.tails {
    for stage, lags in tail.stages {
      stages.push((solved.first_term(at) + stage, tail.ending.spans_at(lags)))
    }
  }

  Unsliced {
    meter: @inputs.meter,
    length: @sliced.length,
    stretches: @inputs.timeline.stretches,
    terms_by_mix: @model.groups_by_mix,
    unmeasured: @model.unmeasured_powers(@inputs.estimates, @inputs.timeline),
    stages,
  }
}

// Splits each misfit where the meter didn't bear it out, in the time that has no slices.
pub fn Problem.with_misfits_checked(self, take solved: Solution) -> Solution {
  claim identical(result.model, old solved.model)

  costs = solved.powers()
  sliced = @slices_clear_of(solved.tails).allowing(@variation.allowances(costs))
  unsliced = @unsliced(solved)
  residuals = @design(sliced, solved.tails).residuals(sliced.slices, costs)
  misfits =
    solved.misfits.flat_map(each => each.parts(unsliced, costs, sliced, residuals, @min_power()))
  Solution { ..solved, misfits }
}

// Which of two things that a term may add its estimate points to.
pub fn Problem.vote(self, term: Int, favored: Int, rival: Int) -> Choice {
  basis = model.basis_of(@inputs.estimates, @model.groups[term], @model.rests)
  estimate = basis.estimate else panic("only states with estimates have ties")
  (one, other) = (compared_power(basis.assumed + favored), compared_power(basis.assumed + rival))
  ties.choose(estimate, favored: one, rival: other, reach: @inputs.reach)
}
