// Finds the costs and the tails that best explain a recording.
import ./accounts { AccountSearch }
import ./allowance { Variation }
import ./endings { Ending }
import ./findings
import ./fit { Design }
import ./measurements { Subject, Survey }
import ./meter { Meter }
import ./model { Model }
import ./pairing { Pair }
import ./phone_log { Mix, Timeline }
import ./profile { Profile }
import ./robust
import ./slices { Sliced }
import ./steady { Drain }
import ./steps
import ./ties { Choice, Reach }
import ./unexplained { Misfit }
import ./units { Cost, Span, compared_power }
import ./unsliced { Unsliced }
import ./varies { Varies }
import ./work_ties

part rests, varying_costs

// The power that lingers after one kind of ending. Each stage is a range of lags.
pub data Tail { ending: Ending, stages: List<Span> }

// Its terms are the model's groups, and then each stage of each tail.
pub data Solution {
  model: Model,
  tails: List<Tail>,
  drains: List<Drain>,          // the steady ones
  costs: List<Cost>,            // what each term adds to the power
  standard_errors: List<F64?>,  // for each term, that of its whole entry
  misfits: List<Misfit>,
  fitted_time: Int,  // in the slices that were fitted, outside the unexplained periods

  // For each term in a tie that its estimate doesn't settle, what it would add in the account
  // that isn't reported.
  other_costs: Map<Int, Cost> = Map(),

  // For each term whose cost rests on varying time, the mean excess in each of its measurements.
  excesses: Map<Int, List<Int>> = Map(),
  allowances: Map<Int, Int> = Map(),  // for each term that varies, that of its whole entry
}

pub fn Solution.powers(self) -> List<F64> { @costs.map(cost => F64(cost)) }

// The term of a tail's first stage.
pub fn Solution.first_term(self, tail: Int) -> Int {
  @model.groups.size + @tails[..tail].sum(each => each.stages.size)
}

// What a term would cost in the account that an unsettled tie leaves unreported, and whether it
// would linger there.
pub data OtherCost { power: Int, lingers: Bool }

// A state that takes over a tail takes over the same power in its own time, and so costs more. One
// that would cost less gives up its tail, as a state that starts with the work in it does.
pub fn Solution.other_cost(self, term: Int) -> OtherCost? {
  claim (result is none) == not @other_costs.has(term)

  power = try @other_costs.get(term)
  OtherCost { power, lingers: power > @costs[term] }
}

// Three standard errors of a term's cost, or none if that isn't known or is beyond any power.
pub fn Solution.margin(self, term: Int) -> Int? {
  claim if @other_costs.has(term) { result is none }
  claim if @excesses.get(term) is some(each) and each.size < 4 { result is none }

  if @other_costs.has(term) { return none }
  if @excesses.get(term) is some(each) and each.size < measurements.least_count { return none }
  error = try @standard_errors[term]
  (3.0 * error).round().to_int(0, units.max_power)
}

// What's known of a run before anything is fitted.
pub data Inputs {
  estimates: read Profile,
  timeline: read Timeline,  // the log's, on the meter's clock
  logged: read Timeline,    // the same on the phone's clock, by which a use's length goes
  meter: read Meter,
  varies: read Varies,
  reach: Reach,
}

// The fit that's to be made, for one choice of resting states.
pub data Problem { inputs: Inputs, model: Model, sliced: Sliced, variation: Variation }

// Is none if every slice splits a pair.
fn Problem.new(inputs: Inputs, take fitted: Model, whole: Sliced) -> Problem? {
  claim if result is some(made) { identical(made.model, old fitted) }

  var sliced = fitted.without_splits(inputs.timeline, whole)
  if sliced.slices.is_empty() { return none }

  // What states do within their allowances isn't noise. A plain fit sizes those well enough for
  // that, and for the weights.
  var variation = Variation(fitted, inputs.estimates, inputs.varies, sliced.slices)
  if not variation.is_empty() {
    costs = fitted.design(sliced, variation.weights).plain_fit(sliced.slices).costs
    sliced = sliced.with_noise_beyond(variation.allowances(costs))
    variation = variation.weighted_for(costs, F64(inputs.reach.min_power))
  }

  Problem { inputs, model: fitted, sliced, variation }
}

// The least power that's reported.
pub fn Problem.min_power(self) -> F64 { F64(@inputs.reach.min_power) }

// Is none if every slice splits a pair.
pub fn solve(inputs: Inputs, sliced: Sliced, pairs: [Pair]) -> Solution? {
  claim if result is some(solved) {
    solved.model.is_grouped_for(inputs.timeline.mixes, sliced.slices)
      and solved.model.has_pairs_from(pairs)
  }

  usual = model.usual_rests(inputs.estimates, inputs.timeline, sliced.slices)
  var best = try solve_with_rests(inputs, sliced, pairs, usual)

  // The likely rests are tried together, since one wrong rest can spoil the fit for another.
  var decided = Set.of(usual)
  loop {
    likely = best.likely_rests(inputs, sliced, decided)
    changed = likely.filter(state => not decided.has(state))
    if changed.is_empty() { return best }
    trial = solve_with_rests(inputs, sliced, pairs, likely) else return best
    refuted = changed.filter(state => {
      rest = best.model.rests[inputs.estimates.states[state].component]
      not trial.bears_out(state, rest, best, inputs.reach.min_power)
    })

    decided.extend(if refuted.is_empty() { changed } else { refuted })
    if refuted.is_empty() { best = trial }
  }
}

fn solve_with_rests(inputs: Inputs, sliced: Sliced, pairs: [Pair], resting: Mix) -> Solution? {
  claim if result is some(solved) {
    solved.model.is_grouped_for(inputs.timeline.mixes, sliced.slices)
      and solved.model.has_pairs_from(pairs)
  }

  fitted = Model(inputs.estimates, inputs.timeline, sliced.slices, pairs, resting)
  problem = try Problem(inputs, fitted, sliced)
  without_tails = problem.fit([])
  search = AccountSearch(problem, without_tails)
  simplest = search.simplest(without_tails)

  // This is the last pass that moves a tail. It fits again, which would undo the next two.
  with_owners = work_ties.resolve(search, simplest)

  // These two fit nothing new, and only finish the account that has won.
  checked = problem.with_misfits_checked(with_owners)
  measured = problem.with_measurements(checked)

  // This goes by the verdicts, so it needs the margins. If it fits again, it repeats those two.
  problem.with_locks_in_pauses(measured)
}

fn Problem.with_misfits_checked(self, take solved: Solution) -> Solution {
  claim identical(result.model, old solved.model)

  costs = solved.powers()
  sliced = @slices_clear_of(solved.tails).allowing(@variation.allowances(costs))
  unsliced = @unsliced(solved)
  residuals = @design(sliced, solved.tails).residuals(sliced.slices, costs)
  misfits =
    solved.misfits.flat_map(each => each.parts(unsliced, costs, sliced, residuals, @min_power()))
  Solution { ..solved, misfits }
}

pub fn Problem.unsliced(self, solved: Solution) -> Unsliced {
  var stages = List<(Int, List<Span>)>()
  for at, tail in solved.tails {
    for stage, lags in tail.stages {
      stages.push((solved.first_term(at) + stage, tail.ending.spans_at(lags)))
    }
  }

  Unsliced {
    meter: @inputs.meter,
    length: @sliced.length,
    stretches: @inputs.timeline.stretches,
    terms_by_mix: @model.groups_by_mix,
    unmeasured: @model.unmeasured_powers(@inputs.estimates, @inputs.timeline),
    stages,
  }
}

// Most steady drains are misfits too, but several may make up one. One that a gap splits is still
// just one.
pub fn Solution.unexplained_count(self) -> Int {
  var count = @misfits.size
  for at in 1..@misfits.size {
    (before, after) = (@misfits[at - 1], @misfits[at])
    goes_on = before.power > 0
      and after.power > 0
      and @drains.any(
        drain => drain.span.start < before.span.end and after.span.start < drain.span.end
      )
    if goes_on { count -= 1 }
  }

  max(@drains.size, count)
}

pub fn Solution.part_count(self) -> Int { @tails.size + @unexplained_count() }

// The costs as the steps show them. A step from one steady time to the next is surer than any
// other, even if there's varying time between them.
pub fn Problem.mended(
  self,
  with_tails: [Tail],
  design: Design,
  sliced: Sliced,
  fitted: [F64],
) -> List<F64> {
  var costs = steps.mend(design, sliced, fitted, @model.expected_costs, @min_power())
  if @variation.is_empty() { return costs }
  steady =
    sliced.without(sliced.slices.filter(slice => design.varies_in(slice)).map(slice => slice.span))
  steady_design = @design(steady, with_tails)
  surer = steps.mend(steady_design, steady, fitted, @model.expected_costs, @min_power())
  for at in 1..steady.slices.size {
    for (term, _) in steady_design.switches(at - 1, at) { costs[term] = surer[term] }
  }

  costs
}

// The slices, with the allowances that these costs give.
pub fn Problem.sliced_for(self, solved: Solution) -> Sliced {
  @sliced.allowing(@variation.allowances(solved.powers()))
}

pub fn Problem.design(self, sliced: Sliced, with_tails: [Tail], drains: [Drain] = []) -> Design {
  var design = @model.design(sliced, @variation.weights)
  for tail in with_tails {
    for stage in tail.stages {
      design.add_term(tail.ending.spans_at(stage).map(span => sliced.range_in(span)))
    }
  }

  for drain in drains { design.add_drain(sliced.range_in(drain.span)) }
  design
}

pub fn Problem.residuals(self, with_tails: [Tail], costs: [Cost]) -> List<F64> {
  @design(@sliced, with_tails).residuals(@sliced.slices, costs.map(cost => F64(cost)))
}

// Counts every slice, since a tail that isn't fitted yet looks like unexplained drain.
pub fn Problem.squared_error(self, with_tails: [Tail]) -> F64 {
  design = @design(@sliced, with_tails)
  var total = 0.0
  for at, residual in design.plain_fit(@sliced.slices).residuals {
    total += residual * residual * design.weight(@sliced.slices[at], 1.0)
  }

  total
}

// A tail's steps are as uncertain as any other change of state, so the slices there are left out.
pub fn Problem.slices_clear_of(self, with_tails: [Tail]) -> Sliced {
  var unsettled = List<Span>()
  for tail in with_tails {
    for stage in tail.stages {
      unsettled += tail.ending.spans_at(Span {
        start: stage.end - @sliced.length,
        end: stage.end + @sliced.length,
      })
    }
  }

  @sliced.without(unsettled)
}

pub fn Problem.fit(self, take with_tails: List<Tail>, drains: [Drain] = []) -> Solution {
  claim identical(result.model, @model)

  var sliced = @slices_clear_of(with_tails)
  design = @design(sliced, with_tails, drains)
  found = robust.solve(design, sliced, @variation, @min_power())
  sliced.allowances = @variation.allowances(found.fit.costs)
  residuals = design.residuals(sliced.slices, found.fit.costs)
  stages: List<List<Int>> =
    List.filled_by(design.term_count - @model.groups.size, at => [@model.groups.size + at])
  entries = @model.entries + stages
  var standard_errors = List<F64?>()
  standard_errors.grow_by(design.term_count, none)
  for at, error in design.standard_errors(sliced.slices, found.trust, found.fit, entries) {
    for term in entries[at] { standard_errors[term] = error }
  }

  Solution {
    model: @model,
    tails: with_tails,
    drains,
    costs: found.fit.costs.map(cost => whole_cost(cost)),
    standard_errors,
    misfits: found.periods.map(
      each => each.measure(@inputs.meter, sliced, residuals, @min_power())
    ),
    fitted_time: found.explained_time(sliced.slices),
  }
}

// No fitted cost is above the highest reading, apart from rounding.
fn whole_cost(cost: F64) -> Cost {
  Cost.of(min(units.nearest(cost), units.max_power)) else panic("the solver gives no negative cost")
}

pub fn Solution.stage_count(self) -> Int { @tails.sum(tail => tail.stages.size) }

// Gives the tail after each of these endings more stages, as far as its lulls reach.
pub fn lengthened(take tails: List<Tail>, after: [Ending], ends: [Int]) -> List<Tail> {
  for ending in after {
    longest = ending.lulls.map(lull => lull.length()).max() else panic("it has a lull")
    if not tails.any(tail => tail.ending == ending) { tails.push(Tail { ending, stages: [] }) }
    edit tail = tails.first_where(each => each.ending == ending) else panic("it's there now")
    for end in ends {
      stage = Span { start: tail.stages.last()?.end else 0, end: min(end, longest) }
      if stage.length() > 0 { tail.stages.push(stage) }
    }
  }

  tails
}

// Which of two things that a term may add its estimate points to.
pub fn Problem.vote(self, term: Int, favored: Int, rival: Int) -> Choice {
  basis = model.basis_of(@inputs.estimates, @model.groups[term], @model.rests)
  estimate = basis.estimate else panic("only states with estimates have ties")
  (one, other) = (compared_power(basis.assumed + favored), compared_power(basis.assumed + rival))
  ties.choose(estimate, favored: one, rival: other, reach: @inputs.reach)
}

// The lags at which the stages of an ending's tail end.
pub fn Solution.ends_after(self, ending: Ending) -> List<Int> {
  tail = @tails.first_where(each => each.ending == ending) else return []
  tail.stages.map(stage => stage.end)
}
