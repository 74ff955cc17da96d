// What a fit's costs and tails leave over: the steady drains, and the power that comes with bursts.
import ./bursts { Burst, Extra, Leftover }
import ./fit { Design }
import ./problem { Problem }
import ./slices { Sliced }
import ./solution { Solution }
import ./steady { Drain, Plateau, Search }
import ./tail_search

pub data Leftovers { drains: List<Drain>, extras: List<Extra> }

pub fn find(problem: Problem, all_bursts: [Burst], solved: Solution) -> Leftovers {
  fitted = solved.powers()
  var sliced = problem.slices_clear_of(solved.tails)
  design = problem.design(sliced, solved.tails)
  sliced.allowances = problem.variation.allowances(fitted)
  costs = problem.mended(solved.tails, design, sliced, fitted)
  sliced.allowances = problem.variation.allowances(costs)
  unsliced = problem.unsliced(solved)
  search = Search {
    meter: problem.inputs.meter,
    sliced,
    unsliced,
    design,
    costs,
    rest_mix: problem.model.rest_mix,
    min_power: problem.min_power(),
  }

  plateaus = search.plateaus()
  drains = search.drains(plateaus).filter(drain => shows_in_fit(drain, solved, design, sliced))
  all_is_allowed = not problem.variation.is_empty() and solved.misfits.is_empty()
  if all_is_allowed { return Leftovers { drains, extras: [] } }
  Leftovers {
    drains,
    extras: extras_in(search, plateaus, all_bursts, problem.model.expected_costs),
  }
}

// A fit around the steady drains, and the extras that some of those may really be.
pub fn fit_around(
  problem: Problem,
  all_bursts: [Burst],
  solved: Solution,
) -> (Solution, List<Extra>) {
  claim identical(result.0.model, problem.model)

  Leftovers { drains, extras } = find(problem, all_bursts, solved)
  (tail_search.with_strong_tails(problem, problem.fit(solved.tails, drains)), extras)
}

// Variation can mislead the steps, and the wrong costs then leave a level over. A real drain in
// varying time shows in the fit too, as a misfit there, or as a dip if the costs have taken it up.
fn shows_in_fit(drain: Drain, solved: Solution, design: Design, sliced: Sliced) -> Bool {
  varies = sliced.slices_in(sliced.range_in(drain.span)).any(slice => design.varies_in(slice))
  not varies or solved.misfits.any(each => {
    each.power < 0 or each.span.first_part_in([drain.span]) is not none
  })
}

fn extras_in(
  search: Search,
  plateaus: [Plateau],
  all_bursts: [Burst],
  expected_costs: [Int?],
) -> List<Extra> {
  if all_bursts.is_empty() or plateaus.size < 2 { return [] }
  leftover = Leftover(search, plateaus)
  extras = all_bursts.filter_map(burst => leftover.extra_with(burst))
  if not extras.is_empty() { return extras }

  // The steps may have charged part of an extra to a rarely used state that changes as it comes or
  // goes. The phone's estimates would then leave all of it over.
  costs = List.filled_by(search.costs.size, term => {
    (expected_costs.get(term) else none).map(estimate => F64(estimate)) else search.costs[term]
  })

  by_estimates = Search { ..search, costs }
  expected = Leftover(by_estimates, by_estimates.plateaus())
  all_bursts
    .filter_map(burst => expected.extra_with(burst))
    .filter(extra => leftover.changes_during(extra))
    .map(extra => Extra { ..extra, rival: :fitted_costs })
}
