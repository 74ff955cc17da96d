// The phone may even be wrong about which of a component's states is the cheapest. A fit holds a
// state that's below its rest at zero, so this looks for such states with costs of either sign.
import ./model { Model }
import ./phone_log { Mix }
import ./problem { Inputs }
import ./profile
import ./slices { Sliced }
import ./solution { Solution }
import ./steps
import ./units { compared_power }

// Whether a state was fitted to add at least this much to its rest, beyond any margin that it has.
fn adds(solved: Solution, state: Int, power: Int) -> Bool {
  terms = solved.model.terms_with(state)
  not terms.is_empty() and terms.all(term => {
    cost = F64(solved.other_costs.get(term) else solved.costs[term])
    least = max(cost - 3.0 * (solved.standard_errors[term] else 0.0), 0.0)
    compared_power(units.nearest(least)) >= power
  })
}

// Whether its cost has a margin, or only lacks one because of a tie or too few measurements.
fn has_measured(solved: Solution, state: Int) -> Bool {
  solved.model.terms_with(state).all(term => {
    solved.margin(term) is not none or solved.other_costs.has(term) or solved.excesses.has(term)
  })
}

// Whether a solution, in which `state` has replaced `rest`, shows it to be cheaper by this much.
// A tail or a lock that fills most of the rest's time makes it look so too. So if the solution
// before it showed the opposite, this one has to be plainly simpler.
pub fn bears_out(trial: Solution, state: Int, rest: Int, before: Solution, power: Int) -> Bool {
  if not has_measured(trial, rest) or not adds(trial, rest, power) { return false }
  if not adds(before, state, power) { return trial.part_count() <= before.part_count() }
  trial.part_count() < before.part_count() and dip_count(trial) <= dip_count(before)
}

fn dip_count(solved: Solution) -> Int { solved.misfits.count(each => each.power < 0) }

// For each component, the state that seems to draw the least, of its rest and those that aren't
// decided. Among those that are close to that, it goes by the profile. This is only a guess.
pub fn likely(solved: Solution, inputs: Inputs, sliced: Sliced, decided: Set<Int>) -> Mix {
  (estimates, min_power) = (inputs.estimates, inputs.reach.min_power)
  (by_fit, by_steps) =
    signed_costs(solved.model, solved.model.without_splits(inputs.timeline, sliced), F64(min_power))
  var added = Map.of(solved.model.rests, rest => (rest, 0.0))
  for state in profile.marker_on + 1..estimates.states.size {
    if decided.has(state) { continue }

    // Drains mislead the fit more often than tails mislead the steps. A strong tail can mislead
    // both, but then something is left unexplained.
    is_sure = adds(solved, state, min_power)
    costs = solved.model.terms_with(state).map(term => {
      if is_sure { return by_steps[term] }
      cost = min(by_fit[term], by_steps[term])
      if solved.costs[term] == 0 and not solved.misfits.is_empty() {
        min(cost, -F64(min_power))
      } else {
        cost
      }
    })

    added[state] = costs.min_by(cost => cost) else continue
  }

  var least = List.filled(estimates.components.size, 0.0)
  for state, cost in added {
    edit own = least[estimates.states[state].component]
    own = min(own, cost)
  }

  estimates.cheapest_states(state => {
    added.get(state) is some(cost)
      and cost < least[estimates.states[state].component] + F64(min_power) / 2.0
  })
}

// What each term adds by a plain fit, and by the steps. Neither gives a negative cost, so each term
// is made to draw more than the power ever moves by, and that's taken off again.
fn signed_costs(fitted: Model, take sliced: Sliced, min_power: F64) -> (List<F64>, List<F64>) {
  lift = 2.0 * (sliced.slices.map(slice => slice.power.abs()).max_by(power => power) else 0.0)
  for edit slice in sliced.slices {
    slice.power += lift * F64(fitted.groups_by_mix[slice.mix].size)
  }

  design = fitted.design(sliced)
  by_fit = design.plain_fit(sliced.slices).costs
  by_steps = steps.mend(design, sliced, by_fit, [], min_power)
  (by_fit.map(cost => cost - lift), by_steps.map(cost => cost - lift))
}
