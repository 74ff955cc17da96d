// Finds the resting states, the costs and the tails that best explain a recording.
import ./accounts { AccountSearch }
import ./model { Model }
import ./pairing { Pair }
import ./phone_log { Mix }
import ./problem { Inputs, Problem }
import ./rests
import ./slices { Sliced }
import ./solution { Solution }
import ./varying_costs
import ./work_ties

// Is none if every slice splits a pair.
pub fn solve(inputs: Inputs, sliced: Sliced, pairs: [Pair]) -> Solution? {
  claim if result is some(solved) {
    solved.model.is_grouped_for(inputs.timeline.mixes, sliced.slices)
      and solved.model.has_pairs_from(pairs)
  }

  usual = model.usual_rests(inputs.estimates, inputs.timeline, sliced.slices)
  var best = try solve_with_rests(inputs, sliced, pairs, usual)

  // The likely rests are tried together, since one wrong rest can spoil the fit for another.
  var decided = Set.of(usual)
  loop {
    likely = rests.likely(best, inputs, sliced, decided)
    changed = likely.filter(state => not decided.has(state))
    if changed.is_empty() { return best }
    trial = solve_with_rests(inputs, sliced, pairs, likely) else return best
    refuted = changed.filter(state => {
      rest = best.model.rests[inputs.estimates.states[state].component]
      not rests.bears_out(trial, state, rest, best, inputs.reach.min_power)
    })

    decided.extend(if refuted.is_empty() { changed } else { refuted })
    if refuted.is_empty() { best = trial }
  }
}

fn solve_with_rests(inputs: Inputs, sliced: Sliced, pairs: [Pair], resting: Mix) -> Solution? {
  claim if result is some(solved) {
    solved.model.is_grouped_for(inputs.timeline.mixes, sliced.slices)
      and solved.model.has_pairs_from(pairs)
  }

  fitted = Model(inputs.estimates, inputs.timeline, sliced.slices, pairs, resting)
  problem = try Problem(inputs, fitted, sliced)
  without_tails = problem.fit([])
  search = AccountSearch(problem, without_tails)
  simplest = search.simplest(without_tails)

  // This pass comes first because it fits again, and a new fit has none of what the next two add.
  with_owners = work_ties.resolve(search, simplest)

  // These two move no cost, and only finish the account that has won.
  checked = problem.with_misfits_checked(with_owners)
  measured = varying_costs.with_measurements(problem, checked)

  // This goes by the verdicts, and so has to wait for the margins. If it fits again, it repeats the
  // two passes above.
  varying_costs.with_locks_in_pauses(problem, measured)
}
