// Puts the corrected costs into the profile, where it has a place for them.
import ./findings { Finding }
import ./model { baseline }
import ./profile { Profile, State }
import ./units { Cost }

data Correction { state: Int, cost: Cost }

// The baseline, a group and a mean have no cost that's one state's own. Nor can a profile hold a
// cost that's over its limit.
fn correction_in(row: Finding) -> Correction? {
  if row.verdict is not :too_low | :too_high { return none }
  [state] = row.states else return none
  if state == baseline { return none }
  Correction { state, cost: try Cost.of(units.shown_power(row.corrected)) }
}

// Whether a row calls this state wrong, and has no other.
spec fn blames(row: Finding, state: Int) -> Bool {
  row.verdict is :too_low | :too_high and row.states.size == 1 and row.states[0] == state
}

// Whether a state's estimate is this row's corrected cost, to the nearest 0.1 mW.
spec fn has_cost_of(state: State, row: Finding) -> Bool {
  state.estimate is some(cost) and cost % 100 == 0 and (cost - row.corrected).abs() <= 50
}

pub fn apply(estimates: Profile, rows: [Finding]) -> Profile {
  // It has the same states, in the same order.
  claim result.components == estimates.components and result.states.size == estimates.states.size
  claim every at, state in estimates.states {
    result.states[at].component == state.component and result.states[at].name == state.name
  }

  // An estimate that wasn't called wrong is left exactly as it was.
  claim every at, state in estimates.states {
    result.states[at] == state or any row in rows { blames(row, at) }
  }

  // One that was gets its corrected cost, if a profile can hold that.
  claim every at, state in result.states {
    if any row in rows { blames(row, at) and row.corrected <= 1_000_000_000_000 } {
      state.written is none and any row in rows { blames(row, at) and has_cost_of(state, row) }
    }
  }

  var corrected = copy estimates
  for row in rows {
    if correction_in(row) is some(each) { corrected.set_estimate(each.state, each.cost) }
  }

  corrected
}

// Whether this profile has the corrected cost of a row that's wrong.
pub fn puts_right(corrected: Profile, row: Finding) -> Bool {
  claim if result {
    any at, state in corrected.states { blames(row, at) and has_cost_of(state, row) }
  }

  correction_in(row) is some(each) and corrected.states[each.state].estimate == each.cost
}
