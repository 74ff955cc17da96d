// Puts the corrected costs into the profile, where it has a place for them.
import ./findings { Finding }
import ./model { baseline }
import ./profile { Profile }
import ./units { Cost }

data Correction { state: Int, cost: Cost }

// The baseline, a group and a mean have no cost that's one state's own. Nor can a profile hold a
// cost that's over its limit.
fn correction_in(row: Finding) -> Correction? {
  if row.verdict is not :too_low | :too_high { return none }
  [state] = row.states else return none
  if state == baseline { return none }
  Correction { state, cost: try Cost.of(units.shown_power(row.corrected)) }
}

pub fn apply(estimates: Profile, rows: [Finding]) -> Profile {
  var corrected = copy estimates
  for row in rows {
    if correction_in(row) is some(each) { corrected.set_estimate(each.state, each.cost) }
  }

  corrected
}

// Whether this profile has the corrected cost of a row that's wrong.
pub fn puts_right(corrected: Profile, row: Finding) -> Bool {
  correction_in(row) is some(each) and corrected.states[each.state].estimate == each.cost
}
