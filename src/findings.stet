// Sets each fitted cost beside the phone's estimate, and decides whether that's wrong.
import ./model { Model, baseline }
import ./profile { Profile }
import ./solution { Solution }

pub table Verdict | words: Str {
  right           | "ok"
  too_low         | "too low"
  too_high        | "too high"
  unsure          | "unsure"
  no_estimate     | "no estimate"
}

// The result for one state, or for a group of them.
pub data Finding {
  states: List<Int>,  // which may include the baseline
  time: Int,          // how long it was active while the meter measured
  estimate: Int?,     // none for a marker
  corrected: Int,
  margin: Int?,  // how far off `corrected` may be, if that's known
  verdict: Verdict,
}

pub type Percent = Int where 0 <= it <= 1000

// A difference this small is never called wrong, even if the estimate is zero.
const least_allowance = 1000

// An estimate is only called right or wrong if it would be wherever the cost lies in its margin.
pub fn judge(estimate: Int, corrected: Int, margin: Int, tolerance: Percent) -> Verdict {
  allowance = max(i128(estimate) * tolerance / 100, least_allowance)
  error = i128(corrected) - estimate
  if error - margin > allowance { return :too_low }
  if error + margin < -allowance { return :too_high }
  if error.abs() + margin <= allowance { :right } else { :unsure }
}

// `times` has the measured time of each group.
pub fn compare(
  estimates: Profile,
  solved: Solution,
  times: [Int],
  tolerance: Percent,
) -> List<Finding> {
  List.filled_by(solved.model.groups.size, at => {
    group = solved.model.groups[at]
    states = group.filter(state => state != baseline)
    rests = solved.model.rests
    replaced = states.map(state => rests[estimates.states[state].component])

    // The baseline was measured whole. Any other group was measured as what it adds to its
    // components' resting states, for which there's only the phone's word.
    (covered, assumed) = if group.has(baseline) {
      (states + rests.filter(state => not replaced.has(state)), 0)
    } else {
      (states, total_estimate(estimates, replaced) else panic("a marker's pulse is never a rest"))
    }

    estimate = total_estimate(estimates, covered)
    corrected = assumed + solved.costs[at]
    margin = solved.margin(at)
    verdict: Verdict = match (estimate, margin) {
      (none, _) => :no_estimate
      (some(_), none) => :unsure
      (some(expected), some(known)) => judge(expected, corrected, known, tolerance)
    }

    Finding { states: group, time: times[at], estimate, corrected, margin, verdict }
  })
}

fn total_estimate(estimates: Profile, states: [Int]) -> Int? {
  var total = 0
  for state in states { total += try estimates.states[state].estimate }
  total
}

// The states that the fit says nothing about, because they were too brief or weren't recorded.
pub fn unmeasured_states(estimates: Profile, fitted: Model) -> List<Int> {
  List.filled_by(estimates.states.size, state => state).filter(state => {
    not fitted.rests.has(state) and not fitted.groups.any(group => group.has(state))
  })
}

test judge {
  100_000, 110_000, 0, 10      => :right
  100_000, 110_001, 0, 10      => :too_low
  100_000, 89_999, 0, 10       => :too_high
  100_000, 120_000, 10_000, 10 => :unsure
  100_000, 100_000, 10_001, 10 => :unsure
  0, 1000, 0, 10               => :right
  0, 1001, 0, 10               => :too_low
}
