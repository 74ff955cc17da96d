// Sets each fitted cost beside the phone's estimate, and decides whether that's wrong.
import ./groups { lists }
import ./model { Model, baseline }
import ./profile { Profile }
import ./solution { OtherCost, Solution }

pub table Verdict | words: Str {
  right           | "ok"
  too_low         | "too low"
  too_high        | "too high"
  unsure          | "unsure"
  no_estimate     | "no estimate"
}

// The result for one state, a group of them or a pool. A pool's powers are means over its time.
pub data Finding {
  states: List<Int>,  // which may include the baseline
  is_pool: Bool,
  time: Int,       // how long it was active while the meter measured
  estimate: Int?,  // none for a marker
  corrected: Size,
  added: Int,    // the part of `corrected` that the meter showed
  margin: Int?,  // how far off `corrected` may be, if that's known
  verdict: Verdict,
  other_cost: OtherCost?,    // what it may draw instead, if it's in a tie that isn't settled
  is_excused: Bool = false,  // it would be called wrong, but the baseline's error could explain it

  // The mean excess in each of its measurements, or none if its cost doesn't rest on varying time.
  excesses: List<Int>? = none,
  allowance: Int? = none,  // how far it may stray from its mean, if it varies
}

// How far off an estimate may be before it's wrong, in percent.
pub type Tolerance = Int where 0 <= it <= 1000

// A difference this small is never called wrong, even if the estimate is zero.
const always_tolerated = 1000

// The verdict on an estimate, if the true cost were known exactly.
spec fn exact_verdict(estimate: Int, cost: Int, tolerance: Int) -> Verdict {
  is_close =
    100 * (cost - estimate).abs() <= tolerance * estimate or (cost - estimate).abs() <= 1000
  if is_close { :right } else if estimate < cost { :too_low } else { :too_high }
}

spec fn verdict_for(estimate: Int, corrected: Int, margin: Int, tolerance: Int) -> Verdict {
  at_least = exact_verdict(estimate, corrected - margin, tolerance)
  if at_least == exact_verdict(estimate, corrected + margin, tolerance) {
    at_least
  } else {
    :unsure
  }
}

// Whether its verdict follows from the figures that are shown beside it, unless those would blame
// it and it's excused. A row with a second possible cost has no margin.
pub spec fn Finding.is_judged(self, tolerance: Int) -> Bool {
  if @other_cost is not none and @margin is not none { return false }
  by_figures = @verdict_at(0, tolerance)
  if not @is_excused { return @verdict == by_figures }
  @verdict == :unsure and by_figures is :too_low | :too_high
}

pub spec fn Finding.has_margin_only_if_measured(self) -> Bool {
  if @excesses is some(each) and each.size < 4 { @margin is none }
}

// Whether this much of the error in `base` may belong to the resting states whose estimates a row
// takes as right. Those make up the part of its cost that the meter didn't show.
spec fn Finding.may_be_off_by(self, shift: Int, base: Finding) -> Bool {
  estimate = base.estimate else return false
  (error, resting) = (base.corrected - estimate, @corrected - @added)
  base.states.has(baseline)
    and base.verdict is :too_low | :too_high
    and (0 <= shift <= error or error <= shift <= 0)
    and resting > 0
    and resting + shift >= 0
}

// The verdict that its figures would give if its cost were higher by this much.
spec fn Finding.verdict_at(self, shift: Int, tolerance: Int) -> Verdict {
  estimate = @estimate else return :no_estimate
  margin = @margin else return :unsure
  verdict_for(estimate, @corrected + shift, margin, tolerance)
}

// Whether some of the error in `base` could change the verdict that its figures give.
spec fn Finding.is_explained_by(self, base: Finding, tolerance: Int) -> Bool {
  any shift: Int {
    @may_be_off_by(shift, base) and @verdict_at(shift, tolerance) != @verdict_at(0, tolerance)
  }
}

// Whether no row is called wrong where the baseline's error could explain it, and no other is
// excused.
pub spec fn blames_fairly(rows: [Finding], tolerance: Int) -> Bool {
  every row in rows {
    is_explained = any base in rows { row.is_explained_by(base, tolerance) }
    (if row.verdict is :too_low | :too_high { not is_explained })
      and if row.is_excused { is_explained }
  }
}

// An estimate is called right or wrong just if it would be wherever the cost lies in its margin.
pub fn judge(estimate: Int, corrected: Int, margin: Size, tolerance: Tolerance) -> Verdict {
  claim result == verdict_for(estimate, corrected, margin, tolerance)

  tolerated = max(i128(estimate) * tolerance / 100, always_tolerated)
  error = i128(corrected) - estimate
  if error - margin > tolerated { return :too_low }
  if error + margin < -tolerated { return :too_high }
  if error.abs() + margin <= tolerated { :right } else { :unsure }
}

// One finding for each of the model's entries. `mix_times` has the measured time of each mix.
pub fn compare(
  estimates: Profile,
  solved: Solution,
  mix_times: [Int],
  tolerance: Tolerance,
) -> List<Finding> {
  claim result.size == solved.model.entries.size
  claim every finding in result { finding.is_judged(tolerance) }
  claim every finding in result { finding.has_margin_only_if_measured() }
  claim blames_fairly(result, tolerance)
  claim every at, entry in solved.model.entries {
    result[at].time == solved.model.time_of(entry, mix_times)
  }

  claim every at, entry in solved.model.entries {
    every state: Int {
      result[at].states.has(state) == lists(solved.model.groups, entry, state)
    }
  }

  rows =
    solved.model.entries.map(entry => finding_for(entry, estimates, solved, mix_times, tolerance))
  rows.map(row => if rows.any(base => row.is_excused_by(base, tolerance)) {
    Finding { ..row, verdict: :unsure, is_excused: true }
  } else {
    row
  })
}

// The baseline's error may be in the resting estimates that a row's cost includes, and the cost is
// then off by as much. Only the largest such shift has to be tried.
fn Finding.is_excused_by(self, base: Finding, tolerance: Tolerance) -> Bool {
  claim if @is_judged(tolerance) {
    result == (@verdict is :too_low | :too_high and @is_explained_by(base, tolerance))
  }

  if @verdict is not :too_low | :too_high or base.verdict is not :too_low | :too_high {
    return false
  }

  resting = @corrected - @added
  if resting <= 0 or not base.states.has(baseline) { return false }
  (some(estimate), some(margin), some(expected)) = (@estimate, @margin, base.estimate)
    else panic("a row that's wrong has an estimate and a margin")
  shift = max(base.corrected - expected, -resting)
  judge(estimate, @corrected + shift, margin, tolerance) != @verdict
}

fn finding_for(
  entry: [Int],
  estimates: Profile,
  solved: Solution,
  mix_times: [Int],
  tolerance: Tolerance,
) -> Finding {
  claim result.is_judged(tolerance) and not result.is_excused
  claim result.has_margin_only_if_measured()
  claim if result.states.has(baseline) { result.corrected == result.added }
  claim result.time == solved.model.time_of(entry, mix_times)
  claim every state: Int {
    result.states.has(state) == lists(solved.model.groups, entry, state)
  }

  (time, group_times) = solved.model.times_of(entry, mix_times)
  var estimated: i128? = 0, assumed: i128 = 0, added: i128 = 0
  for at, group in entry {
    basis = model.basis_of(estimates, solved.model.groups[group], solved.model.rests)
    estimated = if (estimated, basis.estimate) is (some(total), some(estimate)) {
      total + i128(estimate) * group_times[at]
    } else {
      none
    }

    assumed += i128(basis.assumed) * group_times[at]
    added += i128(solved.costs[group]) * group_times[at]
  }

  // A pool that has the baseline already counts the resting states.
  states = entry.flat_map(group => solved.model.groups[group])
  counted_twice = if states.has(baseline) { assumed } else { 0 }
  estimate = estimated.map(energy => mean_power(energy - counted_twice, time))
  corrected = mean_power(assumed + added - counted_twice, time)
  margin = solved.margin(entry[0])
  verdict: Verdict = match (estimate, margin) {
    (none, _) => :no_estimate
    (some(_), none) => :unsure
    (some(expected), some(known)) => judge(expected, corrected, known, tolerance)
  }

  Finding {
    states,
    is_pool: entry.size > 1,
    time,
    estimate,
    corrected,
    added: mean_power(added, time),
    margin,
    verdict,
    other_cost: solved.other_cost(entry[0]).map(other => {
      OtherCost { ..other, power: mean_power(assumed, time) + other.power }
    }),
    excesses: solved.excesses.get(entry[0]),
    allowance: solved.allowances.get(entry[0]),
  }
}

fn mean_power(picojoules: i128, time: Int) -> Int {
  Int(picojoules.div_round(time, :half_even) else panic("every group was measured for some time"))
}

// The states that the fit says nothing about, because they were too brief or weren't recorded.
pub fn unmeasured_states(estimates: Profile, fitted: Model) -> List<Int> {
  List.filled_by(estimates.states.size, state => state).filter(state => {
    not fitted.rests.has(state) and not fitted.groups.any(group => group.has(state))
  })
}

test judge {
  100_000, 110_000, 0, 10      => :right
  100_000, 110_001, 0, 10      => :too_low
  100_000, 89_999, 0, 10       => :too_high
  100_000, 120_000, 10_000, 10 => :unsure
  100_000, 100_000, 10_001, 10 => :unsure
  0, 1000, 0, 10               => :right
  0, 1001, 0, 10               => :too_low
}
