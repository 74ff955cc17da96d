// What there is to fit: which groups of states have a cost, and when each is active.
//
// Every component is always in some state, so a meter can't say how much of a resting phone's power
// is whose. Each component therefore has a resting state, which has no cost of its own. The
// baseline stands for all of those together, and every other state's cost is what it adds.
import ./groups { Combination, Grouping }
import ./phone_log { Mix, Timeline }
import ./profile { Profile, marker_off }
import ./slices { TimeSlice }

// Is treated as one more state, which is always active.
pub const baseline = -1

pub data Model {
  rests: Mix,
  rest_mix: Int?,  // the position of the mix in which the whole phone rests, if it ever does
  groups: List<Combination>,
  entries: List<List<Int>>,        // the positions of the groups that are reported together
  estimates: List<Int?>,           // of what each group adds, by the phone's word
  groups_by_mix: List<List<Int>>,  // the positions of the groups that are active in each mix
}

fn observed_mixes(timeline: Timeline, slices: [TimeSlice]) -> List<Mix> {
  var seen = Set<Int>()
  for slice in slices { seen.add(slice.mix) }
  seen.keys().map(mix => timeline.mixes[mix])
}

// Of the states that the meter saw, those that the phone thinks are the cheapest.
pub fn usual_rests(estimates: Profile, timeline: Timeline, slices: [TimeSlice]) -> Mix {
  require not slices.is_empty()

  seen = Set.of(observed_mixes(timeline, slices).flat_map(mix => mix))
  estimates.cheapest_states(state => seen.has(state) or state == marker_off)
}

fn active_states(mix: Mix, rests: Mix) -> Combination {
  var active: Combination = [baseline]
  for component, state in mix {
    if state != rests[component] { active.push(state) }
  }

  active.sorted()
}

pub fn Model.new(
  estimates: Profile,
  timeline: Timeline,
  slices: [TimeSlice],
  take rests: Mix,
) -> Model {
  grouping = Grouping(observed_mixes(timeline, slices).map(mix => active_states(mix, rests)))
  Model {
    groups_by_mix: timeline.mixes.map(mix => grouping.groups_in(active_states(mix, rests))),
    entries: grouping.entries,
    estimates: grouping.groups.map(group => {
      basis = basis_of(estimates, group, rests)
      basis.estimate.map(estimate => estimate - basis.assumed)
    }),
    groups: grouping.groups,
    rest_mix: timeline.mixes.find(rests),
    rests,
  }
}

// For how long any of these groups was active, and for how long each was.
pub fn Model.times_of(self, entry: [Int], mix_times: [Int]) -> (Int, List<Int>) {
  var time = 0, group_times = List.filled(entry.size, 0)
  for mix, active in @groups_by_mix {
    members = active.filter_map(group => entry.find(group))
    if not members.is_empty() { time += mix_times[mix] }
    for member in members { group_times[member] += mix_times[mix] }
  }

  (time, group_times)
}

// What the phone expects a group to draw, and how much of that the meter can't check.
pub data Basis { estimate: Int?, assumed: Int }

// The baseline was measured whole. Any other group was measured as what it adds to its components'
// resting states, for which there's only the phone's word.
pub fn basis_of(estimates: Profile, group: [Int], rests: [Int]) -> Basis {
  states = group.filter(state => state != baseline)
  replaced = states.map(state => rests[estimates.states[state].component])
  if group.has(baseline) {
    still_resting = rests.filter(state => not replaced.has(state))
    return Basis { estimate: total_estimate(estimates, states + still_resting), assumed: 0 }
  }

  Basis {
    estimate: total_estimate(estimates, states),
    assumed: total_estimate(estimates, replaced) else panic("a marker's pulse is never a rest"),
  }
}

fn total_estimate(estimates: Profile, states: [Int]) -> Int? {
  var total = 0
  for state in states { total += try estimates.states[state].estimate }
  total
}
