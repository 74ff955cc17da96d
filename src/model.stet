// What there is to fit: which groups of states have a cost, and when each is active.
//
// Every component is always in some state, so a meter can't say how much of a resting phone's power
// is whose. Each component therefore has a resting state, which has no cost of its own. The
// baseline stands for all of those together, and every other state's cost is what it adds.
import ./fit { Design }
import ./groups { Combination, Grouping, lists }
import ./pairing { Pair }
import ./phone_log { Mix, Timeline }
import ./profile { Profile, marker_off }
import ./slices { Sliced, TimeSlice }

// Is treated as one more state, which is always active.
pub const baseline = -1

pub data Model {
  rests: Mix,
  rest_mix: Int?,     // the position of the mix in which the whole phone rests, if it ever does
  pairs: List<Pair>,  // of states that occur together, and so aren't resting
  groups: List<Combination>,
  entries: List<List<Int>>,        // the positions of the groups that are reported together
  expected_costs: List<Int?>,      // what each group adds, by the phone's word
  groups_by_mix: List<List<Int>>,  // the positions of the groups that are active in each mix
}

// Whether the phone is in a state, in the mix at this position.
pub spec fn is_in(mixes: [Mix], mix: Int, state: Int) -> Bool {
  0 <= mix < mixes.size and (state == baseline or mixes[mix].has(state))
}

// Whether the mix at this position has only some of the states that occur together.
spec fn splits(pairs: [Pair], mixes: [Mix], mix: Int) -> Bool {
  0 <= mix < mixes.size
    and any pair in pairs { mixes[mix].has(pair.one) != mixes[mix].has(pair.other) }
}

// Whether its pairs are just those of these that have no resting state.
pub spec fn Model.has_pairs_from(self, all: [Pair]) -> Bool {
  every pair: Pair {
    @pairs.has(pair) == (all.has(pair) and not @rests.has(pair.one) and not @rests.has(pair.other))
  }
}

// Whether states that are together in all the slices are in the same entries, and every state in
// the slices is in some entry. A resting state has no cost of its own, and so no entry. Slices that
// split a pair don't count.
pub spec fn Model.is_grouped_for(self, mixes: [Mix], slices: [TimeSlice]) -> Bool {
  opaque
  @groups_by_mix.size == mixes.size
    and @keeps_together(mixes, slices)
    and @lists_all(mixes, slices)
    and @follows_log(mixes)
}

// Whether a group is only ever active in a mix that has all of its states.
pub spec fn Model.follows_log(self, mixes: [Mix]) -> Bool {
  every mix, active in @groups_by_mix {
    every group in active {
      0 <= group < @groups.size and every state in @groups[group] { is_in(mixes, mix, state) }
    }
  }
}

// Whether any of an entry's groups is active in the mix at this position.
pub spec fn Model.is_active(self, entry: [Int], mix: Int) -> Bool {
  0 <= mix < @groups_by_mix.size and any group in @groups_by_mix[mix] { entry.has(group) }
}

pub spec fn Model.time_of(self, entry: [Int], mix_times: [Int]) -> Int {
  range_list(0, @groups_by_mix.size).sum(mix => @time_for(entry, mix, mix_times))
}

pub spec fn Model.time_for(self, entry: [Int], mix: Int, mix_times: [Int]) -> Int {
  if @is_active(entry, mix) { mix_times.get(mix) else 0 } else { 0 }
}

pub spec fn Model.keeps_together(self, mixes: [Mix], slices: [TimeSlice]) -> Bool {
  every a: Int {
    every b: Int {
      every entry in @entries {
        are_together = every slice in slices {
          splits(@pairs, mixes, slice.mix)
            or is_in(mixes, slice.mix, a) == is_in(mixes, slice.mix, b)
        }

        if are_together and not @rests.has(a) and not @rests.has(b) and lists(@groups, entry, a) {
          lists(@groups, entry, b)
        }
      }
    }
  }
}

pub spec fn Model.lists_all(self, mixes: [Mix], slices: [TimeSlice]) -> Bool {
  every slice in slices {
    every state: Int {
      is_fitted = is_in(mixes, slice.mix, state) and not splits(@pairs, mixes, slice.mix)
      if is_fitted and not @rests.has(state) {
        any entry in @entries { lists(@groups, entry, state) }
      }
    }
  }
}

// Leaves out those that split one of these pairs.
fn observed_mixes(timeline: Timeline, slices: [TimeSlice], pairs: [Pair] = []) -> List<Mix> {
  claim every mix in result {
    any slice in slices {
      timeline.mixes.get(slice.mix) == mix and not splits(pairs, timeline.mixes, slice.mix)
    }
  }

  claim every slice in slices {
    splits(pairs, timeline.mixes, slice.mix)
      or any mix in result { timeline.mixes.get(slice.mix) == mix }
  }

  var seen = Set<Int>()
  for at, slice in slices {
    invariant every mix: Int {
      seen.has(mix) == any done in slices[..at] { done.mix == mix }
    }

    seen.add(slice.mix)
  }

  seen.keys().map(mix => timeline.mixes[mix]).filter(mix => not pairing.is_split(pairs, mix))
}

// Of the states that the meter saw, those that the phone thinks are the cheapest.
pub fn usual_rests(estimates: Profile, timeline: Timeline, slices: [TimeSlice]) -> Mix {
  require not slices.is_empty()

  seen = Set.of(observed_mixes(timeline, slices).flat_map(mix => mix))
  estimates.cheapest_states(state => seen.has(state) or state == marker_off)
}

fn active_states(mix: Mix, rests: Mix) -> Combination {
  claim every state in result { state == baseline or mix.has(state) }
  claim every state: Int {
    if not rests.has(state) { result.has(state) == (state == baseline or mix.has(state)) }
  }

  var active: Combination = [baseline]
  for component, state in mix {
    if state != rests[component] { active.push(state) }
  }

  active.sorted()
}

pub fn Model.new(
  estimates: Profile,
  timeline: Timeline,
  slices: [TimeSlice],
  all_pairs: [Pair],
  take rests: Mix,
) -> Model {
  claim result.is_grouped_for(timeline.mixes, slices) and result.has_pairs_from(all_pairs)

  pairs = all_pairs.filter(pair => not rests.has(pair.one) and not rests.has(pair.other))
  observed = observed_mixes(timeline, slices, pairs).map(mix => active_states(mix, rests))
  grouping = Grouping(observed)
  Model {
    groups_by_mix: timeline.mixes.map(mix => active_groups(grouping, mix, rests, pairs)),
    entries: grouping.entries,
    expected_costs: grouping.groups.map(group => {
      basis = basis_of(estimates, group, rests)
      basis.estimate.map(estimate => estimate - basis.assumed)
    }),
    groups: grouping.groups,
    rest_mix: timeline.mixes.find(rests),
    rests,
    pairs,
  }
}

// No group of an entry is active while one of its pairs is split, even in a pool.
fn active_groups(grouping: Grouping, mix: Mix, rests: Mix, pairs: [Pair]) -> List<Int> {
  claim every at in result {
    0 <= at < grouping.groups.size
      and every state in grouping.groups[at] { state == baseline or mix.has(state) }
  }

  var active = grouping.groups_in(active_states(mix, rests))
  for pair in pairs.filter(pair => pair.is_split_in(mix)) {
    for entry in grouping.entries {
      if entry.any(group => grouping.groups[group].has(pair.one)) {
        active.retain(group => not entry.has(group))
      }
    }
  }

  active
}

// While only some of the states that occur together are logged, any of them may really be active.
pub fn Model.without_splits(self, timeline: Timeline, sliced: Sliced) -> Sliced {
  sliced.without(timeline.spans_where(mix => pairing.is_split(@pairs, mix)))
}

// It has a term for each group, and as yet no tails or drains.
pub fn Model.design(self, sliced: Sliced, take varying_mixes: Map<Int, F64> = Map()) -> Design {
  Design {
    term_count: @groups.size,
    rows: @groups_by_mix,
    row_of: sliced.slices.map(slice => slice.mix),
    varying_mixes,
  }
}

// Whether a group is judged by its own estimate, as a marker, a mean or the baseline isn't. Only
// such a group can be in a tie.
pub fn Model.has_own_verdict(self, term: Int) -> Bool {
  @expected_costs[term] is not none
    and @entries.any(entry => entry == [term])
    and not @groups[term].has(baseline)
}

// The positions of the groups that have a state, apart from any that have the baseline too.
pub fn Model.terms_with(self, state: Int) -> List<Int> {
  List
    .filled_by(@groups.size, term => term)
    .filter(term => @groups[term].has(state) and not @groups[term].has(baseline))
}

// Among those groups. It's none if there are none.
pub fn Model.least_cost(self, state: Int, costs: [F64]) -> F64? {
  @terms_with(state).map(term => costs[term]).min_by(cost => cost)
}

// For how long any of these groups was active, and for how long each was.
pub fn Model.times_of(self, entry: [Int], mix_times: [Int]) -> (Int, List<Int>) {
  claim result.0 == @time_of(entry, mix_times)

  var time = 0, group_times = List.filled(entry.size, 0)
  for mix, active in @groups_by_mix {
    members = active.filter_map(group => entry.find(group))
    if not members.is_empty() { time += mix_times[mix] }
    for member in members { group_times[member] += mix_times[mix] }
  }

  (time, group_times)
}

// For each mix, what its states that weren't measured add, by the phone's word.
pub fn Model.unmeasured_powers(self, estimates: Profile, timeline: Timeline) -> List<F64> {
  List.filled_by(timeline.mixes.size, mix => {
    unmeasured = active_states(timeline.mixes[mix], @rests)
      .filter(state => not @groups_by_mix[mix].any(group => @groups[group].has(state)))
    basis = basis_of(estimates, unmeasured, @rests)
    basis.estimate.map(estimate => F64(estimate - basis.assumed)) else 0.0
  })
}

// What the phone expects a group to draw, and how much of that the meter can't check.
pub data Basis { estimate: Int?, assumed: Int }

// The baseline was measured whole. Any other group was measured as what it adds to its components'
// resting states, for which there's only the phone's word.
pub fn basis_of(estimates: Profile, group: [Int], rests: [Int]) -> Basis {
  states = group.filter(state => state != baseline)
  replaced = states.map(state => rests[estimates.states[state].component])
  if group.has(baseline) {
    still_resting = rests.filter(state => not replaced.has(state))
    return Basis { estimate: estimates.total_estimate(states + still_resting), assumed: 0 }
  }

  Basis {
    estimate: estimates.total_estimate(states),
    assumed: estimates.total_estimate(replaced) else panic("a marker's pulse is never a rest"),
  }
}
