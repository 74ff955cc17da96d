// Decides which costs a recording can tell apart.
//
// Two states that always occur together have only one cost between them. The same trouble can
// involve more states, as when the GPU is on exactly when the screen is either dim or bright. In
// every such case, some states' costs can be traded against each other without changing any total.
// Those states form a cluster, and each combination of them that occurs gets one cost.
//
// Three processors that sleep together, with fifteen speeds each, have thousands of combinations.
// Such a cluster is pooled: each state keeps a cost for the fit, but only their total has a
// meaning.
import ./independence

part proofs/groups

// States that are active at the same time, in increasing order.
pub type Combination = List<Int>

pub type Grouping {
  cluster_of: Map<Int, Int>,                    // each cluster is known by one of its states
  pooled: Set<Int> = Set(),                     // clusters
  pub readonly groups: List<Combination> = [],  // most have just one state
  positions: Map<Combination, Int> = Map(),

  // What can be reported: each entry is one group, or all the groups of a pooled cluster.
  pub readonly entries: List<List<Int>> = [],
}
  claim every group, at in @positions { @groups.get(at) == group }

pub spec fn always_together(observed: [Combination], a: Int, b: Int) -> Bool {
  every states in observed { states.has(a) == states.has(b) }
}

// Whether a state is in one of an entry's groups.
pub spec fn lists(groups: [Combination], entry: [Int], state: Int) -> Bool {
  any group in entry { 0 <= group < groups.size and groups[group].has(state) }
}

// Whether an entry that has one of two states that always occur together has the other too.
pub spec fn keeps_together(
  groups: [Combination],
  entries: [List<Int>],
  observed: [Combination],
) -> Bool {
  every a: Int {
    every b: Int {
      every entry in entries {
        if always_together(observed, a, b) and lists(groups, entry, a) { lists(groups, entry, b) }
      }
    }
  }
}

pub spec fn leaves_none_out(
  groups: [Combination],
  entries: [List<Int>],
  observed: [Combination],
) -> Bool {
  every states in observed {
    every state in states {
      any entry in entries { lists(groups, entry, state) }
    }
  }
}

pub fn Grouping.new(observed: [Combination]) -> Grouping {
  claim keeps_together(result.groups, result.entries, observed)
  claim leaves_none_out(result.groups, result.entries, observed)

  var cluster_of = first_clusters(observed)

  // The groups of a cluster that isn't pooled never overlap in time, so they're independent. Each
  // round joins two clusters or more, so the loop ends.
  loop {
    invariant are_clusters_for(cluster_of, observed)

    grouping = with_clusters(cluster_of, observed)
    rows = observed.map(states => grouping.groups_in(states))
    dependencies = independence.dependent_columns(rows, grouping.groups.size)
      .filter(tied => tied.any(group => grouping.cluster(group) != grouping.cluster(tied[0])))
    if dependencies.is_empty() {
      proof pairs_share_entries(grouping, observed)
      proof all_are_listed(grouping, observed)
      return grouping
    }

    for dependency in dependencies {
      join(edit cluster_of, dependency.map(group => cluster_of[grouping.groups[group][0]]))
    }
  }
}

// States that always occur together start in one cluster. The search for dependencies would join
// them too, but this way that doesn't rest on its arithmetic.
fn first_clusters(observed: [Combination]) -> Map<Int, Int> {
  claim are_clusters_for(result, observed)

  var cluster_of = Map<Int, Int>()
  for at, states in observed {
    invariant has_no_split_pair(cluster_of, observed)
    invariant every done in observed[..at] {
      every state in done { cluster_of.has(state) }
    }

    for i, state in states {
      invariant every each in states[..i] { cluster_of.has(each) }

      if cluster_of.has(state) { continue }
      together = states.filter(other => observed.all(each => each.has(other) == each.has(state)))
      prove every other: Int {
        together.has(other) == always_together(observed, other, state)
      }

      put_all(edit cluster_of, together, state)
    }
  }

  cluster_of
}

fn put_all(edit cluster_of: Map<Int, Int>, states: [Int], cluster: Int) {
  claim every state: Int {
    cluster_of.get(state) == if states.has(state) { cluster } else { (old cluster_of).get(state) }
  }

  for state in states { cluster_of[state] = cluster }
}

fn join(edit cluster_of: Map<Int, Int>, clusters: [Int]) {
  require not clusters.is_empty()
  claim every state: Int {
    cluster_of.get(state)
      == (old cluster_of).get(state).map(was => if clusters.has(was) { clusters[0] } else { was })
  }

  for _, edit cluster in cluster_of {
    if clusters.has(cluster) { cluster = clusters[0] }
  }
}

fn Grouping.cluster(self, group: Int) -> Int { @cluster_of[@groups[group][0]] }

// A cluster is pooled if it has more combinations than this, and than it has states.
const max_combinations = 32

fn with_clusters(take cluster_of: Map<Int, Int>, observed: [Combination]) -> Grouping {
  claim identical(result.cluster_of, old cluster_of)
  claim result.are_parts_of(result.groups, observed) and result.are_entries(result.entries)

  var grouping = Grouping { cluster_of }, sizes = Map<Int, Int>()
  for _, cluster in grouping.cluster_of { sizes.increment(cluster) }
  var counts = Map<Int, Int>()
  for part in grouping.parts_of(observed) { counts.increment(grouping.cluster_of[part[0]]) }
  for cluster, count in counts {
    if count > max(max_combinations, sizes[cluster]) { grouping.pooled.add(cluster) }
  }

  grouping.groups = grouping.parts_of(observed).sorted()
  for at, group in grouping.groups { grouping.positions[group] = at }
  grouping.entries = grouping.find_entries()
  grouping
}

fn Grouping.parts_of(self, observed: [Combination]) -> List<Combination> {
  claim @are_parts_of(result, observed)

  var seen = Set<Combination>()
  for at, states in observed {
    invariant @are_parts_of(seen.keys(), observed[..at])

    seen.extend(@split(states))
  }

  seen.keys()
}

// Divides states among their clusters, and leaves out any that were never observed.
fn Grouping.split(self, states: [Int]) -> List<Combination> {
  claim (every part in result { @is_part(part, states) }) and @covers(result, states)

  var parts = Map<Int, Combination>(), singles = List<Combination>()
  for at, state in states {
    invariant every cluster, part in parts {
      @is_part(part, states[..at])
        and @cluster_of.get(part[0]) == cluster
        and not @pooled.has(cluster)
    }

    invariant every part in singles { @is_part(part, states) }
    invariant every done in states[..at] {
      if @cluster_of.get(done) is some(cluster) {
        if @pooled.has(cluster) {
          any part in singles { part.has(done) }
        } else {
          parts.has(cluster)
        }
      }
    }

    cluster = @cluster_of.get(state) else continue
    if @pooled.has(cluster) {
      singles.push([state])
    } else {
      parts.get_or_insert(cluster, []).push(state)
    }
  }

  parts.values() + singles
}

// The groups that are active when just these states are. If the states weren't observed together,
// some of them may be in none of the groups.
pub fn Grouping.groups_in(self, states: [Int]) -> List<Int> {
  claim every at in result {
    0 <= at < @groups.size and every state in @groups[at] { states.has(state) }
  }

  @split(states).filter_map(part => @positions.get(part))
}

fn Grouping.find_entries(self) -> List<List<Int>> {
  claim @are_entries(result)

  var entries = List<List<Int>>()
  all = List.filled_by(@groups.size, group => group)
  for group in 0..@groups.size {
    invariant every done in 0..group {
      any entry in entries { entry.has(done) }
    }

    invariant every entry in entries {
      every member in entry {
        every other in 0..@groups.size {
          if @pool_of(member) is not none and @pool_of(other) == @pool_of(member) {
            entry.has(other)
          }
        }
      }
    }

    cluster = @cluster(group)
    if not @pooled.has(cluster) {
      entries.push([group])
    } else if not entries.any(entry => entry.has(group)) {
      entries.push(all.filter(other => @cluster(other) == cluster))
    }
  }

  entries
}
