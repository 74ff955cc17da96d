// Decides which costs a recording can tell apart.
//
// Two states that always occur together have only one cost between them. The same trouble can
// involve more states, as when the GPU is on exactly when the screen is either dim or bright. In
// every such case, some states' costs can be traded against each other without changing any total.
// Those states form a cluster, and each combination of them that occurs gets one cost.
//
// Three processors that sleep together, with fifteen speeds each, have thousands of combinations.
// Such a cluster is pooled: each state keeps a cost for the fit, but only their total has a
// meaning.
import ./independence

// States that are active at the same time, in increasing order.
pub type Combination = List<Int>

pub type Grouping {
  cluster_of: Map<Int, Int>,                    // each cluster is known by one of its states
  pooled: Set<Int> = Set(),                     // clusters
  pub readonly groups: List<Combination> = [],  // most have just one state
  positions: Map<Combination, Int> = Map(),
}

pub fn Grouping.new(observed: [Combination]) -> Grouping {
  var cluster_of = Map<Int, Int>()
  for states in observed {
    for state in states { cluster_of[state] = state }
  }

  // The groups of a cluster that isn't pooled never overlap in time, so they're independent. Each
  // round joins two clusters or more, so the loop ends.
  loop {
    grouping = with_clusters(cluster_of, observed)
    rows = observed.map(states => grouping.groups_in(states))
    dependencies = independence.dependent_columns(rows, grouping.groups.size)
      .filter(tied => tied.any(group => grouping.cluster(group) != grouping.cluster(tied[0])))
    if dependencies.is_empty() { return grouping }

    for dependency in dependencies {
      joined = dependency.map(group => cluster_of[grouping.groups[group][0]])
      for state in cluster_of.keys() {
        if joined.has(cluster_of[state]) { cluster_of[state] = joined[0] }
      }
    }
  }
}

fn Grouping.cluster(self, group: Int) -> Int { @cluster_of[@groups[group][0]] }

// A cluster is pooled if it has more combinations than this, and than it has states.
const max_combinations = 32

fn with_clusters(take cluster_of: Map<Int, Int>, observed: [Combination]) -> Grouping {
  var grouping = Grouping { cluster_of }, sizes = Map<Int, Int>()
  for _, cluster in grouping.cluster_of { sizes.increment(cluster) }
  var counts = Map<Int, Int>()
  for part in grouping.parts_of(observed) { counts.increment(grouping.cluster_of[part[0]]) }
  for cluster, count in counts {
    if count > max(max_combinations, sizes[cluster]) { grouping.pooled.add(cluster) }
  }

  grouping.groups = grouping.parts_of(observed).sorted()
  for at, group in grouping.groups { grouping.positions[group] = at }
  grouping
}

fn Grouping.parts_of(self, observed: [Combination]) -> List<Combination> {
  var seen = Set<Combination>()
  for states in observed { seen.extend(@split(states)) }
  seen.keys()
}

// Divides states among their clusters, and leaves out any that were never observed.
fn Grouping.split(self, states: [Int]) -> List<Combination> {
  var parts = Map<Int, Combination>(), singles = List<Combination>()
  for state in states {
    cluster = @cluster_of.get(state) else continue
    if @pooled.has(cluster) {
      singles.push([state])
    } else {
      parts.get_or_insert(cluster, []).push(state)
    }
  }

  parts.values() + singles
}

// The groups that are active when just these states are. If the states weren't observed together,
// some of them may be in none of the groups.
pub fn Grouping.groups_in(self, states: [Int]) -> List<Int> {
  @split(states).filter_map(part => @positions.get(part))
}

// What can be reported: each entry is one group, or all the groups of a pooled cluster.
pub fn Grouping.entries(self) -> List<List<Int>> {
  var by_first = Map<Int, List<Int>>(), first_in_pool = Map<Int, Int>()
  for group in 0..@groups.size {
    cluster = @cluster(group)
    first = if @pooled.has(cluster) { first_in_pool.get_or_insert(cluster, group) } else { group }
    by_first.get_or_insert(first, []).push(group)
  }

  by_first.values()
}
