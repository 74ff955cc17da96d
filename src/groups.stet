// Decides which costs a recording can tell apart.
//
// Two states that always occur together have only one cost between them. The same trouble can
// involve more states, as when the GPU is on exactly when the screen is either dim or bright. In
// every such case, some states' costs can be traded against each other without changing any total.
// Those states form a cluster, and each combination of them that occurs gets one cost.
import ./independence

// States that are active at the same time, in increasing order.
pub type Combination = List<Int>

pub type Grouping {
  cluster_of: Map<Int, Int>,                    // each cluster is known by one of its states
  pub readonly groups: List<Combination> = [],  // most have just one state
  positions: Map<Combination, Int> = Map(),
}

pub fn Grouping.new(observed: [Combination]) -> Grouping {
  var cluster_of = Map<Int, Int>()
  for states in observed {
    for state in states { cluster_of[state] = state }
  }

  // One cluster's groups never overlap in time, so they're independent of each other. Every
  // dependency therefore joins two clusters or more, and the loop ends.
  loop {
    grouping = with_clusters(cluster_of, observed)
    rows = observed.map(states => grouping.groups_in(states))
    dependencies = independence.dependent_columns(rows, grouping.groups.size)
    if dependencies.is_empty() { return grouping }

    for dependency in dependencies {
      joined = dependency.map(group => cluster_of[grouping.groups[group][0]])
      for state in cluster_of.keys() {
        if joined.has(cluster_of[state]) { cluster_of[state] = joined[0] }
      }
    }
  }
}

fn with_clusters(take cluster_of: Map<Int, Int>, observed: [Combination]) -> Grouping {
  var grouping = Grouping { cluster_of }, seen = Set<Combination>()
  for states in observed { seen.extend(grouping.split(states)) }
  grouping.groups = seen.keys().sorted()
  for at, group in grouping.groups { grouping.positions[group] = at }
  grouping
}

// Divides states among their clusters, and leaves out any that were never observed.
fn Grouping.split(self, states: [Int]) -> List<Combination> {
  var parts = Map<Int, Combination>()
  for state in states {
    cluster = @cluster_of.get(state) else continue
    parts.get_or_insert(cluster, []).push(state)
  }

  parts.values()
}

// The groups that are active when just these states are. If the states weren't observed together,
// some of them may be in none of the groups.
pub fn Grouping.groups_in(self, states: [Int]) -> List<Int> {
  @split(states).filter_map(part => @positions.get(part))
}
