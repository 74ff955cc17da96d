// Why states that always occur together end up in the same entries.
part of groups

spec fn has_no_split_pair(cluster_of: Map<Int, Int>, observed: [Combination]) -> Bool {
  every a: Int {
    every b: Int {
      if always_together(observed, a, b) { cluster_of.get(a) == cluster_of.get(b) }
    }
  }
}

spec fn are_clusters_for(cluster_of: Map<Int, Int>, observed: [Combination]) -> Bool {
  has_no_split_pair(cluster_of, observed) and every states in observed {
    every state in states { cluster_of.has(state) }
  }
}

// Whether `part` is those of the states that are in one cluster, or some of them if it's pooled.
spec fn Grouping.is_part(self, part: [Int], states: [Int]) -> Bool {
  if part.size == 0 { return false }
  cluster = @cluster_of.get(part[0]) else return false
  (every state in part { states.has(state) and @cluster_of.get(state) == cluster })
    and (@pooled.has(cluster) or every state in states {
      if @cluster_of.get(state) == cluster { part.has(state) }
    })
}

spec fn Grouping.covers(self, parts: [Combination], states: [Int]) -> Bool {
  every state in states {
    if @cluster_of.has(state) {
      any part in parts { part.has(state) }
    }
  }
}

spec fn Grouping.are_parts_of(self, parts: [Combination], observed: [Combination]) -> Bool {
  (every part in parts {
    any states in observed { @is_part(part, states) }
  }) and every states in observed { @covers(parts, states) }
}

spec fn Grouping.pool_of(self, group: Int) -> Int? {
  if not 0 <= group < @groups.size or @groups[group].size == 0 { return none }
  cluster = @cluster_of.get(@groups[group][0]) else return none
  if @pooled.has(cluster) { cluster } else { none }
}

// Whether every group is in an entry, and no entry has just some of a pool.
spec fn Grouping.are_entries(self, entries: [List<Int>]) -> Bool {
  (every group in 0..@groups.size {
    any entry in entries { entry.has(group) }
  })
    and every entry in entries {
      every group in entry {
        every other in 0..@groups.size {
          if @pool_of(group) is not none and @pool_of(other) == @pool_of(group) { entry.has(other) }
        }
      }
    }
}

spec fn Grouping.is_for(self, observed: [Combination]) -> Bool {
  are_clusters_for(@cluster_of, observed)
    and @are_parts_of(@groups, observed)
    and @are_entries(@entries)
}

// A group that has one of the pair has both, unless it's pooled. Then the other is in the same
// pool.
proof fn partner_is_listed(
  grouping: Grouping,
  observed: [Combination],
  entry: [Int],
  a: Int,
  b: Int,
) {
  require grouping.is_for(observed), always_together(observed, a, b)
  require grouping.entries.has(entry), lists(grouping.groups, entry, a)
  claim lists(grouping.groups, entry, b)

  groups = grouping.groups
  prove grouping.cluster_of.get(a) == grouping.cluster_of.get(b)
  if entry.first_where(each => 0 <= each < groups.size and groups[each].has(a)) is some(group)
      and observed.first_where(each => grouping.is_part(groups[group], each)) is some(states) {
    if grouping.pool_of(group) is none {
      // The group is all of its cluster's states that were observed together.
      prove groups[group].has(b)
    } else {
      if groups.find_where(part => part.has(b)) is some(other) {
        prove grouping.pool_of(other) == grouping.pool_of(group)
        prove entry.has(other)
      }
    }
  }
}

proof fn pairs_share_entries(grouping: Grouping, observed: [Combination]) {
  require grouping.is_for(observed)
  claim keeps_together(grouping.groups, grouping.entries, observed)

  prove every a: Int {
    every b: Int {
      every entry in grouping.entries {
        if always_together(observed, a, b) and lists(grouping.groups, entry, a) {
          lists(grouping.groups, entry, b)
        }
      }
    }
  } by {
    partner_is_listed(grouping, observed, entry, a, b)
  }
}

proof fn all_are_listed(grouping: Grouping, observed: [Combination]) {
  require grouping.is_for(observed)
  claim leaves_none_out(grouping.groups, grouping.entries, observed)
}
