fn groups_of(observed: [Combination]) -> List<Combination> { Grouping(observed).groups }

test groups_of {
  [[1], [2], [1, 2]]                          => [[1], [2]]
  [[1], [1, 2]]                               => [[1], [2]]
  [[1, 2], [3], [1, 2, 3]]                    => [[1, 2], [3]]
  [[0], [0, 1, 3], [0, 2, 3]]                 => [[0], [1, 3], [2, 3]]
  [[0, 1], [0, 2], [0, 2, 3]]                 => [[0, 1], [0, 2], [3]]
  [[1, 3], [1, 4], [2, 3], [2, 4], [1, 3, 5]] => [[1, 3], [1, 4], [2, 3], [2, 4], [5]]
  [[]]                                        => []
}

test "a combination that wasn't observed has no group" {
  grouping = Grouping([[1, 2], [3]])
  expect grouping.groups_in([1, 3, 4]).map(at => grouping.groups[at]) == [[3]]
}

fn combinations(rows: [[Bool; 5]]) -> List<Combination> {
  rows.map(row => List.filled_by(5, state => state).filter(state => row[state]))
}

test "states that always occur together are in the same groups" (rows: List<[Bool; 5]>) {
  observed = combinations(rows)
  groups = groups_of(observed)
  for a in 0..5 {
    for b in 0..a {
      if observed.all(states => states.has(a) == states.has(b)) {
        expect groups.all(group => group.has(a) == group.has(b))
      }
    }
  }
}

test "each observed state is counted in exactly one group" (rows: List<[Bool; 5]>) {
  observed = combinations(rows)
  grouping = Grouping(observed)
  for states in observed {
    expect grouping.groups_in(states).flat_map(at => grouping.groups[at]).sorted() == states
  }
}

// If two sets of groups had the same total in every observation, their costs could be traded.
test "no two sets of groups look alike" (rows: List<[Bool; 5]>) {
  observed = combinations(rows).first_items(6).map(states => states)
  grouping = Grouping(observed)
  active = observed.map(states => grouping.groups_in(states))
  var looks = Set<List<Int>>()
  for chosen in 0..1 << grouping.groups.size {
    looks.add(active.map(groups => groups.count(group => ((chosen >> group) & 1) == 1)))
  }

  expect looks.size == 1 << grouping.groups.size
}

test "a cluster with too many combinations is one entry" {
  (speeds, entry_sizes) = each((5, List.filled(27, 1)), (6, [1, 12, 1]))
  var observed: List<Combination> = [[0], [0, 99]]
  for a in 0..speeds {
    for b in 0..speeds { observed.push([0, 10 + a, 20 + b]) }
  }

  expect Grouping(observed).entries.map(entry => entry.size) == entry_sizes
}
