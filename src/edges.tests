import ./meter { Recording, Sample }

// The times of the rises, and then of the falls.
fn edges_of(powers: [Int?], reach: Int) -> List<Int> {
  var recording = Recording()
  for time, power in powers { recording.add(Sample { time, power }) }
  found = find(recording.finish() else panic("there are two samples"), reach, 50)
  (found.rises + found.falls).map(jump => jump.time)
}

test "a pulse has one rise and one fall, and a small bump has none" {
  powers: List<Int?> = [5, 5, 5, 5, 90, 99, 95, 93, 5, 5, 5, 40, 40, 40, 5, 5, 5, 5]
  expect edges_of(powers, each(1, 2, 3)) == [4, 8]
}

test "a gap has no edges, and nor has a change of power across it" {
  powers: List<Int?> = [90, 90, 90, none, none, 90, 90, 90, none, 5, 5, 5, 5]
  expect edges_of(powers, each(1, 2)).is_empty()
}
