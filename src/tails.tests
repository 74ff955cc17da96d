import ./bench { Bench }

const ends: List<Int> = [5000, 30_000, 61_000]

// The radio is used three times, and the phone should draw nothing.
fn radio() -> Bench {
  var bench = Bench { length: 90_000, offset: 0 }
  bench.state("radio", "idle", 0, 0)
  bench.state("radio", "active", 600, 0)
  for end in ends { bench.use("radio", "active", end - 2000, end) }
  bench
}

// When each stage ends, in milliseconds.
fn stage_ends(bench: Bench) -> List<Int> {
  (estimates, timeline) = (bench.profile(), bench.log().timeline)
  sliced = slices.cut(bench.meter(), timeline, 10_000)
  ending = endings.find(timeline, estimates.cheapest_states(_ => true), _ => false)[0]
  stages = Curve(ending, sliced, sliced.slices.map(slice => slice.power), 20_000.0).stages()
  stages.map(stage => stage.end / 1000)
}

type Samples = Int where 6 <= it <= 400

test "a tail's length is found to the sample" (samples: Samples) {
  var bench = radio()
  for end in ends { bench.draw(end, end + samples * 50, 300) }
  expect stage_ends(bench) == [samples * 50]
}

test "a tail may step down twice" {
  var bench = radio()
  for end in ends {
    bench.draw(end, end + 5000, 200)
    bench.draw(end, end + 17_000, 400)
  }

  expect stage_ends(bench) == [5000, 17_000]
}

test "a drain in one lull neither makes a tail nor lengthens one" {
  var bench = radio()
  bench.draw(30_000, 45_000, 900)
  expect stage_ends(bench).is_empty()
  for end in ends { bench.draw(end, end + 4000, 100) }
  expect stage_ends(bench) == [4000]
}

test "a drain that outlasts one lull and ends in the next isn't a tail" {
  var bench = radio()
  bench.draw(1000, 35_000, 900)
  expect stage_ends(bench).is_empty()
}

test "power that starts late, or is too weak, isn't a tail" {
  (delay, power) = each((3000, 500), (0, 19))
  var bench = radio()
  for end in ends { bench.draw(end + delay, end + 6000, power) }
  expect stage_ends(bench).is_empty()
}

test "noise isn't a tail" (seed: u8) {
  expect stage_ends(Bench { ..radio(), noise: 200.0, seed }).is_empty()
}

test "noise makes no step where the shortest lull ends" {
  expect stage_ends(Bench { ..radio(), noise: 200.0, seed: 12 }).is_empty()
}
