import ./bench { Bench }

// A GPS that's used from 10 to 20 s and from 30 to 40 s. Only what the log leaves out draws power.
fn phone() -> Bench {
  var bench = Bench { length: 100_000, offset: 0 }
  bench.state("gps", "off", 0, 0)
  bench.state("gps", "on", 0, 0)
  for start in [10_000, 30_000] { bench.use("gps", "on", start, start + 10_000) }
  bench
}

// Each drain's start and end in milliseconds, and its milliwatts.
fn found_in(bench: Bench) -> List<(Int, Int, Int)> {
  (meter, timeline) = (bench.meter(), bench.log().timeline)
  sliced = slices.cut(meter, timeline, 0)
  term_count = bench.profile().states.size
  design = Design {
    term_count,
    rows: timeline.mixes,
    row_of: sliced.slices.map(slice => slice.mix),
  }

  rest_mix = timeline.mixes.find(bench.profile().cheapest_states(_ => true))
  costs = List.filled(term_count, 0.0)
  unsliced = Unsliced {
    meter,
    length: sliced.length,
    stretches: timeline.stretches,
    terms_by_mix: timeline.mixes,
    unmeasured: timeline.mixes.map(_ => 0.0),
  }

  search = Search { meter, sliced, unsliced, design, costs, rest_mix, min_power: 20_000.0 }
  search.drains(search.plateaus()).map(drain => {
    (drain.span.start / 1000, drain.span.end / 1000, units.nearest(drain.power / 1000.0))
  })
}

fn found_with(draws: [(Int, Int, Int)]) -> List<(Int, Int, Int)> {
  var bench = phone()
  for (start, end, power) in draws { bench.draw(start, end, power) }
  found_in(bench)
}

test "a drain is steady if it starts or stops with no logged change" {
  drain = each((5000, 45_000, 80), (10_000, 45_000, 80), (5000, 40_000, 80), (0, 40_000, 80))
  expect found_with([drain]) == [drain]
}

test "a drain that starts and stops with logged changes is steady only if it's seen at rest" {
  expect found_with([(10_000, 20_000, 80)]).is_empty()
  drain = each((10_000, 30_000, 80), (10_000, 40_000, 80), (20_000, 30_000, 80))
  expect found_with([drain]) == [drain]
}

test "a drain between logged changes isn't steady if the phone never rests without it" {
  var bench = phone()
  bench.state("screen", "off", 0, 0)
  bench.state("screen", "on", 0, 0)
  for (start, end) in [(0, 50_000), (60_000, 100_000)] { bench.use("screen", "on", start, end) }
  bench.draw(50_000, 60_000, 80)
  expect found_in(bench).is_empty()
}

test "two uses that draw more aren't a drain because the rest between them is brief" {
  var bench = Bench { ..phone(), noise: 10.0, seed: each(0..10) }
  for start in [50_000, 55_100] {
    bench.use("gps", "on", start, start + 5000)
    bench.draw(start, start + 5000, 30)
  }

  expect found_in(bench).is_empty()
}

test "a drain's edges aren't put down to a state that changes all the time" {
  var bench = phone()
  bench.state("cpu", "idle", 0, 0)
  bench.state("cpu", "busy", 0, 0)
  for start in 1000..99_000 by 200 { bench.use("cpu", "busy", start, start + 100) }
  bench.draw(5000, 25_100, 80)
  bench.draw(30_000, 40_000, 80)
  expect found_in(bench) == [(5000, 25_100, 80)]
}

test "a drain goes on through a spike, and through a use that draws more or less than others" {
  other = each((25_000, 25_200, 3000), (10_000, 20_000, 50), (10_000, 20_000, -80))
  expect found_with([(5000, 55_000, 80), other]) == [(5000, 55_000, 80)]
}

test "each of two drains is found, side by side or one within the other" {
  other = each((50_000, 55_000, 80), (25_000, 35_000, 200))
  expect found_with([(5000, 45_000, 80), other]) == [(5000, 45_000, 80), other]
}

test "a drain that comes in bursts, or keeps growing, isn't steady" {
  expect found_with(List.filled_by(80, i => (5000 + 500 * i, 5100 + 500 * i, 400))).is_empty()
  expect found_with(List.filled_by(20, i => (5000 + 2000 * i, 45_000, 25))).is_empty()
}

test "the lower level is the true one if it fills a tenth of the measured time" {
  expect found_with([(0, 90_000, 80)]) == [(0, 90_000, 80)]
  expect found_with([(0, 95_000, 80)]).is_empty()

  var bench = Bench { ..phone(), gaps: [(40_050, 90_000)] }
  bench.draw(0, 95_000, 80)
  expect found_in(bench) == [(0, 95_000, 80)]
}

test "a lower level that's never seen at rest isn't the true one" {
  expect found_with([(11_000, 19_000, -80), (31_000, 39_000, -80)]).is_empty()
}

test "a phone that never rests still has its steady drains found" {
  var bench = phone()
  bench.state("screen", "off", 0, 0)
  bench.state("screen", "on", 0, 0)
  bench.use("screen", "on", 0, 100_000)
  bench.draw(5000, 45_000, 80)
  expect found_in(bench) == [(5000, 45_000, 80)]
}
