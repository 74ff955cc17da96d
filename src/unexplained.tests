import ./bench { Bench }

// The periods in a phone that should draw nothing, as milliseconds and milliwatts.
fn periods_in(bench: Bench) -> List<(Int, Int, Int)> {
  sliced = slices.cut(Bench { ..bench, offset: 0 }.meter(), bench.log().timeline, 0)
  find(sliced, sliced.slices.map(slice => slice.power), 20_000.0).map(period => {
    span = period.span(sliced)
    (span.start / 1000, span.end / 1000, units.nearest(period.power / 1000.0))
  })
}

test "drains and dips are found, unless they're weak or hold little energy" {
  var bench = Bench { length: 40_000 }
  bench.draw(2000, 5000, 100)
  bench.draw(8000, 12_000, -50)
  bench.draw(15_000, 25_000, 19)
  bench.draw(30_000, 30_100, 150)
  bench.draw(35_000, 35_100, 3000)
  expect periods_in(bench) == [(2000, 5000, 100), (8000, 12_000, -50), (35_000, 35_100, 3000)]
}

test "a bursty drain is one period" {
  var bench = Bench { length: 20_000 }
  for start in 5000..10_000 by 500 { bench.draw(start, start + 100, 460) }
  expect periods_in(bench) == [(5000, 9600, 100)]
}

test "a long gap splits a drain, and no gap lowers its power" {
  var bench = Bench { length: 20_000, gaps: [(4050, 4300), (8050, 12_000)] }
  bench.draw(2000, 15_000, 100)
  expect periods_in(bench) == [(2000, 8000, 100), (12_000, 15_000, 100)]
}

test "noise isn't drain" (seed: u8) {
  expect periods_in(Bench { length: 100_000, noise: 150.0, seed }).is_empty()
}

test "a long drain that's weaker than the noise is still one period" {
  var bench = Bench { length: 200_000, noise: 140.0 }
  bench.draw(50_000, 150_000, 90)
  [(start, end, power)] = periods_in(bench) else panic("there should be one")
  expect (start - 50_000).abs() < 3000 and (end - 150_000).abs() < 3000 and (power - 90).abs() < 10
}

test "states that are too brief to measure don't split a drain" {
  var bench = Bench { length: 20_000 }
  bench.state("cpu", "idle", 0, 0)
  bench.state("cpu", "busy", 0, 0)
  for start in 6000..9000 by 80 { bench.use("cpu", "busy", start, start + 40) }
  bench.draw(2000, 15_000, 100)
  expect periods_in(bench) == [(2000, 15_000, 100)]
}
