import ./bench { Bench }

// The periods in a phone that should draw nothing, as milliseconds and milliwatts.
fn periods_in(bench: Bench) -> List<(Int, Int, Int)> {
  recorded = Bench { ..bench, offset: 0 }.meter()
  sliced = slices.cut(recorded, bench.log().timeline, 0)
  residuals = sliced.slices.map(slice => slice.power)
  find(sliced, residuals, 20_000.0).map(period => {
    misfit = period.measure(recorded, sliced, residuals, 20_000.0)
    (misfit.span.start / 1000, misfit.span.end / 1000, units.nearest(F64(misfit.power) / 1000.0))
  })
}

test "drains and dips are found, unless they're weak or hold little energy" {
  var bench = Bench { length: 40_000 }
  bench.draw(2000, 5000, 100)
  bench.draw(8000, 12_000, -50)
  bench.draw(15_000, 25_000, 19)
  bench.draw(30_000, 30_100, 150)
  bench.draw(35_000, 35_100, 3000)
  expect periods_in(bench) == [(2000, 5000, 100), (8000, 12_000, -50), (35_000, 35_100, 3000)]
}

test "a period that starts and ends inside slices has its own times and its full power" {
  start = 2000 + each(0, 10, 50, 80)
  end = 3000 + each(0, 20, 50, 90)
  power = each(150, -150)
  var bench = Bench { length: 5000, period: 10 }
  bench.draw(start, end, power)
  expect periods_in(bench) == [(start, end, power)]
}

test "a spike inside one slice has its own times and its full power" {
  var bench = Bench { length: 5000, period: 10 }
  bench.draw(2030, 2060, 3000)
  expect periods_in(bench) == [(2030, 2060, 3000)]
}

test "a drain that starts and ends weakly keeps those parts" {
  var bench = Bench { length: 5000, period: 10 }
  bench.draw(2000, 3000, 30)
  bench.draw(2100, 2900, 1000)
  expect periods_in(bench) == [(2000, 3000, 830)]
}

test "a bursty drain is one period" {
  var bench = Bench { length: 20_000 }
  for start in 5000..10_000 by 500 { bench.draw(start, start + 100, 460) }
  expect periods_in(bench) == [(5000, 9600, 100)]
}

test "a long gap splits a drain, and no gap lowers its power" {
  var bench = Bench { length: 20_000, gaps: [(4050, 4300), (8050, 12_000)] }
  bench.draw(2000, 15_000, 100)
  expect periods_in(bench) == [(2000, 8000, 100), (12_000, 15_000, 100)]
}

test "noise isn't drain" (seed: u8) {
  expect periods_in(Bench { length: 100_000, noise: 150.0, seed }).is_empty()
}

test "a long drain that's weaker than the noise is still one period" {
  var bench = Bench { length: 200_000, noise: 140.0 }
  bench.draw(50_000, 150_000, 90)
  [(start, end, power)] = periods_in(bench) else panic("there should be one")
  expect (start - 50_000).abs() < 3000 and (end - 150_000).abs() < 3000 and (power - 90).abs() < 10
}

test "states that are too brief to measure don't split a drain" {
  var bench = Bench { length: 20_000 }
  bench.state("cpu", "idle", 0, 0)
  bench.state("cpu", "busy", 0, 0)
  for start in 6000..9000 by 80 { bench.use("cpu", "busy", start, start + 40) }
  bench.draw(2000, 15_000, 100)
  expect periods_in(bench) == [(2000, 15_000, 100)]
}
