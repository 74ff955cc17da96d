import ./bench { Bench }

// A GPS that adds 60 mW to a phone that draws 30, for four seconds from each of these times.
fn phone(starts: [Int]) -> Bench {
  var bench = Bench { length: 40_000, offset: 0 }
  bench.state("gps", "off", 30, 30)
  bench.state("gps", "on", 90, 90)
  for start in starts { bench.use("gps", "on", start, start + 4000) }
  bench
}

// Whether a fitted cost for the GPS is mended to the expected one, and the baseline is left alone.
fn mends(bench: Bench, fitted: F64, expected: F64) -> Bool {
  sliced = slices.cut(bench.meter(), bench.log().timeline, 0)
  row_of = sliced.slices.map(slice => slice.mix)
  design = Design { term_count: 2, rows: [[0], [0, 1]], row_of }
  costs = mend(design, sliced, [50_000.0, fitted * 1000.0], [], 20_000.0)
  costs[0].is_near(50_000.0, 1.0) and costs[1].is_near(expected * 1000.0, 4000.0)
}

test "a drain across the switches isn't part of a cost" {
  var bench = Bench { ..phone([10_000, 20_000]), noise: each(0.0, 10.0) }
  bench.draw(5000, 30_000, 80)
  expect mends(bench, 140.0, 60.0)
}

test "a drain that starts at one switch is outvoted by the others" {
  var bench = phone([10_000, 20_000])
  bench.draw(10_000, 30_000, 80)
  expect mends(bench, 140.0, 60.0)
}

test "a cost stays if a state's starts and ends disagree" {
  var bench = phone([10_000, 20_000])
  for end in [14_000, 24_000] { bench.draw(end, end + 2000, 40) }
  cost = each(20.0, 60.0)
  expect mends(bench, cost, cost)
}

test "power that follows the log late is still a state's cost" {
  starts = [10_000, 20_000][..each(1, 2)].list()
  delay = each(300, 1500)
  var bench = phone(starts)
  for start in starts {
    bench.draw(start, start + delay, -60)
    bench.draw(start + 4000, start + 4000 + delay, 60)
  }

  expect mends(bench, 60.0, 60.0)
}

test "a state that draws nothing isn't given a drain's power" {
  var bench = phone([10_000, 20_000])
  for start in [10_000, 20_000] { bench.draw(start, start + 4000, -60) }
  bench.draw(each(5000, 11_000), 30_000, 80)
  expect mends(bench, 80.0, 0.0)
}

test "a stray step doesn't tip a tie between a slow state's starts and its ends" {
  var bench = phone([10_000, 20_000, 30_000, 36_000])
  for start in [10_000, 20_000, 30_000, 36_000] { bench.draw(start, start + 1000, -30) }
  expect mends(bench, 60.0, 60.0)
}
