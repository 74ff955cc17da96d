import ./bench { Bench }
import ./units

// Each level's start in milliseconds and its milliwatts, in a phone that should draw nothing.
fn levels_in(bench: Bench) -> List<(Int, Int)> {
  sliced = slices.cut(Bench { ..bench, offset: 0 }.meter(), bench.log().timeline, 0)
  rows = sliced.slices.map(slice => slice.mix)
  find(sliced, rows, sliced.slices.map(slice => slice.power), 20_000.0).map(level => {
    (sliced.slices[level.range.first].span.start / 1000, units.nearest(level.power / 1000.0))
  })
}

test "each step starts a level, unless it's too low" {
  var bench = Bench { length: 20_000 }
  bench.draw(2000, 12_000, 80)
  bench.draw(5000, 5100, 500)
  bench.draw(16_000, 20_000, 18)
  expect levels_in(bench) == [(0, 0), (2000, 80), (5000, 580), (5100, 80), (12_000, 9)]
}

test "noise is one level" (seed: u8) {
  expect levels_in(Bench { length: 60_000, noise: 150.0, seed }).size == 1
}

test "a short level that's weaker than the noise is found in a long run" {
  var bench = Bench { length: 600_000, noise: 60.0 }
  bench.draw(200_000, 230_000, 40)
  [_, (start, power), (end, _)] = levels_in(bench) else panic("there should be three")
  expect (start - 200_000).abs() < 2000 and (end - 230_000).abs() < 2000 and (power - 40).abs() < 8
}

test "noise doesn't move a step off a logged change" {
  var bench = Bench { length: 30_000, noise: 40.0, seed: each(0..20) }
  bench.state("gps", "off", 0, 0)
  bench.state("gps", "on", 40, 40)
  bench.use("gps", "on", 10_000, 20_000)
  expect levels_in(bench).map(level => level.0) == [0, 10_000, 20_000]
}
