import ./bench { Bench }

fn analyzed(bench: Bench) -> Analysis {
  analyze(bench.profile(), bench.log(), bench.meter(), Settings {})
}

// Each group's states, and the milliwatts that it adds.
fn added_powers(bench: Bench) -> List<Text> {
  estimates = bench.profile()
  solved = analyzed(bench).solution
  List.filled_by(solved.model.groups.size, at => {
    names =
      solved.model.groups[at].map(state => if state < 0 { "base" } else { estimates.label(state) })
    "{names.join(" + ")} {F64(solved.costs[at]) / 1000.0}"
  })
}

// A minute in which the screen and the processor are used, partly at the same time.
fn phone() -> Bench {
  var bench = Bench(60_000)
  bench.state("screen", "off", 0, 0)
  bench.state("screen", "on", 300, 420)
  bench.state("cpu", "idle", 20, 20)
  bench.state("cpu", "busy", 600, 600)
  bench.use("screen", "on", 5000, 20_000)
  bench.use("screen", "on", 40_000, 45_000)
  bench.use("cpu", "busy", 15_000, 25_000)
  bench.use("cpu", "busy", 48_000, 52_000)
  bench
}

const true_costs: List<Text> = ["base 20", "marker on 2000", "screen on 420", "cpu busy 580"]

test "the true costs are found, whatever the meter's rate and clock" {
  bench = Bench { ..phone(), period: each(7, 50, 130), drift: each(0.0, -0.0008), offset: -31_337 }
  expect added_powers(bench) == true_costs
}

type GapStart = Int where 3000 <= it <= 54_000
type GapLength = Int where 1 <= it <= 2000
type Gaps = List<(GapStart, GapLength)> where it.size <= 4

test "gaps move no cost" (gaps: Gaps) {
  bench = Bench { ..phone(), gaps: gaps.map(((start, length)) => (start, start + length)) }
  expect added_powers(bench) == true_costs
}

test "states that are logged a few milliseconds apart still count as together" {
  var bench = Bench { ..phone(), period: 2 }
  bench.state("gpu", "off", 0, 0)
  bench.state("gpu", "on", 100, 150)
  bench.use("gpu", "on", 5006, 20_004)
  bench.use("gpu", "on", 39_995, 45_000)
  expect added_powers(bench)[2..] == ["screen on + gpu on 570", "cpu busy 580"]
}

test "a state that fills the screen's time off is grouped with the baseline" {
  var bench = phone()
  bench.state("doze", "off", 0, 0)
  bench.state("doze", "on", 5, 8)
  for (start, end) in [(0, 5000), (20_000, 40_000), (45_000, 60_000)] {
    bench.use("doze", "on", start, end)
  }

  expect added_powers(bench)[..2] == ["base + screen on 440", "base + doze on 28"]
}

test "a state in which the power drops costs nothing, and not less" {
  var bench = phone()
  bench.state("gps", "off", 0, 0)
  bench.state("gps", "on", 50, -5)
  bench.use("gps", "on", 30_000, 35_000)
  expect added_powers(bench).has("gps on 0")
}

test "a log that changes faster than the meter samples is refused" {
  var bench = Bench(10_000)
  bench.state("cpu", "idle", 20, 20)
  bench.state("cpu", "busy", 30, 30)
  for start in 0..10_000 by 80 { bench.use("cpu", "busy", start, start + 40) }
  expect analyzed(bench) fails NothingSteady {}
}
