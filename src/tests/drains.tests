// Unexplained drains and dips, apart from the steady drains.
import random
import server/scenarios { run_command }
import /src/bench { Bench }
import /src/main { with_bench }
import /src/units
import ./support/command { arguments, expect_report }
import ./support/phones { screen_and_cpu, screen_then_gps, untidy_phone }
import ./support/runs { Run }

type DrainStart = Int where 3 <= it <= 50
type DrainLength = Int where 1 <= it <= 5
type DrainPower = Int where 40 <= it <= 5000

test "a hidden drain is reported, and moves no cost" (
  start: DrainStart,
  length: DrainLength,
  power: DrainPower,
) {
  var bench = screen_and_cpu()
  bench.draw(start * 1000, (start + length) * 1000, power)
  run = Run(bench)
  for at, cost in run.results.solution.costs {
    expect (cost - [20_000, 2_000_000, 420_000, 580_000][at]).abs() <= 10
  }

  found = run.periods()
  expect found.size == 1
  (from, to, drawn) = found[0]
  expect (from - start * 1000).abs() <= 100 and (to - (start + length) * 1000).abs() <= 100

  // The power is a mean over whole slices. The drain may fill only half of the one at each end, and
  // there's none for the 100 ms around a state change.
  changes = bench.log().timeline.stretches.count(each => from < each.span.start / 1000 < to)
  sliced = to - from - 100 * changes
  expect power * (sliced - 100) / sliced <= drawn <= power
}

test "a drain through most of a state's time isn't its cost, but makes that unsure" {
  var bench = screen_and_cpu()
  bench.switched("gps", 50)
  bench.use("gps", "on", 27_000, 37_000)
  bench.draw(30_050, 36_050, 300)
  run = Run(bench)
  expect run.verdicts()[4] == "50 50 unsure"
  expect run.periods() == [(30_050, 36_050, 300)]
}

test "a state that's only used during a drain that isn't steady is unsure" {
  var bench = screen_and_cpu()
  bench.switched("gps", 50)
  bench.use("gps", "on", 29_000, 35_000)
  for start in 27_050..38_000 by 800 { bench.draw(start, start + 200, 400) }
  expect Run(bench).results.findings[4].verdict == :unsure
}

test "a drain that starts and stops with a state is that state's cost" {
  var bench = screen_and_cpu()
  for (start, end) in [(15_000, 25_000), (48_000, 52_000)] { bench.draw(start, end, 80) }
  run = Run(bench)
  expect run.verdicts()[3] == "600 680 too_low" and run.periods().is_empty()
}

test "a dip is listed apart from the drains" with scenarios {
  var bench = untidy_phone()
  bench.draw(6000, 7000, -300)
  with_bench(bench, () => {
    (drains, dips) = run_command(arguments).stdout.cut_text("Less power than the log accounts for")
    expect not drains.contains("-300.0")
      and dips is some(text)
      and text.contains("-300.0  -300,000")
  })
}

test "a dip within one state isn't the true level" with scenarios {
  var bench = screen_then_gps()
  bench.draw(28_000, 30_000, -300)
  expect_report(
    bench,
    "dip",
    """
      Costs
        baseline   110.000         30.0          30.0   0.0  ok
        screen on   18.000        300.0         300.0   0.0  ok
      Unexplained drain
        None found.
      Less power than the log accounts for
        28.000 to 30.000  30.000 to 32.000       2.000  -300.0  -600,000
      """,
  )
}

test "a dip is reported, and doesn't turn the rest of its state into a drain" {
  var bench = screen_and_cpu()
  bench.draw(7050, 10_050, -400)
  run = Run(bench)
  expect run.periods() == [(7050, 10_050, -400)]
  expect run.verdicts()[2] == "300 420 too_low"
}

test "a dip inside a drain isn't counted in the drain too" {
  var bench = screen_and_cpu()
  bench.draw(7000, 12_000, 400)
  bench.draw(9000, 9300, -700)
  periods = Run(bench).results.unexplained
  expect periods.map(each => each.power / 1000) == [400, -300, 400]
}

test "no time is in two unexplained periods, however the power swings" (seed: u16) {
  var bench = screen_and_cpu(), rng = random.new(seed), start = rng.between(5000, 45_000)
  for _ in 0..rng.between(2, 12) {
    end = start + rng.between(100, 900)
    bench.draw(start, end, rng.between(-400, 400))
    start = end
  }

  periods = Run(bench).results.unexplained
  for at in 1..periods.size { expect periods[at - 1].span.end <= periods[at].span.start }
}

test "two short drains aren't joined across a time that's too busy to fit" {
  var bench = Bench(120_000)
  bench.state("cpu", "idle", 20, 20)
  bench.state("cpu", "busy", 600, 600)
  bench.use("cpu", "busy", 10_000, 15_000)
  for start in 40_000..100_000 by 80 { bench.use("cpu", "busy", start, start + 40) }
  bench.draw(38_000, 40_000, 200)
  bench.draw(100_000, 102_000, 200)
  expect Run(bench).periods() == [(38_000, 39_950, 200), (100_000, 102_000, 200)]
}

test "a short dip beside a time that's too busy to fit isn't the true level" {
  var bench = Bench { ..Bench(120_000), period: 20 }
  bench.state("cpu", "idle", 100, 100)
  bench.state("cpu", "busy", 300, 300)
  bench.use("cpu", "busy", 10_000, 15_000)
  for start in 40_000..70_000 by 40 { bench.use("cpu", "busy", start, start + 20) }
  for start in [38_000, 70_000][..each(1, 2)] { bench.draw(start, start + 2000, -60) }
  expect Run(bench).verdicts()[0] == "100 100 right"
}

// For 40 s, the processor changes state faster than the meter samples. The radio's tail falls in
// that time, and the processor's cost may never be measured.
test "the unexplained energy is what was drawn, whether or not it goes on in a busy time" (
  seed: u16,
) {
  var bench = Bench { ..Bench(200_000), noise: 5.0, seed }, rng = random.new(seed)
  bench.state("cpu", "idle", 20, 20)
  bench.state("cpu", "busy", 300, 300)
  if rng.below(2) == 0 { bench.use("cpu", "busy", 5000, 10_000) }
  var start = 80_000
  while start < 120_000 {
    end = start + rng.between(10, 60)
    bench.use("cpu", "busy", start, end)
    start = end + rng.between(10, 60)
  }

  bench.switched("radio", 500, "idle", "active")
  for end in [15_000, 85_000, 135_000] {
    bench.use("radio", "active", end - 3000, end)
    bench.draw(end, end + 30_000, 400)
  }

  power = rng.between(150, 400)
  spans: List<(Int, Int)> = if rng.below(2) == 0 {
    [(76_000, 124_000)]
  } else {
    [(76_000, 80_000), (120_000, 124_000)]
  }

  for (from, to) in spans { bench.draw(from, to, power) }
  periods = Run(bench).results.unexplained
  expect periods.size == spans.size
  for at, (from, to) in spans {
    listed = periods[at].power * periods[at].time / 1_000_000
    expect (listed - power * (to - from)).abs() <= 400 * power
  }
}

test "noise that wanders slowly isn't taken for steady drains" {
  var bench = Bench { ..Bench(200_000), period: 100 }, rng = random.new(each(0..5)), level = 0.0
  bench.state("cpu", "idle", 30, 30)
  for start in 0..200_000 by 200 {
    level = 0.6 * level + 30.0 * rng.normal()
    bench.draw(start, start + 200, units.nearest(level))
  }

  expect Run(bench).results.solution.drains.is_empty()
}
