// The costs, their margins and their verdicts.
import random
import server/scenarios { run_command }
import /src/analysis { NothingSteady }
import /src/bench { Bench }
import /src/findings
import /src/main { with_bench }
import ./support/command { arguments }
import ./support/phones { screen_and_cpu, screen_and_cpu_costs, untidy_phone }
import ./support/runs { Run }

test "the true costs are found, whatever the meter's rate and clock" {
  bench = Bench {
    ..screen_and_cpu(),
    period: each(7, 50, 130),
    drift: each(0.0, -0.0008),
    offset: -31_337,
  }

  expect Run(bench).added_powers() == screen_and_cpu_costs
}

test "a corrected cost includes its component's resting estimate" {
  expect Run(screen_and_cpu()).verdicts()
    == ["20 20 right", "- 2000 no_estimate", "300 420 too_low", "600 600 right"]
}

test "a state in which the power drops costs nothing, and not less" {
  var bench = screen_and_cpu()
  bench.state("gps", "off", 0, 0)
  bench.state("gps", "on", 50, -5)
  bench.use("gps", "on", 30_000, 35_000)
  expect Run(bench).added_powers().has("gps on 0")
}

test "an estimate that's too high is worded so, and a cost with no margin shows none"
    with scenarios {
  var bench = untidy_phone()
  bench.draw(5000, 15_000, -220)
  bench.use("screen", "dim", 20_000, 20_300)
  with_bench(bench, () => {
    text = run_command(arguments).stdout
    expect text.contains("screen on draws 200.0 mW, not 300.0: the phone counts 0.900 J too much.")
    expect text.contains("screen dim              0.300        100.0         100.0     ?  unsure")
  })
}

test "a brief state in a noisy recording gets no verdict, and a briefer one no cost" {
  var bench = Bench { ..screen_and_cpu(), noise: 20.0 }
  bench.switched("gps", 50)
  bench.state("gps", "starting", 90, 90)
  bench.use("gps", "starting", 29_000, 29_060)
  bench.use("gps", "on", 30_000, 30_300)
  run = Run(bench)
  expect run.results.findings[4].verdict == :unsure
  unmeasured = findings.unmeasured_states(bench.profile(), run.results.solution.model)
  expect unmeasured.map(state => bench.profile().label(state)) == ["gps starting"]
}

test "a state that's noisier than the others isn't full of drains, and has a wider margin" {
  var bench = Bench { ..screen_and_cpu(), noise: 2.0 }, rng = random.new(1)
  bench.switched("camera", 900)
  bench.use("camera", "on", 27_000, 37_000)
  for start in 27_000..37_000 by 50 { bench.draw(start, start + 50, rng.between(-300, 300)) }
  run = Run(bench)
  expect run.results.unexplained.is_empty()

  // Three standard errors of its mean are 37 mW. The baseline that's subtracted from that is taken
  // to be as noisy, which adds about a quarter.
  expect run.results.findings[4].margin is some(margin) and 40_000 < margin < 50_000
}

test "an estimate isn't believed because the power passes through it on its way up" {
  var bench = screen_and_cpu()
  bench.state("gps", "off", 0, 0)
  bench.state("gps", "on", 100, 200)
  bench.use("gps", "on", 29_000, 35_000)
  bench.draw(29_000, 29_250, -100)
  bench.draw(35_000, 35_250, 100)

  // The slow start takes 4 mW off the mean.
  expect Run(bench).verdicts()[4] == "100 196 too_low"
}

test "a log that changes faster than the meter samples is refused" {
  var bench = Bench(10_000)
  bench.state("cpu", "idle", 20, 20)
  bench.state("cpu", "busy", 30, 30)
  for start in 0..10_000 by 80 { bench.use("cpu", "busy", start, start + 40) }
  expect Run(bench) fails NothingSteady {}
}
