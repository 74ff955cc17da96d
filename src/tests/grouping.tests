// States that occur together or can't be told apart, and those that get one mean cost.
import server/scenarios { run_command }
import /src/analysis { NothingSteady }
import /src/bench { Bench }
import /src/main { with_bench }
import ./support/command { arguments, expect_report, section_in }
import ./support/phones { Processors, screen_and_cpu, screen_and_cpu_costs }
import ./support/runs { Run }

// A compass that's logged this long after the GPS. The phone expects 75 mW of the two, and is
// right.
fn late_compass(delay: Int, compass_power: Int) -> Bench {
  var bench = Bench { length: 36_000, period: 100, offset: 2000 }
  bench.mark(1000, 2000)
  bench.mark(32_000, 34_000)
  bench.state("cpu", "idle", 30, 30)
  bench.state("gps", "off", 0, 0)
  bench.state("gps", "on", 60, 75 - compass_power)
  bench.state("compass", "off", 0, 0)
  bench.state("compass", "on", 15, compass_power)
  for (start, end) in [(5000, 10_000), (13_000, 19_000), (24_000, 28_000)] {
    bench.use("gps", "on", start, end)
    bench.use("compass", "on", start + delay, end + delay)
  }

  bench
}

test "states that run together are one group, though one is logged late" with scenarios {
  expect_report(
    late_compass(400, compass_power: 0),
    "group_logged_late",
    """
      Costs
        gps on + compass on  13.800         75.0          75.0   0.0  ok
      Unexplained drain
        None found.
      """,
  )
}

test "states that are logged over half a second apart have their own costs" with scenarios {
  expect_report(
    late_compass(600, compass_power: 15),
    "states_logged_apart",
    """
      Costs
        gps on      15.000         60.0          60.0   0.0  ok
        compass on  15.000         15.0          15.0   0.0  ok
      """,
  )
}

test "a fast meter doesn't split states that are logged 50 ms apart" with scenarios {
  with_bench(Bench { ..late_compass(50, compass_power: 0), period: 5 }, () => {
    expect section_in(run_command(arguments).stdout, "Costs")[3]
      == "  gps on + compass on  14.850         75.0          75.0   0.0  ok"
  })
}

test "states that are logged a few milliseconds apart still count as together" {
  var bench = Bench { ..screen_and_cpu(), period: 2 }
  bench.state("gpu", "off", 0, 0)
  bench.state("gpu", "on", 100, 150)
  bench.use("gpu", "on", 5006, 20_004)
  bench.use("gpu", "on", 39_995, 45_000)
  expect Run(bench).added_powers()[2..] == ["screen on + gpu on 570", "cpu busy 580"]
}

// Each row's states and its time in milliseconds, after the baseline and the marker. The compass's
// uses are in milliseconds, and the GPS's are from 10 to 15 s and from 20 to 20.8 s.
fn rows_with_compass(uses: [(Int, Int)], drift: F64 = 0.0) -> List<Text> {
  var bench = Bench { ..Bench(60_000), period: 20, drift }
  for name in ["gps", "compass"] { bench.switched(name, 60) }
  for (start, end) in [(10_000, 15_000), (20_000, 20_800)] { bench.use("gps", "on", start, end) }
  for (start, end) in uses { bench.use("compass", "on", start, end) }
  run = Run(bench)
  run.results.findings[2..].map(row => "{run.name(row.states)} {row.time / 10_000 * 10}")
}

test "uses pair off if they're half a second apart in the log, whatever the meter's clock says" {
  expect rows_with_compass([(10_500, 14_500), (20_399, 21_199)], each(0.0, 0.0009))
    == ["gps on + compass on 4400"]
}

test "uses don't pair off if any is over half a second apart, only half shared, or left over" {
  uses = each(
    [(10_501, 15_000), (20_000, 20_800)][..],
    [(10_000, 15_501), (20_000, 20_800)][..],
    [(10_000, 15_000), (20_400, 20_800)][..],
    [(10_000, 15_000), (19_600, 21_200)][..],
    [(10_000, 15_000), (20_000, 20_800), (30_000, 30_300)][..],
  )

  expect rows_with_compass(uses).size == 2
}

test "a resting state pairs off with nothing" {
  var bench = screen_and_cpu()
  bench.switched("doze", 50)
  for (start, end) in [(0, 5400), (20_400, 40_400), (45_400, 60_000)] {
    bench.use("doze", "on", start, end)
  }

  expect Run(bench).added_powers() == screen_and_cpu_costs + ["doze on 50"]
}

test "power that's drawn while only some of a group is logged is neither a drain nor a tail" {
  var bench = screen_and_cpu()
  for name in ["gps", "compass"] { bench.switched(name, 60) }
  for start in [26_000, 30_000, 34_000] {
    bench.use("gps", "on", start, start + 2000)
    bench.use("compass", "on", start + 500, start + 2500)
    for from in [start, start + 2000] { bench.draw(from, from + 500, 900) }
  }

  run = Run(bench)
  expect run.added_powers() == screen_and_cpu_costs + ["gps on + compass on 120"]
  expect run.periods().is_empty() and run.tails().is_empty()
}

test "a run that can only be measured while a pair is split is refused" {
  var bench = Bench(10_000)
  for name in ["cpu", "gps", "compass"] { bench.switched(name, 30) }
  bench.use("gps", "on", 4000, 6000)
  bench.use("compass", "on", 4400, 6400)
  for start in 0..10_000 by 80 {
    is_split = 4000 <= start < 4400 or 6000 <= start < 6400
    if not is_split { bench.use("cpu", "on", start, start + 40) }
  }

  expect Run(bench) fails NothingSteady {}
}

test "a group is judged by the sum of its estimates" {
  var bench = screen_and_cpu()
  bench.state("gpu", "idle", 7, 7)
  bench.state("gpu", "on", 400, 150)
  bench.use("gpu", "on", 5000, 20_000)
  bench.use("gpu", "on", 40_000, 45_000)
  expect Run(bench).verdicts()[2] == "700 570 too_high"
}

test "a state that fills the screen's time off is grouped with the baseline" {
  var bench = screen_and_cpu()
  bench.state("doze", "off", 0, 0)
  bench.state("doze", "on", 5, 8)
  for (start, end) in [(0, 5000), (20_000, 40_000), (45_000, 60_000)] {
    bench.use("doze", "on", start, end)
  }

  expect Run(bench).added_powers()[..2] == ["base + screen on 440", "base + doze on 28"]
}

test "a group with the baseline counts each component once" {
  var bench = screen_and_cpu()
  bench.state("doze", "light", 3, 3)
  bench.state("doze", "deep", 5, 5)
  for (start, end) in [(0, 5000), (20_000, 40_000), (45_000, 60_000)] {
    bench.use("doze", "deep", start, end)
  }

  expect Run(bench).verdicts()[..2] == ["323 443 too_low", "25 25 right"]
}

test "two processors that always wake together, at many speeds, get one mean cost" with scenarios {
  var bench = Bench(60_000)
  Processors { start: 10_000 }.add_to(edit bench)
  bench.switched("screen", 300)
  bench.use("screen", "on", 5000, 20_000)
  with_bench(bench, () => {
    text = run_command(arguments).stdout
    expect text.contains("little + big (mean)  36.000        700.0        1050.0   0.0  too low")
    expect text.contains("screen on            15.000        300.0         300.0   0.0  ok")
    expect text.contains("Unexplained drain\n  None found.")
  })
}

test "a pool that has the baseline is the whole phone's mean power" {
  var bench = Bench(72_000)
  bench.switched("doze", 2)
  bench.use("doze", "on", 0, 18_000)
  bench.use("doze", "on", 54_000, 72_000)
  Processors { start: 18_000 }.add_to(edit bench)
  expect Run(bench).verdicts() == ["356 531 too_low", "- 2000 no_estimate"]
}

test "a mean leaves out the time when only some of its paired states are logged" {
  var bench = Bench(60_000)
  Processors { start: 10_000, actual: 100 }.add_to(edit bench)
  bench.switched("bus", 0)
  bench.use("bus", "on", 10_300, 16_000)
  [_, _, mean] = Run(bench).results.findings else panic("the bus is in the mean")
  expect mean.is_pool and mean.time == 35_700_000 and mean.verdict == :right
}
