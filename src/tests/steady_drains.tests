// A steady drain, such as a stuck wake lock, is listed as drain and moves no cost.
import random
import server/scenarios { run_command }
import /src/bench { Bench }
import /src/main { with_bench }
import ./support/command { arguments, expect_report }
import ./support/phones { screen_and_cpu, screen_at, screen_then_gps, scripted_phone }
import ./support/runs { Run }

test "a stuck wake lock isn't blamed on a state that's only used during it" with scenarios {
  var bench = screen_then_gps()
  bench.draw(47_000, 77_000, 80)
  expect_report(
    bench,
    "lock_over_a_state",
    """
      Costs
        gps on      12.000         60.0          60.0   0.0  ok
      Unexplained drain
        47.000 to 77.000  49.000 to 79.000      30.000  80.0  +2,400,000
      """,
  )
}

test "a wrong estimate is still caught during a stuck wake lock" with scenarios {
  var bench = screen_then_gps()
  bench.draw(47_000, 77_000, 80)
  for start in [52_000, 66_000] { bench.draw(start, start + 6000, 40) }
  expect_report(
    bench,
    "lock_over_a_wrong_state",
    """
      Wrong estimates
        gps on draws 100.0 mW, not 60.0: the phone counts 0.480 J too little.
      Unexplained drain
        47.000 to 77.000  49.000 to 79.000      30.000  80.0  +2,400,000
      """,
  )
}

test "a stuck wake lock isn't blamed on a group, and is split at a long gap" with scenarios {
  var bench = Bench { ..screen_then_gps(), gaps: [(62_000, 63_000)] }
  bench.switched("compass", 15)
  for start in [52_000, 66_000] { bench.use("compass", "on", start, start + 6000) }
  bench.draw(47_000, 77_000, 80)
  expect_report(
    bench,
    "lock_over_a_group",
    """
      Costs
        gps on + compass on   12.000         75.0          75.0   0.0  ok
      Unexplained drain
        47.000 to 61.000  49.000 to 63.000      14.000  80.0  +1,120,000
        63.000 to 77.000  65.000 to 79.000      14.000  80.0  +1,120,000
      """,
  )
}

test "a wake lock that's never released isn't the baseline" with scenarios {
  var bench = screen_then_gps()
  bench.draw(21_000, 120_000, 80)
  expect_report(
    bench,
    "lock_never_released",
    """
      Costs
        baseline   110.000         30.0          30.0   0.0  ok
      Unexplained drain
        21.000 to 109.000  23.000 to 111.000      88.000  80.0  +7,040,000
      """,
  )
}

test "a wake lock that's held from the start isn't the baseline" with scenarios {
  var bench = screen_then_gps()
  bench.draw(-10_000, 85_000, 80)
  expect_report(
    bench,
    "lock_from_the_start",
    """
      Costs
        baseline   110.000         30.0          30.0   0.0  ok
      Unexplained drain
        1.000 to 85.000  3.000 to 87.000      84.000  80.0  +6,720,000
      """,
  )
}

test "a drain that fills the whole log is the baseline" with scenarios {
  var bench = screen_then_gps()
  bench.draw(-10_000, 120_000, 80)
  expect_report(
    bench,
    "lock_throughout",
    """
      Wrong estimates
        baseline draws 110.0 mW, not 30.0: the phone counts 8.800 J too little.
      Unexplained drain
        None found.
      """,
  )
}

// A standby test. The screen is off from 32 to 85 s, and a lock is held for just that time.
fn standby(screen_power: Int, lock_power: Int) -> Bench {
  var bench = scripted_phone()
  bench.state("screen", "off", 0, 0)
  bench.state("screen", "on", 300, screen_power)
  for start in [11_000, 26_000, 85_000] { bench.use("screen", "on", start, start + 6000) }
  bench.draw(32_000, 85_000, lock_power)
  bench
}

test "a lock that's held from screen off to screen on is a drain" with scenarios {
  expect_report(
    standby(screen_power: 300, lock_power: 150),
    "standby",
    """
      Costs
        screen on   18.000        300.0         300.0   0.0  ok
      Unexplained drain
        33.000 to 84.000  35.000 to 86.000      51.000  150.0  +7,650,000
      """,
  )
}

test "a standby lock is a drain even if the screen's estimate is wrong and a radio is used in it"
    with scenarios {
  var bench = standby(screen_power: 420, lock_power: 80)
  bench.switched("radio", 700, "idle", "active")
  bench.use("radio", "active", 55_000, 60_000)
  expect_report(
    bench,
    "standby_with_radio",
    """
      Wrong estimates
        screen on draws 420.0 mW, not 300.0: the phone counts 2.160 J too little.
      Costs
        radio active    5.000        700.0         700.0   0.0  ok
      Unexplained drain
        33.000 to 84.000  35.000 to 86.000      51.000  80.0  +4,080,000
      """,
  )
}

// Two minutes in which each component is used up to three times, at even seconds. The uses are
// close together, so that one drain can cover them all. Only the camera's estimate is wrong.
fn random_phone(seed: Int, noise: F64) -> Bench {
  var bench = Bench { ..Bench(120_000), period: 100, noise, seed }, rng = random.new(seed)
  bench.state("cpu", "idle", 30, 30)
  for (name, estimate, actual) in [("screen", 300, 300), ("gps", 60, 60), ("camera", 200, 350)] {
    bench.state(name, "off", 0, 0)
    bench.state(name, "on", estimate, actual)
    var start = 2000 * rng.between(2, 35)
    for _ in 0..rng.between(1, 3) {
      end = start + 2000 * rng.between(1, 4)
      bench.use(name, "on", start, end)
      start = end + 2000 * rng.between(1, 4)
    }
  }

  bench
}

// Adding the drain moves no cost beyond the noise, and changes no tail and no verdict, except that
// the finding at `unsure` turns to that. It's reported as one period, with its own times and power.
fn expect_harmless(bench: Bench, start: Int, end: Int, power: Int, unsure: Int? = none) {
  var drained = copy bench
  drained.draw(start, end, power)
  (healthy, run) = (Run(bench), Run(drained))
  (before, after) = (healthy.results.findings, run.results.findings)
  expect after.map(finding => finding.states) == before.map(finding => finding.states)
  for at, finding in after {
    expect F64((finding.corrected - before[at].corrected).abs()) <= 10.0 + 2000.0 * bench.noise
    expect finding.verdict == if at == unsure { :unsure } else { before[at].verdict }
  }

  expect run.rough_tails().map(tail => tail.1) == healthy.rough_tails().map(tail => tail.1)
  found = run.periods()
  expect found.size == 1
  (from, to, drawn) = found[0]
  expect (from - start).abs() <= 100 and (to - end).abs() <= 100
  expect F64((drawn - power).abs()) <= bench.noise
}

type OddSecond = Int where 3 <= it <= 115 and it % 2 == 1
type LockPower = Int where 30 <= it <= 400

test "a steady drain is harmless, whichever states it covers" (
  seed: u16,
  one: OddSecond,
  other: OddSecond,
  power: LockPower,
  is_noisy: Bool,
) {
  if one == other or (one - other).abs() > 108 { return }
  bench = random_phone(seed, if is_noisy { 2.0 } else { 0.0 })
  expect_harmless(bench, 1000 * min(one, other), 1000 * max(one, other), power)
}

type HealthySeconds = Int where 13 <= it <= 115 and it % 2 == 1

test "a steady drain is harmless if it leaves a tenth of the log, at either end" (
  seed: u16,
  healthy: HealthySeconds,
  is_released: Bool,
  power: LockPower,
  is_noisy: Bool,
) {
  (start, end) = if is_released { (0, 120 - healthy) } else { (healthy, 120) }
  bench = random_phone(seed, if is_noisy { 2.0 } else { 0.0 })
  expect_harmless(bench, 1000 * start, 1000 * end, power)
}

test "a steady drain is one period, even through a state whose noise hides it" {
  var bench = Bench { ..screen_and_cpu(), noise: 1.0 }, rng = random.new(1)
  bench.switched("camera", 900)
  bench.use("camera", "on", 27_000, 37_000)
  for start in 27_000..37_000 by 100 {
    jitter = rng.between(-500, 500)
    bench.draw(start + 50, start + 150, jitter)
  }

  bench.draw(25_550, 38_550, 40)
  expect Run(bench).periods().map(each => (each.0, each.1)) == [(25_550, 38_550)]
}

test "a weak drain in a noisy run is found, though the states in it overlap briefly" {
  var bench = Bench { ..Bench(120_000), noise: 20.0, seed: each(0..10) }
  for (name, power) in [("gps", 60), ("radio", 690)] { bench.switched(name, power) }
  for (start, end) in [(79_900, 82_400), (84_700, 89_400)] { bench.use("gps", "on", start, end) }
  for (start, end) in [(82_600, 85_600), (93_800, 96_500), (101_500, 105_900)] {
    bench.use("radio", "on", start, end)
  }

  bench.draw(71_000, 104_800, 50)
  run = Run(bench)
  expect run.results.unexplained.size == 1
  for finding in run.results.findings[2..] {
    expect finding.estimate is some(estimate) and (finding.corrected - estimate).abs() < 10_000
  }
}

test "a stuck wake lock in a noisy ten-minute run gets no right estimate called wrong" {
  var bench = Bench { ..Bench(600_000), period: 100, noise: 10.0, seed: each(0..3) }
  bench.state("cpu", "idle", 30, 30)
  for (name, power, first) in [("screen", 300, 40_000), ("gps", 60, 300_000)] {
    bench.switched(name, power)
    for start in first..first + 150_000 by 50_000 { bench.use(name, "on", start, start + 25_000) }
  }

  (start, end) = each((280_000, 450_000), (80_000, 600_000), (0, 520_000))
  bench.draw(start, end, 80)
  run = Run(bench)
  for finding in run.results.findings {
    estimate = finding.estimate else continue
    expect finding.verdict == :right and (finding.corrected - estimate).abs() < 2000
  }

  [(from, to, power)] = run.periods() else panic("there should be one")
  expect (from - start).abs() <= 300 and (to - end).abs() <= 300 and (power - 80).abs() <= 2
}

// At one sample a second, no slice lies within a second of a logged change.
test "a wake lock may start and stop just one sample from logged changes" with scenarios {
  var bench = screen_then_gps()
  (start, end) =
    each((43_000, 98_000), (42_000, 100_000), (51_000, 73_000), (10_000, 43_000), (25_000, 71_000))
  bench.draw(start, end, 80)
  with_bench(bench, () => {
    expect run_command(arguments).stdout.starts_with("Wrong estimates\n  None found.\n")
  })
}

test "a steady drain may start or stop with a state, even one that's used only once" {
  var bench = Bench { ..screen_and_cpu(), period: 100 }
  bench.switched("gps", 60)
  bench.use("gps", "on", 29_000, 35_000)
  (start, end) = each(
    (29_000, 38_000),
    (27_000, 35_000),
    (35_000, 38_000),
    (27_000, 29_000),
    (30_000, 35_000),
    (29_000, 34_000),
  )

  // If the drain fills most of the use and no more, the GPS isn't switched during it.
  is_within_use = 29_000 <= start and end <= 35_000
  expect_harmless(bench, start, end, 80, unsure: if is_within_use { 4 } else { none })
}

test "a steady drain may start or stop with a state that only steps to another" {
  var bench = Bench { ..screen_and_cpu(), period: 100 }
  for (state, power) in [("off", 0), ("searching", 150), ("tracking", 60)] {
    bench.state("gps", state, power, power)
  }

  bench.use("gps", "searching", 29_000, 32_000)
  bench.use("gps", "tracking", 32_000, 35_000)
  (start, end) = each((29_000, 38_000), (27_000, 35_000), (27_000, 29_000), (35_000, 38_000))
  expect_harmless(bench, start, end, 80)
}

test "a weak steady drain may stop with a state, though a fit splits it between two steps" {
  var bench = Bench { ..Bench(120_000), period: 100 }
  for (state, power) in [("idle", 30), ("slow", 210), ("fast", 352)] {
    bench.state("cpu", state, power, power)
  }

  bench.use("cpu", "slow", 12_000, 18_000)
  bench.use("cpu", "fast", 18_000, 23_000)
  bench.use("cpu", "slow", 25_000, 28_000)
  expect_harmless(bench, each(4400, 9000, 15_000), 23_000, each(30, 35, 40))
}

test "a steady drain may stop just before a change that hardly moves the power" {
  var bench = Bench(120_000)
  for (name, estimate, actual, start) in [
    ("screen", 200, 125, 44_000),
    ("radio", 90, 130, 46_000),
  ] {
    bench.state(name, "off", 0, 0)
    bench.state(name, "on", estimate, actual)
    bench.use(name, "on", start, start + 2000)
  }

  expect_harmless(bench, 33_000, 45_550, 95)
}

// The GPS's estimate is wrong, so it can't help to find the cost.
test "a steady drain may start or stop a moment from the only use of a state" {
  var bench = Bench { ..screen_and_cpu(), period: 100 }
  bench.state("gps", "off", 0, 0)
  bench.state("gps", "on", 200, 60)
  bench.use("gps", "on", 29_000, 35_000)
  (start, end) = each((29_400, 38_000), (27_000, 34_600), (28_600, 38_000), (27_000, 35_400))
  expect_harmless(bench, start, end, 80)
}

// That's why docs/LIMITS.md has a limit for an edge at a change of a state whose estimate is wrong.
test "two phones with different costs can give the same files" {
  files = [(60, 29_000), (140, 35_000)][..].map(((cost, start)) => {
    var bench = screen_and_cpu()
    bench.state("gps", "off", 0, 0)
    bench.state("gps", "on", 100, cost)
    bench.use("gps", "on", 29_000, 35_000)
    bench.draw(start, 38_000, 80)
    bench.files()
  })

  expect files[0] == files[1]
}

test "a lock between a state's only two uses is harmless, whatever its estimate and length" {
  second = each(30_000, 100_000)
  expect_harmless(screen_at([10_000, second], each(300, 500)), 15_000, second, 80)
}

test "a lock between the markers, or around any two of a state's three uses, is harmless" {
  (start, end) = each((15_000, 100_000), (50_000, 105_000), (10_000, 55_000))
  expect_harmless(screen_at([10_000, 50_000, 100_000], 500), start, end, 80)

  var bench = Bench { length: 120_000, period: 100 }
  bench.state("cpu", "idle", 30, 30)
  for (from, to) in [(10_000, 12_000), (100_000, 103_000)] { bench.mark(from, to) }
  expect_harmless(bench, 12_000, 100_000, 80)
}

test "the estimate says whether locks fill a state's pauses, or one lock covers all its uses" {
  (estimate, cost, count) = each((300, 300, 3), (220, 220, 1), (500, 220, 1))
  var bench = screen_at([10_000, 30_000, 55_000, 90_000], estimate)
  for (start, end) in [(15_000, 30_000), (35_000, 55_000), (60_000, 90_000)] {
    bench.draw(start, end, 80)
  }

  run = Run(bench)
  expect (run.results.findings[2].corrected - 1000 * cost).abs() <= 10
  expect run.results.unexplained.size == count
}

test "a steady drain isn't taken for the tail of a state that's used during it" {
  var bench = Bench { ..Bench(120_000), period: 100 }
  for name in ["cpu", "camera"] { bench.switched(name, 500) }
  for start in [64_000, 79_000, 93_000] { bench.use("cpu", "on", start, start + 6000) }
  for start in [73_000, 88_000] { bench.use("camera", "on", start, start + 6000) }
  expect_harmless(bench, 56_000, 102_000, 80)
}

// A radio whose three tails are weak, and whose lulls differ widely in length.
fn weak_tailed_phone() -> Bench {
  var bench = Bench { ..Bench(120_000), period: 100 }
  bench.state("radio", "idle", 10, 10)
  bench.state("radio", "active", 700, 700)
  for end in [14_000, 30_000, 74_000] {
    bench.use("radio", "active", end - 4000, end)
    bench.draw(end, end + 4000, 60)
  }

  bench
}

test "a steady drain neither hides a tail nor changes it" (
  one: OddSecond,
  other: OddSecond,
  power: LockPower,
) {
  if one == other or (one - other).abs() > 90 { return }
  expect_harmless(weak_tailed_phone(), 1000 * min(one, other), 1000 * max(one, other), power)
}

test "a steady drain that starts in one tail and stops in another doesn't hide them" {
  (start, end, power) = each((15_000, 75_000, 42), (15_000, 75_000, 400), (17_000, 75_000, 60))
  expect_harmless(weak_tailed_phone(), start, end, power)
}

test "a steady drain that starts as a state ends doesn't give another state a tail" {
  var bench = Bench { length: 120_000, period: 1000 }
  bench.mark(3000, 7000)
  bench.mark(109_000, 115_000)
  uses = [
    ("gps", 60, [12_500, 26_200, 47_800][..]),
    ("radio", 690, [64_800][..]),
    ("cpu", 500, [63_700, 78_500, 92_900][..]),
    ("camera", 200, [73_700, 88_800][..]),
  ]
  for (name, power, starts) in uses {
    bench.switched(name, power)
    for start in starts { bench.use(name, "on", start, start + 6000) }
  }

  bench.draw(53_800, 101_800, 400)
  run = Run(bench)
  expect run.verdicts()[2..] == ["60 60 right", "690 690 right", "500 500 right", "200 200 right"]
  expect run.tails().is_empty()
}

test "a lock isn't taken for a tail and a drain because a gap splits it" {
  var bench = Bench { ..Bench(120_000), period: 100, gaps: [(70_000, 72_000)] }
  for (state, power) in [("idle", 30), ("slow", 130), ("fast", 280)] {
    bench.state("cpu", state, power, power)
  }

  bench.use("cpu", "fast", 26_000, 30_000)
  for start in [30_000, 40_000] { bench.use("cpu", "slow", start, start + 6000) }
  bench.draw(36_000, 117_700, 170)
  run = Run(bench)
  expect run.tails().is_empty()
  expect run.periods() == [(36_100, 69_900, 170), (72_000, 117_600, 170)]
}
