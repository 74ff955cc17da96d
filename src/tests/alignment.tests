// Aligning the clocks, and refusing to. align.tests has the search for the markers by itself.
import server/scenarios { run_command }
import /src/align
import /src/bench { Bench }
import /src/main { with_bench }
import ./support/command { arguments, expect_profile, expect_report, printing }
import ./support/phones { bright_screen, untidy_phone }
import ./support/runs { Run }

test "a log that can't be aligned gives a reason and no report" with scenarios {
  var bench = Bench { length: 10_000 }
  bench.mark(1000, 2000)
  reason = each("it needs at least two markers", "its markers fit in more than one way")
  if reason.contains("fit") {
    bench.mark(4000, 5000)
    bench.draw(7000, 8000, 2000)
  }

  with_bench(bench, () => {
    run = run_command(arguments)
    expect run.exit_code == 1 and run.stdout == "" and run.stderr.contains(reason)
  })
}

// The meter was started after the first two markers, and stopped before the last two. Two of the
// radio's uses happen to be shaped like the first two.
test "a recording without the markers isn't aligned on other activity" with scenarios {
  var bench = Bench { ..Bench(120_000), gaps: [(-2000, 8000), (110_000, 123_000)] }
  bench.mark(4000, 5100)
  bench.mark(113_000, 113_900)
  bench.state("radio", "idle", 20, 20)
  bench.state("radio", "active", 900, 900)
  for at in 0..20 {
    start = 10_000 + 4100 * at + at * at % 7 * 200
    bench.use("radio", "active", start, start + 600 + at % 6 * 100)
  }

  bench.use("radio", "active", 95_000, 95_700)
  bench.use("radio", "active", 98_000, 99_100)
  with_bench(bench, () => {
    run = run_command(arguments)
    expect run.stdout == "" and run.exit_code == 1
    expect run.stderr.contains("its markers only fit pulses that may be other activity")
  })
}

// The drift that's allowed over so long a run lets the last burst stand in for the lost marker.
test "a burst isn't taken for the only marker at one end" {
  var bench = Bench { ..Bench(2_400_000), period: 100, gaps: [(2_397_500, 2_403_000)] }
  bench.state("cpu", "idle", 20, 20)
  bench.state("cpu", "busy", 900, 900)
  for start in 15_500..=2_395_500 by 10_000 { bench.use("cpu", "busy", start, start + 1300) }
  expect Run(bench) fails align.NotAligned.unconfirmed
}

test "a large drift needs --max-drift" with scenarios {
  with_bench(Bench { ..untidy_phone(), drift: -0.02 }, () => {
    expect run_command(arguments).exit_code == 1
    expect run_command("{arguments} --max-drift 30000").stdout.contains("20000.0 ppm slow")
  })
}

test "a meter whose clock gains 2% gives the true cost, if --max-drift allows that" with scenarios {
  expect_profile(
    Bench { ..bright_screen(), drift: 0.02 },
    ["cpu,idle,30", "screen,off,0", "screen,on,420"],
    options: " --max-drift 30000",
  )
}

test "markers at only one end get a warning" with scenarios {
  var bench = Bench { length: 30_000 }
  bench.mark(1000, 2000)
  bench.mark(3000, 3500)
  with_bench(bench, () => {
    expect run_command(arguments).stdout.contains("Warning: those markers")
  })
}

test "markers that span under half of the log still get a report, with a warning" with scenarios {
  expect_report(
    bright_screen(second_marker: 11_000),
    "markers_at_one_end",
    """
      Wrong estimates
        screen on draws 420.0 mW, not 300.0: the phone counts 2.520 J too little.
      Alignment
        Warning: those markers span under half of the log, so the rest may be misaligned.
      """,
  )
}

// There are 80 markers, one every 20 s, and gaps hide these two.
fn metronome(hidden: [Int]) -> Bench {
  var bench = Bench { length: 1_600_000, period: 1000, offset: 2000 }
  for at in 0..80 { bench.mark(4000 + 20_000 * at, 8000 + 20_000 * at) }
  bench.gaps = hidden.map(at => (3000 + 20_000 * at, 9000 + 20_000 * at))
  bench.state("cpu", "idle", 30, 30)
  bench.switched("radio", 700, "idle", "active")
  for start in 32_000..1_500_000 by 120_000 { bench.use("radio", "active", start, start + 7000) }
  bench
}

test "two gaps among many even markers don't move the log" with scenarios {
  expect_profile(metronome([5, 10]), ["cpu,idle,30", "radio,idle,0", "radio,active,700"])
}

test "gaps among many even markers leave two ways to align the log if one hides the last"
    with scenarios {
  with_bench(metronome([5, 79]), () => {
    run = run_command(printing)
    expect run.exit_code == 1 and run.stdout == ""
    expect run.stderr.contains("its markers fit in more than one way")
  })
}
