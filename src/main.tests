// These tests run the real main on a simulated machine.
import server/scenarios { CommandResult, run_command, write_file }
import ./bench { Bench }
import ./tests/support/command { arguments, expect_varying_report, section_in }
import ./tests/support/phones { scripted_phone, untidy_phone }

pub fn with_bench(bench: Bench, scene: fn()) {
  scenarios.run(main, autostart: false, () => {
    for (name, contents) in bench.files() { write_file(name, contents) }
    scene()
  })
}

fn with_files(scene: fn()) { with_bench(untidy_phone(), scene) }

fn expect_refusal(file: Str, contents: Str, reason: Str) {
  with_files(() => {
    write_file(file, contents)
    expect run_command(arguments)
      == CommandResult { exit_code: 2, stderr: "meterfit: {file}: {reason}\n" }
  })
}

test "the whole report" with scenarios {
  with_files(() => {
    expect run_command(arguments).stdout == """
      Wrong estimates
        screen on draws 420.0 mW, not 300.0: the phone counts 1.080 J too little.
        radio active + gps on lingers for 2.0 s: the phone counts 1.000 J too little.

      Costs
        State                  Time s  Estimate mW  Corrected mW  ± mW  Verdict
        baseline               39.000         20.0          20.0   0.0  ok
        marker on               2.000            -        2000.0   0.0  no estimate
        screen on               9.000        300.0         420.0   0.0  too low
        radio active + gps on   7.000        650.0         660.0   0.0  ok
        The baseline is the phone at rest: screen off, radio idle, gps off.
        Other rows take the phone's estimates for those resting states as right.
        States joined by + can't be told apart in this run, so they share one cost.
        Not measured, being unused, unrecorded or too brief: screen dim.

      Lingering power
        After                  While                 Times   Lasting s  Extra mW  ± mW
        radio active + gps on  radio idle + gps off      2  0.0 to 2.0     250.0   0.0

      Unexplained drain
         Phone's clock s   Meter's clock s  Measured s     mW        µJ
        30.000 to 33.000  37.000 to 40.000       3.000  150.0  +450,000

      Energy
                                                            µJ
        Attributed                                  14,040,000
          baseline                                     780,000
          marker on                                  4,000,000
          screen on                                  3,780,000
          radio active + gps on                      4,480,000
          0.0 to 2.0 s after radio active + gps on   1,000,000
        Remainder                                     +530,000
          before or after the log                      +80,000
          in unexplained periods                      +450,000
          scattered                                          0
        Meter's total                               14,570,000

      Alignment
        Found 2 of 2 markers, to within 0.000 s.
        The log runs from 7.000 to 47.000 s on the meter's clock.
        The markers show no drift between the clocks.

      Recording
        The meter measured 43.000 s, and the costs rest on 33.200 s of that.
        Gap from 15.000 to 16.000 s on the meter's clock, excluded.

      """
  })
}

test "each option has its effect" with scenarios {
  (option, exit_code, words) = each(
    ("--tolerance 50", 0, "420.0   0.0  ok"),
    ("--min-drain 151", 0, "Unexplained drain\n  None found."),
    ("--max-step 1s", 0, "The meter measured 44.000 s"),
    ("--marker-rise 2001", 1, "its markers aren't in the recording"),
    ("--settle 1m", 1, "no state lasts long enough"),
    ("--max-step 0s", 2, "must be above 0s"),
  )
  with_files(() => {
    run = run_command("{arguments} {option}")
    expect run.exit_code == exit_code and (run.stdout + run.stderr).contains(words)
  })
}

test "a bad meter file is refused, with its line" with scenarios {
  (contents, reason) = each(
    ("", "there are fewer than two samples"),
    ("time_s,power_mw\n1,5\n", "there are fewer than two samples"),
    ("time_s,amps\n1,5\n", "line 2: the header has no column named power_mw"),
    ("time_s,power_mw\n1,5\n\n1,6\n", "line 4: time_s isn't later than in the row before"),
    ("time_s,power_mw\nnoon,5\n", "line 2: time_s isn't a number from -1e10 to 1e10"),
    ("time_s,power_mw\n1,1e30\n", "line 2: power_mw isn't a number from -1e9 to 1e9"),
    (
      "time_s,power_mw\n1,5\n2\n3,5\n",
      "line 3: a row has a different number of cells than the header",
    ),
    ("time_s,power_mw\n1,\"5\n", "line 2: a quote isn't closed"),
  )
  expect_refusal("meter.csv", contents, reason)
}

test "a bad profile is refused, with its line" with scenarios {
  (rows, reason) = each(
    ("screen,on,-1", "line 2: power_mw is negative"),
    ("screen,on,1\nscreen,on,2", "line 3: screen on is listed twice"),
    (",on,1", "line 2: a name is blank"),
    ("marker,on,1", "line 2: the name marker is reserved for the marker pulses"),
  )
  expect_refusal("profile.csv", "component,state,power_mw\n{rows}\n", reason)
}

test "a bad log is refused, with its line" with scenarios {
  (rows, reason) = each(
    ("1,screen,on\n1,screen,off", "the log covers no time"),
    ("2,screen,on\n1,screen,off", "line 3: time_s is earlier than in the row before"),
    ("1,screen,up", "line 2: the profile has no estimate for screen up"),
  )
  expect_refusal("log.csv", "time_s,component,state\n{rows}\n", reason)
}

test "a missing file is refused" with scenarios {
  with_files(() => {
    expect run_command(arguments.replace("meter.csv", "x"))
      == CommandResult { exit_code: 2, stderr: "meterfit: x: no such file or folder\n" }
  })
}

test "a bad item of --varies is refused by name" with scenarios {
  (list, item, reason) = each(
    ("screen", "screen", "isn't a component and a percentage, as in screen=30"),
    ("screen=30,", "", "isn't a component and a percentage, as in screen=30"),
    ("gps=5,screen=0", "screen=0", "needs a whole percentage from 1 to 100"),
    ("screen=101", "screen=101", "needs a whole percentage from 1 to 100"),
    ("screen=30,torch=10", "torch=10", "names no component of the profile"),
    ("=10", "=10", "names no component of the profile"),
    ("marker=10", "marker=10", "names the marker, which can't vary"),
    ("gps=5 --varies gps=6", "gps=6", "repeats a component"),
    ("screen=30,gps=5,screen=20", "screen=20", "repeats a component"),
  )

  with_files(() => {
    expect run_command("{arguments} --varies {list}")
      == CommandResult { exit_code: 2, stderr: "meterfit: --varies: '{item}' {reason}\n" }
  })
}

const six_swings: List<Int> = [0, 50, -50, -50, 50, 0]
const eight_swings: List<Int> = [0, 0, 60, -60, -60, 60, 0, 0]
const sixteen_swings: List<Int> = [0, 0, 1, -1, -1, 1, 0, 0, 0, 1, -1, -1, 1, 0, 0, 0]

test "a screen that varies gets its mean cost, and no drain" with scenarios {
  var bench = scripted_phone()
  bench.switched("screen", 300)
  bench.switched("gps", 60)
  for (second, excess) in [(11, -15), (26, 5), (41, 15), (56, -5)] {
    bench.use_varying("screen", "on", second, excess, eight_swings)
  }

  for start in [70_000, 84_000] { bench.use("gps", "on", start, start + 6000) }
  expect_varying_report(
    bench,
    "screen=30",
    "varying_screen",
    """
      Costs
        screen on   32.000        300.0         300.0  19.4  ok
      Varying power
        screen on             4      285.0       315.0          90.0
      Unexplained drain
        None found.
      """,
  )
}

test "a varying state's estimate is wrong if it's further off than its margin" with scenarios {
  var bench = scripted_phone()
  bench.state("cpu", "busy", 900, 630)
  bench.switched("screen", 300)
  for (second, excess) in [(11, 35), (32, 15), (54, 5), (76, 25)] {
    bench.use_varying("screen", "on", second, excess, six_swings)
  }

  for (second, excess) in [(21, -90), (43, 30), (65, 90), (87, -30)] {
    bench.use_varying("cpu", "busy", second, excess, six_swings)
  }

  expect_varying_report(
    bench,
    "screen=30,cpu=25",
    "varying_wrong_estimate",
    """
      Costs
        cpu busy    24.000        900.0         630.0  116.2  too high
        screen on   24.000        300.0         320.0   19.4  unsure
      Varying power
        cpu busy              4      540.0       720.0         150.0
        screen on             4      305.0       335.0          96.0
      """,
  )
}

test "a drain outside the allowance is measured from the fitted costs" with scenarios {
  var bench = scripted_phone()
  bench.switched("screen", 300)
  bench.use_varying("screen", "on", 10, 0, sixteen_swings.map(sign => 80 * sign))
  bench.use("screen", "on", 31_000, 47_000)
  bench.draw(34_000, 37_000, 100)
  bench.draw(41_000, 44_000, -100)
  bench.use("screen", "on", 52_000, 68_000)
  bench.vary(53_000, [70, -70, 0, 0, 200, 200, 200, 200, 200, 0, 0, 0, -70, 70])
  bench.use_varying("screen", "on", 73, 0, [
    0, 0, 0, 0, 80, -80, -80, 80, 0, 0, 80, -80, -80, 80, 0, 0,
  ])
  expect_varying_report(
    bench,
    "screen=30",
    "varying_with_drain",
    """
      Varying power
        screen on             4      300.0       300.0          90.0
      Unexplained drain
        57.000 to 62.000  59.000 to 64.000       5.000  200.0  +1,000,000
      """,
  )
}

test "the report says which rows need more measurements, and which can't vary" with scenarios {
  var bench = scripted_phone(200_000)
  bench.switched("radio", 700, "idle", "active")
  bench.switched("gps", 60)
  bench.switched("compass", 15)
  for (second, excess) in [(12, -40), (24, 60), (37, -20)] {
    bench.use_varying("radio", "active", second, excess, six_swings)
  }

  for name in ["gps", "compass"] { bench.use(name, "on", 50_000, 170_000) }
  for second in [55, 62, 70, 85, 94, 101, 116, 123, 131, 145, 153, 161] {
    bench.vary(1000 * second, [28, -28, -28, 28])
  }

  expect_varying_report(
    bench,
    "compass=10,gps=40,radio=20,cpu=50",
    "varying_too_few_uses",
    """
      Costs
        radio active          18.000        700.0         700.0     ?  unsure
      Varying power
        radio active                    3      660.0       760.0         140.0
        gps on + compass on             4       75.0        75.0          30.0
        radio active needs at least 4 measurements.
        cpu has no measured state that can vary.
      """,
  )
}

test "a steady state that's only used beside a varying one needs four measurements" with scenarios {
  var bench = scripted_phone(160_000)
  bench.switched("screen", 300)
  bench.switched("radio", 700, "idle", "active")
  bench.switched("gps", 60)
  bench.use_varying("screen", "on", 10, 0, sixteen_swings.map(sign => 70 * sign))
  bench.use_varying("screen", "on", 31, 0, [
    0, 50, -50, 0, 0, 0, 70, -70, -70, 70, 0, 0, 0, -50, 50, 0,
  ])
  bench.use_varying("screen", "on", 52, 0, [
    0, -60, 60, 0, 0, 0, 40, -40, -40, 40, 0, 0, 0, 60, -60, 0,
  ])
  bench.use_varying("screen", "on", 73, 0, [
    0, 0, 0, 0, 70, -70, -70, 70, 0, 0, 70, -70, -70, 70, 0, 0,
  ])
  for start in [36_000, 57_000] { bench.use("gps", "on", start, start + 6000) }
  for (start, end) in [(96_000, 100_000), (113_000, 118_000), (132_000, 136_000)] {
    bench.use("radio", "active", start, end)
    bench.draw(end, end + 8000, 250)
  }

  expect_varying_report(
    bench,
    "screen=30",
    "varying_beside_steady",
    """
      Costs
        gps on         12.000         60.0          60.0     ?  unsure
      Varying power
        screen on             4      300.0       300.0          90.0
        gps on needs at least 4 measurements.
      """,
  )
}

test "there's no table of varying power if no row varies" with scenarios {
  var bench = scripted_phone()
  bench.switched("screen", 300)
  bench.switched("doze", 5)
  bench.use("doze", "on", 0, 20_000)
  bench.use("screen", "on", 20_000, 60_000)
  bench.use("doze", "on", 60_000, 110_000)
  with_bench(bench, () => {
    report = run_command("{arguments} --varies screen=30,cpu=1").stdout
    expect section_in(report, "Costs")[1].starts_with("  baseline + screen on ")
    expect section_in(report, "Varying power") == [
      "  cpu has no measured state that can vary.",
      "  screen has no measured state that can vary.",
    ]
  })
}

test "a drain that's seen on both sides of a varying use runs through it" with scenarios {
  var bench = scripted_phone()
  bench.switched("screen", 300)
  for (second, excess) in [(11, -5), (33, 15), (48, -15), (78, 5)] {
    bench.use_varying("screen", "on", second, excess, eight_swings)
  }

  bench.draw(26_000, 64_000, 40)
  expect_varying_report(
    bench,
    "screen=30",
    "varying_drain_on_both_sides",
    """
      Varying power
        screen on             4      285.0       315.0          90.0
      Unexplained drain
        26.000 to 64.000  28.000 to 66.000      38.000  40.0  +1,520,000
      """,
  )
}

test "a drain that's seen on one side of a varying use has that use left out of the fit"
    with scenarios {
  var bench = scripted_phone()
  bench.switched("screen", 300)
  for (second, excess) in [(11, -15), (24, 5), (37, 15)] {
    bench.use_varying("screen", "on", second, excess, eight_swings)
  }

  bench.use_varying("screen", "on", 52, 0, [0, 0, 20, -20, -20, 20, 0, 0])
  bench.use_varying("screen", "on", 84, -5, eight_swings)
  bench.draw(56_000, 74_000, 40)
  expect_varying_report(
    bench,
    "screen=30",
    "varying_drain_on_one_side",
    """
      Costs
        screen on   40.000        300.0         300.0  19.4  ok
      Varying power
        screen on             4      285.0       315.0          90.0
      Unexplained drain
        61.000 to 74.000  63.000 to 76.000      13.000  40.0  +520,000
      """,
  )
}

test "a row whose every use is left out has no lowest or highest measurement" with scenarios {
  var bench = scripted_phone()
  bench.switched("screen", 300)
  bench.use_varying("screen", "on", 20, 0, eight_swings)
  bench.draw(28_000, 50_000, 40)
  with_bench(bench, () => {
    expect section_in(run_command("{arguments} --varies screen=30").stdout, "Varying power")[1..]
      == [
        "  screen on             0          -           -          90.0",
        "  screen on needs at least 4 measurements.",
      ]
  })
}

test "a log whose time goes back partway through is refused, with that line" with scenarios {
  rows = "0,radio,idle\n0,screen,off\n3,marker,on\n7,marker,off\n22,screen,on\n21,screen,off"
  expect_refusal(
    "log.csv",
    "time_s,component,state\n{rows}\n40,screen,on\n",
    "line 7: time_s is earlier than in the row before",
  )
}
