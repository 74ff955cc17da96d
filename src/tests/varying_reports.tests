// How the report shows states that vary. varying.tests has the analysis behind it.
import server/scenarios { run_command }
import /src/main { with_bench }
import ./support/command { arguments, expect_varying_report, section_in }
import ./support/phones { scripted_phone }

const six_swings: List<Int> = [0, 50, -50, -50, 50, 0]
const eight_swings: List<Int> = [0, 0, 60, -60, -60, 60, 0, 0]
const sixteen_swings: List<Int> = [0, 0, 1, -1, -1, 1, 0, 0, 0, 1, -1, -1, 1, 0, 0, 0]

test "a screen that varies gets its mean cost, and no drain" with scenarios {
  var bench = scripted_phone()
  bench.switched("screen", 300)
  bench.switched("gps", 60)
  for (second, excess) in [(11, -15), (26, 5), (41, 15), (56, -5)] {
    bench.use_varying("screen", "on", second, excess, eight_swings)
  }

  for start in [70_000, 84_000] { bench.use("gps", "on", start, start + 6000) }
  expect_varying_report(
    bench,
    "screen=30",
    "varying_screen",
    """
      Costs
        screen on   32.000        300.0         300.0  19.4  ok
      Varying power
        screen on             4      285.0       315.0          90.0
      Unexplained drain
        None found.
      """,
  )
}

test "a varying state's estimate is wrong if it's further off than its margin" with scenarios {
  var bench = scripted_phone()
  bench.state("cpu", "busy", 900, 630)
  bench.switched("screen", 300)
  for (second, excess) in [(11, 35), (32, 15), (54, 5), (76, 25)] {
    bench.use_varying("screen", "on", second, excess, six_swings)
  }

  for (second, excess) in [(21, -90), (43, 30), (65, 90), (87, -30)] {
    bench.use_varying("cpu", "busy", second, excess, six_swings)
  }

  expect_varying_report(
    bench,
    "screen=30,cpu=25",
    "varying_wrong_estimate",
    """
      Costs
        cpu busy    24.000        900.0         630.0  116.2  too high
        screen on   24.000        300.0         320.0   19.4  unsure
      Varying power
        cpu busy              4      540.0       720.0         150.0
        screen on             4      305.0       335.0          96.0
      """,
  )
}

test "a drain outside the allowance is measured from the fitted costs" with scenarios {
  var bench = scripted_phone()
  bench.switched("screen", 300)
  bench.use_varying("screen", "on", 10, 0, sixteen_swings.map(sign => 80 * sign))
  bench.use("screen", "on", 31_000, 47_000)
  bench.draw(34_000, 37_000, 100)
  bench.draw(41_000, 44_000, -100)
  bench.use("screen", "on", 52_000, 68_000)
  bench.vary(53_000, [70, -70, 0, 0, 200, 200, 200, 200, 200, 0, 0, 0, -70, 70])
  bench.use_varying("screen", "on", 73, 0, [
    0, 0, 0, 0, 80, -80, -80, 80, 0, 0, 80, -80, -80, 80, 0, 0,
  ])
  expect_varying_report(
    bench,
    "screen=30",
    "varying_with_drain",
    """
      Varying power
        screen on             4      300.0       300.0          90.0
      Unexplained drain
        57.000 to 62.000  59.000 to 64.000       5.000  200.0  +1,000,000
      """,
  )
}

test "the report says which rows need more measurements, and which can't vary" with scenarios {
  var bench = scripted_phone(200_000)
  bench.switched("radio", 700, "idle", "active")
  bench.switched("gps", 60)
  bench.switched("compass", 15)
  for (second, excess) in [(12, -40), (24, 60), (37, -20)] {
    bench.use_varying("radio", "active", second, excess, six_swings)
  }

  for name in ["gps", "compass"] { bench.use(name, "on", 50_000, 170_000) }
  for second in [55, 62, 70, 85, 94, 101, 116, 123, 131, 145, 153, 161] {
    bench.vary(1000 * second, [28, -28, -28, 28])
  }

  expect_varying_report(
    bench,
    "compass=10,gps=40,radio=20,cpu=50",
    "varying_too_few_uses",
    """
      Costs
        radio active          18.000        700.0         700.0     ?  unsure
      Varying power
        radio active                    3      660.0       760.0         140.0
        gps on + compass on             4       75.0        75.0          30.0
        radio active needs at least 4 measurements.
        cpu has no measured state that can vary.
      """,
  )
}

test "a steady state that's only used beside a varying one needs four measurements" with scenarios {
  var bench = scripted_phone(160_000)
  bench.switched("screen", 300)
  bench.switched("radio", 700, "idle", "active")
  bench.switched("gps", 60)
  bench.use_varying("screen", "on", 10, 0, sixteen_swings.map(sign => 70 * sign))
  bench.use_varying("screen", "on", 31, 0, [
    0, 50, -50, 0, 0, 0, 70, -70, -70, 70, 0, 0, 0, -50, 50, 0,
  ])
  bench.use_varying("screen", "on", 52, 0, [
    0, -60, 60, 0, 0, 0, 40, -40, -40, 40, 0, 0, 0, 60, -60, 0,
  ])
  bench.use_varying("screen", "on", 73, 0, [
    0, 0, 0, 0, 70, -70, -70, 70, 0, 0, 70, -70, -70, 70, 0, 0,
  ])
  for start in [36_000, 57_000] { bench.use("gps", "on", start, start + 6000) }
  for (start, end) in [(96_000, 100_000), (113_000, 118_000), (132_000, 136_000)] {
    bench.use("radio", "active", start, end)
    bench.draw(end, end + 8000, 250)
  }

  expect_varying_report(
    bench,
    "screen=30",
    "varying_beside_steady",
    """
      Costs
        gps on         12.000         60.0          60.0     ?  unsure
      Varying power
        screen on             4      300.0       300.0          90.0
        gps on needs at least 4 measurements.
      """,
  )
}

test "there's no table of varying power if no row varies" with scenarios {
  var bench = scripted_phone()
  bench.switched("screen", 300)
  bench.switched("doze", 5)
  bench.use("doze", "on", 0, 20_000)
  bench.use("screen", "on", 20_000, 60_000)
  bench.use("doze", "on", 60_000, 110_000)
  with_bench(bench, () => {
    report = run_command("{arguments} --varies screen=30,cpu=1").stdout
    expect section_in(report, "Costs")[1].starts_with("  baseline + screen on ")
    expect section_in(report, "Varying power") == [
      "  cpu has no measured state that can vary.",
      "  screen has no measured state that can vary.",
    ]
  })
}

test "a row whose every use is left out has no lowest or highest measurement" with scenarios {
  var bench = scripted_phone()
  bench.switched("screen", 300)
  bench.use_varying("screen", "on", 20, 0, eight_swings)
  bench.draw(28_000, 50_000, 40)
  with_bench(bench, () => {
    expect section_in(run_command("{arguments} --varies screen=30").stdout, "Varying power")[1..]
      == [
        "  screen on             0          -           -          90.0",
        "  screen on needs at least 4 measurements.",
      ]
  })
}

test "a drain that's seen on both sides of a varying use runs through it" with scenarios {
  var bench = scripted_phone()
  bench.switched("screen", 300)
  for (second, excess) in [(11, -5), (33, 15), (48, -15), (78, 5)] {
    bench.use_varying("screen", "on", second, excess, eight_swings)
  }

  bench.draw(26_000, 64_000, 40)
  expect_varying_report(
    bench,
    "screen=30",
    "varying_drain_on_both_sides",
    """
      Varying power
        screen on             4      285.0       315.0          90.0
      Unexplained drain
        26.000 to 64.000  28.000 to 66.000      38.000  40.0  +1,520,000
      """,
  )
}

test "a drain that's seen on one side of a varying use has that use left out of the fit"
    with scenarios {
  var bench = scripted_phone()
  bench.switched("screen", 300)
  for (second, excess) in [(11, -15), (24, 5), (37, 15)] {
    bench.use_varying("screen", "on", second, excess, eight_swings)
  }

  bench.use_varying("screen", "on", 52, 0, [0, 0, 20, -20, -20, 20, 0, 0])
  bench.use_varying("screen", "on", 84, -5, eight_swings)
  bench.draw(56_000, 74_000, 40)
  expect_varying_report(
    bench,
    "screen=30",
    "varying_drain_on_one_side",
    """
      Costs
        screen on   40.000        300.0         300.0  19.4  ok
      Varying power
        screen on             4      285.0       315.0          90.0
      Unexplained drain
        61.000 to 74.000  63.000 to 76.000      13.000  40.0  +520,000
      """,
  )
}
