// Which state of a component rests, and what a wrong baseline may explain.
import server/scenarios { run_command, write_file }
import /src/bench { Bench }
import /src/main { with_bench }
import ./support/command { arguments, expect_printed, expect_report, section_in }
import ./support/phones { screen_and_cpu, screen_and_cpu_costs, two_speeds }
import ./support/runs { Run }

test "a state that draws less than the supposed rest becomes the rest" {
  var bench = screen_and_cpu()
  bench.state("link", "wifi", 100, 300)
  bench.state("link", "cell", 150, 150)
  bench.use("link", "cell", 10_000, 30_000)
  run = Run(bench)
  expect run.added_powers() == ["base 170"] + screen_and_cpu_costs[1..] + ["link wifi 150"]
  expect run.verdicts()[4] == "100 300 too_low"
  expect run.periods().is_empty()
}

test "a state that draws the same as its rest doesn't replace it" {
  var bench = screen_and_cpu()
  bench.state("link", "wifi", 100, 100)
  bench.state("link", "cell", 150, 100)
  bench.use("link", "cell", 10_000, 30_000)
  expect Run(bench).verdicts()[4] == "150 100 too_high"
}

test "a rest that's estimated at zero gives way to a state that draws just --min-drain less" {
  (actual, rest) = each((29, "link on"), (30, "link off"))
  var bench = screen_and_cpu()
  bench.state("link", "off", 10, 10)
  bench.state("link", "on", 0, actual)
  for start in [10_000, 30_000] { bench.use("link", "on", start, start + 6000) }
  expect bench.profile().label(Run(bench).results.solution.model.rests[3]) == rest
}

test "an active state whose estimate is 0 is corrected, and gets no tail" with scenarios {
  var bench = Bench { length: 130_000, period: 1000, offset: 2000 }
  for (start, end) in [(3, 7), (113, 116), (119, 127)] { bench.mark(1000 * start, 1000 * end) }
  bench.state("cpu", "idle", 30, 30)
  bench.state("screen", "off", 0, 0)
  bench.state("screen", "on", 0, 400)
  bench.state("radio", "idle", 10, 10)
  bench.state("radio", "active", 0, 700)
  for (start, end) in [(11, 17), (40, 47), (72, 78)] {
    bench.use("screen", "on", 1000 * start, 1000 * end)
  }

  for start in [24_000, 55_000, 86_000, 104_000] {
    bench.use("radio", "active", start, start + 5000)
  }

  with_bench(bench, () => {
    profile = bench.files()[0].1.replace("screen,off,0\nscreen,on,0", "screen,on,0\nscreen,off,0")
    write_file("profile.csv", profile)
    expect_printed(
      run_command(arguments),
      "zero_estimates",
      """
        Wrong estimates
          radio active draws 700.0 mW, not 0.0: the phone counts 14.000 J too little.
          screen on draws 400.0 mW, not 0.0: the phone counts 7.600 J too little.
        Costs
          The baseline is the phone at rest: cpu idle, screen off, radio idle.
        Lingering power
          None found.
        """,
    )
  })
}

test "a state whose first row comes a second into the log keeps its right estimate" with scenarios {
  var bench = Bench { length: 36_000, period: 100, offset: 2000 }
  bench.mark(2000, 3000)
  bench.mark(32_000, 34_000)
  bench.state("cpu", "idle", 30, 30)
  bench.state("wifi", "idle", 80, 80)
  bench.state("wifi", "off", 0, 0)
  bench.switched("gps", 60)
  for (start, end) in [(5000, 10_000), (13_000, 19_000), (24_000, 28_000)] {
    bench.use("gps", "on", start, end)
  }

  with_bench(bench, () => {
    on_time = run_command(arguments)
    expect section_in(on_time.stdout, "Wrong estimates") == ["  None found."]
    write_file("log.csv", bench.files()[1].1.replace("0e-3,wifi,idle\n0e-3,gps,off", "1,wifi,idle"))
    expect run_command(arguments) == on_time
  })
}

test "a resting estimate that's too low gets no other state blamed" with scenarios {
  expect_report(
    two_speeds(idle: 60, slow: 200, fast: 900, screen: 75),
    "baseline_too_low",
    """
      Wrong estimates
        baseline draws 60.0 mW, not 30.0: the phone counts 3.300 J too little.
        screen on draws 75.0 mW, not 100.0: the phone counts 0.350 J too much.
      Costs
        cpu slow    14.000        200.0         170.0   0.0  unsure
        cpu slow may be right, if the baseline's error is in its resting state.
      """,
  )
}

test "a resting estimate that's too high gets no other state blamed" with scenarios {
  expect_report(
    two_speeds(idle: 5, slow: 200, fast: 1200, screen: 100),
    "baseline_too_high",
    """
      Wrong estimates
        cpu fast draws 1225.0 mW, not 900.0: the phone counts 4.550 J too little.
        baseline draws 5.0 mW, not 30.0: the phone counts 2.750 J too much.
      Costs
        cpu slow    14.000        200.0         225.0   0.0  unsure
        cpu slow may be right, if the baseline's error is in its resting state.
      """,
  )
}

test "a state is still wrong if all of the baseline's error wouldn't make it right" with scenarios {
  expect_report(
    two_speeds(idle: 60, slow: 170, fast: 900, screen: 100),
    "baseline_excuses_too_little",
    """
      Wrong estimates
        baseline draws 60.0 mW, not 30.0: the phone counts 3.300 J too little.
        cpu slow draws 140.0 mW, not 200.0: the phone counts 0.840 J too much.
      """,
  )
}

// The last cell of each row of Costs after the marker's, and the lines on rows that may be right.
fn excuses_in(bench: Bench) -> (List<Text>, List<Text>) {
  var costs = List<Text>()
  with_bench(bench, () => { costs = section_in(run_command(arguments).stdout, "Costs") })
  rows = costs.filter(line => not line.ends_with("."))
  first = 1 + (rows.find_where(row => row.contains("marker on")) else panic("it has a row"))
  (
    rows[first..].map(row => copy (row.split_text("  ").last() else panic("it has cells"))),
    costs.last_items(costs.count(line => line.contains("may be right")))
      .map(line => copy line.trim().cut_text(" may be right").0),
  )
}

test "a part of the baseline's error may explain a state, and each gets its line" with scenarios {
  expect excuses_in(two_speeds(idle: 180, slow: 300, fast: 900, screen: 100))
    == (["unsure", "unsure", "ok"], ["cpu slow", "cpu fast"])
}

test "a resting state holds no more of the error than leaves its cost at zero" with scenarios {
  (slow, verdict) = each((220, "unsure"), (221, "too low"))
  var bench = two_speeds(idle: 0, slow: slow, fast: 900, screen: 100)
  bench.state("radio", "idle", 70, 0)
  expect excuses_in(bench).0 == [verdict, "ok", "ok"]
}

test "a baseline that's close enough excuses nothing" with scenarios {
  var bench = two_speeds(idle: 60, slow: 200, fast: 900, screen: 100)
  bench.state("radio", "idle", 400, 400)
  expect excuses_in(bench) == (["too high", "ok", "ok"], [])
}

test "the baseline's error may excuse a state even when the baseline is in a group" with scenarios {
  var bench = two_speeds(idle: 60, slow: 200, fast: 900, screen: 100)
  bench.switched("doze", 5)
  for (start, end) in [(0, 11_000), (18_000, 53_000), (60_000, 110_000)] {
    bench.use("doze", "on", start, end)
  }

  expect excuses_in(bench) == (["unsure", "ok"], ["cpu slow"])
}
