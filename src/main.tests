// The report's layout, the options and bad files. These run the real main on a simulated machine,
// as do many of the tests in tests/, which are by subject.
import server/scenarios { CommandResult, run_command, write_file }
import ./bench { Bench }
import ./tests/support/command { arguments }
import ./tests/support/phones { untidy_phone }

pub fn with_bench(bench: Bench, scene: fn()) {
  scenarios.run(main, autostart: false, () => {
    for (name, contents) in bench.files() { write_file(name, contents) }
    scene()
  })
}

fn with_files(scene: fn()) { with_bench(untidy_phone(), scene) }

fn expect_refusal(file: Str, contents: Str, reason: Str) {
  with_files(() => {
    write_file(file, contents)
    expect run_command(arguments)
      == CommandResult { exit_code: 2, stderr: "meterfit: {file}: {reason}\n" }
  })
}

test "the whole report" with scenarios {
  with_files(() => {
    expect run_command(arguments).stdout == """
      Wrong estimates
        screen on draws 420.0 mW, not 300.0: the phone counts 1.080 J too little.
        radio active + gps on lingers for 2.0 s: the phone counts 1.000 J too little.

      Costs
        State                  Time s  Estimate mW  Corrected mW  ± mW  Verdict
        baseline               39.000         20.0          20.0   0.0  ok
        marker on               2.000            -        2000.0   0.0  no estimate
        screen on               9.000        300.0         420.0   0.0  too low
        radio active + gps on   7.000        650.0         660.0   0.0  ok
        The baseline is the phone at rest: screen off, radio idle, gps off.
        Other rows take the phone's estimates for those resting states as right.
        States joined by + can't be told apart in this run, so they share one cost.
        Not measured, being unused, unrecorded or too brief: screen dim.

      Lingering power
        After                  While                 Times   Lasting s  Extra mW  ± mW
        radio active + gps on  radio idle + gps off      2  0.0 to 2.0     250.0   0.0

      Unexplained drain
         Phone's clock s   Meter's clock s  Measured s     mW        µJ
        30.000 to 33.000  37.000 to 40.000       3.000  150.0  +450,000

      Energy
                                                            µJ
        Attributed                                  14,040,000
          baseline                                     780,000
          marker on                                  4,000,000
          screen on                                  3,780,000
          radio active + gps on                      4,480,000
          0.0 to 2.0 s after radio active + gps on   1,000,000
        Remainder                                     +530,000
          before or after the log                      +80,000
          in unexplained periods                      +450,000
          scattered                                          0
        Meter's total                               14,570,000

      Alignment
        Found 2 of 2 markers, to within 0.000 s.
        The log runs from 7.000 to 47.000 s on the meter's clock.
        The markers show no drift between the clocks.

      Recording
        The meter measured 43.000 s, and the costs rest on 33.200 s of that.
        Gap from 15.000 to 16.000 s on the meter's clock, excluded.

      """
  })
}

test "each option has its effect" with scenarios {
  (option, exit_code, words) = each(
    ("--tolerance 50", 0, "420.0   0.0  ok"),
    ("--min-drain 151", 0, "Unexplained drain\n  None found."),
    ("--max-step 1s", 0, "The meter measured 44.000 s"),
    ("--marker-rise 2001", 1, "its markers aren't in the recording"),
    ("--settle 1m", 1, "no state lasts long enough"),
    ("--max-step 0s", 2, "must be above 0s"),
  )
  with_files(() => {
    run = run_command("{arguments} {option}")
    expect run.exit_code == exit_code and (run.stdout + run.stderr).contains(words)
  })
}

test "a bad meter file is refused, with its line" with scenarios {
  (contents, reason) = each(
    ("", "there are fewer than two samples"),
    ("time_s,power_mw\n1,5\n", "there are fewer than two samples"),
    ("time_s,amps\n1,5\n", "line 2: the header has no column named power_mw"),
    ("time_s,power_mw\n1,5\n\n1,6\n", "line 4: time_s isn't later than in the row before"),
    ("time_s,power_mw\nnoon,5\n", "line 2: time_s isn't a number from -1e10 to 1e10"),
    ("time_s,power_mw\n1,1e30\n", "line 2: power_mw isn't a number from -1e9 to 1e9"),
    (
      "time_s,power_mw\n1,5\n2\n3,5\n",
      "line 3: a row has a different number of cells than the header",
    ),
    ("time_s,power_mw\n1,\"5\n", "line 2: a quote isn't closed"),
  )
  expect_refusal("meter.csv", contents, reason)
}

test "a bad profile is refused, with its line" with scenarios {
  (rows, reason) = each(
    ("screen,on,-1", "line 2: power_mw is negative"),
    ("screen,on,1\nscreen,on,2", "line 3: screen on is listed twice"),
    (",on,1", "line 2: a name is blank"),
    ("marker,on,1", "line 2: the name marker is reserved for the marker pulses"),
  )
  expect_refusal("profile.csv", "component,state,power_mw\n{rows}\n", reason)
}

test "a bad log is refused, with its line" with scenarios {
  (rows, reason) = each(
    ("1,screen,on\n1,screen,off", "the log covers no time"),
    ("2,screen,on\n1,screen,off", "line 3: time_s is earlier than in the row before"),
    ("1,screen,up", "line 2: the profile has no estimate for screen up"),
  )
  expect_refusal("log.csv", "time_s,component,state\n{rows}\n", reason)
}

test "a log whose time goes back partway through is refused, with that line" with scenarios {
  rows = "0,radio,idle\n0,screen,off\n3,marker,on\n7,marker,off\n22,screen,on\n21,screen,off"
  expect_refusal(
    "log.csv",
    "time_s,component,state\n{rows}\n40,screen,on\n",
    "line 7: time_s is earlier than in the row before",
  )
}

test "a missing file is refused" with scenarios {
  with_files(() => {
    expect run_command(arguments.replace("meter.csv", "x"))
      == CommandResult { exit_code: 2, stderr: "meterfit: x: no such file or folder\n" }
  })
}

test "a bad item of --varies is refused by name" with scenarios {
  (list, item, reason) = each(
    ("screen", "screen", "isn't a component and a percentage, as in screen=30"),
    ("screen=30,", "", "isn't a component and a percentage, as in screen=30"),
    ("gps=5,screen=0", "screen=0", "needs a whole percentage from 1 to 100"),
    ("screen=101", "screen=101", "needs a whole percentage from 1 to 100"),
    ("screen=30,torch=10", "torch=10", "names no component of the profile"),
    ("=10", "=10", "names no component of the profile"),
    ("marker=10", "marker=10", "names the marker, which can't vary"),
    ("gps=5 --varies gps=6", "gps=6", "repeats a component"),
    ("screen=30,gps=5,screen=20", "screen=20", "repeats a component"),
  )

  with_files(() => {
    expect run_command("{arguments} --varies {list}")
      == CommandResult { exit_code: 2, stderr: "meterfit: --varies: '{item}' {reason}\n" }
  })
}
