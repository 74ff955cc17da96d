// These tests run the real main on a simulated machine.
import server/scenarios { CommandResult, run_command, write_file }

const arguments = "--meter meter.csv"

fn with_files(scene: fn()) {
  scenarios.run(
    main,
    autostart: false,
    files: [("meter.csv", "time_s,power_mw\n0,100\n1,200\n2,\n3,50\n4,0\n")],
    scene,
  )
}

fn expect_refusal(file: Str, contents: Str, reason: Str) {
  with_files(() => {
    write_file(file, contents)
    expect run_command(arguments)
      == CommandResult { exit_code: 2, stderr: "meterfit: {file}: {reason}\n" }
  })
}

test "the meter's total leaves out its gaps" with scenarios {
  with_files(() => {
    expect run_command(arguments).stdout == """
      Recording
        The meter measured 3.000 s and 350,000 µJ.
        Gap from 2.000 to 3.000 s on its clock, excluded.

      """
  })
}

test "a bad meter file is refused, with its line" with scenarios {
  (contents, reason) = each(
    ("", "there are fewer than two samples"),
    ("time_s,power_mw\n1,5\n", "there are fewer than two samples"),
    ("time_s,amps\n1,5\n", "line 2: the header has no column named power_mw"),
    ("time_s,power_mw\n1,5\n\n1,6\n", "line 4: time_s isn't later than in the row before"),
    ("time_s,power_mw\nnoon,5\n", "line 2: time_s isn't a number from -1e10 to 1e10"),
    ("time_s,power_mw\n1,1e30\n", "line 2: power_mw isn't a number from -1e9 to 1e9"),
    ("time_s,power_mw\n1,\"5\n", "line 2: a quote isn't closed"),
  )
  expect_refusal("meter.csv", contents, reason)
}

test "a missing file is refused" with scenarios {
  with_files(() => {
    expect run_command(arguments.replace("meter.csv", "x"))
      == CommandResult { exit_code: 2, stderr: "meterfit: x: no such file or folder\n" }
  })
}
