// These tests run the real main on a simulated machine.
import server/scenarios { CommandResult, run_command, write_file }

const arguments = "--profile profile.csv --log log.csv --meter meter.csv"

fn with_files(scene: fn()) {
  scenarios.run(
    main,
    autostart: false,
    files: [
      ("profile.csv", "component,state,power_mw\nscreen,off,0\nscreen,on,300\n"),
      ("log.csv", "time_s,component,state\n10,marker,on\n11,marker,off\n14,screen,on\n"),
      ("meter.csv", "time_s,power_mw\n0,100\n1,200\n2,\n3,50\n4,0\n"),
    ],
    scene,
  )
}

fn expect_refusal(file: Str, contents: Str, reason: Str) {
  with_files(() => {
    write_file(file, contents)
    expect run_command(arguments)
      == CommandResult { exit_code: 2, stderr: "meterfit: {file}: {reason}\n" }
  })
}

test "the meter's total leaves out its gaps" with scenarios {
  with_files(() => {
    expect run_command(arguments).stdout == """
      Recording
        The meter measured 3.000 s and 350,000 µJ.
        The log covers 4.000 s and has 1 marker.
        Gap from 2.000 to 3.000 s on its clock, excluded.

      """
  })
}

test "a bad meter file is refused, with its line" with scenarios {
  (contents, reason) = each(
    ("", "there are fewer than two samples"),
    ("time_s,power_mw\n1,5\n", "there are fewer than two samples"),
    ("time_s,amps\n1,5\n", "line 2: the header has no column named power_mw"),
    ("time_s,power_mw\n1,5\n\n1,6\n", "line 4: time_s isn't later than in the row before"),
    ("time_s,power_mw\nnoon,5\n", "line 2: time_s isn't a number from -1e10 to 1e10"),
    ("time_s,power_mw\n1,1e30\n", "line 2: power_mw isn't a number from -1e9 to 1e9"),
    ("time_s,power_mw\n1,\"5\n", "line 2: a quote isn't closed"),
  )
  expect_refusal("meter.csv", contents, reason)
}

test "a bad profile is refused, with its line" with scenarios {
  (rows, reason) = each(
    ("screen,on,-1", "line 2: power_mw is negative"),
    ("screen,on,1\nscreen,on,2", "line 3: screen on is listed twice"),
    (",on,1", "line 2: a name is blank"),
    ("marker,on,1", "line 2: the name marker is reserved for the marker pulses"),
  )
  expect_refusal("profile.csv", "component,state,power_mw\n{rows}\n", reason)
}

test "a bad log is refused, with its line" with scenarios {
  (rows, reason) = each(
    ("1,screen,on\n1,screen,off", "the log covers no time"),
    ("2,screen,on\n1,screen,off", "line 3: time_s is earlier than in the row before"),
    ("1,screen,dim", "line 2: the profile has no estimate for screen dim"),
  )
  expect_refusal("log.csv", "time_s,component,state\n{rows}\n", reason)
}

test "a missing file is refused" with scenarios {
  with_files(() => {
    expect run_command(arguments.replace("meter.csv", "x"))
      == CommandResult { exit_code: 2, stderr: "meterfit: x: no such file or folder\n" }
  })
}
