// --print-profile, and its lines on what wasn't corrected.
import server/scenarios { run_command, write_file }
import /src/bench { Bench }
import /src/main { with_bench }
import ./support/command { arguments, expect_profile, printed_profile, printing, section_in }
import ./support/phones {
  Processors, requests, screen_then_gps, scripted_phone, two_speeds, untidy_phone,
}

test "the printed profile corrects a wrong estimate, and keeps one that's close" with scenarios {
  var bench = screen_then_gps()
  for start in [11_000, 26_000, 36_000] { bench.draw(start, start + 6000, 120) }
  for start in [52_000, 66_000] { bench.draw(start, start + 6000, 4) }
  bench.draw(45_000, 80_000, 80)
  expect_profile(bench, ["cpu,idle,30", "screen,off,0", "screen,on,420", "gps,off,0", "gps,on,60"])
}

test "the printed profile keeps the given order and exact estimates, and drops other columns"
    with scenarios {
  bench = two_speeds(idle: 30, slow: 260, fast: 630, screen: 100)
  with_bench(bench, () => {
    write_file("meter.csv", bench.files()[2].1.replace(",260000e-3", ",260.260"))
    write_file(
      "profile.csv",
      """
        power_mw,state,component,note
        900.0,fast,cpu,from the data sheet
        0.000,off,screen,
         30 , idle , cpu ,
        0,off,"wifi, 5 GHz",
        12.345,"scan ""fast"\"","wifi, 5 GHz",never used
        1e2,on,screen,
        200.00,slow,cpu,

        """,
    )
    expect run_command(printing) == printed_profile([
      "cpu,fast,630",
      "screen,off,0",
      "cpu,idle,30",
      `"wifi, 5 GHz",off,0`,
      `"wifi, 5 GHz","scan ""fast""",12.345`,
      "screen,on,100",
      "cpu,slow,260.3",
    ])
  })
}

test "a tail has no place in the printed profile, and is named as not corrected" with scenarios {
  var bench = requests([40_000, 49_000, 58_000], 700, screen_power: 420)
  bench.draw(40_000, 70_000, 250)
  expect_profile(
    bench,
    ["cpu,idle,30", "screen,off,0", "screen,on,420", "radio,idle,0", "radio,active,700"],
    ["radio active lingers for 8.0 s: the phone counts 4.500 J too little."],
  )
}

test "a wrong baseline is named as not corrected, and a state that it may explain is kept"
    with scenarios {
  expect_profile(
    two_speeds(idle: 80, slow: 200, fast: 630, screen: 150),
    ["cpu,idle,30", "cpu,slow,200", "cpu,fast,580", "screen,off,0", "screen,on,150"],
    ["baseline draws 80.0 mW, not 30.0: the phone counts 5.500 J too little."],
  )
}

test "a wrong group keeps its estimates, and the lines are in the report's order" with scenarios {
  var bench = untidy_phone()
  for (start, end) in [(12_000, 17_000), (24_000, 26_000)] { bench.draw(start, end, 100) }
  rows: List<Str> = [
    "screen,off,0", "screen,on,420", "screen,dim,100", "radio,idle,20", "radio,active,600",
    "gps,off,0", "gps,on,50",
  ]
  expect_profile(bench, rows, [
    "radio active + gps on lingers for 2.0 s: the phone counts 1.000 J too little.",
    "radio active + gps on draws 760.0 mW, not 650.0: the phone counts 0.770 J too little.",
  ])
}

test "a wrong mean keeps its states' estimates, and is named as not corrected" with scenarios {
  var bench = Bench { length: 190_000, period: 1000, offset: 2000 }
  for (start, end) in [(3000, 7000), (179_000, 185_000)] {
    bench.mark(start, end)
    bench.draw(start, end, 4000)
  }

  Processors { start: 20_000, length: 4000, asleep: 0 }.add_to(edit bench)
  rows = bench.listed.map(each => "{each.component},{each.state},{each.estimate}")
  expect_profile(bench, rows.map(row => row[..]), [
    "little + big (mean) draws 1050.0 mW, not 700.0: the phone counts 50.400 J too little.",
  ])
}

test "a state that's wrong and lingers is corrected, and its tail is still named" with scenarios {
  var bench = scripted_phone()
  bench.switched("\u{1b}radio", 300)
  for start in [20_000, 40_000, 60_000] {
    bench.use("\u{1b}radio", "on", start, start + 6000)
    bench.draw(start, start + 6000, 400)
    bench.draw(start + 6000, start + 10_000, 100)
  }

  // A control character stays in the name, but not in the message.
  expect_profile(
    bench,
    ["cpu,idle,30", "\u{1b}radio,off,0", "\u{1b}radio,on,700"],
    ["\u{fffd}radio on lingers for 4.0 s: the phone counts 1.200 J too little."],
  )
}

test "a cost that's too large to give back isn't corrected" with scenarios {
  var bench = scripted_phone()
  bench.state("heater", "off", 900_000_000, 820_000_000)
  bench.state("heater", "on", 900_000_001, 990_000_000)
  for start in [20_000, 40_000] { bench.use("heater", "on", start, start + 6000) }
  expect_profile(
    bench,
    ["cpu,idle,30", "heater,off,900000000", "heater,on,900000001"],
    [
      "heater on draws 1070000000.0 mW, not 900000001.0: the phone counts 2039999.988 J too little.",
    ],
  )
}

test "a state in a tie that isn't settled keeps its estimate" with scenarios {
  var bench = requests([40_000, 49_000, 58_000], 300, screen_power: 200)
  bench.draw(40_000, 70_000, 250)
  expect_profile(bench, [
    "cpu,idle,30", "screen,off,0", "screen,on,200", "radio,idle,0", "radio,active,300",
  ])
}

test "a varying state with too few measurements keeps its estimate" with scenarios {
  var bench = scripted_phone()
  bench.state("cpu", "busy", 900, 630)
  bench.switched("screen", 300)
  for (second, excess) in [(11, 105), (21, 135), (31, 115), (41, 125)] {
    bench.use_varying("screen", "on", second, excess, [0; 6])
  }

  for (second, excess) in [(55, 20), (66, -20), (78, 0)] {
    bench.use_varying("cpu", "busy", second, excess, [0; 6])
  }

  rows = ["cpu,idle,30", "cpu,busy,900", "screen,off,0", "screen,on,420"]
  expect_profile(bench, rows, options: " --varies screen=30,cpu=25")
}

test "a run that gets no report fails in the same way, and prints no profile" with scenarios {
  (option, exit_code, words) = each(
    ("", 1, "markers"),
    ("--varies torch=10", 2, "torch"),
    ("--max-step 0s", 2, "must be above 0s"),
  )
  bench = screen_then_gps()
  unmarked = bench.files()[1].1.lines().filter(line => not line.contains("marker"))
  with_bench(bench, () => {
    write_file("log.csv", (unmarked + ["110,cpu,idle"]).join("\n"))
    run = run_command("{printing} {option}")
    expect run == run_command("{arguments} {option}")
    expect run.exit_code == exit_code and run.stdout == "" and run.stderr.contains(words)
  })
}

type Draw = Int where 0 <= it <= 1500

// This works from the report's text alone.
test "the profile and its lines are what the report calls for, and it can be given back" (
  draws: [Draw; 3],
  seed: u8,
) with scenarios {
  (idle, options) = each((30, ""), (80, ""), (30, " --tolerance 40"), (30, " --varies cpu=20"))
  bench = Bench { ..two_speeds(idle, draws[0], draws[1], draws[2]), noise: 2.0, seed }
  with_bench(bench, () => {
    report = run_command("{arguments}{options}")
    run = run_command("{printing}{options}")
    if report.exit_code != 0 {
      expect run == report
      return
    }

    var left = section_in(report.stdout, "Wrong estimates").map(line => copy line.trim())
    left.retain(line => line != "None found.")
    var rows = List<Text>()
    for listed in bench.listed {
      var power = "{listed.estimate}"
      wording = "{listed.component} {listed.state} draws "
      if left.find_where(line => line.starts_with(wording)) is some(at) {
        power = left.remove(at).trim_prefix(wording).cut(' ').0.trim_suffix(".0")
      }

      rows.push("{listed.component},{listed.state},{power}")
    }

    expect run == printed_profile(rows.map(row => row[..]), left.map(line => line[..]))
    write_file("profile.csv", run.stdout)
    expect run_command("{arguments}{options}").exit_code == 0
  })
}
