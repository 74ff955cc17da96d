// Work that always runs in another state's tail, and whose the tail then is.
import server/scenarios { run_command }
import /src/bench { Bench }
import /src/main { with_bench }
import ./support/command { arguments, expect_profile, expect_report, section_in }
import ./support/phones { with_radio }
import ./support/runs { Run }

// The radio lingers for 16 s after each use, and the processor is busy for 8 s of that.
fn work_in_a_tail(estimate: Int, delay: Int = 0) -> Bench {
  var bench = Bench { length: 230_000, period: 1000, offset: 2000 }
  for (start, end) in [(3, 7), (211, 214), (219, 225)] { bench.mark(1000 * start, 1000 * end) }
  bench.switched("radio", 700, "idle", "active")
  bench.state("cpu", "idle", 30, 30)
  bench.state("cpu", "busy", estimate, 900)
  for end in [20_000, 67_000, 117_000, 165_000] {
    bench.use("radio", "active", end - 7000, end)
    bench.use("cpu", "busy", end + delay, end + delay + 8000)
    bench.draw(end, end + 16_000, 250)
  }

  bench
}

test "work during a tail keeps its right estimate, and the tail stays the radio's" with scenarios {
  expect_report(
    work_in_a_tail(900),
    "work_in_a_tail",
    """
      Costs
        cpu busy       32.000        900.0         900.0   0.0  ok
      Lingering power
        radio active  radio idle      4  0.0 to 16.0     250.0   0.0
      """,
  )
}

test "the estimate of work in a tail may say that the work has the tail itself" with scenarios {
  expect_profile(
    work_in_a_tail(1150),
    ["radio,idle,0", "radio,active,700", "cpu,idle,30", "cpu,busy,1150"],
    ["cpu busy lingers for 8.0 s: the phone counts 8.000 J too little."],
  )
}

test "work whose estimate is equally near its two costs leaves the tail to the earlier state"
    with scenarios {
  expect_profile(
    work_in_a_tail(1025),
    ["radio,idle,0", "radio,active,700", "cpu,idle,30", "cpu,busy,1025"],
    ["radio active lingers for 16.0 s: the phone counts 16.000 J too little."],
    options: " --tolerance 15",
  )
}

test "work whose estimate is near neither cost is unsure, and its other cost is named"
    with scenarios {
  expect_report(
    work_in_a_tail(500),
    "work_unsettled",
    """
      Wrong estimates
        radio active lingers for 16.0 s: the phone counts 16.000 J too little.
      Costs
        cpu busy       32.000        500.0         900.0     ?  unsure
        cpu busy may instead draw 1150.0 mW and linger. Use it again after a longer pause.
      """,
  )
}

test "work whose estimate is near neither cost leaves the tail to the radio, wherever it starts"
    with scenarios {
  bench = work_in_a_tail(500, delay: each(0, 3000))
  expect_profile(
    bench,
    ["radio,idle,0", "radio,active,700", "cpu,idle,30", "cpu,busy,500"],
    ["radio active lingers for 16.0 s: the phone counts 16.000 J too little."],
  )
  with_bench(bench, () => {
    costs = section_in(run_command(arguments).stdout, "Costs")
    expect costs[4] == "  cpu busy       32.000        500.0         900.0     ?  unsure"
    expect costs.last()
      == "  cpu busy may instead draw 1150.0 mW and linger. Use it again after a longer pause."
  })
}

test "a state that starts with the work may draw less, if the work has the tail" with scenarios {
  var bench = Bench { ..Bench(150_000), period: 100 }
  for (name, estimate, actual) in [("radio", 2000, 700), ("cpu", 300, 900)] {
    bench.state(name, "off", 0, 0)
    bench.state(name, "on", estimate, actual)
  }

  for start in [20_000, 60_000, 105_000] {
    bench.use("radio", "on", start, start + 5000)
    bench.use("cpu", "on", start, start + 13_000)
    bench.draw(start + 5000, start + 21_000, 250)
  }

  with_bench(bench, () => {
    expect section_in(run_command(arguments).stdout, "Costs").last_items(2) == [
      "  radio on may instead draw 450.0 mW. Use it again after a longer pause.",
      "  cpu on may instead draw 1150.0 mW and linger. Use it again after a longer pause.",
    ]
  })
}

test "a use of the work outside the tail says whose the tail is, whatever the estimate"
    with scenarios {
  var bench = work_in_a_tail(1150, delay: each(0, 3000, 8000))
  bench.use("cpu", "busy", 195_000, 203_000)
  expect_profile(
    bench,
    ["radio,idle,0", "radio,active,700", "cpu,idle,30", "cpu,busy,900"],
    ["radio active lingers for 16.0 s: the phone counts 16.000 J too little."],
  )
}

test "a tail that's never seen after the work is no tie, and the work gets the higher cost"
    with scenarios {
  expect_profile(
    work_in_a_tail(500, delay: 8000),
    ["radio,idle,0", "radio,active,700", "cpu,idle,30", "cpu,busy,1150"],
    ["radio active lingers for 7.0 s: the phone counts 7.000 J too little."],
  )
}

// Each work's state, with its lags in seconds. Every estimate is right.
fn with_work(works: [(Str, Int, Int)], period: Int = 100) -> Bench {
  ends = [20_000, 67_000, 117_000, 165_000]
  var bench = with_radio(Bench { ..Bench(230_000), period }, ends, 16_000)
  for name in Set.of(works.map(work => work.0)) { bench.switched(name, 900, "idle", "busy") }
  for end in ends {
    for (name, from, to) in works { bench.use(name, "busy", end + 1000 * from, end + 1000 * to) }
  }

  bench
}

test "work keeps its right estimate wherever it is in a tail" {
  set_time_limit(120s)
  (start, length) = (each(0..16), each(4, 8, 18))
  bench = with_work([("cpu", start, start + length)])
  run = Run(bench)
  expect run.finds_all_right() and run.periods().is_empty()
  expect run.tails().size == 1
}

// The sample after a logged change isn't fitted, so the tail has to outlast the work by two.
test "work isn't blamed if the tail ends too soon after it for a slow meter to measure" {
  bench = with_work([("cpu", each(0..8), each(12..=14))], period: 1000)
  expect Run(bench).blames_nothing()
}

test "the work in a tail may be several uses, or several states" {
  bench = with_work(each([("cpu", 0, 4), ("cpu", 7, 11)], [("cpu", 0, 5), ("gpu", 5, 11)]))
  run = Run(bench)
  expect run.finds_all_right() and run.tails() == ["radio active 16000 350"]
}

test "the work in a tail may also have a tail of its own" {
  var bench = with_work([("cpu", 0, 8)])
  for end in [28_000, 75_000, 125_000, 173_000] { bench.draw(end, end + 3000, 120) }
  run = Run(bench)
  expect run.finds_all_right()
  expect run.tails().sorted() == ["cpu busy 3000 120", "radio active 16000 350"]
}
