import ./bench { Bench }
import ./tests/support/phones { with_radio }
import ./tests/support/runs { Run }

// Each work's state, with its lags in seconds. Every estimate is right.
fn with_work(works: [(Str, Int, Int)], period: Int = 100) -> Bench {
  ends = [20_000, 67_000, 117_000, 165_000]
  var bench = with_radio(Bench { ..Bench(230_000), period }, ends, 16_000)
  for name in Set.of(works.map(work => work.0)) { bench.switched(name, 900, "idle", "busy") }
  for end in ends {
    for (name, from, to) in works { bench.use(name, "busy", end + 1000 * from, end + 1000 * to) }
  }

  bench
}

test "work keeps its right estimate wherever it is in a tail" {
  set_time_limit(120s)
  (start, length) = (each(0..16), each(4, 8, 18))
  bench = with_work([("cpu", start, start + length)])
  run = Run(bench)
  expect run.finds_all_right() and run.periods().is_empty()
  expect run.tails().size == 1
}

// The sample after a logged change isn't fitted, so the tail has to outlast the work by two.
test "work isn't blamed if the tail ends too soon after it for a slow meter to measure" {
  bench = with_work([("cpu", each(0..8), each(12..=14))], period: 1000)
  expect Run(bench).blames_nothing()
}

test "the work in a tail may be several uses, or several states" {
  bench = with_work(each([("cpu", 0, 4), ("cpu", 7, 11)], [("cpu", 0, 5), ("gpu", 5, 11)]))
  run = Run(bench)
  expect run.finds_all_right() and run.tails() == ["radio active 16000 350"]
}

test "the work in a tail may also have a tail of its own" {
  var bench = with_work([("cpu", 0, 8)])
  for end in [28_000, 75_000, 125_000, 173_000] { bench.draw(end, end + 3000, 120) }
  run = Run(bench)
  expect run.finds_all_right()
  expect run.tails().sorted() == ["cpu busy 3000 120", "radio active 16000 350"]
}

// Three uses of a radio that adds 690 mW, and then draws `power` until `length` is up or it's used
// again.
fn burst(pause: Int, stages: [(Int, Int)], period: Int = 100, first: Int = 40_000) -> Bench {
  var bench = Bench { length: 110_000, period }
  bench.mark(3000, 7000)
  bench.mark(99_000, 105_000)
  bench.state("radio", "idle", 10, 10)
  bench.state("radio", "active", 700, 700)
  for use in 0..3 {
    end = first + 4000 + use * (4000 + pause)
    bench.use("radio", "active", end - 4000, end)
    for (length, power) in stages {
      bench.draw(end, end + if use == 2 { length } else { min(length, pause) }, power)
    }
  }

  bench
}

fn expect_tail(bench: Bench, stages: [Text]) {
  run = Run(bench)
  expect run.verdicts()[..3] == ["10 10 right", "- 2000 no_estimate", "700 700 right"]
  expect run.tails() == stages
}

test "a slow meter finds a burst's tail, whatever the length of its pauses" {
  bench = burst(1000 * each(1..14), [(8000, 250)], period: 1000)
  expect_tail(bench, ["radio active 8000 250"])
  expect Run(bench).periods().is_empty()
}

test "a burst's tail may draw as much as the state itself, or more" {
  power = each(690, 900)
  expect_tail(burst(5000, [(8000, power)]), ["radio active 8000 {power}"])
}

test "a burst's tail may end at another logged change" {
  expect_tail(burst(5000, [(37_000, 250)], period: each(100, 1000)), ["radio active 37000 250"])
}

test "a tail that the log's end cuts short gets the longest length seen" {
  (first, length) = each((88_000, 5000), (86_000, 5000), (81_000, 7000))
  expect_tail(burst(5000, [(8000, 250)], first: first), ["radio active {length} 250"])
}

test "a tail that fills nearly all of the log isn't the baseline" {
  expect_tail(burst(40_000, [(60_000, 250)], first: 8000), ["radio active 40000 250"])
}

test "a burst's tail that fades is shown in stages" {
  expect_tail(burst(5000, [(3000, 100), (8000, 150)]), [
    "radio active 3000 250",
    "radio active 8000 150",
  ])
}

test "a burst's tail is told apart from a steady drain that overlaps it" {
  var bench = burst(5000, [(8000, 250)])
  (start, end) =
    each((20_000, 90_000), (20_000, 56_000), (42_000, 90_000), (46_000, 66_000), (51_000, 120_000))
  bench.draw(start, end, each(80, 400))
  expect_tail(bench, ["radio active 8000 250"])
  expect Run(bench).periods().size == 1
}

test "a lock that's taken during or after a burst's first use, or released early, isn't a tail" {
  var bench = burst(5000, [], period: each(100, 1000))
  (start, end) = each((42_000, 70_000), (44_000, 70_000), (40_000, 66_000), (40_000, 56_000))
  for use in [40_000, 49_000, 58_000] { bench.draw(use, use + 4000, -250) }
  bench.draw(start, end, 250)
  run = Run(bench)
  expect run.verdicts()[2] == "700 450 too_high" and run.tails().is_empty()
}

// The meter can't say how much of the slow state's power would be the fast one's tail.
test "a right estimate settles a tie, though another state is only used in the burst's pause" {
  var bench = Bench { ..Bench(120_000), period: 100 }
  for (state, power) in [("idle", 10), ("slow", 140), ("fast", 400)] {
    bench.state("cpu", state, power, power)
  }

  (start, end) = each((53_000, 57_000), (71_000, 100_000))
  uses = [("fast", 50_000, 53_000), ("fast", 57_000, 71_000), ("slow", start, end)]
  for (state, from, to) in uses[..].sorted_by(use => use.1) { bench.use("cpu", state, from, to) }
  bench.draw(50_000, 100_000, each(80, 320, 900))
  expect Run(bench).verdicts()[2..] == ["140 140 right", "400 400 right"]
}

// A radio with two states that add 690 and 390 mW. From its first use until 70 s, 250 mW of that
// never stops. Each use is a state, its start and its end in seconds.
fn two_state_burst(uses: [(Str, Int, Int)], estimates: (Int, Int)) -> Bench {
  var bench = Bench { ..Bench(110_000), period: 100 }
  bench.state("radio", "idle", 10, 10)
  bench.state("radio", "sending", estimates.0, 450)
  bench.state("radio", "receiving", estimates.1, 150)
  for (state, start, end) in uses { bench.use("radio", state, 1000 * start, 1000 * end) }
  bench.draw(40_000, 70_000, 250)
  bench
}

test "states that take turns or step into each other share a tie, and any estimate may settle it" {
  uses = each(
    [("sending", 40, 42), ("receiving", 42, 45), ("sending", 52, 55), ("receiving", 55, 62)][..],
    [("sending", 40, 44), ("receiving", 49, 53), ("sending", 58, 62)][..],
  )

  (estimates, expected) = each(
    ((700, 400), "700 700 right, 400 400 right"),
    ((900, 400), "900 700 too_high, 400 400 right"),
    ((450, 150), "450 450 right, 150 150 right"),
    ((450, 280), "450 450 right, 280 150 too_high"),
    ((700, 150), "700 450 unsure, 150 150 unsure"),
  )

  expect Run(two_state_burst(uses, estimates)).verdicts()[2..].join(", ") == expected
}

test "a burst may begin with a state that's used only once, but then it's no tie" {
  uses = [("receiving", 40, 44), ("sending", 49, 53), ("sending", 58, 62)]
  (sending, expected) =
    each((700, "700 700 right"), (450, "450 450 right"), (900, "900 450 too_high"))
  expect Run(two_state_burst(uses, (sending, 400))).verdicts()[2..] == [expected, "400 400 right"]
}
