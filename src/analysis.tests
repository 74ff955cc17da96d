import ./bench { Bench }
import ./tests/support/phones { screen_and_cpu, screen_and_cpu_costs, screen_at, with_radio }
import ./tests/support/runs { Run }

test "a tail is neither a cost nor unexplained, even if it fills most of the time" {
  length = each(1250, 4000, 11_000)
  bench = with_radio(screen_and_cpu(), [4000, 7000, 22_000, 37_000], length)
  run = Run(bench)
  expect run.tails() == ["radio active {length} 350"]
  expect run.added_powers()[..5] == ["base 30"] + screen_and_cpu_costs[1..] + ["radio active 690"]
  expect run.periods().is_empty()
}

test "a tail isn't blamed on a component that often stops at the same time" {
  var bench = with_radio(screen_and_cpu(), [4000, 11_000, 22_000, 30_000, 37_000], 3000)
  bench.switched("gps", 50)
  for end in [4000, 11_000, 22_000, 30_000, 47_000] { bench.use("gps", "on", end - 2000, end) }
  expect Run(bench).tails() == ["radio active 3000 350"]
}

test "two tails that overlap, a gap and a drain are all told apart" {
  var bench =
    with_radio(Bench { ..screen_and_cpu(), gaps: [(23_000, 24_000)] }, [4000, 19_000, 32_000], 6000)
  for end in [20_000, 45_000] { bench.draw(end, end + 2000, 120) }
  bench.draw(35_050, 39_050, 500)
  run = Run(bench)
  expect run.tails() == ["radio active 6000 350", "screen on 2000 120"]
  expect run.periods() == [(35_050, 39_050, 500)]
}

// Each work's state, with its lags in seconds. Every estimate is right.
fn with_work(works: [(Str, Int, Int)], period: Int = 100) -> Bench {
  ends = [20_000, 67_000, 117_000, 165_000]
  var bench = with_radio(Bench { ..Bench(230_000), period }, ends, 16_000)
  for name in Set.of(works.map(work => work.0)) { bench.switched(name, 900, "idle", "busy") }
  for end in ends {
    for (name, from, to) in works { bench.use(name, "busy", end + 1000 * from, end + 1000 * to) }
  }

  bench
}

test "work keeps its right estimate wherever it is in a tail" {
  set_time_limit(120s)
  (start, length) = (each(0..16), each(4, 8, 18))
  bench = with_work([("cpu", start, start + length)])
  run = Run(bench)
  expect run.finds_all_right() and run.periods().is_empty()
  expect run.tails().size == 1
}

// The sample after a logged change isn't fitted, so the tail has to outlast the work by two.
test "work isn't blamed if the tail ends too soon after it for a slow meter to measure" {
  bench = with_work([("cpu", each(0..8), each(12..=14))], period: 1000)
  expect Run(bench).blames_nothing()
}

test "the work in a tail may be several uses, or several states" {
  bench = with_work(each([("cpu", 0, 4), ("cpu", 7, 11)], [("cpu", 0, 5), ("gpu", 5, 11)]))
  run = Run(bench)
  expect run.finds_all_right() and run.tails() == ["radio active 16000 350"]
}

test "the work in a tail may also have a tail of its own" {
  var bench = with_work([("cpu", 0, 8)])
  for end in [28_000, 75_000, 125_000, 173_000] { bench.draw(end, end + 3000, 120) }
  run = Run(bench)
  expect run.finds_all_right()
  expect run.tails().sorted() == ["cpu busy 3000 120", "radio active 16000 350"]
}

test "power that lingers only once is unexplained" {
  bench = with_radio(screen_and_cpu(), [30_000], 3050)
  run = Run(bench)
  expect run.tails().is_empty()
  expect run.periods() == [(30_050, 33_050, 350)]
}

test "a tail that fades is followed in stages, and leaves nothing unexplained" {
  var bench = with_radio(screen_and_cpu(), [4000, 22_000, 37_000], 0)
  for end in [4000, 22_000, 37_000] {
    for step in 1..=60 { bench.draw(end, end + 100 * step, 4) }
  }

  run = Run(bench)
  powers = run.results.lingering.map(stage => stage.power)
  expect powers.size > 3 and powers.reversed().is_sorted() and run.results.unexplained.is_empty()

  // Each of the three holds 732 mJ. The faintest end of it is left in the baseline.
  energy = run.results.lingering.sum(stage => stage.power * stage.time) / 1_000_000_000
  expect 3 * 732 * 95 / 100 < energy <= 3 * 732
}

test "a state that's slow to start each time keeps its cost, and its tail" {
  var bench = with_radio(screen_and_cpu(), [], 0)
  for start in [3000, 26_000, 33_000, 53_000] {
    bench.use("radio", "active", start, start + 3000)
    bench.draw(start, start + 800, -690)
    bench.draw(start + 3000, start + 4000, 350)
  }

  bench.gaps = [(35_500, 37_500)]
  run = Run(bench)
  expect run.verdicts()[4] == "700 700 right"
  expect run.tails() == ["radio active 1000 350"]
}

// Three uses of a radio that adds 690 mW, and then draws `power` until `length` is up or it's used
// again.
fn burst(pause: Int, stages: [(Int, Int)], period: Int = 100, first: Int = 40_000) -> Bench {
  var bench = Bench { length: 110_000, period }
  bench.mark(3000, 7000)
  bench.mark(99_000, 105_000)
  bench.state("radio", "idle", 10, 10)
  bench.state("radio", "active", 700, 700)
  for use in 0..3 {
    end = first + 4000 + use * (4000 + pause)
    bench.use("radio", "active", end - 4000, end)
    for (length, power) in stages {
      bench.draw(end, end + if use == 2 { length } else { min(length, pause) }, power)
    }
  }

  bench
}

fn expect_tail(bench: Bench, stages: [Text]) {
  run = Run(bench)
  expect run.verdicts()[..3] == ["10 10 right", "- 2000 no_estimate", "700 700 right"]
  expect run.tails() == stages
}

test "a slow meter finds a burst's tail, whatever the length of its pauses" {
  bench = burst(1000 * each(1..14), [(8000, 250)], period: 1000)
  expect_tail(bench, ["radio active 8000 250"])
  expect Run(bench).periods().is_empty()
}

test "a burst's tail may draw as much as the state itself, or more" {
  power = each(690, 900)
  expect_tail(burst(5000, [(8000, power)]), ["radio active 8000 {power}"])
}

test "a burst's tail may end at another logged change" {
  expect_tail(burst(5000, [(37_000, 250)], period: each(100, 1000)), ["radio active 37000 250"])
}

test "a tail that the log's end cuts short gets the longest length seen" {
  (first, length) = each((88_000, 5000), (86_000, 5000), (81_000, 7000))
  expect_tail(burst(5000, [(8000, 250)], first: first), ["radio active {length} 250"])
}

test "a tail that fills nearly all of the log isn't the baseline" {
  expect_tail(burst(40_000, [(60_000, 250)], first: 8000), ["radio active 40000 250"])
}

test "a burst's tail that fades is shown in stages" {
  expect_tail(burst(5000, [(3000, 100), (8000, 150)]), [
    "radio active 3000 250",
    "radio active 8000 150",
  ])
}

test "a burst's tail is told apart from a steady drain that overlaps it" {
  var bench = burst(5000, [(8000, 250)])
  (start, end) =
    each((20_000, 90_000), (20_000, 56_000), (42_000, 90_000), (46_000, 66_000), (51_000, 120_000))
  bench.draw(start, end, each(80, 400))
  expect_tail(bench, ["radio active 8000 250"])
  expect Run(bench).periods().size == 1
}

test "a lock that's taken during or after a burst's first use, or released early, isn't a tail" {
  var bench = burst(5000, [], period: each(100, 1000))
  (start, end) = each((42_000, 70_000), (44_000, 70_000), (40_000, 66_000), (40_000, 56_000))
  for use in [40_000, 49_000, 58_000] { bench.draw(use, use + 4000, -250) }
  bench.draw(start, end, 250)
  run = Run(bench)
  expect run.verdicts()[2] == "700 450 too_high" and run.tails().is_empty()
}

// The meter can't say how much of the slow state's power would be the fast one's tail.
test "a right estimate settles a tie, though another state is only used in the burst's pause" {
  var bench = Bench { ..Bench(120_000), period: 100 }
  for (state, power) in [("idle", 10), ("slow", 140), ("fast", 400)] {
    bench.state("cpu", state, power, power)
  }

  (start, end) = each((53_000, 57_000), (71_000, 100_000))
  uses = [("fast", 50_000, 53_000), ("fast", 57_000, 71_000), ("slow", start, end)]
  for (state, from, to) in uses[..].sorted_by(use => use.1) { bench.use("cpu", state, from, to) }
  bench.draw(50_000, 100_000, each(80, 320, 900))
  expect Run(bench).verdicts()[2..] == ["140 140 right", "400 400 right"]
}

// A radio with two states that add 690 and 390 mW. From its first use until 70 s, 250 mW of that
// never stops. Each use is a state, its start and its end in seconds.
fn two_state_burst(uses: [(Str, Int, Int)], estimates: (Int, Int)) -> Bench {
  var bench = Bench { ..Bench(110_000), period: 100 }
  bench.state("radio", "idle", 10, 10)
  bench.state("radio", "sending", estimates.0, 450)
  bench.state("radio", "receiving", estimates.1, 150)
  for (state, start, end) in uses { bench.use("radio", state, 1000 * start, 1000 * end) }
  bench.draw(40_000, 70_000, 250)
  bench
}

test "states that take turns or step into each other share a tie, and any estimate may settle it" {
  uses = each(
    [("sending", 40, 42), ("receiving", 42, 45), ("sending", 52, 55), ("receiving", 55, 62)][..],
    [("sending", 40, 44), ("receiving", 49, 53), ("sending", 58, 62)][..],
  )

  (estimates, expected) = each(
    ((700, 400), "700 700 right, 400 400 right"),
    ((900, 400), "900 700 too_high, 400 400 right"),
    ((450, 150), "450 450 right, 150 150 right"),
    ((450, 280), "450 450 right, 280 150 too_high"),
    ((700, 150), "700 450 unsure, 150 150 unsure"),
  )

  expect Run(two_state_burst(uses, estimates)).verdicts()[2..].join(", ") == expected
}

test "a burst may begin with a state that's used only once, but then it's no tie" {
  uses = [("receiving", 40, 44), ("sending", 49, 53), ("sending", 58, 62)]
  (sending, expected) =
    each((700, "700 700 right"), (450, "450 450 right"), (900, "900 450 too_high"))
  expect Run(two_state_burst(uses, (sending, 400))).verdicts()[2..] == [expected, "400 400 right"]
}

// No slice lies within 0.1 s of the screen's change, so the tail is only seen until then.
test "a tail that ends at a logged change each time is still a tail" {
  var bench = with_radio(screen_at([24_000, 54_000, 84_000], 300), [20_000, 50_000, 80_000], 4000)
  run = Run(bench)
  expect run.tails() == ["radio active 3900 350"] and run.periods().is_empty()
}

test "a tail that ends just after another state's change isn't cut short" {
  var bench = Bench { length: 77_000, period: 1000 }
  for (start, end) in [(3000, 7000), (66_000, 72_000)] { bench.mark(start, end) }
  for (name, power) in [("screen", 300), ("radio", 700)] { bench.switched(name, power) }
  for start in [21_000, 53_000] { bench.use("radio", "on", start, start + 5000) }
  for (start, end) in [(11_000, 16_000), (35_000, 43_000)] {
    bench.use("screen", "on", start, end)
    bench.draw(end, end + 6000, 80)
  }

  run = Run(bench)
  expect run.tails() == ["screen on 6000 80"] and run.periods().is_empty()
}
