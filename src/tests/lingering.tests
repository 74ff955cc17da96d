// Tails, apart from a burst's and one with work in it.
import server/scenarios { run_command }
import /src/bench { Bench }
import /src/main { with_bench }
import ./support/command { arguments, expect_profile }
import ./support/phones {
  screen_and_cpu, screen_and_cpu_costs, screen_at, untidy_phone, with_radio,
}
import ./support/runs { Run }

test "a tail is neither a cost nor unexplained, even if it fills most of the time" {
  length = each(1250, 4000, 11_000)
  bench = with_radio(screen_and_cpu(), [4000, 7000, 22_000, 37_000], length)
  run = Run(bench)
  expect run.tails() == ["radio active {length} 350"]
  expect run.added_powers()[..5] == ["base 30"] + screen_and_cpu_costs[1..] + ["radio active 690"]
  expect run.periods().is_empty()
}

test "a tail isn't blamed on a component that often stops at the same time" {
  var bench = with_radio(screen_and_cpu(), [4000, 11_000, 22_000, 30_000, 37_000], 3000)
  bench.switched("gps", 50)
  for end in [4000, 11_000, 22_000, 30_000, 47_000] { bench.use("gps", "on", end - 2000, end) }
  expect Run(bench).tails() == ["radio active 3000 350"]
}

test "two tails that overlap, a gap and a drain are all told apart" {
  var bench =
    with_radio(Bench { ..screen_and_cpu(), gaps: [(23_000, 24_000)] }, [4000, 19_000, 32_000], 6000)
  for end in [20_000, 45_000] { bench.draw(end, end + 2000, 120) }
  bench.draw(35_050, 39_050, 500)
  run = Run(bench)
  expect run.tails() == ["radio active 6000 350", "screen on 2000 120"]
  expect run.periods() == [(35_050, 39_050, 500)]
}

test "power that lingers only once is unexplained" {
  bench = with_radio(screen_and_cpu(), [30_000], 3050)
  run = Run(bench)
  expect run.tails().is_empty()
  expect run.periods() == [(30_050, 33_050, 350)]
}

test "a tail with two stages is one wrong estimate" with scenarios {
  var bench = untidy_phone()
  for end in [17_000, 26_000] { bench.draw(end, end + 1000, 300) }
  with_bench(bench, () => {
    text = run_command(arguments).stdout
    expect text.count("lingers") == 1
      and text.contains("lingers for 2.0 s: the phone counts 1.600 J")
    expect text.contains("0.0 to 1.0     550.0") and text.contains("1.0 to 2.0     250.0")
  })
}

test "a tail that fades is followed in stages, and leaves nothing unexplained" {
  var bench = with_radio(screen_and_cpu(), [4000, 22_000, 37_000], 0)
  for end in [4000, 22_000, 37_000] {
    for step in 1..=60 { bench.draw(end, end + 100 * step, 4) }
  }

  run = Run(bench)
  powers = run.results.lingering.map(stage => stage.power)
  expect powers.size > 3 and powers.reversed().is_sorted() and run.results.unexplained.is_empty()

  // Each of the three holds 732 mJ. The faintest end of it is left in the baseline.
  energy = run.results.lingering.sum(stage => stage.power * stage.time) / 1_000_000_000
  expect 3 * 732 * 95 / 100 < energy <= 3 * 732
}

test "a state that's slow to start each time keeps its cost, and its tail" {
  var bench = with_radio(screen_and_cpu(), [], 0)
  for start in [3000, 26_000, 33_000, 53_000] {
    bench.use("radio", "active", start, start + 3000)
    bench.draw(start, start + 800, -690)
    bench.draw(start + 3000, start + 4000, 350)
  }

  bench.gaps = [(35_500, 37_500)]
  run = Run(bench)
  expect run.verdicts()[4] == "700 700 right"
  expect run.tails() == ["radio active 1000 350"]
}

// No slice lies within 0.1 s of the screen's change, so the tail is only seen until then.
test "a tail that ends at a logged change each time is still a tail" {
  var bench = with_radio(screen_at([24_000, 54_000, 84_000], 300), [20_000, 50_000, 80_000], 4000)
  run = Run(bench)
  expect run.tails() == ["radio active 3900 350"] and run.periods().is_empty()
}

test "a tail that ends just after another state's change isn't cut short" {
  var bench = Bench { length: 77_000, period: 1000 }
  for (start, end) in [(3000, 7000), (66_000, 72_000)] { bench.mark(start, end) }
  for (name, power) in [("screen", 300), ("radio", 700)] { bench.switched(name, power) }
  for start in [21_000, 53_000] { bench.use("radio", "on", start, start + 5000) }
  for (start, end) in [(11_000, 16_000), (35_000, 43_000)] {
    bench.use("screen", "on", start, end)
    bench.draw(end, end + 6000, 80)
  }

  run = Run(bench)
  expect run.tails() == ["screen on 6000 80"] and run.periods().is_empty()
}

test "a step down has its tail, though the profile has one estimate for both states"
    with scenarios {
  var bench = Bench { length: 440_000, period: 1000, offset: 2000 }
  for (start, end) in [(3, 7), (421, 424), (429, 435)] { bench.mark(1000 * start, 1000 * end) }
  bench.state("cpu", "idle", 30, 30)
  bench.switched("radio", 300, "idle", "connected")
  bench.state("radio", "active", 300, 700)
  for (start, end) in [
    (13, 33),
    (52, 73),
    (94, 114),
    (133, 155),
    (176, 197),
    (214, 234),
    (257, 279),
    (296, 317),
    (338, 358),
    (380, 401),
  ] {
    step = 1000 * start + 5000
    bench.use("radio", "active", 1000 * start, step)
    bench.use("radio", "connected", step, 1000 * end)
    bench.draw(step, step + 11_000, 250)
  }

  expect_profile(
    bench,
    ["cpu,idle,30", "radio,idle,0", "radio,connected,300", "radio,active,700"],
    ["radio active lingers for 11.0 s: the phone counts 27.500 J too little."],
  )
}
