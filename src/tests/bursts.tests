// Uses that follow each other within a tail, and the tie between that tail and a lock.
import server/scenarios { run_command, write_file }
import /src/bench { Bench }
import /src/main { with_bench }
import ./support/command { arguments, expect_printed, expect_report, section_in }
import ./support/phones { requests }
import ./support/runs { Run }

// Either a radio that draws 700 mW and lingers for 8 s, or one that draws 450 mW on top of a lock.
fn three_requests(estimate: Int) -> Bench {
  var bench = requests([40_000, 49_000, 58_000], estimate)
  bench.draw(40_000, 70_000, 250)
  bench
}

test "a burst of requests keeps its tail, and its right estimate" with scenarios {
  expect_report(
    three_requests(700),
    "burst_with_tail",
    """
      Costs
        radio active   12.000        700.0         700.0   0.0  ok
      Lingering power
        radio active  radio idle      3  0.0 to 8.0     250.0   0.0
      Unexplained drain
        None found.
      """,
  )
}

test "a close estimate finds the tail of two requests, under another state" with scenarios {
  var bench = requests([40_000, 49_000], 660, screen_power: 420)
  bench.use("screen", "on", 57_000, 66_000)
  bench.draw(40_000, 61_000, 250)
  expect_report(
    bench,
    "burst_under_a_state",
    """
      Wrong estimates
        radio active lingers for 8.0 s: the phone counts 3.250 J too little.
        screen on draws 420.0 mW, not 300.0: the phone counts 2.520 J too little.
      Costs
        radio active    8.000        660.0         700.0   0.0  ok
      """,
  )
}

test "a gap in a burst's pause counts for nothing" with scenarios {
  with_bench(three_requests(700), () => {
    recorded = scenarios.read_file("meter.csv") else panic("it was written")
    write_file("meter.csv", recorded.replace("\n48000000e-6,280000e-3", "\n48,"))
    expect_printed(
      run_command(arguments),
      "burst_with_gap",
      """
        Wrong estimates
          radio active lingers for 8.0 s: the phone counts 4.250 J too little.
        Lingering power
          radio active  radio idle      3  0.0 to 8.0     250.0   0.0
        Recording
          Gap from 48.000 to 49.000 s on the meter's clock, excluded.
        """,
    )
  })
}

// Three uses of a radio that adds 690 mW, and then draws `power` until `length` is up or it's used
// again.
fn burst(pause: Int, stages: [(Int, Int)], period: Int = 100, first: Int = 40_000) -> Bench {
  var bench = Bench { length: 110_000, period }
  bench.mark(3000, 7000)
  bench.mark(99_000, 105_000)
  bench.state("radio", "idle", 10, 10)
  bench.state("radio", "active", 700, 700)
  for use in 0..3 {
    end = first + 4000 + use * (4000 + pause)
    bench.use("radio", "active", end - 4000, end)
    for (length, power) in stages {
      bench.draw(end, end + if use == 2 { length } else { min(length, pause) }, power)
    }
  }

  bench
}

fn expect_tail(bench: Bench, stages: [Text]) {
  run = Run(bench)
  expect run.verdicts()[..3] == ["10 10 right", "- 2000 no_estimate", "700 700 right"]
  expect run.tails() == stages
}

test "a slow meter finds a burst's tail, whatever the length of its pauses" {
  bench = burst(1000 * each(1..14), [(8000, 250)], period: 1000)
  expect_tail(bench, ["radio active 8000 250"])
  expect Run(bench).periods().is_empty()
}

test "a burst's tail may draw as much as the state itself, or more" {
  power = each(690, 900)
  expect_tail(burst(5000, [(8000, power)]), ["radio active 8000 {power}"])
}

test "a burst's tail may end at another logged change" {
  expect_tail(burst(5000, [(37_000, 250)], period: each(100, 1000)), ["radio active 37000 250"])
}

test "a tail that the log's end cuts short gets the longest length seen" {
  (first, length) = each((88_000, 5000), (86_000, 5000), (81_000, 7000))
  expect_tail(burst(5000, [(8000, 250)], first: first), ["radio active {length} 250"])
}

test "a tail that fills nearly all of the log isn't the baseline" {
  expect_tail(burst(40_000, [(60_000, 250)], first: 8000), ["radio active 40000 250"])
}

test "a burst's tail that fades is shown in stages" {
  expect_tail(burst(5000, [(3000, 100), (8000, 150)]), [
    "radio active 3000 250",
    "radio active 8000 150",
  ])
}

test "a burst's tail is told apart from a steady drain that overlaps it" {
  var bench = burst(5000, [(8000, 250)])
  (start, end) =
    each((20_000, 90_000), (20_000, 56_000), (42_000, 90_000), (46_000, 66_000), (51_000, 120_000))
  bench.draw(start, end, each(80, 400))
  expect_tail(bench, ["radio active 8000 250"])
  expect Run(bench).periods().size == 1
}

test "a lock that's taken with the first request is a drain if the estimate says so"
    with scenarios {
  expect_report(
    three_requests(450),
    "burst_with_lock",
    """
      Costs
        radio active   12.000        450.0         450.0   0.0  ok
      Lingering power
        None found.
      Unexplained drain
        41.000 to 70.000  43.000 to 72.000      29.000  250.0  +7,250,000
      """,
  )
}

test "power that stays through a pause longer than it lingers is a drain" with scenarios {
  var bench = requests([40_000, 60_000], 900)
  bench.draw(40_000, 70_000, 250)
  expect_report(
    bench,
    "burst_with_long_pause",
    """
      Wrong estimates
        radio active draws 450.0 mW, not 900.0: the phone counts 3.600 J too much.
      Unexplained drain
        41.000 to 70.000  43.000 to 72.000      29.000  250.0  +7,250,000
      """,
  )
}

test "power that comes before the first request is a drain" with scenarios {
  var bench = requests([40_000, 49_000, 58_000], 700)
  bench.draw(36_000, 70_000, 250)
  expect_report(
    bench,
    "burst_with_early_lock",
    """
      Wrong estimates
        radio active draws 450.0 mW, not 700.0: the phone counts 3.000 J too much.
      Unexplained drain
        36.000 to 70.000  38.000 to 72.000      34.000  250.0  +8,500,000
      """,
  )
}

test "a lock that's taken during or after a burst's first use, or released early, isn't a tail" {
  var bench = burst(5000, [], period: each(100, 1000))
  (start, end) = each((42_000, 70_000), (44_000, 70_000), (40_000, 66_000), (40_000, 56_000))
  for use in [40_000, 49_000, 58_000] { bench.draw(use, use + 4000, -250) }
  bench.draw(start, end, 250)
  run = Run(bench)
  expect run.verdicts()[2] == "700 450 too_high" and run.tails().is_empty()
}

test "a tie that the estimate can't settle is unsure, and names the other cost" with scenarios {
  expect_report(
    three_requests(900),
    "burst_unsettled",
    """
      Costs
        radio active   12.000        900.0         450.0     ?  unsure
        radio active may instead draw 700.0 mW and linger. Use it again after a longer pause.
      Unexplained drain
        41.000 to 70.000  43.000 to 72.000      29.000  250.0  +7,250,000
      """,
  )
}

// The radio's row, with single spaces between its cells, and the last line of the Costs section.
fn radio_cost(bench: Bench, options: Str = "") -> (Text, Text) {
  var costs = List<Text>()
  with_bench(bench, () => {
    costs = section_in(run_command("{arguments} {options}").stdout, "Costs")
  })

  (costs[4].words().list().join(" "), costs[costs.size - 1].trim())
}

test "--tolerance or --min-drain lets an estimate settle a tie, and the tail wins if both are as near"
    with scenarios {
  (estimate, options, row) = each(
    (575, "", "450.0 ? unsure"),
    (575, "--tolerance 22", "700.0 0.0 ok"),
    (574, "--tolerance 22", "450.0 0.0 ok"),
    (575, "--min-drain 125", "700.0 0.0 too low"),
    (575, "--min-drain 124", "450.0 ? unsure"),
    (720, "--tolerance 0", "700.0 0.0 too high"),
    (721, "--tolerance 0", "450.0 ? unsure"),
  )

  expect radio_cost(three_requests(estimate), options).0 == "radio active 12.000 {estimate}.0 {row}"
}

test "a burst is only a tie if its power lasts as long as the longest pause, or to the log's end"
    with scenarios {
  (starts, end, verdict) = each(
    ([40_000, 52_000][..], 64_000, "? unsure"),
    ([40_000, 53_000][..], 65_000, "0.0 too high"),
    ([40_000, 86_000][..], 120_000, "? unsure"),
    ([40_000, 86_000][..], 108_000, "0.0 too high"),
  )

  var bench = requests(starts, 900)
  bench.draw(40_000, end, 250)
  expect radio_cost(bench).0 == "radio active 8.000 900.0 450.0 {verdict}"
}

test "a group's other cost counts its resting estimates, and ends the section" with scenarios {
  var bench = three_requests(900)
  bench.state("gps", "off", 5, 5)
  bench.state("gps", "on", 60, 60)
  bench.state("gps", "starting", 90, 90)
  for start in [40_000, 49_000, 58_000] { bench.use("gps", "on", start, start + 4000) }
  expect radio_cost(bench)
    == (
      "radio active + gps on 12.000 960.0 510.0 ? unsure",
      "radio active + gps on may instead draw 760.0 mW and linger. Use it again after a longer pause.",
    )
}

test "a lock that passes for a tail is a drain even if it's hard to find as one" with scenarios {
  (starts, end) = each(
    ([40_000, 45_000, 50_000][..], 70_000),
    ([40_000, 49_000, 58_000][..], 99_000),
    ([8000, 49_000, 90_000][..], 120_000),
  )

  (estimate, verdict) = each((450, "0.0 ok"), (900, "? unsure"))
  var bench = requests(starts, estimate)
  bench.draw(starts[0], end, 250)
  expect radio_cost(bench).0 == "radio active 12.000 {estimate}.0 450.0 {verdict}"
  with_bench(bench, () => {
    expect section_in(run_command(arguments).stdout, "Wrong estimates") == ["  None found."]
  })
}

// The meter can't say how much of the slow state's power would be the fast one's tail.
test "a right estimate settles a tie, though another state is only used in the burst's pause" {
  var bench = Bench { ..Bench(120_000), period: 100 }
  for (state, power) in [("idle", 10), ("slow", 140), ("fast", 400)] {
    bench.state("cpu", state, power, power)
  }

  (start, end) = each((53_000, 57_000), (71_000, 100_000))
  uses = [("fast", 50_000, 53_000), ("fast", 57_000, 71_000), ("slow", start, end)]
  for (state, from, to) in uses[..].sorted_by(use => use.1) { bench.use("cpu", state, from, to) }
  bench.draw(50_000, 100_000, each(80, 320, 900))
  expect Run(bench).verdicts()[2..] == ["140 140 right", "400 400 right"]
}

// A radio with two states that add 690 and 390 mW. From its first use until 70 s, 250 mW of that
// never stops. Each use is a state, its start and its end in seconds.
fn two_state_burst(uses: [(Str, Int, Int)], estimates: (Int, Int)) -> Bench {
  var bench = Bench { ..Bench(110_000), period: 100 }
  bench.state("radio", "idle", 10, 10)
  bench.state("radio", "sending", estimates.0, 450)
  bench.state("radio", "receiving", estimates.1, 150)
  for (state, start, end) in uses { bench.use("radio", state, 1000 * start, 1000 * end) }
  bench.draw(40_000, 70_000, 250)
  bench
}

test "states that take turns or step into each other share a tie, and any estimate may settle it" {
  uses = each(
    [("sending", 40, 42), ("receiving", 42, 45), ("sending", 52, 55), ("receiving", 55, 62)][..],
    [("sending", 40, 44), ("receiving", 49, 53), ("sending", 58, 62)][..],
  )

  (estimates, expected) = each(
    ((700, 400), "700 700 right, 400 400 right"),
    ((900, 400), "900 700 too_high, 400 400 right"),
    ((450, 150), "450 450 right, 150 150 right"),
    ((450, 280), "450 450 right, 280 150 too_high"),
    ((700, 150), "700 450 unsure, 150 150 unsure"),
  )

  expect Run(two_state_burst(uses, estimates)).verdicts()[2..].join(", ") == expected
}

test "a burst may begin with a state that's used only once, but then it's no tie" {
  uses = [("receiving", 40, 44), ("sending", 49, 53), ("sending", 58, 62)]
  (sending, expected) =
    each((700, "700 700 right"), (450, "450 450 right"), (900, "900 450 too_high"))
  expect Run(two_state_burst(uses, (sending, 400))).verdicts()[2..] == [expected, "400 400 right"]
}
