// A gap in the recording is left out of every figure, and moves no cost.
import server/scenarios { run_command, write_file }
import /src/bench { Bench }
import /src/main { with_bench }
import ./support/command { arguments, expect_printed, expect_report, section_in }
import ./support/phones {
  bright_screen, screen_and_cpu, screen_and_cpu_costs, screen_then_gps, untidy_phone,
}
import ./support/runs { Run }

test "missing rows are a gap, which starts at the sample before them" with scenarios {
  expect_report(
    Bench { ..bright_screen(), gaps: [(31_000, 35_000)] },
    "missing_rows",
    """
      Costs
        baseline   105.000         30.0          30.0   0.0  ok
      Recording
        Gap from 32.000 to 37.000 s on the meter's clock, excluded.
      """,
  )
}

test "blank and NaN readings give the same report as missing rows" with scenarios {
  var bench = untidy_phone()
  bench.gaps = []
  lines = bench.files()[2].1.lines().map(line => {
    (time, _) = line.cut(',')
    is_lost = time.to_float() is some(second) and 14.95 < second < 15.95
    if is_lost { "{time},{if time.starts_with("155") { " NaN" } else { "" }}" } else { "{line}" }
  })

  with_bench(untidy_phone(), () => {
    with_missing_rows = run_command(arguments)
    write_file("meter.csv", lines.join("\r\n"))
    expect run_command(arguments) == with_missing_rows
  })
}

test "a NaN with a sign starts a gap" with scenarios {
  with_bench(screen_then_gps(), () => {
    var recorded = scenarios.read_file("meter.csv") else panic("it was written")
    for at, cell in ["-nan", "-nan", "+nan", "-NaN", "NaN"] {
      recorded = recorded.replace("\n{46 + at}000000e-6,30000e-3", "\n{46 + at},{cell}")
    }

    write_file("meter.csv", recorded)
    expect_printed(
      run_command(arguments),
      "signed_nan",
      """
        Costs
          baseline   105.000         30.0          30.0   0.0  ok
        Recording
          Gap from 46.000 to 51.000 s on the meter's clock, excluded.
        """,
    )
  })
}

test "a state's time leaves out the gaps" {
  bench = Bench { ..screen_and_cpu(), gaps: [(6050, 8000)] }
  expect Run(bench).results.findings[2].time == 18_000_000
}

type GapStart = Int where 3000 <= it <= 54_000
type GapLength = Int where 1 <= it <= 2000
type Gaps = List<(GapStart, GapLength)> where it.size <= 4

test "gaps move no cost" (gaps: Gaps) {
  bench = Bench { ..screen_and_cpu(), gaps: gaps.map(((start, length)) => (start, start + length)) }
  expect Run(bench).added_powers() == screen_and_cpu_costs
}

fn last_figure(line: Str) -> Int {
  (_, some(figure)) = line.cut_last(' ') else panic("the line has a label")
  figure.replace(",", "").to_int() else panic("the line ends in a number")
}

fn in_seconds(milliseconds: Int) -> Text {
  "{milliseconds / 1000}.{(milliseconds % 1000).zero_pad(3)}"
}

type ShortGapStart = Int where 3000 <= it <= 35_000
type ShortGapLength = Int where 1 <= it <= 1200
type ShortGaps = List<(ShortGapStart, ShortGapLength)> where it.size <= 4

// This works from the samples alone, which are 100 ms apart and 7 s ahead of the log.
test "the printed times, gaps and energies are the recording's" (gaps: ShortGaps, seed: u8)
    with scenarios {
  lost: List<(Int, Int)> = gaps.map(((start, length)) => (start, start + length))
  bench = Bench { ..untidy_phone(), gaps: lost, noise: 3.0, seed }
  samples = bench.meter().samples
  var nanojoules = 0, measured = List<Int>(), gap_lines = List<Text>()
  var gap_start: Int? = none
  for at in 0..samples.size - 1 {
    (start, end) = (samples[at].time / 1000, samples[at + 1].time / 1000)
    if end - start > 100 {
      gap_start = gap_start else start
      continue
    }

    if gap_start.take() is some(from) {
      times = "{in_seconds(from)} to {in_seconds(start)}"
      gap_lines.push("  Gap from {times} s on the meter's clock, excluded.")
    }

    nanojoules += 100 * (samples[at].power else panic("none is blank"))
    measured.push(start - 7000)
  }

  with_bench(bench, () => {
    report = run_command(arguments).stdout
    expect section_in(report, "Recording")[1..] == gap_lines
    for (name, uses) in [
      ("baseline", [(0, 40_000)][..]),
      ("screen on", [(5000, 15_000)][..]),
      ("radio active + gps on", [(12_000, 17_000), (24_000, 26_000)][..]),
    ] {
      time = 100 * measured.count(at => uses.any(((start, end)) => start <= at < end))
      row = section_in(report, "Costs")
        .filter_map(line => line.strip_prefix("  {name} ").map(rest => copy rest))
      expect row.size == 1 and row[0].words().first() == in_seconds(time)
    }

    figures = section_in(report, "Energy")[1..].map(line => last_figure(line))
    end = figures.size - 5
    (attributed, remainder, total) = (figures[0], figures[end], figures[end + 4])
    expect attributed + remainder == total and (1000 * total - nanojoules).abs() <= 500
    expect figures[1..end].sum() == attributed and figures[end + 1..end + 4].sum() == remainder
  })
}
