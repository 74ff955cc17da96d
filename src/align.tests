import random
import ./bench { Bench }
import ./meter { Recording, Sample }

fn aligned(bench: Bench) -> Alignment { align(bench.meter(), bench.log().markers, Limits {}) }

// The bench's meter shows a change at its next sample, which is half a period late on average. The
// alignment is meant to follow the recording, so it includes that delay.
fn expect_within_a_sample(bench: Bench) {
  fitted = aligned(bench).clocks
  for time in [0, bench.length] {
    recorded = bench.meter_time(time) + bench.period * 500
    expect (fitted.meter_time(time * 1000) - recorded).abs() <= bench.period * 1000
  }
}

type Ppm = Int where -900 <= it <= 900
type Milliseconds = Int where 40 <= it <= 200

test "any offset and drift are recovered" (offset: i32, ppm: Ppm, period: Milliseconds, seed: u8) {
  var bench = Bench { ..Bench(200_000), offset, drift: F64(ppm) / 1e6, period, noise: 30.0, seed }
  bench.mark(4100, 5000)
  bench.mark(193_000, 194_070)
  expect_within_a_sample(bench)
}

test "bursts of activity that are as wide as the markers aren't taken for them" {
  var bench = Bench(60_000)
  for start in 4000..50_000 by 5000 {
    bench.draw(start, start + 700, 3000)
    bench.draw(start + 2000, start + 3300, 3000)
  }

  expect_within_a_sample(bench)
}

test "a marker in a gap is done without" {
  var bench = Bench { ..Bench(60_000), gaps: [(500, 1200)] }
  bench.mark(20_000, 21_000)
  expect aligned(bench).found.size == 2
  expect_within_a_sample(bench)
}

test "a lost reading beside each marker's edge hides no marker" {
  gaps: List<(Int, Int)> = [(990, 991), (1710, 1711), (7690, 7691), (9010, 9011)]
  bench = Bench { ..Bench(10_000), period: 1, gaps }
  expect aligned(bench).found.size == 2
  expect_within_a_sample(bench)
}

type Spacing = Int where 3 <= it <= 300

// A marker's edge can only be lost in a gap that it falls in, and that's too long to time it by.
test "a meter that keeps losing readings still shows every marker on time" (
  spacing: Spacing,
  seed: u8,
) {
  period = each(1, 10, 100)
  bench = Bench { ..Bench(10_000), period, noise: 30.0, seed }
  markers = bench.log().markers
  edge_times = markers.flat_map(marker => [marker.start, marker.end])
  var recording = Recording(), rng = random.new(seed), next_loss = 0
  for at, sample in bench.meter().samples {
    time = sample.time - bench.meter_time(0)
    is_edge = edge_times.has(time) or edge_times.has(time + period * 1000)
    is_lost = at == next_loss and not (is_edge and period == 100)
    if at == next_loss { next_loss += rng.between(3, spacing) }
    recording.add(Sample { ..sample, power: if is_lost { none } else { sample.power } })
  }

  found = align(recording.finish() else panic("the meter ran"), markers, Limits {})
  expect found.found == markers

  // An edge is seen on time or a sample late, and the line through those may overshoot a little.
  for time in edge_times {
    late = found.clocks.meter_time(time) - bench.meter_time(time / 1000)
    expect -period * 250 <= late <= period * 1250
  }
}

test "evenly spaced markers are ambiguous only if the meter missed one at an end" {
  var bench = Bench { length: 40_000 }
  for start in 1000..40_000 by 10_000 { bench.mark(start, start + 1000) }
  expect_within_a_sample(bench)
  bench.gaps = [(-2000, 5000)]
  expect aligned(bench) fails :ambiguous
}

test "a second copy of the markers is ambiguous" {
  var bench = Bench { ..Bench(20_000), lead_in: 6000 }
  bench.draw(4000, 4700, 2000)
  bench.draw(20_700, 22_000, 2000)
  expect aligned(bench) fails :ambiguous
}

// The drift that's allowed over so long a run lets a burst stand in for the first marker.
fn burst_beside_a_marker(power: Int) -> Bench {
  var bench = Bench { ..Bench(1_500_000), period: 100 }
  bench.draw(2200, 2900, power)
  bench
}

test "a burst that's far weaker than the markers is no rival to one of them" {
  expect_within_a_sample(burst_beside_a_marker(610))
}

test "a burst that could be the marker's load is ambiguous" {
  expect aligned(burst_beside_a_marker(each(700, 2000, 5900))) fails :ambiguous
}

test "markers of unlike heights are found if they have no rival" {
  var bench = Bench(60_000)
  bench.draw(1000, 1700, 9000)
  expect_within_a_sample(bench)
}

test "another run's recording is refused" {
  markers = Bench(60_000).log().markers
  expect align(Bench(61_000).meter(), markers, Limits {}) fails :no_match
}

test "two matches aren't believed if as many markers are missing" {
  var bench = Bench(60_000)
  bench.use("marker", "on", 10_000, 11_000)
  expect_within_a_sample(bench)
  bench.use("marker", "on", 20_000, 21_000)
  expect aligned(bench) fails :no_match
}

test "a lost reading doesn't excuse a missing marker" {
  var bench = Bench { ..Bench(60_000), period: 10, gaps: [(10_500, 10_510), (20_500, 20_510)] }
  bench.use("marker", "on", 10_000, 11_000)
  bench.use("marker", "on", 20_000, 21_000)
  expect aligned(bench) fails :no_match
}

test "one marker isn't enough" {
  var bench = Bench { length: 10_000 }
  bench.mark(1000, 2000)
  expect aligned(bench) fails :too_few_markers
}

test "a long train of uneven markers is counted in full" {
  var bench = Bench { length: 150_000 }
  for i in 0..100 { bench.mark(i * 1500 + i * i % 7 * 100, i * 1500 + 1000) }
  expect aligned(bench).marker_count == 100 and aligned(bench).found.size == 100
  expect_within_a_sample(bench)
}

test "two markers are found among constant bursts of activity, which also run through them" {
  var bench = Bench { ..Bench(120_000), period: 10, lead_in: 20_000 }, rng = random.new(1)
  var start = -20_000
  while start < 140_000 {
    end = start + rng.between(100, 300)
    bench.draw(start, end, 800)
    start = end + rng.between(100, 300)
  }

  expect_within_a_sample(bench)
}

// The markers are alike, and fill nearly all of a row of even slots. So every whole number of slots
// is a fit, and those with the most markers are the ones that put a marker on every pulse.
test "the fit with the most markers is taken, or none if two have as many" {
  set_time_limit(120s)
  seed = each(0..100)
  var rng = random.new(seed), slots = List<Int>(), seen = List<Int>()
  count = rng.between(10, 260)
  var bench = Bench { length: 10_000 * count, period: 1000, lead_in: 5000, noise: 20.0, seed }
  bench.drift = F64(rng.between(-500, 500)) / 1e6
  (lost_in_100, skipped_in_100) = ([2, 10, 30][rng.below(3)], rng.below(2))

  // Gaps may also come at even steps, and hide all of any evenly spread sample.
  stride = [2, 3, count, count][rng.below(4)]
  for slot in 0..count {
    if rng.below(100) < skipped_in_100 { continue }
    slots.push(slot)
    bench.mark(10_000 * slot + 2000, 10_000 * slot + 6000)
    if rng.below(100) < lost_in_100 or slot % stride == 1 {
      bench.gaps.push((10_000 * slot + 1000, 10_000 * slot + 7000))
    } else {
      seen.push(slot)
    }
  }

  marked = Set.of(slots)
  shifts = slots.map(slot => seen[0] - slot)
  if shifts.count(shift => seen.all(slot => marked.has(slot - shift))) > 1 {
    expect aligned(bench) fails :ambiguous
  } else {
    found = aligned(bench)
    expect found.found.map(marker => marker.start / 10_000_000) == seen
    expect (found.clocks.meter_time(0) - bench.meter_time(0)).abs() <= 1000 * bench.period
  }
}
