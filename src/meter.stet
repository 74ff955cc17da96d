// The meter's recording. This module alone decides what was measured and what is a gap.
import sorted
import ./sheet { BadRow }
import ./units { Power, Span, Time }

// A row of the meter's file. Its power holds until the next row, and is none for a lost reading.
pub data Sample { time: Time, power: Power? }

// The samples that have been read so far.
pub type Recording { pub readonly samples: List<Sample> = [] }
  claim is_in_order(@samples)

spec fn is_in_order(samples: [Sample]) -> Bool {
  every i in 0..samples.size {
    every j in 0..i { samples[j].time < samples[i].time }
  }
}

pub const columns: [Str] = ["time_s", "power_mw"]

pub fn Recording.new() -> Recording { Recording {} }

pub fn Recording.add(edit self, sample: Sample) {
  claim succeeds == every earlier in old @samples { earlier.time < sample.time }
  claim if succeeds { @samples == old @samples + [sample] }

  if @samples.last() is some(last) and sample.time <= last.time {
    fail BadRow { reason: "time_s isn't later than in the row before" }
  }

  @samples.push(sample)
}

const lost_words: [Str] = ["nan", "-nan", "+nan"]

spec fn marks_a_loss(cell: Str) -> Bool {
  cell == ""
    or cell.equals_no_case_ascii("NaN")
    or cell.equals_no_case_ascii("-NaN")
    or cell.equals_no_case_ascii("+NaN")
}

pub fn parse_sample(cells: [Str]) -> Sample {
  // A lost reading is never taken for a power, such as zero, and no other reading is dropped.
  claim if succeeds { (result.power is none) == marks_a_loss(cells[1]) }

  // Nor does one get the recording refused.
  claim if marks_a_loss(cells[1]) and units.parse_seconds(cells[0]) is not none { succeeds }

  is_lost = cells[1].is_empty() or lost_words.any(word => cells[1].equals_no_case_ascii(word))
  Sample {
    time: sheet.time_cell(cells[0]),
    power: if is_lost { none } else { sheet.power_cell(cells[1]) },
  }
}

pub type SamplePeriod = Int where it >= 1

pub type Meter {
  pub readonly samples: List<Sample>,
  pub readonly period: SamplePeriod,  // the usual time from one sample to the next
  pub readonly max_step: Int,         // any longer than this is a gap
}
  claim @samples.size >= 2 and is_in_order(@samples)

// Whether the time from sample i to the next is a gap.
pub spec fn Meter.is_gap(self, i: Int) -> Bool {
  0 <= i < @samples.size - 1
    and (@samples[i].power is none or @samples[i + 1].time > @samples[i].time + @max_step)
}

// How much of a span lies between sample i and the next.
pub spec fn Meter.overlap(self, i: Int, span: Span) -> Int {
  if not 0 <= i < @samples.size - 1 { return 0 }
  max(min(@samples[i + 1].time, span.end) - max(@samples[i].time, span.start), 0)
}

pub spec fn Meter.time_after(self, i: Int, span: Span) -> Int {
  if @is_gap(i) { 0 } else { @overlap(i, span) }
}

// How much of a span was recorded.
pub spec fn Meter.time_in(self, span: Span) -> Int {
  range_list(0, @samples.size - 1).sum(i => @time_after(i, span))
}

pub spec fn Meter.energy_after(self, i: Int, span: Span) -> Int {
  if @samples.get(i)?.power is some(power) { @time_after(i, span) * power } else { 0 }
}

// The picojoules that were recorded in a span.
pub spec fn Meter.energy_in(self, span: Span) -> Int {
  range_list(0, @samples.size - 1).sum(i => @energy_after(i, span))
}

pub spec fn Meter.avoids_gaps(self, span: Span) -> Bool {
  every i in 0..@samples.size - 1 {
    if @is_gap(i) { @overlap(i, span) == 0 }
  }
}

// The time from sample i to the next.
pub spec fn Meter.step(self, i: Int) -> Int {
  if 0 <= i < @samples.size - 1 { @samples[i + 1].time - @samples[i].time } else { 0 }
}

// Of two middle values, it's the lower.
spec fn is_median(middle: Int, values: [Int]) -> Bool {
  2 * values.count(value => value < middle) < values.size
    and 2 * values.count(value => value > middle) <= values.size
}

// Returns none if there are fewer than two samples. By default, one missing sample makes a gap.
pub fn Recording.finish(take self, max_step: Int? = none) -> Meter? {
  claim (result is none) == ((old @samples).size < 2)
  claim if result is some(meter) { meter.samples == old @samples }

  // The usual step is the median one.
  claim if result is some(meter) {
    is_median(meter.period, range_list(0, meter.samples.size - 1).map(i => meter.step(i)))
  }

  // A gap is a lost reading, or a step that's over the given limit, or else over 1.5 usual steps.
  claim if result is some(meter) {
    every i in 0..meter.samples.size - 1 {
      is_long = if max_step is some(limit) {
        meter.step(i) > limit
      } else {
        2 * meter.step(i) > 3 * meter.period
      }

      meter.is_gap(i) == (meter.samples[i].power is none or is_long)
    }
  }

  if @samples.size < 2 { return none }
  steps = List.filled_by(@samples.size - 1, i => @samples[i + 1].time - @samples[i].time)
  period = median(steps)
  Meter { samples: take @samples, period, max_step: max_step else period + period / 2 }
}

// Selecting takes less time and memory than sorting, but has no proof, so its answer is checked.
fn median(take values: List<Int>) -> Int {
  require not values.is_empty()
  claim is_median(result, old values)

  at = (values.size - 1) / 2
  sorted.select_nth(edit values, at, (a, b) => a < b)
  middle = values[at]
  (below, above) = (values.count(value => value < middle), values.count(value => value > middle))
  if 2 * below >= values.size or 2 * above > values.size { panic("select_nth finds the median") }
  middle
}

// From the first sample to the last, with any gaps.
pub fn Meter.span(self) -> Span {
  claim every sample in @samples { result.start <= sample.time <= result.end }

  Span { start: @samples[0].time, end: @samples[@samples.size - 1].time }
}

// The power from sample i until the next one, or none if that's a gap.
fn Meter.power_after(self, i: Int) -> Power? {
  if @samples[i + 1].time - @samples[i].time > @max_step { none } else { @samples[i].power }
}

// The sample in force at a time, or the first one if the recording starts later.
fn Meter.sample_at(self, time: Int) -> Int {
  claim 0 <= result < @samples.size and (result == 0 or @samples[result].time <= time)

  max(@samples.partition_point(sample => sample.time <= time) - 1, 0)
}

// The measured time from one sample to the next.
pub data Reading { span: Span, power: Power }

// Visits the readings that lie wholly inside a span, in order.
pub fn Meter.each_reading(self, span: Span, visit: fn(Reading)) {
  for i in @sample_at(span.start)..@samples.size - 1 {
    step = Span { start: @samples[i].time, end: @samples[i + 1].time }
    if step.end > span.end { break }
    if step.start >= span.start and @power_after(i) is some(power) {
      visit(Reading { span: step, power })
    }
  }
}

// Whether all the time from sample i to the next is in a span.
pub spec fn Meter.is_within(self, i: Int, span: Span) -> Bool {
  0 <= i < @samples.size - 1 and span.start <= @samples[i].time and @samples[i + 1].time <= span.end
}

// Joins the readings that lie wholly inside a span into pieces, each of which ends at a gap or as
// soon as it's `length` long.
pub fn Meter.pieces_of(self, span: Span, length: Int) -> List<Span> {
  claim every piece in result {
    span.start <= piece.start < piece.end <= span.end and @avoids_gaps(piece)
  }

  claim every at in 1..result.size { result[at - 1].end <= result[at].start }
  claim every i in 0..@samples.size - 1 {
    if @is_within(i, span) and not @is_gap(i) {
      any piece in result { @is_within(i, piece) }
    }
  }

  var pieces = List<Span>()
  for i in @sample_at(span.start)..@samples.size - 1 {
    invariant every piece in pieces {
      span.start <= piece.start < piece.end <= min(span.end, @samples[i].time)
        and @avoids_gaps(piece)
    }

    step = Span { start: @samples[i].time, end: @samples[i + 1].time }
    if step.end > span.end { break }
    if step.start < span.start or @power_after(i) is none { continue }
    if edit pieces.last() is some(last) and last.end == step.start and last.length() < length {
      last.end = step.end
    } else {
      pieces.push(step)
    }
  }

  pieces
}

pub data Measured { time: Int, picojoules: i128 }

// How much of a span was recorded, and the energy in that part.
pub fn Meter.measure(self, span: Span) -> Measured {
  // Each reading counts for just the time that it shares with the span, and a gap counts for
  // nothing.
  claim result.time == @time_in(span)
  claim result.picojoules == @energy_in(span)

  var time = 0, picojoules: i128 = 0
  first = @sample_at(span.start)
  prove every i in 0..first { @overlap(i, span) == 0 }
  for i in first..@samples.size - 1 {
    invariant time == range_list(0, i).sum(j => @time_after(j, span))
    invariant picojoules == range_list(0, i).sum(j => @energy_after(j, span))

    if @samples[i].time >= span.end {
      prove every j in i..@samples.size - 1 { @overlap(j, span) == 0 }
      break
    }

    power = @power_after(i) else continue
    start = max(@samples[i].time, span.start)
    end = min(@samples[i + 1].time, span.end)
    if start < end {
      time += end - start
      picojoules += i128(end - start) * power
    }
  }

  Measured { time, picojoules }
}

// Whether a time is after the recording starts and before it ends, and yet counts for nothing.
pub spec fn Meter.excludes(self, time: Int) -> Bool {
  any i in 0..@samples.size - 1 {
    @is_gap(i) and @samples[i].time <= time < @samples[i + 1].time
  }
}

// Whether these spans cover all the excluded time and no other, in order, and none touches the
// next.
pub spec fn Meter.has_gaps(self, spans: [Span]) -> Bool {
  (every time: Int {
    @excludes(time) == any span in spans { span.start <= time < span.end }
  })
    and (every span in spans { span.start < span.end })
    and every at in 1..spans.size { spans[at - 1].end < spans[at].start }
}

pub fn Meter.gaps(self) -> List<Span> {
  claim @has_gaps(result)

  var gaps = List<Span>()
  for i in 0..@samples.size - 1 {
    // The gaps so far are just the time that's excluded before this sample.
    invariant every time: Int {
      (@excludes(time) and time < @samples[i].time)
        == any gap in gaps { gap.start <= time < gap.end }
    }

    invariant every gap in gaps { gap.start < gap.end <= @samples[i].time }

    if @power_after(i) is not none { continue }
    units.append_span(edit gaps, Span { start: @samples[i].time, end: @samples[i + 1].time })
  }

  gaps
}
