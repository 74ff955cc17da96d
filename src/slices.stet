// Cuts the recording into the short slices that every fit and search works on. A slice is made of
// whole readings, in which no state changes, so nothing that uses slices can see a gap.
import sorted
import ./meter { Meter }
import ./phone_log { Stretch, Timeline }
import ./units { Span }

// `power` is the mean, and `mix` is a position in the timeline's mixes.
pub data TimeSlice { span: Span, power: F64, mix: Int }

pub fn TimeSlice.length(self) -> F64 { F64(@span.length()) }

pub fn TimeSlice.middle(self) -> Int { @span.start + @span.length() / 2 }

// The slices at positions from `first` until `end`, which is the one after the last.
pub data SliceRange { first: Int, end: Int }

pub fn SliceRange.size(self) -> Int { @end - @first }

pub fn SliceRange.is_empty(self) -> Bool { @end <= @first }

pub fn SliceRange.last(self) -> Int { @end - 1 }

pub fn SliceRange.positions(self) -> List<Int> { List.filled_by(@size(), i => @first + i) }

pub data Sliced {
  slices: List<TimeSlice>,  // in order
  length: Int,  // of a full slice
  long_gaps: List<Span>,  // those of a second or more
  noises: List<F64>,  // for each mix, the variance of a slice's power times the slice's length
  allowances: List<F64>,  // for each mix, how far its power may stray from the costs
}

pub fn Sliced.allowance(self, at: Int) -> F64 { @allowances[@slices[at].mix] }

// Among the slices in these spans. It's zero if there are none.
pub fn Sliced.least_allowance(self, spans: [Span]) -> F64 {
  mixes = spans.flat_map(span => @slices_in(@range_in(span)).map(slice => slice.mix))
  mixes.map(mix => @allowances[mix]).min_by(allowance => allowance) else 0.0
}

pub fn Sliced.allowing(self, take allowances: List<F64>) -> Sliced { Sliced { ..self, allowances } }

// The same, with the noise measured again, so that it leaves out what the allowances explain.
pub fn Sliced.with_noise_beyond(take self, take allowances: List<F64>) -> Sliced {
  noises = noises_of(@slices, allowances)
  Sliced { ..self, noises, allowances }
}

// The standard deviation of a full slice's power. A busy phone is far noisier than a resting one.
pub fn Sliced.deviation(self, mix: Int) -> F64 { (@noises[mix] / F64(@length)).sqrt() }

// Whether there's one between this slice and the one before it.
pub fn Sliced.has_long_gap_before(self, at: Int) -> Bool {
  next = @long_gaps.partition_point(gap => gap.start < @slices[at - 1].span.end)
  next < @long_gaps.size and @long_gaps[next].start < @slices[at].span.start
}

// The slices whose middles are in a span.
pub fn Sliced.range_in(self, span: Span) -> SliceRange {
  first = @slices.partition_point(slice => slice.middle() < span.start)
  count = @slices[first..].partition_point(slice => slice.middle() < span.end)
  SliceRange { first, end: first + count }
}

pub fn Sliced.slices_in(self, range: SliceRange) -> [TimeSlice] { @slices[range.first..range.end] }

pub fn Sliced.span_of(self, range: SliceRange) -> Span {
  Span { start: @slices[range.first].span.start, end: @slices[range.last()].span.end }
}

// Leaves out the slices whose middles are in these spans.
pub fn Sliced.without(self, spans: [Span]) -> Sliced {
  var is_kept = List.filled(@slices.size, true), kept = List<TimeSlice>()
  for span in spans {
    SliceRange { first, end } = @range_in(span)
    for at in first..end { is_kept[at] = false }
  }

  for at, slice in @slices {
    if is_kept[at] { kept.push(slice) }
  }

  Sliced {
    slices: kept,
    length: @length,
    long_gaps: @long_gaps,
    noises: @noises,
    allowances: @allowances,
  }
}

// Takes each power off the slices in its span.
pub fn Sliced.lowered(self, loads: [(Span, F64)]) -> Sliced {
  var lowered = copy self
  for (span, power) in loads {
    SliceRange { first, end } = @range_in(span)
    for edit slice in lowered.slices[first..end] { slice.power -= power }
  }

  lowered
}

// Whether its power is the energy that the meter recorded in its time, divided by that time.
spec fn TimeSlice.has_mean_power(self, meter: Meter) -> Bool {
  identical(@power, F64(meter.energy_in(@span)) / F64(@span.end - @span.start))
}

spec fn TimeSlice.is_inside(self, stretch: Stretch, guard: Int) -> Bool {
  @mix == stretch.mix
    and stretch.span.start + guard <= @span.start < @span.end <= stretch.span.end - guard
}

spec fn has_all_readings(slices: [TimeSlice], meter: Meter, stretch: Stretch, guard: Int) -> Bool {
  every i in 0..meter.samples.size - 1 {
    is_clear = stretch.span.start + guard <= meter.samples[i].time
      and meter.samples[i + 1].time <= stretch.span.end - guard
    if is_clear and not meter.is_gap(i) {
      any slice in slices { slice.mix == stretch.mix and meter.is_within(i, slice.span) }
    }
  }
}

const preferred_length = 100_000

// Leaves out the time within `guard` of a state change, when the state isn't certain.
pub fn cut(meter: Meter, timeline: Timeline, guard: Int) -> Sliced {
  claim every slice in result.slices {
    meter.avoids_gaps(slice.span) and slice.has_mean_power(meter)
  }

  // Each slice has the mix that the log gives for its time, and keeps clear of the changes.
  claim every slice in result.slices {
    any stretch in timeline.stretches { slice.is_inside(stretch, guard) }
  }

  // No reading is left out, unless it's near a change.
  claim every stretch in timeline.stretches {
    has_all_readings(result.slices, meter, stretch, guard)
  }

  length = max((preferred_length + meter.period / 2) / meter.period, 1) * meter.period
  var slices = List<TimeSlice>()
  for at, stretch in timeline.stretches {
    invariant every slice in slices {
      meter.avoids_gaps(slice.span) and slice.has_mean_power(meter)
    }

    invariant every done in timeline.stretches[..at] {
      has_all_readings(slices, meter, done, guard)
    }

    steady = Span { start: stretch.span.start + guard, end: stretch.span.end - guard }
    slices += meter.pieces_of(steady, length - meter.period / 2).map(span => {
      TimeSlice {
        span,
        power: F64(meter.measure(span).picojoules) / F64(span.length()),
        mix: stretch.mix,
      }
    })
  }

  long_gaps = meter.gaps().filter(gap => gap.length() >= units.second)
  allowances = List.filled(timeline.mixes.size, 0.0)
  Sliced { noises: noises_of(slices, allowances), slices, length, long_gaps, allowances }
}

// Compares each slice with the last one of the same mix. That needs no costs, and taking the median
// ignores the few places where the power really changed.
fn noises_of(slices: [TimeSlice], allowances: [F64]) -> List<F64> {
  var latest = Map<Int, TimeSlice>(), squares = List.filled(allowances.size, List<F64>())
  for slice in slices {
    if latest.get(slice.mix) is some(before) {
      square =
        max((slice.power - before.power).powi(2) - (2.0 * allowances[slice.mix]).powi(2), 0.0)
      squares[slice.mix].push(square / (1.0 / slice.length() + 1.0 / before.length()))
    }

    latest[slice.mix] = slice
  }

  // A mix with few slices can look quiet by chance, and an allowance can hide the meter's noise.
  var steady = List<F64>()
  for mix, own in squares {
    if allowances[mix] == 0.0 { steady.extend(own) }
  }

  overall = variance_of(steady)
  List.filled_by(squares.size, mix => {
    own = variance_of(squares[mix])
    if squares[mix].size < 50 or allowances[mix] > 0.0 { max(own, overall) } else { own }
  })
}

// With nothing to compare, there's no sign of noise.
pub fn variance_of(take squares: List<F64>) -> F64 {
  if squares.is_empty() { return 0.0 }
  middle = (squares.size - 1) / 2
  sorted.select_nth(edit squares, middle, (a, b) => a < b)
  median_of_a_squared_normal = 0.4549
  squares[middle] / median_of_a_squared_normal
}
