// Finds the periods in which the meter and the fitted costs clearly disagree.
import ./allowance { beyond, hides }
import ./meter { Meter }
import ./slices { SliceRange, Sliced, TimeSlice }
import ./units { Span }
import ./unsliced { Unsliced }

// `sign` is 1 for a drain, and -1 for a dip, when the phone drew less than its logged activity
// accounts for.
pub data Period { range: SliceRange, sign: F64 }

// A period whose power is above the fitted costs, or below them if `power` is negative.
pub data Misfit { span: Span, power: Int }

// They're in order, and don't overlap. `min_power` is the least disagreement that counts, beyond
// the allowance.
pub fn find(sliced: Sliced, residuals: [F64], min_power: F64) -> List<Period> {
  if sliced.allowances.all(allowance => allowance == 0.0) {
    return find_in(sliced, residuals, min_power)
  }

  outside = List.filled_by(residuals.size, at => beyond(residuals[at], sliced.allowance(at)))
  find_in(sliced, outside, min_power)
}

fn find_in(sliced: Sliced, residuals: [F64], min_power: F64) -> List<Period> {
  whole = SliceRange { first: 0, end: residuals.size }
  both = [1.0, -1.0][..]
    .flat_map(sign => Period { range: whole, sign }.search(sliced, residuals, min_power))
    .sorted_by(period => period.range.first)

  // A drain may have been carried across a dip, or a dip across a drain. The one that starts later
  // keeps its slices, and what's left of the other is searched again.
  var periods = List<Period>()
  for at, period in both {
    var rest = copy period.range
    for Period { range: inner, .. } in both[at + 1..] {
      if inner.first >= rest.end { break }
      before = SliceRange { ..rest, end: inner.first }
      periods += Period { ..period, range: before }.search(sliced, residuals, min_power)
      rest.first = inner.end
    }

    if rest == period.range {
      periods.push(period)
    } else if not rest.is_empty() {
      periods += Period { ..period, range: rest }.search(sliced, residuals, min_power)
    }
  }

  periods.sorted_by(period => period.range.first)
}

// The same, but a steady drain is one period even where noise or the allowance would hide it. It's
// only split at a long gap or a dip. `levels` has the drains' power in each slice.
pub fn find_with_drains(
  sliced: Sliced,
  residuals: [F64],
  drains: [SliceRange],
  levels: [F64],
  min_power: F64,
) -> List<Period> {
  found = find(sliced, residuals, min_power)
  dips = found.filter(period => period.sign < 0.0)
  var is_in_dip = List.filled(residuals.size, false)
  for dip in dips { is_in_dip[dip.range.first..dip.range.end].fill(true) }

  // What varies during a drain doesn't make it any weaker.
  steadied = List.filled_by(residuals.size, at => {
    if sliced.allowance(at) > 0.0 { levels[at] } else { residuals[at] }
  })

  parts = as_far_as_seen(sliced, residuals, drains, min_power)
    .flat_map(drain => unbroken_parts(sliced, is_in_dip, drain))
    .filter(part => part.holds_enough(sliced, steadied, min_power))

  overlapping = found.filter(period => period.sign > 0.0) + parts
  var joined = List<Period>()
  for period in overlapping.sorted_by(each => each.range.first) {
    if edit joined.last() is some(before) and period.range.first < before.range.end {
      before.range.end = max(before.range.end, period.range.end)
    } else {
      joined.push(period)
    }
  }

  (joined + dips).sorted_by(period => period.range.first)
}

// Joins the drains that meet in varying time, and takes any such time off their ends unless they're
// seen there.
fn as_far_as_seen(
  sliced: Sliced,
  residuals: [F64],
  drains: [SliceRange],
  min_power: F64,
) -> List<SliceRange> {
  var joined = List<SliceRange>()
  for drain in drains {
    if drain.is_empty() { continue }
    first = drain.first
    varies = first > 0 and sliced.allowance(first - 1) + sliced.allowance(first) > 0.0
    if varies and joined.find_last_where(each => each.end == first) is some(at) {
      joined[at].end = drain.end
    } else {
      joined.push(drain)
    }
  }

  for edit drain in joined {
    while not drain.is_empty() and is_hidden(sliced, residuals, drain.first, min_power) {
      drain.first += 1
    }

    while not drain.is_empty() and is_hidden(sliced, residuals, drain.last(), min_power) {
      drain.end -= 1
    }
  }

  joined
}

fn is_hidden(sliced: Sliced, residuals: [F64], at: Int, min_power: F64) -> Bool {
  hides(sliced.allowance(at), residuals[at], min_power)
}

fn unbroken_parts(sliced: Sliced, is_in_dip: [Bool], range: SliceRange) -> List<Period> {
  var parts = List<Period>()
  for at in range.first..range.end {
    if is_in_dip[at] { continue }
    if edit parts.last() is some(part)
        and part.range.end == at
        and not sliced.has_long_gap_before(at) {
      part.range.end = at + 1
    } else {
      parts.push(Period { range: SliceRange { first: at, end: at + 1 }, sign: 1.0 })
    }
  }

  parts
}

// Whether it's off by `min_power` for its whole time, and for at least a second.
fn Period.holds_enough(self, sliced: Sliced, residuals: [F64], min_power: F64) -> Bool {
  var energy = 0.0, time = 0.0
  for at in @range.first..@range.end {
    energy += residuals[at] * sliced.slices[at].length()
    time += sliced.slices[at].length()
  }

  @sign * energy >= min_power * max(time, F64(units.second))
}

// The clear periods of its sign within this one.
fn Period.search(self, sliced: Sliced, residuals: [F64], min_power: F64) -> List<Period> {
  excess = List.filled_by(@range.size(), i => {
    slice = sliced.slices[@range.first + i]
    least = max(min_power, sliced.deviation(slice.mix) / 2.0)
    (@sign * residuals[@range.first + i] - least) * slice.length()
  })

  var periods = List<Period>(), first = @range.first
  while first < @range.end {
    later = excess[first - @range.first..]
    if later[0] <= 0.0 {
      first += 1
      continue
    }

    period = Period { range: up_to_peak(sliced, later, first), sign: @sign }
    if period.is_clear(sliced, residuals, min_power) { periods.push(period) }
    first = period.range.end
  }

  periods
}

// Follows the running total of the excess to its peak. That carries a period across noise, a state
// change or the pauses in a bursty drain, but not across a long lull or a long gap. `excess` starts
// at slice `first`.
fn up_to_peak(sliced: Sliced, excess: [F64], first: Int) -> SliceRange {
  var total = excess[0], peak = total, end = first + 1
  var time_since_peak = 0, variance_since_peak = 0.0
  for at in first + 1..first + excess.size {
    slice = sliced.slices[at]
    total += excess[at - first]
    if total <= 0.0 or sliced.has_long_gap_before(at) { break }
    if total > peak {
      (peak, end, time_since_peak, variance_since_peak) = (total, at + 1, 0, 0.0)
      continue
    }

    time_since_peak += slice.span.length()
    variance_since_peak += sliced.noises[slice.mix] * slice.length()
    if time_since_peak >= units.second and peak - total > 3.0 * variance_since_peak.sqrt() { break }
  }

  SliceRange { first, end }
}

// A period has to hold a second's worth of `min_power`, and be far beyond what noise could do.
fn Period.is_clear(self, sliced: Sliced, residuals: [F64], min_power: F64) -> Bool {
  var energy = 0.0, variance = 0.0
  for at in @range.first..@range.end {
    slice = sliced.slices[at]
    energy += residuals[at] * slice.length()
    variance += sliced.noises[slice.mix] * slice.length()
  }

  energy.abs() >= max(min_power * F64(units.second), 6.0 * variance.sqrt())
}

// A slice or a reading, and how far its power is from the fitted costs.
data Piece { span: Span, residual: F64 }

// A period starts and ends partway through its outer slices. Their quiet readings are left out,
// since they would dilute its power.
pub fn Period.measure(
  self,
  meter: Meter,
  sliced: Sliced,
  residuals: [F64],
  min_power: F64,
) -> Misfit {
  (first, last) = (@range.first, @range.last())
  var pieces = readings_in(meter, sliced.slices[first], residuals[first])
  pieces.remove_range(0, @quiet_count(pieces, sliced.allowance(first) + min_power))
  for at in first + 1..last {
    pieces.push(Piece { span: sliced.slices[at].span, residual: residuals[at] })
  }

  last_slice = sliced.slices[last]
  if last > first { pieces += readings_in(meter, last_slice, residuals[last]) }
  from_end = pieces.filter(piece => piece.span.start >= last_slice.span.start).reversed()
  pieces.truncate(pieces.size - @quiet_count(from_end, sliced.allowance(last) + min_power))

  // A state that runs low may cancel a drain that runs through its time.
  mean = mean_of(pieces)
  power = if @sign * mean < min_power {
    @seen_power(sliced, residuals, min_power) else mean
  } else {
    mean
  }

  Misfit {
    span: Span { start: pieces[0].span.start, end: pieces[pieces.size - 1].span.end },
    power: units.nearest(power),
  }
}

fn mean_of(pieces: [Piece]) -> F64 {
  time = pieces.sum(piece => piece.span.length())
  pieces.sum(piece => piece.residual * F64(piece.span.length())) / F64(time)
}

// A drain's mean power where no allowance hides it. It's none if that's all of its time, or none.
fn Period.seen_power(self, sliced: Sliced, residuals: [F64], min_power: F64) -> F64? {
  all = @range.positions()
  seen = all.filter(at => not is_hidden(sliced, residuals, at, min_power))
  if @sign < 0.0 or seen.is_empty() or seen.size == all.size { return none }
  mean_of(seen.map(at => Piece { span: sliced.slices[at].span, residual: residuals[at] }))
}

// Splits it wherever there are no slices, and the meter clearly measured under half of it.
pub fn Misfit.parts(
  self,
  unsliced: Unsliced,
  costs: [F64],
  sliced: Sliced,
  residuals: [F64],
  min_power: F64,
) -> List<Misfit> {
  (all, sign, power) = (sliced.slices, F64(@power.sign()), F64(@power.abs()))
  first = all.partition_point(slice => slice.span.end <= @span.start)
  end = all.partition_point(slice => slice.span.start < @span.end)
  var starts: List<Int> = [first]
  for at in first + 1..end {
    between = Span { start: all[at - 1].span.end, end: all[at].span.start }
    excess = unsliced.excess(between, costs, sliced.allowances) else continue
    most = sign * excess.power + excess.allowance
    if most < min(power / 2.0, power - excess.margin) { starts.push(at) }
  }

  if starts.size == 1 { return [self] }
  List
    .filled_by(starts.size, i => Period {
      range: SliceRange { first: starts[i], end: starts.get(i + 1) else end },
      sign,
    })
    .filter(part => part.holds_enough(sliced, residuals, min_power))
    .map(part => part.measure(unsliced.meter, sliced, residuals, min_power))
}

fn readings_in(meter: Meter, slice: TimeSlice, residual: F64) -> List<Piece> {
  fitted = slice.power - residual
  var pieces = List<Piece>()
  meter.each_reading(slice.span, reading => {
    pieces.push(Piece { span: reading.span, residual: F64(reading.power) - fitted })
  })

  pieces
}

// How many pieces come before the running total of the excess is at its lowest. It's never all.
fn Period.quiet_count(self, pieces: [Piece], min_power: F64) -> Int {
  var total = 0.0, lowest = 0.0, count = 0
  for at, piece in pieces {
    if total < lowest { (lowest, count) = (total, at) }
    total += (@sign * piece.residual - min_power) * F64(piece.span.length())
  }

  count
}
