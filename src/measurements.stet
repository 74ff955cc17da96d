// Gives a margin to each cost that rests on varying time. Work can keep a state high or low for a
// whole use, so its slices are no independent evidence, and each use counts as one measurement.
import ./fit { Design }
import ./phone_log { Timeline }
import ./robust { RobustFit }
import ./slices { Sliced }
import ./units { Span }

// With fewer than this, a cost has no margin.
pub const least_count = 4

// How many measurements a use of this length is.
fn part_count(length: Size) -> Int {
  claim if length < 60_000_000 { result == 1 }
  claim if length >= 60_000_000 { result * 30_000_000 <= length < (result + 1) * 30_000_000 }

  max(length / (30 * units.second), 1)
}

// Cuts a use into equal parts. The log's clock may give it a slightly different length.
pub fn parts_of(use: Span, logged_length: Size) -> List<Span> {
  count = part_count(logged_length)
  ends = List.filled_by(count + 1, at => use.start + Int(i128(use.length()) * at / count))
  List.filled_by(count, at => Span { start: ends[at], end: ends[at + 1] })
}

// The parts of the uses in which the mix passes the test. `logged` is the same timeline on the
// phone's clock.
pub fn parts_where(timeline: Timeline, logged: Timeline, test: fn(Int) -> Bool) -> List<Span> {
  passes = List.filled_by(timeline.mixes.size, mix => test(mix))
  var parts = List<Span>(), first = 0
  for at, stretch in timeline.stretches {
    if not passes[stretch.mix] {
      first = at + 1
    } else if not (timeline.stretches.get(at + 1) is some(next) and passes[next.mix]) {
      use = Span { start: timeline.stretches[first].span.start, end: stretch.span.end }
      parts += parts_of(use, logged.stretches[at].span.end - logged.stretches[first].span.start)
    }
  }

  parts
}

// A row or a stage of a tail, and the times that would each be a measurement if they were fitted.
// It has an allowance if it varies.
pub data Subject { terms: List<Int>, parts: List<Span>, allowance: F64? }

// The mean excess in each of a subject's measurements, and the standard error of its cost.
pub data Measured { excesses: List<F64>, error: F64? }

pub data Survey { design: read Design, sliced: read Sliced, found: read RobustFit }

// The slices that it counts, their time, and their mean power beyond the fit.
data Measurement { positions: List<Int>, time: F64, excess: F64 }

// A varying row's measurements, and the variance of its power from one to the next.
data Source { measurements: List<Measurement>, variance: F64 }

// For each subject, none if it's measured while nothing varies.
pub fn Survey.measure(self, subjects: [Subject]) -> List<Measured?> {
  (all, trust) = (@sliced.slices, @found.trust)
  sources = subjects.filter_map(each => @source(try each.allowance, @measurements_of(each)))
  blocks = @blocks_of(sources)
  noise = @design.steady_variance(all, trust, @found.fit)
  influences = @design.influences(all, trust, subjects.map(each => each.terms))
  List.filled_by(subjects.size, at => {
    shares = List.filled_by(all.size, i => influences[at][@design.row_of[i]] * @weight(i))
    if subjects[at].allowance is none and not @rests_on_varying(shares) { return none }
    own = @measurements_of(subjects[at])
    variance = max(@seen_variance(shares, own, blocks), expected_variance(shares, sources))
      + @noise_variance(shares, noise)
    Measured {
      excesses: own.map(each => each.excess),
      error: if @is_mostly_explained(subjects[at], own) { variance.sqrt() } else { none },
    }
  })
}

fn Survey.weight(self, at: Int) -> F64 { @design.weight(@sliced.slices[at], @found.trust[at]) }

fn Survey.varies(self, at: Int) -> Bool { @design.varies_in(@sliced.slices[at]) }

fn Survey.positions_in(self, span: Span) -> List<Int> { @sliced.range_in(span).positions() }

// A steady drain's power is fitted too. So its time only measures a subject that's switched during
// it, or that's always active.
fn Survey.measurements_of(self, subject: Subject) -> List<Measurement> {
  is_active = @design.rows.map(terms => terms.any(term => subject.terms.has(term)))
  var is_ever_off = false, switched_in = Set<Int>()
  for at, row in @design.row_of {
    if is_active[row] or @found.trust[at] < 1.0 { continue }
    is_ever_off = true
    switched_in.add(@design.drain_of.get(row) else continue)
  }

  subject.parts.filter_map(part => {
    positions = @positions_in(part).filter(at => {
      drain = @design.drain_of.get(@design.row_of[at])
      is_absorbed = is_ever_off and drain is some(own) and not switched_in.has(own)
      @found.trust[at] == 1.0 and not is_absorbed
    })

    if positions.is_empty() { return none }
    time = positions.sum(at => @sliced.slices[at].length())
    energy = positions.sum(at => @sliced.slices[at].length() * @found.fit.residuals[at])
    Measurement { positions, time, excess: energy / time }
  })
}

// Otherwise the measurements may not be typical.
fn Survey.is_mostly_explained(self, subject: Subject, own: [Measurement]) -> Bool {
  all = subject.parts.flat_map(part => @positions_in(part)).filter(at => not @found.is_left_out[at])
  2.0 * own.sum(each => each.time) >= all.sum(at => @sliced.slices[at].length())
}

// The fit follows each measurement part of the way, so this goes by how far each would be from a
// fit of the others. One that the fit follows all the way says nothing. For equal uses on their
// own, the result is the sample variance.
fn Survey.source(self, allowance: F64, take measurements: List<Measurement>) -> Source {
  leverages =
    @design.leverages(@sliced.slices, @found.trust, measurements.map(each => each.positions))
  var squares = 0.0, total = 0.0
  for at, each in measurements {
    if leverages[at] > 0.999 { continue }
    weight = each.positions.sum(i => @weight(i))
    excess = each.positions.sum(i => @weight(i) * @found.fit.residuals[i]) / weight
    squares += weight * (excess / (1.0 - leverages[at])).powi(2)
    total += weight
  }

  // With nothing to go by, its power may be anywhere in the allowance.
  count = F64(measurements.size)
  variance = if total > 0.0 {
    squares / total * (count - 1.0) / count
  } else {
    allowance.powi(2) / 3.0
  }

  Source { measurements, variance }
}

// Divides the varying slices into blocks, each of which is within one measurement.
fn Survey.blocks_of(self, sources: [Source]) -> List<List<Int>> {
  var is_taken = List.filled(@sliced.slices.size, false), blocks = List<List<Int>>()
  for source in sources {
    for each in source.measurements {
      blocks.push(each.positions.filter(at => not is_taken[at]))
      for at in each.positions { is_taken[at] = true }
    }
  }

  blocks
}

// In the functions below, a cost is the sum of each slice's power times its share.

// Whether steady time alone can't give the cost. Varying time has so little weight that it would
// then make up nearly all of the cost's variance, and otherwise nearly none.
fn Survey.rests_on_varying(self, shares: [F64]) -> Bool {
  var balance = 0.0
  for at, share in shares {
    balance += share * share / @weight(at) * if @varies(at) { 1.0 } else { -1.0 }
  }

  balance > 0.0
}

// Goes by how far each of its own measurements pulls the cost, and each block of the other time.
fn Survey.seen_variance(self, shares: [F64], own: [Measurement], blocks: [List<Int>]) -> F64 {
  var pulls = List.filled_by(shares.size, at => shares[at] * @found.fit.residuals[at])
  var variance = 0.0
  time = own.sum(each => each.time)
  for each in own {
    // The mean has moved toward each measurement by its part of the time.
    if each.time < time {
      variance += each.positions.sum(at => pulls[at]).powi(2) / (1.0 - each.time / time)
    }

    for at in each.positions { pulls[at] = 0.0 }
  }

  variance + blocks.sum(block => block.sum(at => pulls[at]).powi(2))
}

// Goes by how much each varying row differs between its measurements. That catches a cost whose
// measurements all agree because they fall in the same use of some other state.
fn expected_variance(shares: [F64], sources: [Source]) -> F64 {
  sources.sum(source => {
    source.variance * source.measurements.sum(each => each.positions.sum(at => shares[at]).powi(2))
  })
}

// What the steady time adds, such as the baseline's own error.
fn Survey.noise_variance(self, shares: [F64], noise: F64?) -> F64 {
  var variance = 0.0
  for at, slice in @sliced.slices {
    if @varies(at) { continue }
    variance += shares[at].powi(2) * (noise else @sliced.noises[slice.mix]) / slice.length()
  }

  variance
}

test "a use is cut into equal parts, one for each whole half minute" {
  (seconds, count) = each((1, 1), (59, 1), (60, 2), (89, 2), (90, 3))
  length = seconds * units.second
  parts = parts_of(Span { start: 7, end: 7 + length }, length)
  expect parts == List.filled_by(count, at => Span {
    start: 7 + at * length / count,
    end: 7 + (at + 1) * length / count,
  })
}
