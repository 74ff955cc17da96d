// While states change faster than the meter samples, there are no slices. A level or an unexplained
// period is carried across such a time, so this checks it against what the meter measured there.
import ./meter { Meter }
import ./phone_log { Stretch }
import ./units { Span }

pub data Unsliced {
  meter: read Meter,
  length: Int,  // of a full slice
  stretches: read List<Stretch>,
  terms_by_mix: read List<List<Int>>,
  unmeasured: List<F64>,                 // for each mix, what its states without a term add
  stages: List<(Int, List<Span>)> = [],  // the term of each stage of a tail, and when it's drawn
}

// How far the power is above the costs on average, and three standard errors of that, and the mean
// allowance.
pub data Excess { power: F64, margin: F64, allowance: F64 }

// Fewer than this are too easily swayed by the timing of one change.
const least_pieces = 10

// Is none if too little of the span was measured to say.
pub fn Unsliced.excess(self, span: Span, costs: [F64], allowances: [F64]) -> Excess? {
  if span.length() < least_pieces * @length { return none }
  pieces = @meter.pieces_of(span, @length - @meter.period / 2)
  if pieces.size < least_pieces { return none }
  residuals = pieces.map(piece => @residual(piece, costs))
  count = F64(pieces.size)
  power = residuals.sum() / count
  variance = residuals.sum(residual => (residual - power).powi(2)) / (count - 1.0)
  allowance = pieces.sum(piece => @mean_over(piece, mix => allowances[mix])) / count
  Excess { power, margin: 3.0 * (variance / count).sqrt(), allowance }
}

fn Unsliced.stretches_in(self, piece: Span) -> [Stretch] {
  later = @stretches[@stretches.partition_point(each => each.span.end <= piece.start)..]
  later[..later.partition_point(each => each.span.start < piece.end)]
}

fn Unsliced.mean_over(self, piece: Span, by_mix: fn(Int) -> F64) -> F64 {
  @stretches_in(piece).sum(each => by_mix(each.mix) * overlap(each.span, piece))
    / F64(piece.length())
}

fn Unsliced.residual(self, piece: Span, costs: [F64]) -> F64 {
  var energy = F64(@meter.measure(piece).picojoules)
  for stretch in @stretches_in(piece) {
    power = @unmeasured[stretch.mix] + @terms_by_mix[stretch.mix].sum(term => costs[term])
    energy -= power * overlap(stretch.span, piece)
  }

  for (term, spans) in @stages {
    for span in spans[spans.partition_point(each => each.end <= piece.start)..] {
      if span.start >= piece.end { break }
      energy -= costs[term] * overlap(span, piece)
    }
  }

  energy / F64(piece.length())
}

fn overlap(one: Span, other: Span) -> F64 {
  F64(Span { start: max(one.start, other.start), end: min(one.end, other.end) }.length())
}
