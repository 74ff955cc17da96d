// Where other activity could pass for the markers, the rest of the log has to bear the match out.
// If the clocks are rightly aligned, the power steps when the log says that it should.
import ./meter { Meter }
import ./phone_log { Stretch, Timeline }
import ./profile { Profile }
import ./units { Span }

// Each logged change that the power follows divides the odds of a false match by this, and each
// that it doesn't multiplies them. That allows for two in five being followed by luck.
const weight_of_a_change = 1.5

// A state may cost nothing, whatever its estimate, so the log can only cast so much doubt.
const max_doubt = 100.0

const max_odds = 0.05

pub data Evidence {
  estimates: read Profile,
  timeline: read Timeline,  // on the meter's clock
  meter: read Meter,
  min_jump: Int,  // the least that a marker adds to the power
  settle: Int,
}

// `chance` is how many such matches the other activity would give, on average.
pub fn Evidence.confirms(self, chance: F64) -> Bool {
  chance * max_doubt <= max_odds
    or chance * min(weight_of_a_change.pow(-F64(@lead())), max_doubt) <= max_odds
}

// How many more of the log's large changes the power follows than doesn't. Markers don't count.
fn Evidence.lead(self) -> Int {
  expected = @timeline.mixes.map(mix => @estimates.total_estimate(mix))
  var lead = 0
  for at in 1..@timeline.stretches.size {
    (before, after) = (@timeline.stretches[at - 1], @timeline.stretches[at])
    step = (expected[after.mix] else continue) - (expected[before.mix] else continue)
    if 5 * step.abs() < @min_jump { continue }
    seen = @step_between(before, after) else continue

    // The estimates may be far off, so a part of the step will do.
    lead += if 3.0 * seen * F64(step.sign()) >= F64(min(step.abs(), @min_jump)) { 1 } else { -1 }
  }

  lead
}

// Is none unless the meter measured two samples on each side.
fn Evidence.step_between(self, before: Stretch, after: Stretch) -> F64? {
  (time, reach) = (after.span.start, max(units.second / 2, 3 * @meter.period) + @settle)
  early = try @mean_power(Span { start: max(time - reach, before.span.start), end: time })
  late = try @mean_power(Span { start: time, end: min(time + reach, after.span.end) })
  late - early
}

fn Evidence.mean_power(self, span: Span) -> F64? {
  measured = @meter.measure(span)
  if measured.time < 2 * @meter.period { return none }
  F64(measured.picojoules) / F64(measured.time)
}
