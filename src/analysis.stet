// Compares a phone's log and estimates with a meter's recording, from alignment to findings.
import ./align { Alignment }
import ./findings { Finding, Percent }
import ./ledger { Charge, Ledger }
import ./meter { Meter }
import ./model { Model }
import ./phone_log { PhoneLog, Timeline }
import ./profile { Profile }
import ./slices
import ./solution { Solution }
import ./units { Span }

pub data Settings {
  markers: align.Limits = align.Limits {},
  settle: Int = 10_000,  // how long the power may take to follow the log
  tolerance: Percent = 10,
  min_power: Int = 20_000,  // the least drain that's reported
}

// A period that the logged activity doesn't explain, on the meter's clock.
pub data Unexplained {
  span: Span,
  time: Int,   // how much of the span was measured
  power: Int,  // beyond the fitted costs, or below them if it's negative
}

pub data Analysis {
  alignment: Alignment,
  log_span: Span,  // on the meter's clock
  fitted_time: Int,
  solution: Solution,
  findings: List<Finding>,  // one for each of the solution's groups
  unexplained: List<Unexplained>,
  ledger: Ledger,  // with a share for each finding
}

// No reading lies clear of the state changes.
pub data NothingSteady {}

pub fn analyze(estimates: Profile, log: PhoneLog, meter: Meter, settings: Settings) -> Analysis {
  alignment = align.align(meter, log.markers, settings.markers)
  timeline = alignment.clocks.meter_timeline(log.timeline)
  guard = max(settings.settle, alignment.worst_error + meter.period / 2)
  sliced = slices.cut(meter, timeline, guard)
  if sliced.slices.is_empty() { fail NothingSteady {} }

  solved = solution.solve(estimates, timeline, sliced, F64(settings.min_power))
  times = group_times(meter, timeline, solved.model)
  charges = List.filled_by(times.size, at => Charge { cost: solved.costs[at], time: times[at] })
  unexplained = solved.periods.map(period => {
    span = period.span(sliced)
    Unexplained { span, time: meter.measure(span).time, power: units.nearest(period.power) }
  })

  outside_log = meter.measure(meter.span()).picojoules - meter.measure(timeline.span()).picojoules
  Analysis {
    alignment,
    log_span: timeline.span(),
    fitted_time: solved.fitted_time,
    findings: findings.compare(estimates, solved, times, settings.tolerance),
    ledger: Ledger(
      meter,
      charges,
      outside_log,
      unexplained.map(each => i128(each.power) * each.time),
    ),
    unexplained,
    solution: solved,
  }
}

// How long each group was active while the meter measured.
fn group_times(meter: Meter, timeline: Timeline, fitted: Model) -> List<Int> {
  var times = List.filled(fitted.groups.size, 0)
  for stretch in timeline.stretches {
    time = meter.measure(stretch.span).time
    for group in fitted.groups_by_mix[stretch.mix] { times[group] += time }
  }

  times
}
