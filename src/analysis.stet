// Compares a phone's log and estimates with a meter's recording, from alignment to findings.
import ./align { Alignment }
import ./endings { Ending }
import ./findings { Finding, Percent }
import ./ledger { Charge, Ledger }
import ./meter { Meter }
import ./model { Model }
import ./phone_log { PhoneLog, Timeline }
import ./profile { Profile }
import ./slices
import ./solution { Solution }
import ./units { Span }

pub data Settings {
  markers: align.Limits = align.Limits {},
  settle: Int = 10_000,  // how long the power may take to follow the log
  tolerance: Percent = 10,
  min_power: Int = 20_000,  // the least drain that's reported
}

// A period that the logged activity doesn't explain, on the meter's clock.
pub data Unexplained {
  span: Span,
  time: Int,   // how much of the span was measured
  power: Int,  // beyond the fitted costs, or below them if it's negative
}

// A stage of a tail.
pub data Lingering {
  // the step down, from one state to another, and any that always go with it
  after: List<(Int, Int)>,
  lags: Span,
  count: Int,  // of the times that it was measured
  time: Int,
  power: Int,
  margin: Int?,
}

pub data Analysis {
  alignment: Alignment,
  log_span: Span,  // on the meter's clock
  fitted_time: Int,
  solution: Solution,
  findings: List<Finding>,  // one for each of the solution's groups
  lingering: List<Lingering>,
  unexplained: List<Unexplained>,
  ledger: Ledger,  // with a share for each finding, and then each stage that lingers
}

// No reading lies clear of the state changes.
pub data NothingSteady {}

pub fn analyze(estimates: Profile, log: PhoneLog, meter: Meter, settings: Settings) -> Analysis {
  alignment = align.align(meter, log.markers, settings.markers)
  timeline = alignment.clocks.meter_timeline(log.timeline)
  guard = max(settings.settle, alignment.worst_error + meter.period / 2)
  sliced = slices.cut(meter, timeline, guard)
  if sliced.slices.is_empty() { fail NothingSteady {} }

  solved = solution.solve(estimates, timeline, sliced, F64(settings.min_power))
  times = group_times(meter, timeline, solved.model)
  lingering =
    lingering_in(solved, meter, endings.find(estimates, timeline, solved.model.rests), guard)
  term_times = times + lingering.map(stage => stage.time)
  charges =
    List.filled_by(term_times.size, at => Charge { cost: solved.costs[at], time: term_times[at] })
  unexplained = solved.misfits.map(each => {
    Unexplained { span: each.span, time: meter.measure(each.span).time, power: each.power }
  })

  outside_log = meter.measure(meter.span()).picojoules - meter.measure(timeline.span()).picojoules
  Analysis {
    alignment,
    log_span: timeline.span(),
    fitted_time: solved.fitted_time,
    findings: findings.compare(estimates, solved, times, settings.tolerance),
    ledger: Ledger(
      meter,
      charges,
      outside_log,
      unexplained.map(each => i128(each.power) * each.time),
    ),
    lingering,
    unexplained,
    solution: solved,
  }
}

// How long each group was active while the meter measured.
fn group_times(meter: Meter, timeline: Timeline, fitted: Model) -> List<Int> {
  var times = List.filled(fitted.groups.size, 0)
  for stretch in timeline.stretches {
    time = meter.measure(stretch.span).time
    for group in fitted.groups_by_mix[stretch.mix] { times[group] += time }
  }

  times
}

fn lingering_in(
  solved: Solution,
  meter: Meter,
  all_endings: [Ending],
  guard: Int,
) -> List<Lingering> {
  var lingering = List<Lingering>()
  for at, tail in solved.tails {
    together = all_endings.filter(other => other.coincides_with(tail.ending, 2 * guard))
    for stage, lags in tail.stages {
      term = solved.first_term(at) + stage
      times = tail.ending.spans_at(lags).map(span => meter.measure(span).time)
      lingering.push(Lingering {
        after: together.map(ending => (ending.from, ending.to)),
        lags,
        count: times.count(time => time > 0),
        time: times.sum(),
        power: solved.costs[term],
        margin: solved.margin(term),
      })
    }
  }

  lingering
}
