// Compares a phone's log and estimates with a meter's recording, from alignment to findings.
import ./align { Alignment }
import ./meter { Meter }
import ./phone_log { PhoneLog }
import ./profile { Profile }
import ./slices
import ./solution { Solution }
import ./units { Span }

pub data Settings {
  markers: align.Limits = align.Limits {},
  settle: Int = 10_000,  // how long the power may take to follow the log
}

pub data Analysis {
  alignment: Alignment,
  log_span: Span,  // on the meter's clock
  fitted_time: Int,
  solution: Solution,
}

// No reading lies clear of the state changes.
pub data NothingSteady {}

pub fn analyze(estimates: Profile, log: PhoneLog, meter: Meter, settings: Settings) -> Analysis {
  alignment = align.align(meter, log.markers, settings.markers)
  timeline = alignment.clocks.meter_timeline(log.timeline)
  guard = max(settings.settle, alignment.worst_error + meter.period / 2)
  sliced = slices.cut(meter, timeline, guard)
  if sliced.slices.is_empty() { fail NothingSteady {} }

  Analysis {
    alignment,
    log_span: timeline.span(),
    fitted_time: sliced.slices.sum(slice => slice.span.length()),
    solution: solution.solve(estimates, timeline, sliced),
  }
}
