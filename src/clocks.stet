// How the phone's clock relates to the meter's.
import ./phone_log { Stretch, Timeline }
import ./units { Span }

// At `origin` on the phone's clock, the meter's is `offset` ahead, and from there it gains `drift`
// seconds in each second.
pub data Clocks { origin: Int, offset: Int, drift: F64 }

// One instant, as each clock saw it.
pub data Sighting { phone: Int, meter: Int }

pub fn Clocks.meter_time(self, phone_time: Int) -> Int {
  phone_time + @offset + units.nearest(F64(phone_time - @origin) * @drift)
}

pub fn Clocks.meter_span(self, span: Span) -> Span {
  Span { start: @meter_time(span.start), end: @meter_time(span.end) }
}

pub fn Clocks.meter_timeline(self, timeline: Timeline) -> Timeline {
  stretches = timeline.stretches.map(each => Stretch { ..each, span: @meter_span(each.span) })
  Timeline { stretches, mixes: timeline.mixes }
}

pub fn Clocks.phone_time(self, meter_time: Int) -> Int {
  @origin + units.nearest(F64(meter_time - @offset - @origin) / (1.0 + @drift))
}

// How far off the clocks are about an instant. This is a float, since a line through two close
// sightings can be beyond any time by the other end of a log.
pub fn Clocks.distance_from(self, seen: Sighting) -> F64 {
  (F64(seen.phone + @offset - seen.meter) + F64(seen.phone - @origin) * @drift).abs()
}

pub fn through(first: Sighting, last: Sighting) -> Clocks {
  require first.phone < last.phone

  offset = first.meter - first.phone
  drift = F64(last.meter - last.phone - offset) / F64(last.phone - first.phone)
  Clocks { origin: first.phone, offset, drift }
}

// The least-squares line through sightings that the meter timed to the nearest `period`. Markers
// that are close together can suggest a large drift by chance, which would ruin the rest of a long
// log. So the drift is taken as zero unless it's three times its own standard error.
pub fn best_fit(sightings: [Sighting], period: Int, max_drift: F64) -> Clocks {
  require sightings.size >= 3

  // Measuring from the first sighting keeps the floats small, even for Unix times.
  first = sightings[0]
  first_offset = first.meter - first.phone
  count = F64(sightings.size)
  times = sightings.map(each => F64(each.phone - first.phone))
  leads = sightings.map(each => F64(each.meter - each.phone - first_offset))
  mean_time = times.sum() / count
  mean_lead = leads.sum() / count
  var time_squares = 0.0, lead_squares = 0.0, products = 0.0
  for at, time in times {
    time_squares += (time - mean_time).powi(2)
    lead_squares += (leads[at] - mean_lead).powi(2)
    products += (time - mean_time) * (leads[at] - mean_lead)
  }

  slope = products / time_squares
  variance = max((lead_squares - slope * products) / (count - 2.0), F64(period).powi(2) / 12.0)
  is_measured = slope.abs() > 3.0 * (variance / time_squares).sqrt()
  Clocks {
    origin: first.phone + units.nearest(mean_time),
    offset: first_offset + units.nearest(mean_lead),
    drift: if is_measured { slope.clamp(-max_drift, max_drift) } else { 0.0 },
  }
}
