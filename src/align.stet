// Aligns the clocks, by matching the log's markers to pulses in the recording.
import ./clocks { Clocks, Sighting }
import ./edges { Edges, Jump }
import ./meter { Meter }
import ./units { Span }

pub data Limits {
  min_jump: Int = 500_000,  // the least that a marker adds to the power
  max_drift: F64 = 0.001,
}

pub data Alignment {
  clocks: Clocks,
  found: List<Span>,  // the markers that were matched, on the phone's clock
  tried: Int,
  worst_error: Int,  // of the matched edges
  chance: F64,  // how many matches as good as this one the other activity would give, on average
}

pub type NotAligned = too_few_markers | no_match | ambiguous | unconfirmed

// The search tries pairs of markers, and more than this many wouldn't improve the fit.
const max_markers = 64

// How much the delay between logging a marker and its pulse may vary.
const logging_jitter = 25_000

// An edge in a gap this short is timed as well as the log times it.
const max_harmless_gap = logging_jitter

// A pulse on the meter's clock, and how far the power jumps at each end.
data Pulse { start: Int, end: Int, rise: Int, fall: Int }

// A marker on the phone's clock, and its pulse.
data Pairing { marker: Span, pulse: Pulse }

// One way to match the markers.
data Matching { line: Clocks, pairings: List<Pairing> }

// Whether they could be one load. Other activity can change the height of an edge, so this only
// asks that neither is over three times the other at both of its ends.
fn Pulse.is_like(self, other: Pulse) -> Bool {
  min(@rise, @fall) <= 3 * max(other.rise, other.fall)
    and min(other.rise, other.fall) <= 3 * max(@rise, @fall)
}

fn Matching.has_like_pulses(self) -> Bool {
  @pairings.all(one => @pairings.all(other => one.pulse.is_like(other.pulse)))
}

data Search {
  markers: List<Span>,
  candidates: List<List<Pulse>>,  // for each marker, the pulses that are as wide
  rises: List<Jump>,
  recorded: Span,
  long_gaps: List<Span>,  // those that could hide an edge
  lead_in: Int,           // how much must be recorded around an edge for it to be seen
  tolerance: Int,
  max_drift: F64,
}

pub fn align(meter: Meter, all_markers: [Span], limits: Limits) -> Alignment {
  if all_markers.size < 2 { fail NotAligned.too_few_markers }
  search = Search(meter, spread_out(all_markers), limits)
  var matchings = search.fullest_matchings()
  if matchings.any(each => each.has_like_pulses()) {
    matchings.retain(each => each.has_like_pulses())
  }

  best = matchings.first() else fail NotAligned.no_match
  if matchings.any(other => search.disagree(best, other)) { fail NotAligned.ambiguous }

  var sightings = List<Sighting>()
  for pairing in best.pairings {
    sightings.push(Sighting { phone: pairing.marker.start, meter: pairing.pulse.start })
    sightings.push(Sighting { phone: pairing.marker.end, meter: pairing.pulse.end })
  }

  fitted = clocks.best_fit(sightings, meter.period, limits.max_drift)
  errors = sightings.map(each => (fitted.meter_time(each.phone) - each.meter).abs())
  Alignment {
    clocks: fitted,
    found: best.pairings.map(pairing => pairing.marker),
    tried: search.markers.size,
    worst_error: errors.max() else panic("a matching has two markers"),
    chance: search.chance_of(best.pairings, meter.measure(meter.span()).time),
  }
}

// At most `max_markers`, including the first and the last.
fn spread_out(markers: [Span]) -> List<Span> {
  count = min(markers.size, max_markers)
  List.filled_by(count, i => markers[i * (markers.size - 1) / (count - 1)])
}

fn Search.new(meter: Meter, markers: [Span], limits: Limits) -> Search {
  // Edges are found by averaging, over a window that mustn't reach the next marker's edge.
  var window = max(units.second / 10, 3 * meter.period)
  for at, marker in markers {
    window = min(window, marker.length() / 2)
    if at > 0 {
      window = min(window, (marker.start - markers[at - 1].end) / 2)
    }
  }

  reach = max(window / meter.period, 1)
  found = edges.find(meter, reach, limits.min_jump, max_harmless_gap)
  tolerance = meter.period + meter.period / 2 + logging_jitter
  var search = Search {
    markers,
    candidates: [],
    rises: found.rises,
    recorded: meter.span(),
    long_gaps: meter.gaps().filter(gap => gap.length() > max_harmless_gap),
    lead_in: (reach + 1) * meter.period,
    tolerance,
    max_drift: limits.max_drift,
  }

  search.candidates = markers.map(marker => search.pulses_of_width(found, marker.length()))
  search
}

// How much the two clocks may differ about the length of an interval.
fn Search.slack(self, length: Int) -> Int { @tolerance + units.nearest(F64(length) * @max_drift) }

// Smaller loads may come and go during a pulse, but it's over once it has lost most of its height.
fn Search.pulses_of_width(self, found: Edges, width: Int) -> List<Pulse> {
  found.rises.filter_map(rise => {
    later = found.falls[found.falls.partition_point(fall => fall.time <= rise.time)..]
    end = try closest(later, rise.time + width, @slack(width), fall => fall.time)
    for fall in later {
      if fall.time >= end.time { break }
      if 4 * fall.size.abs() >= 3 * rise.size { return none }
    }

    Pulse { start: rise.time, end: end.time, rise: rise.size, fall: -end.size }
  })
}

// The items whose times are within `slack` of `target`, from a list that's in order of time.
fn around<T>(items: [T], target: Int, slack: Int, time: fn(T) -> Int) -> [T] {
  later = items[items.partition_point(item => time(item) < target - slack)..]
  later[..later.partition_point(item => time(item) <= target + slack)]
}

fn closest<T: Copy>(items: [T], target: Int, slack: Int, time: fn(T) -> Int) -> T? {
  around(items, target, slack, time).min_by(item => (time(item) - target).abs())
}

// The believable matchings that account for the most markers. Each is fixed by its first and last
// pairings. Those that are furthest apart are tried first, since they can hold the most between.
fn Search.fullest_matchings(self) -> List<Matching> {
  var fullest = List<Matching>(), most = 2
  for distance in reverse 1..@markers.size {
    if distance + 1 < most { break }
    for first in 0..@markers.size - distance {
      @each_line(first, first + distance, line => {
        pairings = @pairings_on(line, first, first + distance)
        if pairings.size < most or not @is_believable(line, pairings) { return }
        if pairings.size > most { fullest.clear() }
        most = pairings.size
        fullest.push(Matching { line, pairings })
      })
    }
  }

  fullest
}

// Visits each way to put these two markers on pulses without too much drift.
fn Search.each_line(self, first: Int, last: Int, visit: fn(Clocks)) {
  interval = @markers[last].start - @markers[first].start
  for early in @candidates[first] {
    for late in around(@candidates[last], early.start + interval, @slack(interval), p => p.start) {
      visit(
        clocks.through(
          Sighting { phone: @markers[first].start, meter: early.start },
          Sighting { phone: @markers[last].start, meter: late.start },
        )
      )
    }
  }
}

fn Search.pairings_on(self, line: Clocks, first: Int, last: Int) -> List<Pairing> {
  var pairings = List<Pairing>()
  for at in first..=last {
    expected = line.meter_time(@markers[at].start)
    pulse = closest(@candidates[at], expected, @tolerance, each => each.start) else continue
    if pairings.last() is some(before) and pulse.start < before.pulse.end { continue }
    pairings.push(Pairing { marker: @markers[at], pulse })
  }

  pairings
}

// Other activity can hide a marker, but most of those that the meter could have seen must be there.
fn Search.is_believable(self, line: Clocks, pairings: [Pairing]) -> Bool {
  limited = Clocks { ..line, drift: line.drift.clamp(-@max_drift, @max_drift) }
  missed = @markers.count(marker => {
    if pairings.any(pairing => pairing.marker == marker) { return false }
    expected = limited.meter_span(marker)
    @could_see(Span { start: expected.start - @lead_in, end: expected.end + @lead_in })
  })

  pairings.size > missed
}

fn Search.could_see(self, span: Span) -> Bool {
  next_gap = @long_gaps.get(@long_gaps.partition_point(gap => gap.end <= span.start))
  @recorded.start <= span.start and span.end <= (next_gap?.start else @recorded.end)
}

// Whether two matchings put some marker in clearly different places.
fn Search.disagree(self, one: Matching, other: Matching) -> Bool {
  other.pairings.any(pairing => {
    seen = Sighting { phone: pairing.marker.start, meter: pairing.pulse.start }
    one.line.distance_from(seen) > F64(2 * @tolerance)
  })
}

// How many matchings like this one there would be, if the other pulses were scattered at random
// over the measured time.
fn Search.chance_of(self, pairings: [Pairing], measured: Int) -> F64 {
  rates = pairings.map(pairing => @lookalikes(pairing, pairings) / F64(measured))
  starts = pairings.map(pairing => pairing.marker.start)
  intervals = List.filled_by(starts.size - 1, at => starts[at + 1] - starts[at])
  windows = intervals.map(interval => F64(2 * @slack(interval)))

  // The first pulse may be anywhere that leaves room for the rest, and each of those has to be
  // within a window. Any other choice of as many markers would have done too.
  var all_false = rates[0] * F64(max(@recorded.length() - intervals.sum(), @tolerance))
  for at, window in windows { all_false *= window * rates[at + 1] }
  for at in 0..pairings.size { all_false *= F64(@markers.size - at) / F64(at + 1) }

  // Where the drift rests on one long interval, the markers on just one side of it may be false.
  longest = intervals.find_max_by(interval => interval) else panic("a matching has two markers")
  if 2 * intervals[longest] <= intervals.sum() { return all_false }
  var early_false = rates[longest], late_false = rates[longest + 1]
  for at, window in windows {
    if at < longest { early_false *= window * rates[at] }
    if at > longest { late_false *= window * rates[at + 1] }
  }

  all_false + (early_false + late_false) * 2.0 * F64(intervals[longest]) * @max_drift
}

// How many pulses of other activity are like a marker's. The matched pulse may be one itself, and
// counts as much as the share of such rises that are left unmatched.
fn Search.lookalikes(self, pairing: Pairing, all: [Pairing]) -> F64 {
  marker = @markers.find(pairing.marker) else panic("only these markers are paired")
  matched = Set.of(all.map(each => each.pulse.start))
  pulses =
    @candidates[marker].count(each => each.is_like(pairing.pulse) and not matched.has(each.start))
  rises = @rises.count(each => 3 * each.size >= pairing.pulse.rise and not matched.has(each.time))
  F64(pulses) + F64(rises) / F64(rises + all.size)
}
