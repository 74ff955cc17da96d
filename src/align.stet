// Aligns the clocks, by matching the log's markers to pulses in the recording.
import ./clocks { Clocks, Sighting }
import ./edges { Edges, Jump }
import ./meter { Meter }
import ./units { Span }

pub data Limits {
  min_jump: Int = 500_000,  // the least that a marker adds to the power
  max_drift: F64 = 0.001,
}

pub data Alignment {
  clocks: Clocks,
  found: List<Span>,  // the markers that were matched, on the phone's clock
  marker_count: Int,  // in the log
  worst_error: Int,  // of the matched edges
  chance: F64,  // how many matches as good as this one the other activity would give, on average
}

pub type NotAligned = too_few_markers | no_match | ambiguous | unconfirmed

// The search tries pairs of markers, which is too slow among more than this many at once.
const hand_size = 64

// A search that finds nothing is the slowest, and gaps seldom hide two whole hands.
const hands_before_giving_up = 2

// How much the delay between logging a marker and its pulse may vary.
const logging_jitter = 25_000

// An edge in a gap this short is timed as well as the log times it.
const max_harmless_gap = logging_jitter

// A pulse on the meter's clock, and how far the power jumps at each end.
data Pulse { start: Int, end: Int, rise: Int, fall: Int }

// A marker on the phone's clock, and its pulse.
data Pairing { marker: Span, pulse: Pulse }

// One way to match the markers.
data Matching { line: Clocks, pairings: List<Pairing> }

// Whether they could be one load. Other activity can change the height of an edge, so this only
// asks that neither is over three times the other at both of its ends.
fn Pulse.is_like(self, other: Pulse) -> Bool {
  min(@rise, @fall) <= 3 * max(other.rise, other.fall)
    and min(other.rise, other.fall) <= 3 * max(@rise, @fall)
}

// If any two are unlike, then one is unlike the weakest.
fn Matching.has_like_pulses(self) -> Bool {
  weakest = @pairings.min_by(each => max(each.pulse.rise, each.pulse.fall))
    else panic("a matching has two markers")
  @pairings.all(each => each.pulse.is_like(weakest.pulse))
}

data Search {
  markers: List<Span>,
  edges: Edges,
  recorded: Span,
  long_gaps: List<Span>,  // those that could hide an edge
  lead_in: Int,           // how much must be recorded around an edge for it to be seen
  tolerance: Int,
  max_drift: F64,
}

pub fn align(meter: Meter, markers: [Span], limits: Limits) -> Alignment {
  if markers.size < 2 { fail NotAligned.too_few_markers }
  search = Search(meter, markers, limits)
  var matchings = search.fullest_matchings()
  if matchings.any(each => each.has_like_pulses()) {
    matchings.retain(each => each.has_like_pulses())
  }

  best = matchings.first() else fail NotAligned.no_match
  if matchings.any(other => search.disagree(best.line, other)) { fail NotAligned.ambiguous }

  var sightings = List<Sighting>()
  for pairing in best.pairings {
    sightings.push(Sighting { phone: pairing.marker.start, meter: pairing.pulse.start })
    sightings.push(Sighting { phone: pairing.marker.end, meter: pairing.pulse.end })
  }

  fitted = clocks.best_fit(sightings, meter.period, limits.max_drift)
  errors = sightings.map(each => (fitted.meter_time(each.phone) - each.meter).abs())
  Alignment {
    clocks: fitted,
    found: best.pairings.map(pairing => pairing.marker),
    marker_count: markers.size,
    worst_error: errors.max() else panic("a matching has two markers"),
    chance: search.chance_of(best.pairings, meter.measure(meter.span()).time),
  }
}

fn Search.new(meter: Meter, markers: [Span], limits: Limits) -> Search {
  // Edges are found by averaging, over a window that mustn't reach the next marker's edge.
  var window = max(units.second / 10, 3 * meter.period)
  for at, marker in markers {
    window = min(window, marker.length() / 2)
    if at > 0 {
      window = min(window, (marker.start - markers[at - 1].end) / 2)
    }
  }

  reach = max(window / meter.period, 1)
  Search {
    markers,
    edges: edges.find(meter, reach, limits.min_jump, max_harmless_gap),
    recorded: meter.span(),
    long_gaps: meter.gaps().filter(gap => gap.length() > max_harmless_gap),
    lead_in: (reach + 1) * meter.period,
    tolerance: meter.period + meter.period / 2 + logging_jitter,
    max_drift: limits.max_drift,
  }
}

// How much the two clocks may differ about the length of an interval.
fn Search.slack(self, length: Int) -> Int { @tolerance + units.nearest(F64(length) * @max_drift) }

// The pulses that are as wide as a marker, and start at one of these rises. Smaller loads may come
// and go during a pulse, but it's over once it has lost most of its height.
fn Search.pulses_for(self, marker: Span, rises: [Jump]) -> List<Pulse> {
  width = marker.length()
  rises.filter_map(rise => {
    later = @edges.falls[@edges.falls.partition_point(fall => fall.time <= rise.time)..]
    end = try closest(later, rise.time + width, @slack(width), fall => fall.time)
    for fall in later {
      if fall.time >= end.time { break }
      if 4 * fall.size.abs() >= 3 * rise.size { return none }
    }

    Pulse { start: rise.time, end: end.time, rise: rise.size, fall: -end.size }
  })
}

fn Search.pulses_near(self, marker: Span, time: Int, slack: Int) -> List<Pulse> {
  @pulses_for(marker, around(@edges.rises, time, slack, rise => rise.time))
}

// The items whose times are within `slack` of `target`, from a list that's in order of time.
fn around<T>(items: [T], target: Int, slack: Int, time: fn(T) -> Int) -> [T] {
  later = items[items.partition_point(item => time(item) < target - slack)..]
  later[..later.partition_point(item => time(item) <= target + slack)]
}

fn closest<T: Copy>(items: [T], target: Int, slack: Int, time: fn(T) -> Int) -> T? {
  around(items, target, slack, time).min_by(item => (time(item) - target).abs())
}

// The believable matchings that account for the most markers.
//
// The markers are dealt into hands, and any such matching has at least its share of some hand. So
// each hand is searched for where the log may lie, and then all of the markers are counted there.
fn Search.fullest_matchings(self) -> List<Matching> {
  hands = @markers.size.ceil_div(hand_size)

  // It takes this many to be sure that some hand has two.
  var fullest = List<Matching>(), most = hands + 1, counted = List<Clocks>()
  for first in 0..hands {
    if first == hands_before_giving_up and fullest.is_empty() { break }
    hand = @markers[first..].chunks(hands).map(round => round[0])
    from_other_hands = copy counted
    anywhere = @edges.rises[..]
    @each_matching(hand, marker => @pulses_for(marker, anywhere), most.ceil_div(hands), rough => {
      if @is_believable(rough, hand) and from_other_hands.all(line => @disagree(line, rough)) {
        counted.push(rough.line)
        for matching in @fullest_near(rough, most) {
          if matching.pairings.size > most { fullest.clear() }
          most = matching.pairings.size
          fullest.push(matching)
        }
      }

      most.ceil_div(hands)
    })
  }

  fullest
}

// Ever fuller matchings of all the markers, that are where this one is and have at least `least`.
fn Search.fullest_near(self, rough: Matching, take least: Int) -> List<Matching> {
  var matchings = List<Matching>()
  possible = @markers.filter(marker => not @pulses_along(rough, marker).is_empty())
  @each_matching(possible, marker => @pulses_along(rough, marker), least, matching => {
    if @is_believable(matching, @markers) {
      least = matching.pairings.size
      matchings.push(matching)
    }

    least
  })

  matchings
}

// Those that a marker could have if a matching is about right. Outside the matching's first and
// last markers, the drift could be any that's allowed.
fn Search.pulses_along(self, rough: Matching, marker: Span) -> List<Pulse> {
  (first, last) = (rough.pairings[0].marker, rough.pairings[rough.pairings.size - 1].marker)
  inside = marker.start.clamp(first.start, last.start)
  beyond = marker.start - inside
  @pulses_near(marker, rough.line.meter_time(inside) + beyond, @tolerance + @slack(beyond.abs()))
}

// Visits each matching of at least `least` of these markers, and each visit returns the least from
// then on. A matching is fixed by its first and last pairings, whose pulses come from `choices`.
// Those that are furthest apart are tried first, since they can hold the most between.
fn Search.each_matching(
  self,
  markers: [Span],
  choices: fn(Span) -> List<Pulse>,
  take least: Int,
  visit: fn(Matching) -> Int,
) {
  var known = Map<Int, List<Pulse>>()
  for distance in reverse 1..markers.size {
    if distance + 1 < least { break }
    for first in 0..markers.size - distance {
      last = first + distance
      for at in [first, last] {
        if not known.has(at) { known[at] = choices(markers[at]) }
      }

      interval = markers[last].start - markers[first].start
      for early in known[first] {
        for late in around(known[last], early.start + interval, @slack(interval), p => p.start) {
          line = clocks.through(
            Sighting { phone: markers[first].start, meter: early.start },
            Sighting { phone: markers[last].start, meter: late.start },
          )
          least = visit(@matching_on(line, markers[first..=last], least) else continue)
        }
      }
    }
  }
}

// Is none if it has fewer than `least` of these markers.
fn Search.matching_on(self, line: Clocks, markers: [Span], least: Int) -> Matching? {
  var pairings = List<Pairing>()
  for at, marker in markers {
    if pairings.size + markers.size - at < least { return none }
    expected = line.meter_time(marker.start)
    pulse = @pulses_near(marker, expected, @tolerance).min_by(each => (each.start - expected).abs())
      else continue
    if pairings.last() is some(before) and pulse.start < before.pulse.end { continue }
    pairings.push(Pairing { marker, pulse })
  }

  if pairings.size < least { none } else { Matching { line, pairings } }
}

// Other activity can hide a marker, but most of those that the meter could have seen must be there.
fn Search.is_believable(self, matching: Matching, markers: [Span]) -> Bool {
  limited = Clocks { ..matching.line, drift: matching.line.drift.clamp(-@max_drift, @max_drift) }
  missed = markers.count(marker => {
    if not around(matching.pairings, marker.start, 0, each => each.marker.start).is_empty() {
      return false
    }

    expected = limited.meter_span(marker)
    @could_see(Span { start: expected.start - @lead_in, end: expected.end + @lead_in })
  })

  matching.pairings.size > missed
}

fn Search.could_see(self, span: Span) -> Bool {
  next_gap = @long_gaps.get(@long_gaps.partition_point(gap => gap.end <= span.start))
  @recorded.start <= span.start and span.end <= (next_gap?.start else @recorded.end)
}

// Whether a line and a matching put some marker in clearly different places.
fn Search.disagree(self, line: Clocks, other: Matching) -> Bool {
  other.pairings.any(pairing => {
    seen = Sighting { phone: pairing.marker.start, meter: pairing.pulse.start }
    line.distance_from(seen) > F64(2 * @tolerance)
  })
}

// How many matchings like this one there would be, if the other pulses were scattered at random
// over the measured time. A hand of its pairings, spread evenly, is enough to say.
fn Search.chance_of(self, all: [Pairing], measured: Int) -> F64 {
  count = min(all.size, hand_size)
  pairings = List.filled_by(count, at => all[at * (all.size - 1) / (count - 1)])
  candidates = @markers.size * count / all.size
  rates = pairings.map(pairing => @lookalikes(pairing, all) / F64(measured))
  starts = pairings.map(pairing => pairing.marker.start)
  intervals = List.filled_by(starts.size - 1, at => starts[at + 1] - starts[at])
  windows = intervals.map(interval => F64(2 * @slack(interval)))

  // The first pulse may be anywhere that leaves room for the rest, and each of those has to be
  // within a window. Any other choice of as many markers would have done too.
  var all_false = rates[0] * F64(max(@recorded.length() - intervals.sum(), @tolerance))
  for at, window in windows { all_false *= window * rates[at + 1] }
  for at in 0..pairings.size { all_false *= F64(candidates - at) / F64(at + 1) }

  // Where the drift rests on one long interval, the markers on just one side of it may be false.
  longest = intervals.find_max_by(interval => interval) else panic("a matching has two markers")
  if 2 * intervals[longest] <= intervals.sum() { return all_false }
  var early_false = rates[longest], late_false = rates[longest + 1]
  for at, window in windows {
    if at < longest { early_false *= window * rates[at] }
    if at > longest { late_false *= window * rates[at + 1] }
  }

  all_false + (early_false + late_false) * 2.0 * F64(intervals[longest]) * @max_drift
}

// How many pulses of other activity are like a marker's. The matched pulse may be one itself, and
// counts as much as the share of such rises that are left unmatched.
fn Search.lookalikes(self, pairing: Pairing, all: [Pairing]) -> F64 {
  matched = Set.of(all.map(each => each.pulse.start))
  unmatched = @edges.rises.filter(rise => not matched.has(rise.time))
  pulses = @pulses_for(pairing.marker, unmatched).count(each => each.is_like(pairing.pulse))
  rises = unmatched.count(each => 3 * each.size >= pairing.pulse.rise)
  F64(pulses) + F64(rises) / F64(rises + all.size)
}
