// The moments when activity ends, after which power may linger.
import ./phone_log { Mix, Timeline }
import ./units { Span }

// Every time that a component steps down from one state to another. Each lull runs from such a
// step until the component's next change.
pub data Ending { from: Int, to: Int, lulls: List<Span> }

// A step into rest goes down, and one out of it doesn't. `is_down` decides for the others.
pub fn find(timeline: Timeline, rests: Mix, is_down: fn(Ending) -> Bool) -> List<Ending> {
  var lulls = Map<(Int, Int), List<Span>>()
  for component, rest in rests {
    stays = stays_of(timeline, component)
    for at in 1..stays.size {
      (from, to) = (stays[at - 1].state, stays[at].state)
      if from != rest { lulls.get_or_insert((from, to), []).push(stays[at].span) }
    }
  }

  lulls
    .map(((from, to), spans) => Ending { from, to, lulls: spans })
    .filter(step => rests.has(step.to) or is_down(step))
}

pub data Stay { state: Int, span: Span }

pub fn stays_of(timeline: Timeline, component: Int) -> List<Stay> {
  var stays = List<Stay>()
  for stretch in timeline.stretches {
    state = timeline.mixes[stretch.mix][component]
    if edit stays.last() is some(last) and last.state == state {
      last.span.end = stretch.span.end
    } else {
      stays.push(Stay { state, span: stretch.span })
    }
  }

  stays
}

// Whether the two always happen together, so that either could be the cause of what follows.
pub fn Ending.coincides_with(self, other: Ending, tolerance: Int) -> Bool {
  if @lulls.size != other.lulls.size { return false }
  for at, lull in @lulls {
    if (lull.start - other.lulls[at].start).abs() > tolerance { return false }
  }

  true
}

// The part of each lull that's within these lags of its start.
pub fn Ending.spans_at(self, lags: Span) -> List<Span> {
  spans = @lulls.map(lull => Span {
    start: lull.start + lags.start,
    end: min(lull.start + lags.end, lull.end),
  })

  spans.filter(span => span.start < span.end)
}
