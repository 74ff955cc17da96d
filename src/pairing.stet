// States that run together are seldom logged at quite the same times. This finds them in the log.
import ./phone_log { Mix, Timeline }
import ./units { Span }

// Two states whose uses pair off one for one.
pub data Pair { one: Int, other: Int }

// How far apart their starts may be logged, and their ends.
pub const max_delay = units.second / 2

spec fn are_alike(one: Span, other: Span) -> Bool {
  overlap = min(one.end, other.end) - max(one.start, other.start)
  (one.start - other.start).abs() <= 500_000
    and (one.end - other.end).abs() <= 500_000
    and 2 * overlap > one.end - one.start
    and 2 * overlap > other.end - other.start
}

// Whether the states with these uses occur together, if neither is resting.
pub spec fn pair_off(uses: [Span], others: [Span]) -> Bool {
  uses.size > 0
    and uses.size == others.size
    and every at, use in uses { are_alike(use, others[at]) }
}

// The timeline is on the phone's clock. These include resting states, since those aren't known yet.
pub fn find(timeline: Timeline, state_count: Size) -> List<Pair> {
  claim every one in 0..state_count {
    every other in 0..one {
      if pair_off(timeline.uses_of(one), timeline.uses_of(other)) {
        result.has(Pair { one, other })
      }
    }
  }

  claim every pair in result {
    pair_off(timeline.uses_of(pair.one), timeline.uses_of(pair.other))
  }

  uses = List.filled_by(state_count, state => timeline.uses_of(state))
  var pairs = List<Pair>()
  for one in 0..state_count {
    invariant every a in 0..one {
      every b in 0..a {
        if pair_off(uses[a], uses[b]) { pairs.has(Pair { one: a, other: b }) }
      }
    }

    others =
      List.filled_by(one, other => other).filter(other => go_together(uses[one], uses[other]))
    pairs += others.map(other => Pair { one, other })
  }

  pairs
}

fn go_together(uses: [Span], others: [Span]) -> Bool {
  claim result == pair_off(uses, others)

  if uses.is_empty() or uses.size != others.size { return false }
  for at, use in uses {
    other = others[at]
    delay = max((use.start - other.start).abs(), (use.end - other.end).abs())
    shared = min(use.end, other.end) - max(use.start, other.start)
    if delay > max_delay or 2 * shared <= max(use.length(), other.length()) { return false }
  }

  true
}

pub fn Pair.is_split_in(self, mix: Mix) -> Bool { mix.has(@one) != mix.has(@other) }

// Whether a mix has only some of the states that occur together.
pub fn is_split(pairs: [Pair], mix: Mix) -> Bool { pairs.any(pair => pair.is_split_in(mix)) }

// A state, and those that it's paired with, directly or through others.
pub fn linked_to(pairs: [Pair], state: Int) -> List<Int> {
  var linked: List<Int> = [state]
  while pairs.first_where(pair => pair.is_split_in(linked)) is some(pair) {
    linked.push(if linked.has(pair.one) { pair.other } else { pair.one })
  }

  linked
}
