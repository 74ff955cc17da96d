// States that run together are seldom logged at quite the same times. This finds them in the log.
import ./units { Span }

spec fn are_alike(one: Span, other: Span) -> Bool {
  overlap = min(one.end, other.end) - max(one.start, other.start)
  (one.start - other.start).abs() <= 500_000
    and (one.end - other.end).abs() <= 500_000
    and 2 * overlap > one.end - one.start
    and 2 * overlap > other.end - other.start
}

// Whether the states with these uses occur together, if neither is resting.
pub spec fn pair_off(uses: [Span], others: [Span]) -> Bool {
  uses.size > 0
    and uses.size == others.size
    and every at, use in uses { are_alike(use, others[at]) }
}
