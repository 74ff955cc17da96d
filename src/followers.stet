// Finds the work that always follows an ending, and so may hide the start of that ending's tail.
import ./endings { Ending }
import ./problem { Problem }
import ./solution { Solution, Tail, lengthened }
import ./units { Span }

// Work that follows an ending in most of its lulls, usually at these lags.
pub data Follower {
  earlier: Ending,
  ending: Ending,  // its own
  lags: Span,
  ends_elsewhere: List<Int>,  // of its other uses
}

// A step is only timed to a slice, and the slices beside a logged change are left out.
pub fn slack_of(problem: Problem) -> Int { 2 * problem.sliced.length }

// These times are in order.
fn has_dip_until(problem: Problem, solved: Solution, times: [Int]) -> Bool {
  slack = slack_of(problem)
  solved.misfits.any(dip => {
    next = times.get(times.partition_point(time => time < dip.span.end - slack))
    dip.power < 0 and next is some(time) and time <= dip.span.end + slack
  })
}

// The followers of each ending that has a tail, or whose followers show some sign of one.
pub fn find(problem: Problem, solved: Solution, all_endings: [Ending]) -> List<Follower> {
  slack = slack_of(problem)
  suspects = all_endings.filter(ending => {
    not solved.ends_after(ending).is_empty()
      or has_dip_until(problem, solved, ending.lulls.map(lull => lull.start))
  })

  all_endings.flat_map(earlier => {
    is_involved = suspects.any(
      later => later == earlier or follower_of(problem, solved, earlier, later) is not none
    )
    if not is_involved { return [] }
    var chain = all_endings.filter_map(later => follower_of(problem, solved, earlier, later))
    chain.sort_by(each => each.lags.end)

    // One that starts as another ends is taken to start with that one, since the tail isn't seen
    // between them.
    for at in 1..chain.size {
      (before, own) = (chain[at - 1].lags, chain[at].lags)
      if before.end + slack >= own.start { chain[at].lags.start = min(own.start, before.start) }
    }

    chain
  })
}

// The work may be several uses. It lasts until a pause that outlasts both endings' tails.
fn follower_of(problem: Problem, solved: Solution, earlier: Ending, later: Ending) -> Follower? {
  var within = List<(Span, [Span])>()
  for lull in earlier.lulls {
    just_after = lull.start + problem.sliced.length
    next = later.lulls[later.lulls.partition_point(each => each.start <= just_after)..]
    pauses = next[..next.partition_point(each => each.start < lull.end)]
    if not pauses.is_empty() { within.push((lull, pauses)) }
  }

  if within.size < 2 { return none }
  (reach, later_reach) =
    (solved.ends_after(earlier).last() else 0, solved.ends_after(later).last() else 0)
  uses = problem.inputs.timeline.uses_of(later.from)
  var starts = List<Int>(), ends = List<Int>(), covered = Set<Int>()
  for (lull, pauses) in within {
    last = pauses.find_where(
      each => each.end >= lull.start + reach and each.length() >= later_reach
    ) else continue
    first_use = uses[uses.partition_point(use => use.end < pauses[0].start)]
    starts.push(max(first_use.start - lull.start, 0))
    ends.push(pauses[last].start - lull.start)
    covered.extend(pauses[..=last].map(pause => pause.start))
  }

  if ends.size < 2 or 2 * ends.size < earlier.lulls.size or 2 * covered.size < later.lulls.size {
    return none
  }

  Follower {
    earlier,
    ending: later,
    lags: Span { start: starts.sorted()[starts.size / 2], end: ends.sorted()[ends.size / 2] },
    ends_elsewhere: later.lulls.map(lull => lull.start).filter(time => not covered.has(time)),
  }
}

// Where the stages would end if the tail ran through the work. None of them may end with the work
// unless the tail does, since it could then take any share of the work's cost. It's none if there's
// no sign of such a tail.
pub fn ends_through(problem: Problem, solved: Solution, follower: Follower) -> List<Int>? {
  slack = slack_of(problem)
  Span { start, end } = follower.lags
  own = solved.ends_after(follower.earlier)
  later = solved.ends_after(follower.ending).map(lag => end + lag)
  taken = copy later + [end]
  ends = (own.filter(lag => taken.all(other => (lag - other).abs() > slack)) + later).sorted()
  if ends.any(lag => lag > end) { return ends }

  // The tail may end with the work if it's seen until that starts, or if a use elsewhere draws
  // less.
  is_cut_off = start > slack and own.last() is some(last) and (last - start).abs() <= slack
  if is_cut_off or has_dip_until(problem, solved, follower.ends_elsewhere) {
    return own.filter(lag => lag < start - slack) + [end]
  }

  // A tail that ends during the work needs no more stages.
  if ends != own and ends.any(lag => lag > start + slack) { ends } else { none }
}

// Replaces both endings' tails by ones whose stages end at these lags, if there are any.
pub fn Follower.with_ends(
  self,
  take tails: List<Tail>,
  earlier_ends: [Int],
  own_ends: [Int],
) -> List<Tail> {
  tails.retain(tail => tail.ending != @earlier and tail.ending != @ending)
  if not earlier_ends.is_empty() { tails = lengthened(tails, [@earlier], earlier_ends) }
  if own_ends.is_empty() { tails } else { lengthened(tails, [@ending], own_ends) }
}
