// Work that always follows an ending can hide the start of that ending's tail. The recording then
// fits two accounts: the tail runs through the work, or the work costs more and has it itself.
part of solution

// Work that follows an ending in most of its lulls, usually at these lags.
data Follower {
  earlier: Ending,
  ending: Ending,  // its own
  lags: Span,
  ends_elsewhere: List<Int>,  // of its other uses
}

// The account to report, and the other possible cost of each term that's left in doubt.
data Ruling { account: Solution, doubts: Map<Int, Cost> = Map() }

// A tail may be passed along a chain of states, in either direction. Few runs need a third round.
const max_passes = 4

fn Problem.with_followers_settled(
  self,
  all_bursts: [Burst],
  take solved: Solution,
  all_endings: [Ending],
) -> Solution {
  claim identical(result.model, @model) or identical(result.model, old solved.model)

  var doubts = Map<Int, Cost>()
  for _ in 0..max_passes {
    before = copy solved.tails
    doubts.clear()
    for follower in @followers(solved, all_endings) {
      ruling = @rule_on(all_bursts, solved, follower) else continue
      for term, cost in ruling.doubts { doubts[term] = cost }
      solved = ruling.account
    }

    if solved.tails == before { break }
  }

  for term, cost in doubts { solved.other_costs[term] = cost }
  solved
}

// A step is only timed to a slice, and the slices beside a logged change are left out.
fn Problem.slack(self) -> Int { 2 * @sliced.length }

// These times are in order.
fn Problem.has_dip_until(self, solved: Solution, times: [Int]) -> Bool {
  solved.misfits.any(dip => {
    next = times.get(times.partition_point(time => time < dip.span.end - @slack()))
    dip.power < 0 and next is some(time) and time <= dip.span.end + @slack()
  })
}

// The followers of each ending that has a tail, or whose followers show some sign of one.
fn Problem.followers(self, solved: Solution, all_endings: [Ending]) -> List<Follower> {
  suspects = all_endings.filter(ending => {
    not solved.ends_after(ending).is_empty()
      or @has_dip_until(solved, ending.lulls.map(lull => lull.start))
  })

  all_endings.flat_map(earlier => {
    is_involved =
      suspects.any(later => later == earlier or @follower(solved, earlier, later) is not none)
    if not is_involved { return [] }
    var chain = all_endings.filter_map(later => @follower(solved, earlier, later))
    chain.sort_by(each => each.lags.end)

    // One that starts as another ends is taken to start with that one, since the tail isn't seen
    // between them.
    for at in 1..chain.size {
      (before, own) = (chain[at - 1].lags, chain[at].lags)
      if before.end + @slack() >= own.start { chain[at].lags.start = min(own.start, before.start) }
    }

    chain
  })
}

// The work may be several uses. It lasts until a pause that outlasts both endings' tails.
fn Problem.follower(self, solved: Solution, earlier: Ending, later: Ending) -> Follower? {
  var within = List<(Span, [Span])>()
  for lull in earlier.lulls {
    next =
      later.lulls[later.lulls.partition_point(each => each.start <= lull.start + @sliced.length)..]
    pauses = next[..next.partition_point(each => each.start < lull.end)]
    if not pauses.is_empty() { within.push((lull, pauses)) }
  }

  if within.size < 2 { return none }
  (reach, later_reach) =
    (solved.ends_after(earlier).last() else 0, solved.ends_after(later).last() else 0)
  uses = @inputs.timeline.uses_of(later.from)
  var starts = List<Int>(), ends = List<Int>(), covered = Set<Int>()
  for (lull, pauses) in within {
    last = pauses.find_where(
      each => each.end >= lull.start + reach and each.length() >= later_reach
    ) else continue
    first_use = uses[uses.partition_point(use => use.end < pauses[0].start)]
    starts.push(max(first_use.start - lull.start, 0))
    ends.push(pauses[last].start - lull.start)
    covered.extend(pauses[..=last].map(pause => pause.start))
  }

  if ends.size < 2 or 2 * ends.size < earlier.lulls.size or 2 * covered.size < later.lulls.size {
    return none
  }

  Follower {
    earlier,
    ending: later,
    lags: Span { start: starts.sorted()[starts.size / 2], end: ends.sorted()[ends.size / 2] },
    ends_elsewhere: later.lulls.map(lull => lull.start).filter(time => not covered.has(time)),
  }
}

// Where the stages would end if the tail ran through the work. None of them may end with the work
// unless the tail does, since it could then take any share of the work's cost. It's none if there's
// no sign of such a tail.
fn Problem.ends_through(self, solved: Solution, follower: Follower) -> List<Int>? {
  Span { start, end } = follower.lags
  own = solved.ends_after(follower.earlier)
  later = solved.ends_after(follower.ending).map(lag => end + lag)
  taken = copy later + [end]
  ends = (own.filter(lag => taken.all(other => (lag - other).abs() > @slack())) + later).sorted()
  if ends.any(lag => lag > end) { return ends }

  // The tail may end with the work if it's seen until that starts, or if a use elsewhere draws
  // less.
  is_cut_off = start > @slack() and own.last() is some(last) and (last - start).abs() <= @slack()
  if is_cut_off or @has_dip_until(solved, follower.ends_elsewhere) {
    return own.filter(lag => lag < start - @slack()) + [end]
  }

  // A tail that ends during the work needs no more stages.
  if ends != own and ends.any(lag => lag > start + @slack()) { ends } else { none }
}

// Is none if the account should stay as it is.
fn Problem.rule_on(self, all_bursts: [Burst], solved: Solution, follower: Follower) -> Ruling? {
  claim if result is some(ruling) {
    identical(ruling.account.model, @model) or identical(ruling.account, solved)
  }

  (own, ends) = (solved.ends_after(follower.earlier), try @ends_through(solved, follower))
  through = if ends == own { solved } else { @remeasured(all_bursts, solved, follower, ends) }
  if through.ends_after(follower.earlier).is_empty() { return none }
  if through.unexplained_count() > solved.unexplained_count() { return none }

  // The account that was found is a rival, unless it had the tail run through the work already.
  var rivals = @handed_over(all_bursts, through, follower)
  is_rival =
    not solved.ends_after(follower.ending).is_empty() or ends[ends.size - 1] > (own.last() else 0)
  if is_rival and through.unexplained_count() == solved.unexplained_count() {
    if not @moved_terms(through, solved).is_empty() {
      rivals.insert(0, solved)
    } else if through.stage_count() >= solved.stage_count() {
      return none
    }
  }

  ruling = @choose_account(through, rivals)

  // Power that's never seen after the work is the work's own, unless its estimate says otherwise.
  is_outlasted = through.ends_after(follower.earlier).any(lag => lag > follower.lags.end + @slack())
  if is_outlasted or ruling.doubts.is_empty() { ruling } else { none }
}

// The account in which the earlier ending has the whole tail, in about these stages.
fn Problem.remeasured(
  self,
  all_bursts: [Burst],
  solved: Solution,
  follower: Follower,
  ends: [Int],
) -> Solution {
  claim identical(result.model, @model)

  rough = burst_ties.resolve(self, all_bursts, @fit(follower.with_ends(solved.tails, ends, [])))
  at = rough.tails.find_where(tail => tail.ending == follower.earlier) else return rough
  var tails = copy rough.tails
  tails[at] = tail_search.measure_again(self, rough, at) else return rough
  exact = burst_ties.resolve(self, all_bursts, @fit(tails))
  if exact.unexplained_count() <= rough.unexplained_count() { exact } else { rough }
}

// The accounts in which the work has the first stages that follow it, and at last all of them.
fn Problem.handed_over(
  self,
  all_bursts: [Burst],
  through: Solution,
  follower: Follower,
) -> List<Solution> {
  claim every account in result { identical(account.model, @model) }

  Span { start, end } = follower.lags
  ends = through.ends_after(follower.earlier)
  after = ends.filter(lag => lag > end + @slack())
  List.filled_by(after.size, last => {
    handed = after[..=last]
    var kept = ends.filter(lag => not handed.has(lag))
    if handed.size == after.size {
      kept.retain(lag => lag < start - @slack())
      if start > @slack() { kept.push(start) }
    }

    burst_ties.resolve(
      self,
      all_bursts,
      @fit(follower.with_ends(copy through.tails, kept, handed.map(lag => lag - end))),
    )
  })
}

// Replaces both endings' tails by ones whose stages end at these lags, if there are any.
fn Follower.with_ends(
  self,
  take tails: List<Tail>,
  earlier_ends: [Int],
  own_ends: [Int],
) -> List<Tail> {
  tails.retain(tail => tail.ending != @earlier and tail.ending != @ending)
  if not earlier_ends.is_empty() { tails = lengthened(tails, [@earlier], earlier_ends) }
  if own_ends.is_empty() { tails } else { lengthened(tails, [@ending], own_ends) }
}

// An account that leaves more unexplained is ruled out, as one is by a use outside the tail. The
// estimates choose among the rest, and the first stands if they can't.
fn Problem.choose_account(self, take first: Solution, rivals: [Solution]) -> Ruling {
  claim identical(result.account, old first)
    or any rival in rivals { identical(result.account, rival) }

  var best = first, is_settled = false, doubts = Map<Int, Cost>()
  for rival in rivals {
    terms = @moved_terms(best, rival)
    choice: Choice = match (rival.unexplained_count() - best.unexplained_count()).sign() {
      1 => continue
      -1 => :rival
      else => ties.agreed(terms.map(term => {
        @vote(term, favored: best.costs[term], rival: rival.costs[term])
      }))
    }

    if choice == :rival { best = rival }
    if choice != :neither { is_settled = true }
    for term in terms { doubts[term] = rival.costs[term] }
  }

  if is_settled { Ruling { account: best } } else { Ruling { account: best, doubts } }
}

// The rows that are judged, and whose costs differ between two accounts by about as much as any do.
fn Problem.moved_terms(self, one: Solution, other: Solution) -> List<Int> {
  terms = List.filled_by(@model.groups.size, term => term)
  moves = terms.map(term => (one.costs[term] - other.costs[term]).abs())
  most = max(moves.max() else 0, @inputs.reach.min_power)
  terms.filter(term => 2 * moves[term] > most and bursts.is_judged(@model, term))
}
