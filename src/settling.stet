// Gives each burst its tail, where that's a better account of its extra power than drain is.
part of solution

// A tail may have several stages, and one burst's may hide another's. Few runs need a second round.
const max_rounds = 50

// Fits around the steady drains, and then gives the bursts their tails one at a time.
fn Problem.account_from(self, all_bursts: [Burst], start: Solution) -> Solution {
  claim identical(result.model, @model)

  var (solved, extras) = leftovers.fit_around(self, all_bursts, start)
  for _ in 0..max_rounds {
    disputes = extras.filter_map(extra => @dispute(all_bursts, solved, extra))
    won = disputes.first_where(dispute => dispute.choice == :favored)
      else return @leave_as_drain(solved, disputes).unsure_of(disputes)
    (solved, extras) = (won.with_tail, won.extras_left)
  }

  solved
}

// The account in which an extra is a tail, which is the favored one in a tie. As drain, the extra
// would take `power` off its states' costs.
data Dispute {
  extra: Extra,
  with_tail: Solution,
  extras_left: List<Extra>,
  power: Int,
  choice: Choice,
}

// Is none if the tail doesn't hold up when it's fitted.
fn Problem.dispute(self, all_bursts: [Burst], solved: Solution, extra: Extra) -> Dispute? {
  claim if result is some(dispute) { identical(dispute.with_tail.model, @model) }

  Burst { terms, endings: after, .. } = extra.burst
  (with_tail, extras_left) =
    leftovers.fit_around(self, all_bursts, @fit(lengthened(solved.tails, after, extra.ends)))

  // A tail into rest shows the extra best. In a state that the run has nowhere else, any part of it
  // may be fitted as that state's cost.
  to_rest = after.filter(ending => @model.rests.has(ending.to))
  power = try (with_tail.least_power(to_rest) else with_tail.least_power(after))

  // A tail may just stand in for the cost of the state that it fills, so it has to make a
  // difference.
  explains_more = with_tail.unexplained_count() < solved.unexplained_count()
  holds_up = match extra.rival {
    :nothing => true
    :one_drain(_) =>
      explains_more or terms.any(term => 2 * (with_tail.costs[term] - solved.costs[term]) > power)
    :several_drains => explains_more
    :fitted_costs => with_tail.unexplained_count() == 0
  }

  if not holds_up or with_tail.stage_count() <= solved.stage_count() { return none }
  votes = terms.map(term => {
    @vote(term, favored: with_tail.costs[term], rival: with_tail.costs[term] - power)
  })

  choice: Choice = if extra.rival == :nothing { :favored } else { ties.agreed(votes) }
  Dispute { extra, with_tail, extras_left, power, choice }
}

// Which of two things that a term may add its estimate points to.
fn Problem.vote(self, term: Int, favored: Int, rival: Int) -> Choice {
  basis = model.basis_of(@inputs.estimates, @model.groups[term], @model.rests)
  estimate = basis.estimate else panic("only states with estimates have ties")
  (one, other) = (compared_power(basis.assumed + favored), compared_power(basis.assumed + rival))
  ties.choose(estimate, favored: one, rival: other, reach: @inputs.reach)
}

// A tie that the estimate can't settle leaves its states' costs with no margins.
fn Solution.unsure_of(take self, disputes: [Dispute]) -> Solution {
  claim identical(result.model, old @model)

  var marked = self
  for Dispute { extra, with_tail, choice, .. } in disputes {
    if choice == :neither and extra.rival is :one_drain(_) {
      for term in extra.burst.terms { marked.other_costs[term] = with_tail.costs[term] }
    }
  }

  marked
}

// Whether the extra is plainly a tail, and one that this account has.
fn Solution.has_found(self, extra: Extra) -> Bool {
  extra.rival == :nothing and @tails.any(tail => extra.burst.endings.has(tail.ending))
}

// The least power in which the tail of one of these endings ends.
fn Solution.least_power(self, after: [Ending]) -> Int? {
  after
    .filter_map(ending => @tails.find_where(each => each.ending == ending))
    .map(tail => Int(@costs[@first_term(tail + 1) - 1]))
    .min()
}

fn Solution.stage_count(self) -> Int { @tails.sum(tail => tail.stages.size) }

// Gives the tail after each of these endings more stages, as far as its lulls reach.
fn lengthened(take tails: List<Tail>, after: [Ending], ends: [Int]) -> List<Tail> {
  for ending in after {
    longest = ending.lulls.map(lull => lull.length()).max() else panic("it has a lull")
    if not tails.any(tail => tail.ending == ending) { tails.push(Tail { ending, stages: [] }) }
    edit tail = tails.first_where(each => each.ending == ending) else panic("it's there now")
    for end in ends {
      stage = Span { start: tail.stages.last()?.end else 0, end: min(end, longest) }
      if stage.length() > 0 { tail.stages.push(stage) }
    }
  }

  tails
}

// The search for steady drains has usually found a tie's. It may not have if the drain ends at a
// logged change or fills nearly all of the log, or if the pauses are too short to be sliced.
fn Problem.leave_as_drain(self, solved: Solution, disputes: [Dispute]) -> Solution {
  claim identical(result.model, @model) or identical(result, solved)

  for Dispute { extra, with_tail, power, .. } in disputes {
    :one_drain(span) = extra.rival else continue
    is_found = List.filled_by(@model.groups.size, term => term).all(term => {
      expected = with_tail.costs[term] - if extra.burst.terms.has(term) { power } else { 0 }
      2 * (solved.costs[term] - max(expected, 0)).abs() < power
    })

    if not is_found and with_tail.drains.is_empty() {
      drain = Drain { span, power: F64(power), follows: [] }
      return tail_search.with_strong_tails(self, @fit(solved.tails, [drain]))
    }
  }

  solved
}
