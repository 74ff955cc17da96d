// A tail that fills a burst's pauses gives the same recording as a steady drain that starts with
// the burst. This gives each burst its tail, where that's the better account of its extra power.
import ./bursts { Burst, Extra }
import ./endings { Ending }
import ./leftovers
import ./problem { Problem }
import ./solution { Solution, lengthened }
import ./steady { Drain }
import ./tail_search
import ./ties { Choice }

// A tail may have several stages, and one burst's may hide another's. Few runs need a second round.
const max_rounds = 50

// Fits around the steady drains, and then gives the bursts their tails one at a time.
pub fn resolve(problem: Problem, all_bursts: [Burst], start: Solution) -> Solution {
  claim identical(result.model, problem.model)

  var (solved, extras) = leftovers.fit_around(problem, all_bursts, start)
  for _ in 0..max_rounds {
    disputes = extras.filter_map(extra => dispute_over(problem, all_bursts, solved, extra))
    won = disputes.first_where(dispute => dispute.choice == :favored)
      else return with_other_costs(leave_as_drain(problem, solved, disputes), disputes)
    (solved, extras) = (won.with_tail, won.extras_left)
  }

  solved
}

// The account in which an extra is a tail, which is the favored one in a tie. As drain, the extra
// would take `power` off its states' costs.
data Dispute {
  extra: Extra,
  with_tail: Solution,
  extras_left: List<Extra>,
  power: Int,
  choice: Choice,
}

// Is none if the tail doesn't hold up when it's fitted.
fn dispute_over(problem: Problem, all_bursts: [Burst], solved: Solution, extra: Extra) -> Dispute? {
  claim if result is some(dispute) { identical(dispute.with_tail.model, problem.model) }

  Burst { terms, endings: after, .. } = extra.burst
  rough = problem.fit(lengthened(solved.tails, after, extra.ends))
  (with_tail, extras_left) = leftovers.fit_around(problem, all_bursts, rough)

  // A tail into rest shows the extra best. In a state that the run has nowhere else, any part of it
  // may be fitted as that state's cost.
  to_rest = after.filter(ending => problem.model.rests.has(ending.to))
  power = try (last_stage_power(with_tail, to_rest) else last_stage_power(with_tail, after))

  // A tail may just stand in for the cost of the state that it fills, so it has to make a
  // difference.
  explains_more = with_tail.unexplained_count() < solved.unexplained_count()
  holds_up = match extra.rival {
    :nothing => true
    :one_drain(_) =>
      explains_more or terms.any(term => 2 * (with_tail.costs[term] - solved.costs[term]) > power)
    :several_drains => explains_more
    :fitted_costs => with_tail.unexplained_count() == 0
  }

  if not holds_up or with_tail.stage_count() <= solved.stage_count() { return none }
  votes = terms.map(term => {
    problem.vote(term, favored: with_tail.costs[term], rival: with_tail.costs[term] - power)
  })

  choice: Choice = if extra.rival == :nothing { :favored } else { ties.agreed(votes) }
  Dispute { extra, with_tail, extras_left, power, choice }
}

// The least power in which the tail of one of these endings ends.
fn last_stage_power(solved: Solution, after: [Ending]) -> Int? {
  after
    .filter_map(ending => solved.tails.find_where(each => each.ending == ending))
    .map(tail => Int(solved.costs[solved.first_term(tail + 1) - 1]))
    .min()
}

// The search for steady drains has usually found a tie's. It may not have if the drain ends at a
// logged change or fills nearly all of the log, or if the pauses are too short to be sliced.
fn leave_as_drain(problem: Problem, solved: Solution, disputes: [Dispute]) -> Solution {
  claim identical(result.model, problem.model) or identical(result, solved)

  for Dispute { extra, with_tail, power, .. } in disputes {
    :one_drain(span) = extra.rival else continue
    is_found = List.filled_by(problem.model.groups.size, term => term).all(term => {
      expected = with_tail.costs[term] - if extra.burst.terms.has(term) { power } else { 0 }
      2 * (solved.costs[term] - max(expected, 0)).abs() < power
    })

    if not is_found and with_tail.drains.is_empty() {
      drain = Drain { span, power: F64(power), follows: [] }
      return tail_search.with_strong_tails(problem, problem.fit(solved.tails, [drain]))
    }
  }

  solved
}

// A tie that the estimate can't settle gives its states a second cost, and so no margins.
fn with_other_costs(take solved: Solution, disputes: [Dispute]) -> Solution {
  claim identical(result.model, old solved.model)

  for Dispute { extra, with_tail, choice, .. } in disputes {
    if choice == :neither and extra.rival is :one_drain(_) {
      for term in extra.burst.terms { solved.other_costs[term] = with_tail.costs[term] }
    }
  }

  solved
}
