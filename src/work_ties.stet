// Work in another state's tail fits two accounts: the tail runs through the work, or the work costs
// more and has the tail itself. This decides whose the tail is.
import ./accounts { AccountSearch }
import ./followers { Follower }
import ./problem { Problem }
import ./solution { Solution }
import ./tail_search
import ./ties { Choice }
import ./units { Cost, Span }

// The account to report, and the other possible cost of each term that's left in doubt.
data Ruling { account: Solution, doubts: Map<Int, Cost> = Map() }

// A tail may be passed along a chain of states, in either direction. Few runs need a third round.
const max_passes = 4

pub fn resolve(search: AccountSearch, take solved: Solution) -> Solution {
  claim identical(result.model, search.problem.model) or identical(result.model, old solved.model)

  var doubts = Map<Int, Cost>()
  for _ in 0..max_passes {
    before = copy solved.tails
    doubts.clear()
    for follower in followers.find(search.problem, solved, search.endings) {
      ruling = rule_on(search, solved, follower) else continue
      for term, cost in ruling.doubts { doubts[term] = cost }
      solved = ruling.account
    }

    if solved.tails == before { break }
  }

  for term, cost in doubts { solved.other_costs[term] = cost }
  solved
}

// Is none if the account should stay as it is.
fn rule_on(search: AccountSearch, solved: Solution, follower: Follower) -> Ruling? {
  claim if result is some(ruling) {
    identical(ruling.account.model, search.problem.model) or identical(ruling.account, solved)
  }

  own = solved.ends_after(follower.earlier)
  ends = try followers.ends_through(search.problem, solved, follower)
  through = if ends == own { solved } else { remeasured(search, solved, follower, ends) }
  if through.ends_after(follower.earlier).is_empty() { return none }
  if through.unexplained_count() > solved.unexplained_count() { return none }

  // The account that was found is a rival, unless it had the tail run through the work already.
  var rivals = handed_over(search, through, follower)
  is_rival =
    not solved.ends_after(follower.ending).is_empty() or ends[ends.size - 1] > (own.last() else 0)
  if is_rival and through.unexplained_count() == solved.unexplained_count() {
    if not moved_terms(search.problem, through, solved).is_empty() {
      rivals.insert(0, solved)
    } else if through.stage_count() >= solved.stage_count() {
      return none
    }
  }

  ruling = choose_account(search.problem, through, rivals)

  // Power that's never seen after the work is the work's own, unless its estimate says otherwise.
  work_end = follower.lags.end + followers.slack_of(search.problem)
  is_outlasted = through.ends_after(follower.earlier).any(lag => lag > work_end)
  if is_outlasted or ruling.doubts.is_empty() { ruling } else { none }
}

// The account in which the earlier ending has the whole tail, in about these stages.
fn remeasured(
  search: AccountSearch,
  solved: Solution,
  follower: Follower,
  ends: [Int],
) -> Solution {
  claim identical(result.model, search.problem.model)

  rough = search.complete(search.problem.fit(follower.with_ends(solved.tails, ends, [])))
  at = rough.tails.find_where(tail => tail.ending == follower.earlier) else return rough
  var tails = copy rough.tails
  tails[at] = tail_search.measure_again(search.problem, rough, at) else return rough
  exact = search.complete(search.problem.fit(tails))
  if exact.unexplained_count() <= rough.unexplained_count() { exact } else { rough }
}

// The accounts in which the work has the first stages that follow it, and at last all of them.
fn handed_over(search: AccountSearch, through: Solution, follower: Follower) -> List<Solution> {
  claim every account in result { identical(account.model, search.problem.model) }

  slack = followers.slack_of(search.problem)
  Span { start, end } = follower.lags
  ends = through.ends_after(follower.earlier)
  after = ends.filter(lag => lag > end + slack)
  List.filled_by(after.size, last => {
    handed = after[..=last]
    var kept = ends.filter(lag => not handed.has(lag))
    if handed.size == after.size {
      kept.retain(lag => lag < start - slack)
      if start > slack { kept.push(start) }
    }

    tails = follower.with_ends(copy through.tails, kept, handed.map(lag => lag - end))
    search.complete(search.problem.fit(tails))
  })
}

// An account that leaves more unexplained is ruled out, as one is by a use outside the tail. The
// estimates choose among the rest. The first, in which the earlier state has the tail, is favored,
// and stands if they can't.
fn choose_account(problem: Problem, take first: Solution, rivals: [Solution]) -> Ruling {
  claim identical(result.account, old first)
    or any rival in rivals { identical(result.account, rival) }

  var best = first, is_settled = false, doubts = Map<Int, Cost>()
  for rival in rivals {
    terms = moved_terms(problem, best, rival)
    choice: Choice = match (rival.unexplained_count() - best.unexplained_count()).sign() {
      1 => continue
      -1 => :rival
      else => ties.agreed(terms.map(term => {
        problem.vote(term, favored: best.costs[term], rival: rival.costs[term])
      }))
    }

    if choice == :rival { best = rival }
    if choice != :neither { is_settled = true }
    for term in terms { doubts[term] = rival.costs[term] }
  }

  if is_settled { Ruling { account: best } } else { Ruling { account: best, doubts } }
}

// The rows that are judged, and whose costs differ between two accounts by about as much as any do.
fn moved_terms(problem: Problem, one: Solution, other: Solution) -> List<Int> {
  terms = List.filled_by(problem.model.groups.size, term => term)
  moves = terms.map(term => (one.costs[term] - other.costs[term]).abs())
  most = max(moves.max() else 0, problem.inputs.reach.min_power)
  terms.filter(term => 2 * moves[term] > most and problem.model.has_own_verdict(term))
}
