// An account is a solution that has both its tails and its steady drains. Each can pass for the
// other, so several accounts are made, and the simplest is taken.
import ./burst_ties
import ./bursts { Burst, Extra }
import ./endings { Ending }
import ./leftovers { Leftovers }
import ./problem { Problem }
import ./solution { Solution }
import ./steady
import ./tail_search

// A problem, and the places where its log may have a tail.
pub data AccountSearch { problem: read Problem, endings: List<Ending>, bursts: List<Burst> }

pub fn AccountSearch.new(problem: Problem, without_tails: Solution) -> AccountSearch {
  claim identical(result.problem, problem)

  all_endings = tail_search.find_endings(problem, without_tails)
  all_bursts = bursts.find(problem.model, problem.inputs.timeline, all_endings)
  AccountSearch { problem, endings: all_endings, bursts: all_bursts }
}

// Makes an account of a fit, by finding its steady drains and its bursts' tails.
pub fn AccountSearch.complete(self, start: Solution) -> Solution {
  claim identical(result.model, @problem.model)

  burst_ties.resolve(@problem, @bursts, start)
}

// A fit that knows of no steady drain blames it on the states that it covers. That's a good enough
// start to find the drains from, and the costs are then fitted again around them.
//
// A drain can also hide a tail or pass for one, and a tail can pass for several drains. So tails
// are also looked for with the likely drains taken out, and where several drains end alike.
pub fn AccountSearch.simplest(self, without_tails: Solution) -> Solution {
  claim identical(result.model, @problem.model)

  Leftovers { drains, extras } = leftovers.find(@problem, @bursts, without_tails)
  first = @complete(tail_search.add_tails(@problem, without_tails, @endings))
  var accounts: List<Solution> = [first]
  likely = steady.unlike_tails(drains)
  if not likely.is_empty() {
    lowered = @problem.sliced.lowered(likely.map(drain => (drain.span, drain.power)))
    cleared = Problem { ..@problem, sliced: lowered }
    accounts.push(@complete(tail_search.add_tails(cleared, cleared.fit([]), @endings)))
    repeated = @endings.filter_map(ending => tail_search.tail_among(@problem, drains, ending))
    if not repeated.is_empty() { accounts.push(@complete(@problem.fit(repeated))) }
  }

  // Tails that were fitted in ignorance of a burst's may hide it. Or they may have only part of it,
  // if something is left that isn't a likely drain.
  has_remains = likely.is_empty() and accounts[0].unexplained_count() > 0
  if extras.any(extra => has_remains or not has_found(accounts[0], extra)) {
    fresh = @complete(without_tails)
    if not fresh.tails.is_empty() { accounts.push(fresh) }
  }

  accounts.min_by(account => account.part_count()) else panic("there's the first")
}

// Whether the extra is plainly a tail, and one that this account has.
fn has_found(account: Solution, extra: Extra) -> Bool {
  extra.rival == :nothing and account.tails.any(tail => extra.burst.endings.has(tail.ending))
}
