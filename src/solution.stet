// One account of a recording: its costs, its tails and what they leave unexplained.
import ./endings { Ending }
import ./measurements
import ./model { Model }
import ./steady { Drain }
import ./unexplained { Misfit }
import ./units { Cost, Span }

// The power that lingers after one kind of ending. Each stage is a range of lags.
pub data Tail { ending: Ending, stages: List<Span> }

// Gives the tail after each of these endings more stages, as far as its lulls reach.
pub fn lengthened(take tails: List<Tail>, after: [Ending], ends: [Int]) -> List<Tail> {
  for ending in after {
    longest = ending.lulls.map(lull => lull.length()).max() else panic("it has a lull")
    if not tails.any(tail => tail.ending == ending) { tails.push(Tail { ending, stages: [] }) }
    edit tail = tails.first_where(each => each.ending == ending) else panic("it's there now")
    for end in ends {
      stage = Span { start: tail.stages.last()?.end else 0, end: min(end, longest) }
      if stage.length() > 0 { tail.stages.push(stage) }
    }
  }

  tails
}

// Its terms are the model's groups, and then each stage of each tail.
pub data Solution {
  model: Model,
  tails: List<Tail>,
  drains: List<Drain>,          // the steady ones
  costs: List<Cost>,            // what each term adds to the power
  standard_errors: List<F64?>,  // for each term, that of its whole entry
  misfits: List<Misfit>,
  fitted_time: Int,  // in the slices that were fitted, outside the unexplained periods

  // For each term in a tie that its estimate doesn't settle, what it would add in the account
  // that isn't reported.
  other_costs: Map<Int, Cost> = Map(),

  // For each term whose cost rests on varying time, the mean excess in each of its measurements.
  excesses: Map<Int, List<Int>> = Map(),
  allowances: Map<Int, Int> = Map(),  // for each term that varies, that of its whole entry
}

pub fn Solution.powers(self) -> List<F64> { @costs.map(cost => F64(cost)) }

// The term of a tail's first stage.
pub fn Solution.first_term(self, tail: Int) -> Int {
  @model.groups.size + @tails[..tail].sum(each => each.stages.size)
}

pub fn Solution.stage_count(self) -> Int { @tails.sum(tail => tail.stages.size) }

// The lags at which the stages of an ending's tail end.
pub fn Solution.ends_after(self, ending: Ending) -> List<Int> {
  tail = @tails.first_where(each => each.ending == ending) else return []
  tail.stages.map(stage => stage.end)
}

// Three standard errors of a term's cost, or none if that isn't known or is beyond any power.
pub fn Solution.margin(self, term: Int) -> Int? {
  claim if @other_costs.has(term) { result is none }
  claim if @excesses.get(term) is some(each) and each.size < 4 { result is none }

  if @other_costs.has(term) { return none }
  if @excesses.get(term) is some(each) and each.size < measurements.least_count { return none }
  error = try @standard_errors[term]
  (3.0 * error).round().to_int(0, units.max_power)
}

// What a term would cost in the account that an unsettled tie leaves unreported, and whether it
// would linger there.
pub data OtherCost { power: Int, lingers: Bool }

// A state that has the tail draws that power in its uses too, so it costs more. One that would cost
// less only starts with the work in its tail, and would be giving that tail up.
pub fn Solution.other_cost(self, term: Int) -> OtherCost? {
  claim (result is none) == not @other_costs.has(term)

  power = try @other_costs.get(term)
  OtherCost { power, lingers: power > @costs[term] }
}

// Most steady drains are misfits too, but several may make up one. One that a gap splits is still
// just one.
pub fn Solution.unexplained_count(self) -> Int {
  var count = @misfits.size
  for at in 1..@misfits.size {
    (before, after) = (@misfits[at - 1], @misfits[at])
    goes_on = before.power > 0
      and after.power > 0
      and @drains.any(
        drain => drain.span.start < before.span.end and after.span.start < drain.span.end
      )
    if goes_on { count -= 1 }
  }

  max(@drains.size, count)
}

// The simpler of two accounts has fewer.
pub fn Solution.part_count(self) -> Int { @tails.size + @unexplained_count() }
