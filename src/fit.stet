// Fits a nonnegative cost to each term, so that the terms active in a slice add up to its power.
import ./least_squares { Equations }
import ./slices { SliceRange, TimeSlice }

// Which terms are active in each slice. Slices share rows, since there are far fewer of those.
//
// A row may be in a steady drain, whose power is unknown but the same in all its rows. Such rows
// only tell what the terms add to each other. Drains aren't terms, since there may be thousands.
pub data Design {
  term_count: Int,
  rows: List<List<Int>>,
  row_of: List<Int>,
  drains: List<SliceRange> = [],
  drain_of: Map<Int, Int> = Map(),       // by row
  varying_mixes: Map<Int, F64> = Map(),  // the weight of each
}

// Time in which something varies counts for next to nothing beside steady time. So it only decides
// the costs that steady time can't, and gives each of those its mean over time. This is the most
// weight that it has.
pub const weight_of_varying = 1e-6

pub fn Design.varies_in(self, slice: TimeSlice) -> Bool {
  not @varying_mixes.is_empty() and @varying_mixes.has(slice.mix)
}

pub fn Design.with_varying_in_full(self) -> Design {
  var design = copy self
  for _, edit weight in design.varying_mixes { weight = 1.0 }
  design
}

// A slice's weight is its length times its trust, which is from 0 to 1.
pub fn Design.weight(self, slice: TimeSlice, trust: F64) -> F64 {
  weight = slice.length() * trust
  if @varies_in(slice) { weight * @varying_mixes[slice.mix] } else { weight }
}

// Adds a term that's active in these ranges of slices, which don't overlap.
pub fn Design.add_term(edit self, ranges: [SliceRange]) {
  require @drains.is_empty()

  for row in @split_rows(ranges)..@rows.size { @rows[row].push(@term_count) }
  @term_count += 1
}

// Puts these slices in a new drain, and takes them out of any earlier one.
pub fn Design.add_drain(edit self, range: SliceRange) {
  for row in @split_rows([range])..@rows.size { @drain_of[row] = @drains.size }
  @drains.push(range)
}

// Gives these slices copies of their rows, and returns the position of the first copy.
fn Design.split_rows(edit self, ranges: [SliceRange]) -> Int {
  first_copy = @rows.size
  var copies = Map<Int, Int>()
  for range in ranges {
    for at in range.first..range.end {
      row = @row_of[at]
      if not copies.has(row) {
        copies[row] = @rows.size
        @rows.push(@rows[row])
      }

      @row_of[at] = copies[row]
    }
  }

  first_copy
}

// The terms that differ between two slices, with 1 for one that's switched on and -1 for off.
pub fn Design.switches(self, from: Int, to: Int) -> List<(Int, F64)> {
  if @row_of[from] == @row_of[to] { return [] }
  (before, after) = (@rows[@row_of[from]], @rows[@row_of[to]])
  after.filter(term => not before.has(term)).map(term => (term, 1.0))
    + before.filter(term => not after.has(term)).map(term => (term, -1.0))
}

// How far these switches move the power.
pub fn total(switches: [(Int, F64)], costs: [F64]) -> F64 {
  switches.sum(((term, sign)) => sign * costs[term])
}

pub data Fit {
  costs: List<F64>,
  residuals: List<F64>,  // each slice's power, less the costs of its terms and any steady drain
}

// A thousandth of a microwatt, which is well below anything that's reported.
pub const precision = 0.001

// A trace of each drain's mean stays in the fit, so that a term which only occurs in drains, and is
// never switched during one, still gets a cost. It has to count for less than varying time.
fn Design.share_of_mean_kept(self) -> F64 {
  if @varying_mixes.is_empty() { 1e-9 } else { 1e-12 }
}

// The weighted sums of a drain's slices.
data Pooled { weight: F64 = 0.0, total: F64 = 0.0, by_term: Map<Int, F64> = Map() }

fn Design.equations(self, slices: [TimeSlice], trust: [F64]) -> Equations {
  var weights = List.filled(@rows.size, 0.0), totals = List.filled(@rows.size, 0.0)
  for at, slice in slices {
    weight = @weight(slice, trust[at])
    weights[@row_of[at]] += weight
    totals[@row_of[at]] += weight * slice.power
  }

  refinements = if @varying_mixes.is_empty() { 0 } else { 8 }
  var equations = Equations(@term_count, refinements), drains = Map<Int, Pooled>()
  for row, terms in @rows {
    if weights[row] == 0.0 { continue }
    equations.observe(terms, totals[row] / weights[row], weights[row])
    edit drain = drains.get_or_insert(@drain_of.get(row) else continue, Pooled {})
    drain.weight += weights[row]
    drain.total += totals[row]
    for term in terms { drain.by_term.get_or_insert(term, 0.0) += weights[row] }
  }

  // Taking back what a drain's mean says leaves just how its rows differ from that mean.
  for _, drain in drains {
    shares = drain.by_term.map((term, weight) => (term, weight / drain.weight))
    taken_back = drain.weight * (1.0 - @share_of_mean_kept())
    equations.observe_scaled(shares, drain.total / drain.weight, -taken_back)
  }

  equations
}

pub fn Design.fit(self, slices: [TimeSlice], trust: [F64]) -> Fit {
  claim least_squares.none_negative(result.costs)

  costs = @equations(slices, trust).solve(precision)
  Fit { residuals: @without_drains(slices, trust, @residuals(slices, costs)), costs }
}

// One that trusts every slice.
pub fn Design.plain_fit(self, slices: [TimeSlice]) -> Fit {
  claim least_squares.none_negative(result.costs)

  @fit(slices, List.filled(slices.size, 1.0))
}

// A drain's power is the mean of what the costs leave in it.
fn Design.without_drains(
  self,
  slices: [TimeSlice],
  trust: [F64],
  take residuals: List<F64>,
) -> List<F64> {
  if @drains.is_empty() { return residuals }
  drains = List.filled_by(@rows.size, row => @drain_of.get(row))
  var weights = List.filled(@drains.size, 0.0), totals = List.filled(@drains.size, 0.0)
  for at, slice in slices {
    drain = drains[@row_of[at]] else continue
    weight = @weight(slice, trust[at])
    weights[drain] += weight
    totals[drain] += weight * residuals[at]
  }

  for at, row in @row_of {
    if drains[row] is some(drain) { residuals[at] -= totals[drain] / weights[drain] }
  }

  residuals
}

// Each slice's power, less the costs of its terms.
pub fn Design.residuals(self, slices: [TimeSlice], costs: [F64]) -> List<F64> {
  predicted = @rows.map(terms => terms.sum(term => costs[term]))
  List.filled_by(slices.size, at => slices[at].power - predicted[@row_of[at]])
}

// The residuals of some blocks of slices.
data Scatter { blocks: Int = 0, squares: F64 = 0.0 }

fn Scatter.add_block(edit self, time: F64, energy: F64) {
  @blocks += 1
  @squares += energy * energy / time
}

// The variance at a weight of one, or none if that many costs could fit any data.
fn variance_of(scatters: [Scatter], cost_count: Int) -> F64? {
  blocks = scatters.sum(each => each.blocks)
  if blocks <= cost_count { return none }
  scatters.sum(each => each.squares) / F64(blocks - cost_count)
}

// How well a row's steady slices fit, one by one and in unbroken runs. Only trusted slices count.
data Evidence {
  slices: Scatter = Scatter {},
  runs: Scatter = Scatter {},
  trusted_time: F64 = 0.0,
  doubted_time: F64 = 0.0,
}

fn Evidence.time(self) -> F64 { @trusted_time + @doubted_time }

fn Design.evidence(self, slices: [TimeSlice], trust: [F64], fit: Fit) -> List<Evidence> {
  var by_row = List.filled(@rows.size, Evidence {}), run_time = 0.0, run_energy = 0.0
  for at, slice in slices {
    if @varies_in(slice) { continue }
    edit row = by_row[@row_of[at]]
    if trust[at] < 1.0 {
      row.doubted_time += slice.length()
      continue
    }

    energy = slice.length() * fit.residuals[at]
    row.trusted_time += slice.length()
    row.slices.add_block(slice.length(), energy)
    run_time += slice.length()
    run_energy += energy
    run_goes_on = at + 1 < slices.size
      and slices[at + 1].span.start == slice.span.end
      and @row_of[at + 1] == @row_of[at]
      and trust[at + 1] == 1.0
    if not run_goes_on {
      row.runs.add_block(run_time, run_energy)
      (run_time, run_energy) = (0.0, 0.0)
    }
  }

  by_row
}

// A state's power may differ from one use to the next by far more than the noise within each use
// would suggest, so this is the larger of the two.
fn worst_variance(rows: [Evidence], cost_count: Int) -> F64? {
  within = try variance_of(rows.map(row => row.slices), cost_count)
  max(within, variance_of(rows.map(row => row.runs), cost_count) else within)
}

// Terms that are only active while something varies take nothing from the steady slices' scatter.
fn Design.overall_variance(self, by_row: [Evidence], slices: [TimeSlice]) -> F64? {
  if @varying_mixes.is_empty() { return worst_variance(by_row, @term_count + @drains.size) }
  var steady_rows = Set<Int>(), varying_rows = Set<Int>()
  for at, slice in slices {
    if @varies_in(slice) { varying_rows.add(@row_of[at]) } else { steady_rows.add(@row_of[at]) }
  }

  only_varying = @terms_in(varying_rows).difference(@terms_in(steady_rows))
  worst_variance(by_row, @term_count - only_varying.size + @drains.size)
}

fn Design.terms_in(self, rows: Set<Int>) -> Set<Int> {
  Set.of(rows.keys().flat_map(row => @rows[row]))
}

// For each term, the drains during which it's switched on or off.
fn Design.drains_switched_in(self, by_row: [Evidence]) -> List<Set<Int>> {
  var row_counts = Map<Int, Int>(), active_counts = Map<(Int, Int), Int>()
  for row, drain in @drain_of {
    if by_row[row].trusted_time == 0.0 { continue }
    row_counts.increment(drain)
    for term in @rows[row] { active_counts.increment((term, drain)) }
  }

  var drains = List.filled(@term_count, Set<Int>())
  for (term, drain), count in active_counts {
    if count < row_counts[drain] { drains[term].add(drain) }
  }

  drains
}

// Only the solver's ridge bounds a variance that's this many times a plain mean's.
const least_untold_variance = 1e9

// For each entry, which is a set of terms, the standard error of what they add on average while
// any is active. It's none if there's too little data to say, or if most of that time isn't
// trusted, since the rest may then not be typical. Time in a drain is only trusted for an entry
// that's switched during it, or that's always active. All of this only counts steady time.
pub fn Design.standard_errors(
  self,
  slices: [TimeSlice],
  trust: [F64],
  fit: Fit,
  entries: [List<Int>],
) -> List<F64?> {
  by_row = @evidence(slices, trust, fit)
  var rows_with = List.filled(@term_count, List<Int>())
  for row, terms in @rows {
    for term in terms { rows_with[term].push(row) }
  }

  trusted_times = entries.map(terms => {
    var times = List.filled(@term_count, 0.0)
    for term in terms {
      times[term] = rows_with[term].sum(row => by_row[row].trusted_time)
    }

    times
  })

  energy_variances = @equations(slices, trust).variances(trusted_times)
  overall = @overall_variance(by_row, slices)
  switched_in = @drains_switched_in(by_row)
  rows_in_use = by_row.count(row => row.time() > 0.0)
  List.filled_by(entries.size, at => {
    own_rows = Set.of(entries[at].flat_map(term => rows_with[term])).keys()
    own = own_rows.map(row => by_row[row])
    is_always_active = own.count(row => row.time() > 0.0) == rows_in_use
    telling = own_rows.filter(row => {
      drain = @drain_of.get(row) else return true
      is_always_active or entries[at].any(term => switched_in[term].has(drain))
    })

    if 2.0 * telling.sum(row => by_row[row].trusted_time) < own.sum(row => row.time()) {
      return none
    }

    // A cost that can be traded against another's could be anything, even if there's no noise.
    time = own.sum(row => row.trusted_time)
    if energy_variances[at] > least_untold_variance * time { return F64.infinity() }
    (energy_variances[at] * max(try overall, try worst_variance(own, entries[at].size))).sqrt()
      / time
  })
}

// That of a steady slice's power, at a weight of one. It's none if there are too few to say.
pub fn Design.steady_variance(self, slices: [TimeSlice], trust: [F64], fit: Fit) -> F64? {
  @overall_variance(@evidence(slices, trust, fit), slices)
}

// For each entry and each row, how far the entry's mean cost moves with the power of one of the
// row's slices, at a weight of one.
pub fn Design.influences(
  self,
  slices: [TimeSlice],
  trust: [F64],
  entries: [List<Int>],
) -> List<List<F64>> {
  var times = List.filled(@rows.size, 0.0), weights = List.filled(@rows.size, 0.0)
  for at, slice in slices {
    times[@row_of[at]] += slice.length()
    weights[@row_of[at]] += @weight(slice, trust[at])
  }

  means = entries.map(entry => {
    var term_times = List.filled(@term_count, 0.0), time = 0.0
    for row, terms in @rows {
      own = terms.filter(term => entry.has(term))
      if not own.is_empty() { time += times[row] }
      for term in own { term_times[term] += times[row] }
    }

    term_times.map(each => if time > 0.0 { each / time } else { 0.0 })
  })

  @equations(slices, trust).sensitivities(means).map(by_term => {
    var by_row = @rows.map(terms => terms.sum(term => by_term[term]))

    // Only how a row differs from the rest of its drain counts.
    var drains = List.filled(@drains.size, Pooled {})
    for row, drain in @drain_of {
      drains[drain].weight += weights[row]
      drains[drain].total += weights[row] * by_row[row]
    }

    for row, drain in @drain_of {
      if weights[row] > 0.0 { by_row[row] -= drains[drain].total / drains[drain].weight }
    }

    by_row
  })
}

// For each set of slices, how far the fit would follow if their power alone moved, from 0 to 1.
pub fn Design.leverages(self, slices: [TimeSlice], trust: [F64], sets: [List<Int>]) -> List<F64> {
  sums = sets.map(positions => {
    var by_term = List.filled(@term_count, 0.0)
    scale = positions.sum(at => @weight(slices[at], trust[at])).sqrt()
    for at in positions {
      for term in @rows[@row_of[at]] { by_term[term] += @weight(slices[at], trust[at]) / scale }
    }

    by_term
  })

  @equations(slices, trust).variances(sums)
}
