// Finds the steady drains, such as a stuck wake lock. One keeps its power across the logged changes
// in its time. It starts or stops with no logged change, or else the phone is seen at rest both
// with it and without it.
import ./allowance { hides }
import ./fit { Design }
import ./levels { Level }
import ./meter { Meter }
import ./slices { SliceRange, Sliced }
import ./units { Span }
import ./unsliced { Unsliced }

// `power` is roughly what it adds to the costs, and to any drain that it's within.
pub data Drain {
  span: Span,
  power: F64,
  follows: List<Int>,  // the terms that were switched as it rose, if it ends before their next use
}

// Leaves out those that follow the same term as another, since together they may be a tail.
pub fn unlike_tails(drains: [Drain]) -> List<Drain> {
  var counts = Map<Int, Int>()
  for drain in drains {
    for term in drain.follows { counts.increment(term) }
  }

  drains.filter(drain => drain.follows.all(term => counts[term] == 1))
}

// Slices that are all `power` above the costs.
pub data Plateau {
  range: SliceRange,
  power: F64,
  deviation: F64,  // of that power
  allowance: F64,  // how far variation may have moved it
  time: Int,       // that it was measured for, until the next plateau
  has_rest: Bool,
}

pub data Search {
  meter: read Meter,
  sliced: read Sliced,
  unsliced: read Unsliced,
  design: read Design,
  costs: List<F64>,  // as the steps show them, so the baseline's may be anything
  rest_mix: Int?,
  min_power: F64,
}

// A drain comes before those that are within it.
pub fn Search.drains(self, plateaus: [Plateau]) -> List<Drain> {
  lowest_rest = plateaus.filter(each => each.has_rest).min_by(each => each.power)?.power
  @drains_above(plateaus, @floor(plateaus) else return [], lowest_rest)
}

// The phone's true level is the lowest that fills a tenth of the log and is seen at rest. This is a
// little less, since a level's edges may be mistimed. If there's none, it's the lower third.
const least_true_share = 1.0 / 12.0

pub fn Search.floor(self, plateaus: [Plateau]) -> F64? {
  @lowest_level(plateaus, least_true_share, needs_rest: true)
    else @lowest_level(plateaus, 1.0 / 3.0)
}

// A level that doesn't last neither makes a drain nor ends one.
pub fn Search.plateaus(self) -> List<Plateau> {
  all = @sliced.slices
  lasting = levels.find(@sliced, @design.row_of, @design.residuals(all, @costs), @min_power)
    .filter(level => level.lasts(@sliced))
  List.filled_by(lasting.size, at => {
    level = lasting[at]
    end = if lasting.get(at + 1) is some(next) {
      all[next.range.first].span.start
    } else {
      all[all.size - 1].span.end
    }

    Plateau {
      range: level.range,
      power: level.power,
      deviation: (1.0 / level.weight).sqrt(),
      allowance: level.allowance,
      time: @time_at(level, end),
      has_rest: @sliced.slices_in(level.range).any(slice => slice.mix == @rest_mix),
    }
  })
}

// The time that was measured from a level's start until `end`. That includes the time with no
// slices, unless the power was clearly different then.
fn Search.time_at(self, level: Level, end: Int) -> Int {
  all = @sliced.slices
  var time = @meter.measure(Span { start: all[level.range.first].span.start, end }).time
  for at in level.range.first + 1..all.size {
    between = Span { start: all[at - 1].span.end, end: all[at].span.start }
    if between.start >= end { break }
    excess = @unsliced.excess(between, @costs, @sliced.allowances) else continue
    if (excess.power - level.power).abs() > excess.allowance + max(@min_power, excess.margin) {
      time -= @meter.measure(between).time
    }
  }

  time
}

// The lowest power that fills this share of the plateaus' time.
fn Search.lowest_level(self, plateaus: [Plateau], share: F64, needs_rest: Bool = false) -> F64? {
  needed = share * F64(plateaus.sum(plateau => plateau.time))
  in_order = plateaus.sorted_by(plateau => plateau.power)
  for at, lowest in in_order {
    higher = in_order[at..]
    alike = higher[..higher.partition_point(other => other.power < lowest.power + @min_power)]
    time = F64(alike.sum(plateau => plateau.time))
    if time < needed or (needs_rest and not alike.any(plateau => plateau.has_rest)) { continue }
    return alike.sum(plateau => plateau.power * F64(plateau.time)) / time
  }

  none
}

// One use of a state may draw less than its others, and that doesn't end a drain. `lowest_rest` is
// the least power at which the phone is seen at rest.
fn Search.drains_above(self, plateaus: [Plateau], floor: F64, lowest_rest: F64?) -> List<Drain> {
  is_high = floor + @min_power
  plateaus
    .split_where(each => {
      each.power < is_high and (each.has_rest or not @follows_log(each.range))
    })
    .flat_map(run => @raised_parts(run, floor))
    .flat_map(raised => @drains_in(raised, floor, lowest_rest, raised[0].range.first))
}

// A lock that follows the log may be released for a use, and taken again after it. So if a run
// starts or ends with such a lock, a use that's right back at the floor does end a drain.
fn Search.raised_parts(self, run: [Plateau], floor: F64) -> List<List<Plateau>> {
  is_high = floor + @min_power
  raised = run.filter(each => each.power >= is_high)
  has_lock = [raised.first_items(1), raised.last_items(1)].any(end => {
    end is [each] and @rests_above(each, floor) and @lies_between_changes(each.range)
  })

  run
    .split_where(each => has_lock and (each.power - floor).abs() < @min_power / 2.0)
    .map(part => part.filter(each => each.power >= is_high))
    .filter(part => not part.is_empty())
}

// Whether each of its edges is within a slice of a change that could account for it.
fn Search.lies_between_changes(self, range: SliceRange) -> Bool {
  [range.first, range.end].all(edge => {
    [edge - 1, edge, edge + 1].any(at => {
      @switches_within(at, range) is some(count) and count < frequent
    })
  })
}

// These plateaus are all above the floor, which the power left at slice `rise`. If no level fills a
// quarter of their time, they're one drain that isn't steady.
fn Search.drains_in(
  self,
  raised: [Plateau],
  floor: F64,
  lowest_rest: F64?,
  rise: Int,
) -> List<Drain> {
  level = @lowest_level(raised, 1.0 / 4.0) else return []
  from = raised.find_where(each => each.power > level - @min_power) else panic("one is that high")
  to = raised.find_last_where(each => each.power > level - @min_power)
    else panic("one is that high")
  range = SliceRange { first: raised[from].range.first, end: raised[to].range.end }
  var drains = @drains_in(raised[..from], floor, lowest_rest, rise)

  // No state can account for power that the phone has in one rest and not in another.
  shows_at_rest = lowest_rest is some(lowest)
    and lowest <= level - @min_power
    and raised[from..=to].any(each => each.power < level + @min_power and @rests_above(each, floor))
  may_be_unlogged = [range.first, range.end].any(edge => @is_hidden_beside(edge, level - floor))
    or not @follows_log(range)
  if (shows_at_rest or may_be_unlogged) and @lasts_in_sight(range, floor) {
    is_over_soon = @switches_within(rise, SliceRange { ..range, first: rise }) is some(0 | 1)
    follows = if is_over_soon { @design.switches(rise - 1, rise).map(each => each.0) } else { [] }
    drains.push(Drain { span: @sliced.span_of(range), power: level - floor, follows })
  }

  drains
    + @drains_above(raised[from..=to], level, lowest_rest)
    + @drains_in(raised[to + 1..], floor, lowest_rest, rise)
}

// Whether the allowance beside an edge hides this power, which may then start or stop anywhere
// in the varying time.
fn Search.is_hidden_beside(self, edge: Int, power: F64) -> Bool {
  [edge - 1, edge].any(at => {
    0 <= at < @sliced.slices.size and hides(@sliced.allowance(at), power, @min_power)
  })
}

// A level is carried across varying time on little evidence, so it has to last without the time
// when it's within the allowance of the floor.
fn Search.lasts_in_sight(self, range: SliceRange, floor: F64) -> Bool {
  var seen = 0, is_ever_hidden = false
  for at in range.first..range.end {
    if hides(@sliced.allowance(at), @residual(at) - floor, @min_power) {
      is_ever_hidden = true
    } else {
      seen += @sliced.slices[at].span.length()
    }
  }

  not is_ever_hidden or seen >= levels.least_length
}

fn Search.residual(self, at: Int) -> F64 {
  @sliced.slices[at].power - @design.rows[@design.row_of[at]].sum(term => @costs[term])
}

// Whether the phone rests in some of its slices, and is a drain's worth above the floor in those.
// Its own power doesn't say, since it may have been carried across a short rest.
fn Search.rests_above(self, plateau: Plateau, floor: F64) -> Bool {
  var time = 0.0, energy = 0.0
  for at in plateau.range.first..plateau.range.end {
    slice = @sliced.slices[at]
    if slice.mix != @rest_mix { continue }
    time += slice.length()
    energy += (@residual(at) - floor) * slice.length()
  }

  time > 0.0 and energy >= @min_power * time
}

// Whether these slices both start and stop with a logged change.
fn Search.follows_log(self, range: SliceRange) -> Bool {
  [range.first, range.end].all(edge => {
    @switches_within(edge, range) is some(count) and count < frequent and not @steps_twice(edge)
  })
}

// Whether the logged change just before slice `edge` and the rest of the step there came at
// different times. A reading between the slices then has the power that just one of them would
// give.
fn Search.steps_twice(self, edge: Int) -> Bool {
  (before, after) = (@sliced.slices[edge - 1], @sliced.slices[edge])
  logged = fit.total(@design.switches(edge - 1, edge), @costs)
  noise = max(@sliced.noises[before.mix], @sliced.noises[after.mix])
  allowed = 2.0 * max(@sliced.allowance(edge - 1), @sliced.allowance(edge))
  var has_middle_reading = false
  @meter.each_reading(Span { start: before.span.end, end: after.span.start }, reading => {
    (risen, to_rise) = (F64(reading.power) - before.power, after.power - F64(reading.power))
    from_sides = min(risen.abs(), to_rise.abs())
    from_between = min((risen - logged).abs(), (to_rise - logged).abs())
    deviation = (noise / F64(reading.span.length())).sqrt()
    if from_sides - allowed > max(@min_power / 2.0, 4.0 * max(deviation, from_between)) {
      has_middle_reading = true
    }
  })

  has_middle_reading
}

// A busy processor changes state so often that every edge is beside some change. So a change only
// accounts for an edge if the slices span fewer than this many others like it.
const frequent = 10

// Of the terms that are switched just before slice `edge`, how often the least busy is switched
// within these slices. It's none if nothing is switched there.
fn Search.switches_within(self, edge: Int, range: SliceRange) -> Int? {
  if not 0 < edge < @sliced.slices.size { return none }
  var counts = Map.of(@design.switches(edge - 1, edge), ((term, _)) => (term, 0))
  for at in range.first + 1..range.end {
    for (term, _) in @design.switches(at - 1, at) {
      if counts.has(term) { counts.increment(term) }
    }
  }

  counts.values().min()
}
