// A state that's used again before its tail has ended never shows where that tail starts. The meter
// just sees extra power, which comes with the first use and stays. This finds such power.
import ./allowance { hides_at_worst }
import ./endings { Ending }
import ./meter { Meter }
import ./model { Model }
import ./phone_log { Timeline }
import ./slices { SliceRange, Sliced }
import ./steady { Plateau, Search }
import ./units { Span }

// Two or more uses of some states of one component, and the endings that follow each of them.
pub data Burst {
  terms: List<Int>,  // the groups whose costs depend on whether it has a tail
  uses: List<Span>,
  repeats: Set<Int>,  // the starts of the later uses that begin in the same state as the first
  endings: List<Ending>,
}

// One component's states may take turns, or step into each other, and then share a tail. So a state
// is tried together with those that follow it before it's tried alone.
pub fn find(fitted: Model, timeline: Timeline, all_endings: [Ending]) -> List<Burst> {
  var bursts = List<Burst>()
  for component, rest in fitted.rests {
    var uses = Map<Int, List<Span>>()
    for stay in endings.stays_of(timeline, component) {
      if stay.state != rest { uses.get_or_insert(stay.state, []).push(stay.span) }
    }

    in_order = uses.map((state, spans) => Used { state, spans })
    for at in 0..in_order.size {
      for count in Set.of([run_length(in_order[at..]), 1]) {
        bursts.push(burst_of(in_order[at..at + count], fitted, timeline, all_endings) else continue)
      }
    }
  }

  bursts
}

data Used { state: Int, spans: List<Span> }

// These states are in order of first use. This counts them up to one that's used twice, and then
// each that's first used before those are finished with.
fn run_length(states: [Used]) -> Int {
  var end = Int.min_value(), is_repeated = false
  for count, each in states {
    if is_repeated and each.spans[0].start > end { return count }
    end = max(end, each.spans[each.spans.size - 1].end)
    is_repeated = is_repeated or each.spans.size > 1
  }

  if is_repeated { states.size } else { 1 }
}

// Is none unless their rows have estimates of their own, which a marker, a mean or the baseline
// doesn't.
fn burst_of(used: [Used], fitted: Model, timeline: Timeline, all_endings: [Ending]) -> Burst? {
  var uses = List<Span>()
  for span in used.flat_map(each => each.spans).sorted_by(span => span.start) {
    units.append_span(edit uses, span)
  }

  states = used.map(each => each.state)
  after = all_endings.filter(ending => states.has(ending.from) and not states.has(ending.to))
  finished = uses.count(use => use.end < timeline.span().end)
  if uses.size < 2 or after.sum(ending => ending.lulls.size) != finished { return none }

  // If the first state begins no other use, a drain could as well start after it, at no cost to it.
  repeats = Set.of(uses[1..].map(use => use.start))
    .intersection(Set.of(used[0].spans.map(span => span.start)))
  at_stake = if repeats.is_empty() { states[1..] } else { states[..] }
  terms = List
    .filled_by(fitted.groups.size, term => term)
    .filter(term => fitted.groups[term].any(state => at_stake.has(state)))
  if terms.is_empty() or not terms.all(term => fitted.has_own_verdict(term)) { return none }
  Burst { terms, uses, repeats, endings: after }
}

fn Burst.lulls(self) -> List<Span> {
  @endings.flat_map(ending => ending.lulls).sorted_by(lull => lull.start)
}

fn Burst.pauses(self) -> List<Span> {
  List.filled_by(@uses.size - 1, at => Span { start: @uses[at].end, end: @uses[at + 1].start })
}

// What else a burst's extra power could be, if it isn't a tail.
pub type Rival =
  | one_drain(Span)  // it stays through every pause, so this is a tie
  | several_drains   // it's seen to end just once at most, but it isn't a tie
  | fitted_costs     // it's only left over if the phone's estimates are taken for the costs
  | nothing          // it's seen to end twice or more, as a tail does

// Power that comes with a burst. As a tail, it would have stages that end at the lags in `ends`.
pub data Extra { burst: Burst, ends: List<Int>, rival: Rival }

// A guess at the extra power. `floor` is the level without it, and without any other drain.
data Load { power: F64, floor: F64 }

// Some slices of one plateau. `next` is when the next plateau is first seen.
data Part { range: SliceRange, power: F64, deviation: F64, allowance: F64, next: Int }

// A lull's extra power was still there at lag `seen`, and was over by lag `gone`. If the power fell
// no lower than the extra would leave it, it may have been some other drain that ended.
data Fall { seen: Int, gone: Int, is_sure: Bool }

// Up to what lag a lull was seen to have the extra power, and where that may have ended.
data Course { seen: Int, falls: List<Fall> }

// The levels of the power that the costs and the known tails leave over.
pub type Leftover {
  meter: read Meter,
  sliced: read Sliced,
  plateaus: List<Plateau>,
  floor: F64?,
  min_power: F64,
}

pub fn Leftover.new(search: Search, all: [Plateau]) -> Leftover {
  floor = search.floor(all)
  var plateaus = List<Plateau>()
  for at, plateau in all {
    // A slow meter's sample may catch a step partway.
    is_partway = plateau.range.size() == 1
      and 0 < at < all.size - 1
      and (all[at - 1].power < plateau.power) == (plateau.power < all[at + 1].power)
    is_dip =
      floor is some(level) and plateau.power < level - search.min_power and not plateau.has_rest
    if not is_partway and not is_dip { plateaus.push(plateau) }
  }

  Leftover {
    meter: search.meter,
    sliced: search.sliced,
    plateaus,
    floor,
    min_power: search.min_power,
  }
}

fn Leftover.parts_in(self, span: Span) -> List<Part> {
  wanted = @sliced.range_in(span)
  var parts = List<Part>()
  for at in @plateaus.partition_point(each => each.range.end <= wanted.first)..@plateaus.size {
    Plateau { range: whole, power, deviation, allowance, .. } = @plateaus[at]
    range = SliceRange { first: max(whole.first, wanted.first), end: min(whole.end, wanted.end) }
    if range.is_empty() { break }
    next = @plateaus.get(at + 1).map(each => @sliced.span_of(each.range).start) else span.end
    parts.push(Part { range, power, deviation, allowance, next: min(next, span.end) })
  }

  parts
}

// The first level that's seen at or after a time.
fn Leftover.level_from(self, time: Int) -> F64? {
  first = @sliced.range_in(Span { start: time, end: time }).first
  @plateaus.get(@plateaus.partition_point(each => each.range.end <= first))?.power
}

// The last level that's seen before a time, or else the phone's true one.
fn Leftover.level_before(self, time: Int) -> F64? {
  end = @sliced.range_in(Span { start: time, end: time }).first
  @plateaus.get(@plateaus.partition_point(each => each.range.first < end) - 1)?.power else @floor
}

// Is none unless the power rises with the first use, and one length of tail fits all the lulls.
pub fn Leftover.extra_with(self, burst: Burst) -> Extra? {
  before = try @level_before(burst.uses[0].start)
  rise = (try @level_from(burst.uses[0].start)) - before
  lulls = burst.lulls()

  // The state's own cost may be off, or it may be slow to start. The later uses show by how much,
  // unless another drain starts or stops in them.
  (at_first_end, at_later_starts) = @excesses(burst, lulls)
  full = rise - (at_later_starts else at_first_end else 0.0)
  bare: F64? = if at_first_end is some(excess) and excess.abs() < @min_power { rise } else { none }
  hidden = @hidden_rise(burst, before)
  if max(full, rise) < @min_power and hidden is none { return none }

  // Of a tail that fades, less than that lasts through the pauses, and still less to its very end.
  faded = [burst.pauses(), lulls][..].map(spans => @least_extra(spans, before))
  highest = max(full, hidden else full)
  is_fading = faded[1] is some(least) and least < highest - @min_power
  tried: List<F64?> = if is_fading { [faded[0], full, bare, faded[1]] } else { [full, bare] }
  for power in (tried + [hidden]).filter_map(power => power).filter(power => power >= @min_power) {
    floor = min(before, @floor else before)
    (run, rival) = @longest_run(burst, lulls, Load { power, floor }) else continue
    ends = if power < highest - @min_power { @stage_ends(run) } else { [run.length()] }
    return Extra { burst, ends, rival }
  }

  none
}

// The allowance may hide power that comes with the first use. It's then first seen when nothing
// varies, or failing that in the next lull.
fn Leftover.hidden_rise(self, burst: Burst, before: F64) -> F64? {
  first_use = @sliced.range_in(burst.uses[0])
  if first_use.is_empty() or @sliced.allowance(first_use.first) == 0.0 { return none }
  whole = SliceRange { ..first_use, end: @sliced.range_in(burst.uses[burst.uses.size - 1]).end }
  steady = @sliced.slices_in(whole).first_where(slice => @sliced.allowances[slice.mix] == 0.0)
  rise = (try @level_from(steady?.span.start else burst.uses[0].end)) - before
  if rise >= @min_power { rise } else { none }
}

// Whether the power changes at all, from an extra's start until its end.
pub fn Leftover.changes_during(self, extra: Extra) -> Bool {
  uses = extra.burst.uses
  end = uses[uses.size - 1].end + extra.ends[extra.ends.size - 1]
  @parts_in(Span { start: uses[0].start, end }).size > 1
}

// The least that the power is above a level in these spans, before it's back there.
fn Leftover.least_extra(self, spans: [Span], level: F64) -> F64? {
  spans
    .flat_map(span => {
      extras = @parts_in(span).map(part => part.power - level)
      extras[..extras.find_where(extra => extra < @min_power) else extras.size].list()
    })
    .min_by(extra => extra)
}

// How far the first use ends above the next lull that's seen, and how far its repeats usually
// start above theirs.
fn Leftover.excesses(self, burst: Burst, lulls: [Span]) -> (F64?, F64?) {
  var first: F64? = none, later = List<F64>(), in_lull: F64? = none, unvisited = lulls.size
  for at, use in reverse burst.uses {
    while unvisited > 0 and lulls[unvisited - 1].start >= use.end {
      unvisited -= 1
      in_lull = @parts_in(lulls[unvisited]).first()?.power else in_lull
    }

    (parts, level) = (@parts_in(use), in_lull else continue)
    if parts.is_empty() { continue }
    if at == 0 {
      first = parts[parts.size - 1].power - level
    } else if burst.repeats.has(use.start) {
      later.push(parts[0].power - level)
    }
  }

  (first, later.sorted_by(excess => excess).get(later.size / 2))
}

// The part of a lull in which the load was seen for the longest, if it ends alike in all of them.
fn Leftover.longest_run(self, burst: Burst, lulls: [Span], load: Load) -> (Span, Rival)? {
  courses = lulls.map(lull => @course_in(lull, load))
  slack = @slack(burst, load)
  falling = courses.filter(course => not course.falls.is_empty())
  falls = falling.max_by(course => course.seen)?.falls else []
  end = falls.first_where(fall => courses.all(course => course.allows(fall, slack)))
  if end is none and falling.any(course => course.surely_ends()) { return none }

  lengths = courses.map(course => course.length_by(end))
  longest = try lengths.find_max_by(length => length)
  if lengths[longest] < 2 * @sliced.length { return none }
  run = Span { start: lulls[longest].start, end: lulls[longest].start + lengths[longest] }
  if end is some(fall) and courses.count(course => course.falls_near(fall, slack)) >= 2 {
    return (run, :nothing)
  }

  (run, @drain_for(burst, load).map(span => Rival.one_drain(span)) else :several_drains)
}

// The lags at which the power in this span has faded by another `min_power`, and then its length.
fn Leftover.stage_ends(self, span: Span) -> List<Int> {
  parts = @parts_in(span)
  var ends = List<Int>(), stage = 0
  for at in 1..parts.size {
    end = @last_seen(parts[at - 1]) - span.start

    // The slices beside a step are left out of the fit, and each stage needs one more.
    has_room = min(end - (ends.last() else 0), span.length() - end) >= 3 * @sliced.length
    if has_room and parts[at].power <= parts[stage].power - @min_power {
      ends.push(end)
      stage = at
    }
  }

  ends + [span.length()]
}

// The steady drain that would stay through every pause, and then outlast the final use by as long
// as any of them, or last until the log ends.
fn Leftover.drain_for(self, burst: Burst, load: Load) -> Span? {
  pauses = burst.pauses().map(pause => @course_in(pause, load))
  if burst.repeats.is_empty() or pauses.any(pause => pause.surely_ends()) { return none }
  final_end = burst.uses[burst.uses.size - 1].end
  log_end = @sliced.slices[@sliced.slices.size - 1].span.end
  after = @course_in(Span { start: final_end, end: log_end }, load)
  slack = @slack(burst, load)
  end = after.falls.first_where(fall => pauses.all(pause => pause.seen < fall.gone + slack))
  if end is none and after.surely_ends() { return none }
  Span { start: burst.uses[0].start, end: final_end + (end?.seen else after.seen) }
}

// Lags that are closer than this can't be told apart: a sample, two slices of a fast meter, or as
// long as the noise in the pauses could hide the load's end.
fn Leftover.slack(self, burst: Burst, load: Load) -> Int {
  first = @sliced.range_in(burst.pauses()[0]).first
  noise = @sliced.noises[@sliced.slices[min(first, @sliced.slices.size - 1)].mix]
  hidden = min(noise * (6.0 / load.power).powi(2), F64(@meter.span().length()))
  max(max(@meter.period, units.second / 5), units.nearest(hidden))
}

fn Leftover.course_in(self, lull: Span, load: Load) -> Course {
  var course = Course { seen: 0, falls: [] }, last: F64? = none
  for part in @parts_in(lull).filter_map(part => @where_it_would_show(part, load)) {
    leeway = min(@min_power + 3.0 * part.deviation, load.power / 2.0) + part.allowance
    is_sure = part.power < load.floor + load.power - leeway
    if is_sure or (last is some(level) and (level - part.power - load.power).abs() < leeway) {
      gone = @sliced.span_of(part.range).start - lull.start
      course.falls.push(Fall { seen: course.seen, gone, is_sure })
    }

    if is_sure { break }
    course.seen = @last_seen(part) - lull.start
    last = part.power
  }

  course
}

// A part that lacks the load doesn't say so while the allowance could hide it.
fn Leftover.where_it_would_show(self, part: Part, load: Load) -> Part? {
  if part.power >= load.floor + load.power - @min_power { return part }
  shown = try @sliced.slices_in(part.range).find_where(slice => {
    not hides_at_worst(@sliced.allowances[slice.mix], load.power, @min_power)
  })

  Part { ..part, range: SliceRange { ..part.range, first: part.range.first + shown } }
}

// Slices keep clear of the logged changes, so this goes on through the readings that follow them.
fn Leftover.last_seen(self, part: Part) -> Int {
  slice = @sliced.slices[part.range.last()]
  leeway = @min_power + 3.0 * @sliced.deviation(slice.mix)
  var end = slice.span.end, has_changed = false
  @meter.each_reading(Span { start: slice.span.end, end: part.next }, reading => {
    if (F64(reading.power) - slice.power).abs() >= leeway { has_changed = true }
    if not has_changed { end = reading.span.end }
  })

  end
}

fn Course.surely_ends(self) -> Bool { @falls.any(fall => fall.is_sure) }

// How long the load was seen to last. Any power after its end is some other drain's.
fn Course.length_by(self, end: Fall?) -> Int {
  fall = end else return @seen
  min(@falls.first_where(own => own.gone >= fall.seen)?.seen else @seen, fall.gone)
}

fn Course.falls_near(self, end: Fall, slack: Int) -> Bool {
  @falls.any(fall => fall.seen < end.gone + slack and end.seen < fall.gone + slack)
}

// Whether the load could end at the same lag in this lull.
fn Course.allows(self, end: Fall, slack: Int) -> Bool {
  @falls_near(end, slack) or (@seen < end.gone + slack and not @surely_ends())
}
