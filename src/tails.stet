// Looks for a tail: power that lingers after most endings of one kind, and then steps down.
//
// The lulls are laid over each other, and the median residual is taken at each lag, so that a drain
// in one of them changes nothing. Only steps in that curve count, and not its level, since a fit
// that lacks the tail has spread some of its power over the resting states.
//
// Power that's seen while nothing varies says more than any other, wherever there's enough of it.
import ./allowance { hides }
import ./endings { Ending }
import ./fit
import ./slices { Sliced }
import ./units { Span }

// A slice's residual, at its lag from the start of a lull.
data Point { lag: Int, power: F64, noise: F64, allowance: F64 }

// The points of several lulls at about the same lag. Varying points count for next to nothing.
data Bin { lag: Int, power: F64, count: F64, noise: F64, allowance: F64 }

// The usual residual at each lag after one kind of ending.
pub type Curve {
  lulls: List<List<Point>>,
  bins: List<Bin>,  // in order of lag
  width: Int,       // of a bin
  min_power: F64,
}

// Each step may have more on both sides, to this depth, so a tail has at most seven stages.
const step_depth = 3

pub fn Curve.new(ending: Ending, sliced: Sliced, residuals: [F64], min_power: F64) -> Curve {
  lulls = ending.lulls.map(lull => points_in(lull, sliced, residuals))
  Curve { bins: bins_of(lulls, sliced.length), lulls, width: sliced.length, min_power }
}

// The lags that each stage of the tail covers. There are none if there's no tail.
pub fn Curve.stages(self) -> List<Span> {
  steps = @steps(0, @bins.size, step_depth)
  if steps.is_empty() or not @starts_at_once(steps[0], steps.get(1) else @bins.size) { return [] }
  ends = steps.map(step => @lag_of(step))
  List.filled_by(ends.size, at => Span {
    start: if at == 0 { 0 } else { ends[at - 1] },
    end: ends[at],
  })
}

// How far the residual usually ends up above what it was just before the ending. Each lull is
// compared by itself, so that a steady drain changes nothing. It's none without a clear step down.
pub fn net_change(ending: Ending, sliced: Sliced, residuals: [F64], min_power: F64) -> F64? {
  curve = Curve(ending, sliced, residuals, min_power)
  late = curve.bins[(try curve.steps(0, curve.bins.size, step_depth).last())..]
  var changes = List<F64>()
  for at, lull in ending.lulls {
    before = residuals[..sliced.range_in(lull).first].last_items(3)
    after = curve.usual_during(curve.lulls[at], late) else continue
    if not before.is_empty() { changes.push(after.power - before.sum() / F64(before.size)) }
  }

  changes.sorted_by(change => change).get((changes.size - 1) / 2)
}

// Ever longer stages that could follow a tail of any shape. `gain` is how much of the curve's
// squared error its step accounts for.
pub data Trial { stages: List<Span>, gain: F64 }

// Is none unless the curve has a clear step down, which needn't look like the end of a tail.
pub fn Curve.trial(self) -> Trial? {
  step = try best_step(@bins)
  if not @is_clear(0, step, @bins.size) { return none }
  var stages = List<Span>(), start = 0
  while start < @bins[@bins.size - 1].lag {
    end = start + max(start / 2, 4 * @width)
    stages.push(Span { start, end })
    start = end
  }

  (early, late) = (@bins[..step], @bins[step..])
  weight = 1.0 / (1.0 / early.sum(bin => bin.count) + 1.0 / late.sum(bin => bin.count))
  Trial { stages, gain: weight * (level(early) - level(late)).powi(2) }
}

fn points_in(lull: Span, sliced: Sliced, residuals: [F64]) -> List<Point> {
  range = sliced.range_in(lull)
  List.filled_by(range.size(), i => {
    at = range.first + i
    slice = sliced.slices[at]
    noise = sliced.noises[slice.mix] / slice.length()
    allowance = sliced.allowance(at)
    Point { lag: slice.middle() - lull.start, power: residuals[at], noise, allowance }
  })
}

// Leaves out the lags that only one lull reaches, since a tail has to repeat.
fn bins_of(lulls: [List<Point>], width: Int) -> List<Bin> {
  var by_lag = Map<Int, List<Point>>()
  for points in lulls {
    for at, point in points {
      if at > 0 and points[at - 1].lag / width == point.lag / width { continue }
      by_lag.get_or_insert(point.lag / width, []).push(point)
    }
  }

  var bins = List<Bin>()
  for _, all in by_lag {
    if all.size < 2 { continue }
    points = clearest(all, at_least: 2)
    allowance = usual_allowance(points)
    weight = weight_at(allowance)
    bins.push(Bin {
      lag: points.sum(point => point.lag) / points.size,
      power: median_power(points) else panic("there are two points"),
      count: weight * F64(points.size),
      noise: weight * weight * points.sum(point => point.noise),
      allowance,
    })
  }

  bins.sorted_by(bin => bin.lag)
}

fn weight_at(allowance: F64) -> F64 {
  if allowance > 0.0 { fit.weight_of_varying } else { 1.0 }
}

// The steady points, or all of them if there are too few of those.
fn clearest(points: [Point], at_least: Int) -> List<Point> {
  steady = points.filter(point => point.allowance == 0.0)
  if steady.size >= at_least { steady } else { points.list() }
}

// Variation can move a median no further than the allowance that over half of the points are
// within.
fn usual_allowance(points: [Point]) -> F64 {
  points.map(point => point.allowance).sorted_by(allowance => allowance)[points.size / 2]
}

// Of two middle values, the higher only counts as far as noise explains it, since it may be a
// drain. Ignoring it would make a false step wherever the number of lulls changes from odd to even.
fn median_power(points: [Point]) -> F64? {
  if points.is_empty() { return none }
  in_order = points.sorted_by(point => point.power)
  (low, high) = (in_order[(points.size - 1) / 2], in_order[points.size / 2])
  low.power + min((high.power - low.power) / 2.0, 2.0 * low.noise.sqrt())
}

fn level(bins: [Bin]) -> F64 {
  bins.sum(bin => bin.power * bin.count) / bins.sum(bin => bin.count)
}

fn allowance_of(bins: [Bin]) -> F64 {
  bins.sum(bin => bin.allowance * bin.count) / bins.sum(bin => bin.count)
}

// The least that the power surely falls by, from some bins to others. A level that's within its
// allowance is just the fitted costs.
fn sure_height(early: [Bin], late: [Bin]) -> F64 {
  [high, low] = [(early, -1.0), (late, 1.0)][..].map(((bins, sign)) => {
    (power, allowance) = (level(bins), allowance_of(bins))
    if power.abs() <= allowance { 0.0 } else { power + sign * allowance }
  }) else never

  high - low
}

// A median varies about 1.6 times as much as a mean.
fn variance_of_level(bins: [Bin]) -> F64 {
  1.6 * bins.sum(bin => bin.noise) / bins.sum(bin => bin.count).powi(2)
}

// The positions of the bins in `from..to` at which the curve clearly steps down.
fn Curve.steps(self, from: Int, to: Int, depth: Int) -> List<Int> {
  if depth == 0 { return [] }
  step = best_steps(@bins[from..to])
      .map(at => from + at)
      .first_where(at => @is_clear(from, at, to) and @is_repeated(from, at, to))
    else return []
  @steps(from, step, depth - 1) + [step] + @steps(step, to, depth - 1)
}

// The best step, and then the best if varying bins count in full. The steady bins' noise would
// otherwise outweigh a step that only those show.
fn best_steps(bins: [Bin]) -> List<Int> {
  var steps: List<Int?> = [best_step(bins)]
  if bins.any(bin => bin.allowance > 0.0) {
    steps.push(best_step(bins.map(bin => Bin {
      ..bin,
      count: bin.count / weight_at(bin.allowance),
    })))
  }

  steps.filter_map(step => step)
}

// Where a step down would fit the bins best, by least squares.
fn best_step(bins: [Bin]) -> Int? {
  count = bins.sum(bin => bin.count)
  total = bins.sum(bin => bin.power * bin.count)
  var best: Int? = none, best_gain = 0.0, early_count = 0.0, early_total = 0.0
  for at in 1..bins.size {
    early_count += bins[at - 1].count
    early_total += bins[at - 1].power * bins[at - 1].count
    height = early_total / early_count - (total - early_total) / (count - early_count)
    gain = height * height.abs() * early_count * (count - early_count)
    if gain > best_gain { (best, best_gain) = (at, gain) }
  }

  best
}

fn Curve.is_clear(self, from: Int, step: Int, to: Int) -> Bool {
  // The slices beside a step are left out of the fit, and each stage needs one more.
  if step - from < (if from == 0 { 2 } else { 3 }) or to - step < 3 { return false }

  (early, late) = (@bins[from..step], @bins[step..to])
  deviation = (variance_of_level(early) + variance_of_level(late)).sqrt()
  sure_height(early, late) >= max(@min_power, 5.0 * deviation)
}

// Whether most of the lulls that cover a step show it by themselves. A lull whose allowance
// could hide the step has no say.
fn Curve.is_repeated(self, from: Int, step: Int, to: Int) -> Bool {
  reach = min(step - from, to - step)
  (early, late) = (@bins[step - reach..step], @bins[step..step + reach])
  height = level(@bins[from..step]) - level(@bins[step..to])
  drops = @lulls.filter_map(points => {
    (high, low) = (try @usual_during(points, early), try @usual_during(points, late))
    allowance = max(high.allowance, low.allowance)
    if hides(allowance, height, @min_power) { none } else { high.power - low.power }
  })

  showing = drops.count(drop => drop >= height / 2.0)
  showing >= 2 and 2 * showing > drops.size
}

data Usual { power: F64, allowance: F64 }

// One lull's usual power at these bins' lags, if it has any there.
fn Curve.usual_during(self, points: [Point], bins: [Bin]) -> Usual? {
  (first, last) = (bins[0].lag / @width, bins[bins.size - 1].lag / @width)
  seen = clearest(points.filter(point => first <= point.lag / @width <= last), at_least: 1)
  Usual { power: try median_power(seen), allowance: usual_allowance(seen) }
}

// Power that only rises some time after the activity has ended isn't lingering.
fn Curve.starts_at_once(self, step: Int, next_step: Int) -> Bool {
  halfway = (level(@bins[..step]) + level(@bins[step..next_step])) / 2.0
  first = @bins[..step.ceil_div(4)]
  level(first) + allowance_of(first) > halfway
}

// A step may fall inside either bin beside it, whose power then says where.
fn Curve.lag_of(self, step: Int) -> Int {
  (high, low) = (@bins[step - 2], @bins[step + 1])
  bins_filled = if high.power <= low.power {
    1.0
  } else {
    [(@bins[step - 1], high), (@bins[step], low)][..].sum(((bin, side)) => {
      is_alike = (bin.power - side.power).abs() <= bin.allowance + side.allowance
      power = if is_alike { side.power } else { bin.power }
      ((power - low.power) / (high.power - low.power)).clamp(0.0, 1.0)
    })
  }

  @bins[step - 1].lag + units.nearest((bins_filled - 0.5) * F64(@width))
}
