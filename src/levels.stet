// Divides the recording into levels, in each of which the power that a fit leaves over is constant.
import ./allowance { beyond }
import ./fit
import ./slices { SliceRange, Sliced }
import ./units

// Its weight is one over the variance of its power. States that vary may have moved that power by
// its allowance, however long it lasts.
pub data Level { range: SliceRange, power: F64, weight: F64, allowance: F64 }

// Anything briefer is a burst, a pause or the power catching up with the log.
pub const least_length = units.second / 2

pub fn Level.lasts(self, sliced: Sliced) -> Bool { sliced.span_of(@range).length() >= least_length }

// How many standard errors apart two levels have to be.
const least_deviations = 6.0

// The levels are in order and cover every slice. Each differs from the next by at least `min_step`
// beyond their allowances, and by far more than noise could. `row_of` changes wherever the logged
// activity does.
pub fn find(sliced: Sliced, row_of: [Int], residuals: [F64], min_step: F64) -> List<Level> {
  // Slices of the same activity are joined first. So a level that starts with a logged change
  // starts exactly there, and isn't moved a little way off by noise.
  pieces = between_changes(sliced, row_of, residuals, min_step, slow_noise(sliced, residuals))
  merged(pieces, min_step, 1.0)
}

// Noise that wanders hardly shows from one slice to the next, and would pass for many levels. This
// is what it adds to each mix's noise, going by the medians of blocks of a few seconds. That's a
// rough estimate, so it needs twenty blocks, and only counts beyond three times the quick noise.
fn slow_noise(sliced: Sliced, residuals: [F64]) -> F64 {
  size = (3 * units.second).ceil_div(sliced.length)
  steady = List.filled_by(residuals.size, at => at).filter(at => sliced.allowance(at) == 0.0)
  blocks = List.filled_by(steady.size / size, block => {
    own = steady[block * size..(block + 1) * size]
    median = own.map(at => residuals[at]).sorted_by(residual => residual)[size / 2]
    (median, own.sum(at => sliced.slices[at].length()))
  })

  if blocks.size < 20 { return 0.0 }
  squares = List.filled_by(blocks.size - 1, at => {
    (blocks[at + 1].0 - blocks[at].0).powi(2) / (1.0 / blocks[at + 1].1 + 1.0 / blocks[at].1)
  })

  quick = steady.sum(at => sliced.noises[sliced.slices[at].mix]) / F64(steady.size)
  max(slices.variance_of(squares) - 3.0 * quick, 0.0)
}

// Levels that also end at every logged change. Their other steps may be somewhat fainter.
pub fn between_changes(
  sliced: Sliced,
  row_of: [Int],
  residuals: [F64],
  min_step: F64,
  extra_noise: F64 = 0.0,
) -> List<Level> {
  // Even a meter without noise needs a finite weight.
  least_variance = (min_step / 100.0).powi(2)
  singles = List.filled_by(residuals.size, at => {
    slice = sliced.slices[at]
    variance = (sliced.noises[slice.mix] + extra_noise) / slice.length() + least_variance
    (range, allowance) = (SliceRange { first: at, end: at + 1 }, sliced.allowance(at))
    Level { range, power: residuals[at], weight: 1.0 / variance, allowance }
  })

  singles
    .chunks_by(single => row_of[single.range.first])
    .flat_map(run => merged(run, min_step, 0.7))
}

// Joins neighbors until the clarity of every step is `goal`. The faintest steps go first, so that a
// part beside an edge joins the side that it's most like.
fn merged(parts: [Level], min_step: F64, goal: F64) -> List<Level> {
  var levels = parts.list()
  rounds = 10
  for round in 1..=rounds {
    var kept = 0
    for at in 0..levels.size {
      var level = levels[at]
      while kept > 0
          and clarity(levels[kept - 1], level, min_step) < goal * F64(round) / F64(rounds) {
        kept -= 1
        level = joined(levels[kept], level)
      }

      levels[kept] = level
      kept += 1
    }

    levels.truncate(kept)
  }

  for at in 1..levels.size {
    (before, after) = with_best_edge(levels[at - 1], levels[at], parts)
    levels[at - 1] = before
    levels[at] = after
  }

  levels
}

// In heavy noise, merging only finds an edge roughly. This moves it to where it fits best.
fn with_best_edge(before: Level, after: Level, parts: [Level]) -> (Level, Level) {
  first = parts.partition_point(part => part.range.first < before.range.first)
  both = parts[first..parts.partition_point(part => part.range.first < after.range.end)]
  var total = 0.0, lowest = F64.infinity(), edge = 1
  for at in 1..both.size {
    total += leaning(both[at - 1], before, after)
    if total < lowest { (lowest, edge) = (total, at) }
  }

  (joined_all(both[..edge]), joined_all(both[edge..]))
}

// How much more a part is like the level after an edge than the one before it. A part whose
// allowance covers both goes with the lower, but only if no other part has a say.
fn leaning(part: Level, before: Level, after: Level) -> F64 {
  (halfway, rise) = ((before.power + after.power) / 2.0, after.power - before.power)
  if part.allowance == 0.0 { return (part.power - halfway) * rise * part.weight }
  from_before = beyond(part.power - before.power, part.allowance)
  from_after = beyond(part.power - after.power, part.allowance)
  toward_lower = rise * rise.abs() * fit.weight_of_varying
  ((from_before.powi(2) - from_after.powi(2)) / 2.0 - toward_lower) * part.weight
}

// Is 1 for a step that's just high enough, and just far enough beyond the noise.
fn clarity(before: Level, after: Level, min_step: F64) -> F64 {
  deviation = (1.0 / before.weight + 1.0 / after.weight).sqrt()
  height = (after.power - before.power).abs() - before.allowance - after.allowance
  height / max(min_step, least_deviations * deviation)
}

fn range_of(before: Level, after: Level) -> SliceRange {
  SliceRange { first: before.range.first, end: after.range.end }
}

fn joined(before: Level, after: Level) -> Level {
  if before.allowance != after.allowance { return joined_unevenly(before, after) }
  weight = before.weight + after.weight
  power = before.power + (after.power - before.power) * after.weight / weight
  Level { range: range_of(before, after), power, weight, allowance: before.allowance }
}

// The one with the narrower allowance says more, and a steady one says it all.
fn joined_unevenly(before: Level, after: Level) -> Level {
  (early, late) = (before.weight * after.allowance.powi(2), after.weight * before.allowance.powi(2))
  (kept, added) = (early / (early + late), late / (early + late))
  Level {
    range: range_of(before, after),
    power: kept * before.power + added * after.power,
    weight: 1.0 / (kept.powi(2) / before.weight + added.powi(2) / after.weight),
    allowance: kept * before.allowance + added * after.allowance,
  }
}

fn joined_all(parts: [Level]) -> Level {
  var whole = parts[0]
  for part in parts[1..] { whole = joined(whole, part) }
  whole
}
