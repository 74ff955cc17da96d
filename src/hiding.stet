// A steady drain may start or stop unseen, in varying time whose allowance hides it. Nothing then
// says how much of that time it fills, so none of it can be fitted.
import ./slices { SliceRange, Sliced }

pub data Hiding {
  sliced: read Sliced,
  residuals: read List<F64>,  // from the costs alone
  levels: List<F64>,          // for each slice, the power of the steady drain that it's in, or zero
  min_power: F64,
}

// A drain's edge. Beside it, the power is `lower` above the costs, and within it `power` more.
data Edge { inside: Int, outward: Int, lower: F64, power: F64 }

// For each slice, whether it's in a stretch that may hold an edge of one of these drains.
pub fn Hiding.unsure_slices(self, drains: [SliceRange]) -> List<Bool> {
  var is_unsure = List.filled(@levels.size, false)
  for drain in drains {
    if drain.is_empty() { continue }
    (before, after) = (@levels.get(drain.first - 1), @levels.get(drain.end))
    for (inside, outward, beside) in [
      (drain.first, -1, before else after),
      (drain.last(), 1, after else before),
    ] {
      lower = beside else 0.0
      edge = Edge { inside, outward, lower, power: @levels[inside] - lower }
      at = @hiding_place(edge) else continue
      for step in [-1, 1] {
        var next = at
        while @could_hide(next, edge) {
          is_unsure[next] = true
          next += step
        }
      }
    }
  }

  is_unsure
}

// Whether the drain would be out of sight in a slice, if what varies there were at its lowest.
fn Hiding.could_hide(self, at: Int, edge: Edge) -> Bool {
  if not 0 <= at < @levels.size { return false }
  allowance = @sliced.allowance(at)
  allowance > 0.0 and 0.0 < edge.power < 2.0 * allowance + @min_power
}

fn Hiding.is_seen(self, at: Int, edge: Edge) -> Bool {
  @residuals[at] - edge.lower >= @sliced.allowance(at) + @min_power
}

// The slice beside an edge in which the drain may or may not be, if there's one.
fn Hiding.hiding_place(self, edge: Edge) -> Int? {
  if @could_hide(edge.inside, edge) and not @is_seen(edge.inside, edge) { return edge.inside }

  // Other power may have kept the drain from being followed right up to the varying time.
  var at = edge.inside + edge.outward
  while 0 <= at < @levels.size and @sliced.allowance(at) == 0.0 and @is_seen(at, edge) {
    at += edge.outward
  }

  if not @could_hide(at, edge) { return none }
  allowance = @sliced.allowance(at)
  least = edge.power - allowance
  if least < @min_power or @residuals[at] - edge.lower >= least { return at }

  // If the drain goes on for long, the costs may have taken up some of it.
  if @mean_from(at, edge.outward) - edge.lower >= least / 2.0 { at } else { none }
}

// The mean residual from a slice until the logged states change, going either way.
fn Hiding.mean_from(self, from: Int, step: Int) -> F64 {
  var total = 0.0, time = 0.0, at = from
  while @sliced.slices.get(at) is some(slice) and slice.mix == @sliced.slices[from].mix {
    total += @residuals[at] * slice.length()
    time += slice.length()
    at += step
  }

  total / time
}
