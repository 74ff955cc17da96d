// A steady drain may start or stop unseen, in varying time whose allowance hides it. Nothing then
// says how much of that time it fills, so none of it can be fitted.
import ./allowance { hides, hides_at_worst }
import ./slices { SliceRange, Sliced }

pub data Hiding {
  sliced: read Sliced,
  residuals: read List<F64>,  // from the costs alone
  levels: List<F64>,          // for each slice, the power of the steady drain that it's in, or zero
  min_power: F64,
}

// A drain's edge. Beside it, the power is `lower` above the costs, and within it `power` more.
data Edge { inside: Int, outward: Int, lower: F64, power: F64 }

// For each slice, whether it's in a stretch that may hold an edge of one of these drains.
pub fn Hiding.unsure_slices(self, drains: [SliceRange]) -> List<Bool> {
  var is_unsure = List.filled(@levels.size, false)
  for drain in drains {
    if drain.is_empty() { continue }
    (before, after) = (@levels.get(drain.first - 1), @levels.get(drain.end))
    for (inside, outward, beside) in [
      (drain.first, -1, before else after),
      (drain.last(), 1, after else before),
    ] {
      lower = beside else 0.0
      edge = Edge { inside, outward, lower, power: @levels[inside] - lower }
      at = @hiding_place(edge) else continue
      for step in [-1, 1] {
        var next = at
        while @is_blind_at(next, edge) {
          is_unsure[next] = true
          next += step
        }
      }
    }
  }

  is_unsure
}

// Whether a slice's allowance is too wide to be sure of seeing the drain there.
fn Hiding.is_blind_at(self, at: Int, edge: Edge) -> Bool {
  if not 0 <= at < @levels.size or edge.power <= 0.0 { return false }
  hides_at_worst(@sliced.allowance(at), edge.power, @min_power)
}

// How far a slice's power is above the level beside the edge.
fn Hiding.excess(self, at: Int, edge: Edge) -> F64 { @residuals[at] - edge.lower }

// The slice beside an edge in which the drain may or may not be, if there's one.
fn Hiding.hiding_place(self, edge: Edge) -> Int? {
  is_hidden = hides(@sliced.allowance(edge.inside), @excess(edge.inside, edge), @min_power)
  if is_hidden and @is_blind_at(edge.inside, edge) { return edge.inside }

  // Other power may have kept the drain from being followed right up to the varying time.
  var at = edge.inside + edge.outward
  while 0 <= at < @levels.size
      and @sliced.allowance(at) == 0.0
      and @excess(at, edge) >= @min_power {
    at += edge.outward
  }

  if not @is_blind_at(at, edge) { return none }
  allowance = @sliced.allowance(at)
  least = edge.power - allowance
  if least < @min_power or @excess(at, edge) >= least { return at }

  // If the drain goes on for long, the costs may have taken up some of it.
  if @mean_from(at, edge.outward) - edge.lower >= least / 2.0 { at } else { none }
}

// The mean residual from a slice until the logged states change, going either way.
fn Hiding.mean_from(self, from: Int, step: Int) -> F64 {
  var total = 0.0, time = 0.0, at = from
  while @sliced.slices.get(at) is some(slice) and slice.mix == @sliced.slices[from].mix {
    total += @residuals[at] * slice.length()
    time += slice.length()
    at += step
  }

  total / time
}
