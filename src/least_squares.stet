// Weighted least squares with no negative unknowns, where each observation is a sum of unknowns.

// The normal equations. `gram[a][b]` is the weight of the observations that have both a and b.
pub type Equations { gram: List<List<F64>>, totals: List<F64>, refinements: Size }

// Observations whose weights differ by millions need `refinements`, or the ridge outweighs the
// lightest. Each one takes back what the ridge did to the solution before it.
pub fn Equations.new(unknowns: Size, refinements: Size = 0) -> Equations {
  Equations {
    gram: List.filled(unknowns, List.filled(unknowns, 0.0)),
    totals: List.filled(unknowns, 0.0),
    refinements,
  }
}

// Observes that these distinct unknowns add up to `value`.
pub fn Equations.observe(edit self, unknowns: [Int], value: F64, weight: F64) {
  for a in unknowns {
    @totals[a] += value * weight
    for b in unknowns { @gram[a][b] += weight }
  }
}

// The same, where each unknown is multiplied by its factor. A negative weight takes an observation
// back.
pub fn Equations.observe_scaled(edit self, factors: [(Int, F64)], value: F64, weight: F64) {
  for (a, factor) in factors {
    @totals[a] += factor * value * weight
    for (b, other) in factors { @gram[a][b] += factor * other * weight }
  }
}

// Is added to the diagonal, so that unknowns which the data can't separate get a huge variance
// and not a division by zero. It's far too small to move any others.
fn Equations.ridge(self, unknown: Int) -> F64 { @gram[unknown][unknown] * 1e-11 + 1e-30 }

// The rows of a lower triangle that, times its transpose, gives part of the Gram matrix.
data Cholesky { rows: List<List<F64>> }

fn Equations.factor(self, unknowns: [Int]) -> Cholesky {
  var factor = Cholesky { rows: [] }
  for at, unknown in unknowns {
    var row = factor.forward(unknowns[..at].map(other => @gram[unknown][other]))

    // Only rounding can make this negative.
    unshared = max(@gram[unknown][unknown] - row.sum(x => x * x), 0.0)
    row.push((unshared + @ridge(unknown)).sqrt())
    factor.rows.push(row)
  }

  factor
}

fn Cholesky.forward(self, take values: List<F64>) -> List<F64> {
  for i, row in @rows {
    var value = values[i]
    for j in 0..i { value -= row[j] * values[j] }
    values[i] = value / row[i]
  }

  values
}

fn Cholesky.solve(self, take totals: List<F64>) -> List<F64> {
  var values = @forward(totals)
  for i, row in reverse @rows {
    value = values[i] / row[i]
    values[i] = value
    for j in 0..i { values[j] -= row[j] * value }
  }

  values
}

// The best values of either sign for the free unknowns, with the others held at zero.
fn Equations.solve_for(self, free: [Int]) -> List<F64> {
  claim every unknown, value in result { free.has(unknown) or value == 0.0 }

  var values = List.filled(@totals.size, 0.0)
  factor = @factor(free)
  for _ in 0..=@refinements {
    totals = free.map(unknown => @totals[unknown] + @ridge(unknown) * values[unknown])
    for at, value in factor.solve(totals) { values[free[at]] = value }
  }

  values
}

// How far an unknown would move if it alone could.
fn Equations.pull(self, values: [F64], unknown: Int) -> F64 {
  var left = @totals[unknown]
  for other, weight in @gram[unknown] { left -= weight * values[other] }
  left / (@gram[unknown][unknown] + @ridge(unknown))
}

pub spec fn none_negative(values: [F64]) -> Bool {
  every value in values { not value < 0.0 }
}

// Lawson and Hanson's active set method. An unknown stays at zero unless freeing it would move it
// by more than `precision`.
pub fn Equations.solve(self, precision: F64) -> List<F64> {
  claim none_negative(result)

  // Most unknowns end up free, so start with all of them, and drop those that aren't positive.
  var free = List.filled_by(@totals.size, i => i), values = @solve_for(free)
  while free.any(unknown => values[unknown] <= 0.0) {
    free.retain(unknown => values[unknown] > 0.0)
    values = @solve_for(free)
  }

  // Each round lowers the error, so no set comes up twice unless rounding hides the progress.
  var tried = Set<List<Int>>()
  while not tried.has(free) {
    tried.add(free)
    pulls = List.filled_by(values.size, i => if free.has(i) { 0.0 } else { @pull(values, i) })
    strongest = pulls.find_max_by(pull => pull) else break
    if pulls[strongest] <= precision { break }
    free.push(strongest)
    free.sort()
    @descend(edit free, edit values)
  }

  values
}

// Moves to the best values of the free unknowns, holding each at zero if it gets there on the way.
fn Equations.descend(self, edit free: List<Int>, edit values: List<F64>) {
  claim none_negative(values)

  loop {
    target = @solve_for(free)
    negative = free.filter(i => target[i] < 0.0)
    first = negative.min_by(i => values[i] / (values[i] - target[i])) else {
      values = target
      return
    }

    share = values[first] / (values[first] - target[first])
    for i in free {
      values[i] = max(values[i] + share * (target[i] - values[i]), 0.0)
    }

    values[first] = 0.0
    free.retain(i => i != first)
  }
}

// The variance of each weighted sum of the unknowns, if an observation's is one over its weight.
pub fn Equations.variances(self, sums: [List<F64>]) -> List<F64> {
  factor = @factor(List.filled_by(@totals.size, i => i))
  sums.map(weights => factor.forward(weights).sum(x => x * x))
}

// For each weighted sum of the unknowns, how much it moves with the total of each unknown.
pub fn Equations.sensitivities(self, sums: [List<F64>]) -> List<List<F64>> {
  factor = @factor(List.filled_by(@totals.size, i => i))
  sums.map(weights => factor.solve(weights))
}
