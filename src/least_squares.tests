test "an unknown that would be negative is held at zero, and the others make up for it" {
  var equations = Equations(2)
  equations.observe([0], 10.0, 1.0)
  equations.observe([0, 1], 6.0, 3.0)
  values = equations.solve(1e-6)
  expect values[0].is_near(7.0, 1e-6) and values[1] == 0.0
}

test "a difference of two observations has both their variances" {
  var equations = Equations(2)
  equations.observe([0], 10.0, 4.0)
  equations.observe([0, 1], 16.0, 2.0)
  variances = equations.variances([[1.0, 0.0], [0.0, 1.0]])
  expect variances[0].is_near(0.25, 1e-6) and variances[1].is_near(0.75, 1e-6)
}

test "unknowns that can't be separated have a huge variance, but their sum doesn't" {
  var equations = Equations(2)
  equations.observe([0, 1], 8.0, 1.0)
  expect equations.solve(1e-6).sum().is_near(8.0, 1e-6)
  variances = equations.variances([[1.0, 0.0], [0.0, 1.0], [1.0, 1.0]])
  expect variances[0] > 1e9 and variances[1] > 1e9 and variances[2].is_near(1.0, 1e-6)
}

type Weight = Int where 1 <= it <= 50
data Observation { has: [Bool; 6], value: i8, weight: Weight }

// These conditions (Karush, Kuhn and Tucker's) hold at the best solution and nowhere else.
test "no unknown could move and lower the error" (observations: List<Observation>) {
  var equations = Equations(6)
  for each in observations {
    unknowns = List.filled_by(6, i => i).filter(i => each.has[i])
    equations.observe(unknowns, F64(each.value), F64(each.weight))
  }

  values = equations.solve(1e-6)
  for unknown, value in values {
    var slope = 0.0
    for each in observations.filter(each => each.has[unknown]) {
      var error = F64(each.value)
      for i, has in each.has {
        if has { error -= values[i] }
      }

      slope += F64(each.weight) * error
    }

    expect value >= 0.0 and slope < 0.01
    expect value == 0.0 or slope > -0.01
  }
}
