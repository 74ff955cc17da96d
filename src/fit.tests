import ./units { Span }

// One slice of a second for each power. Term 0 is always active, and term 1 is in `used`.
fn fitted(powers: [F64], used: (Int, Int), drains: [(Int, Int)]) -> (Fit, List<F64?>) {
  slices = List.filled_by(powers.size, at => TimeSlice {
    span: Span { start: at * units.second, end: (at + 1) * units.second },
    power: powers[at],
    mix: 0,
  })

  var design = Design { term_count: 1, rows: [[0]], row_of: List.filled(powers.size, 0) }
  design.add_term([SliceRange { first: used.0, end: used.1 }])
  for (first, end) in drains { design.add_drain(SliceRange { first, end }) }
  trust = List.filled(powers.size, 1.0)
  fit = design.fit(slices, trust)
  (fit, design.standard_errors(slices, trust, fit, [[0], [1]]))
}

fn has_costs(fit: Fit, always: F64, used: F64) -> Bool {
  fit.costs[0].is_near(always, 1e-4) and fit.costs[1].is_near(used, 1e-4)
}

test "a term that's switched during a drain costs what it adds to that" {
  (fit, errors) = fitted([30.0, 30.0, 110.0, 170.0, 170.0, 110.0, 110.0], (3, 5), [(2, 7)])
  expect has_costs(fit, 30.0, 60.0) and fit.residuals.all(residual => residual.abs() < 1e-4)
  expect errors.all(error => error is not none)
}

test "a drain within another has its own power" {
  (fit, _) = fitted([30.0, 110.0, 310.0, 370.0, 310.0, 110.0], (3, 4), [(1, 6), (2, 5)])
  expect has_costs(fit, 30.0, 60.0) and fit.residuals.all(residual => residual.abs() < 1e-4)
}

test "a term's error includes that of the drain's power" {
  // The variance is 6 over 3 degrees of freedom, and the cost is a difference of two means of two.
  (_, errors) = fitted([29.0, 31.0, 109.0, 111.0, 169.0, 171.0], (4, 6), [(2, 6)])
  expect errors[1] is some(error) and error.is_near(2.0.sqrt(), 1e-4)
}

test "a term that's mostly in a drain, and isn't switched during it, has no known error" {
  (fit, errors) = fitted([30.0, 30.0, 90.0, 170.0, 170.0, 170.0, 90.0], (2, 7), [(3, 6)])
  expect has_costs(fit, 30.0, 60.0) and errors[0] is not none and errors[1] is none
}

test "a term that can't be told from a drain still gets a cost" {
  (fit, errors) = fitted([30.0, 30.0, 30.0, 170.0, 170.0], (3, 5), [(3, 5)])
  expect fit.costs[1].is_near(140.0, 0.01) and errors[1] is none
}
