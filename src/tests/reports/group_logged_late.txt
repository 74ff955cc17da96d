Wrong estimates
  None found.

Costs
  State                Time s  Estimate mW  Corrected mW  ± mW  Verdict
  baseline             36.000         30.0          30.0   0.0  ok
  marker on             3.000            -        2000.0   0.0  no estimate
  gps on + compass on  13.800         75.0          75.0   0.0  ok
  The baseline is the phone at rest: cpu idle, gps off, compass off.
  Other rows take the phone's estimates for those resting states as right.
  States joined by + can't be told apart in this run, so they share one cost.

Lingering power
  None found.

Unexplained drain
  None found.

Energy
                                    µJ
  Attributed                 8,115,000
    baseline                 1,080,000
    marker on                6,000,000
    gps on + compass on      1,035,000
  Remainder                   +210,000
    before or after the log   +120,000
    in unexplained periods           0
    scattered                  +90,000
  Meter's total              8,325,000

Alignment
  Found 2 of 2 markers, to within 0.000 s.
  The log runs from 2.000 to 38.000 s on the meter's clock.
  The markers show no drift between the clocks.

Recording
  The meter measured 40.000 s, and the costs rest on 31.400 s of that.
