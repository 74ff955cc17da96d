Wrong estimates
  None found.

Costs
  State       Time s  Estimate mW  Corrected mW  ± mW  Verdict
  baseline    36.000         30.0          30.0   0.0  ok
  marker on    3.000            -        2000.0   0.0  no estimate
  gps on      15.000         60.0          60.0   0.0  ok
  compass on  15.000         15.0          15.0   0.0  ok
  The baseline is the phone at rest: cpu idle, gps off, compass off.
  Other rows take the phone's estimates for those resting states as right.

Lingering power
  None found.

Unexplained drain
  None found.

Energy
                                    µJ
  Attributed                 8,205,000
    baseline                 1,080,000
    marker on                6,000,000
    gps on                     900,000
    compass on                 225,000
  Remainder                   +120,000
    before or after the log   +120,000
    in unexplained periods           0
    scattered                        0
  Meter's total              8,325,000

Alignment
  Found 2 of 2 markers, to within 0.000 s.
  The log runs from 2.000 to 38.000 s on the meter's clock.
  The markers show no drift between the clocks.

Recording
  The meter measured 40.000 s, and the costs rest on 32.600 s of that.
