Wrong estimates
  None found.

Costs
  State       Time s  Estimate mW  Corrected mW  ± mW  Verdict
  baseline   105.000         30.0          30.0   0.0  ok
  marker on   10.000            -        2000.0   0.0  no estimate
  screen on   18.000        300.0         300.0   0.0  ok
  gps on      12.000         60.0          60.0   0.0  ok
  The baseline is the phone at rest: cpu idle, screen off, gps off.
  Other rows take the phone's estimates for those resting states as right.

Lingering power
  None found.

Unexplained drain
  None found.

Energy
                                     µJ
  Attributed                 29,270,000
    baseline                  3,150,000
    marker on                20,000,000
    screen on                 5,400,000
    gps on                      720,000
  Remainder                    +120,000
    before or after the log    +120,000
    in unexplained periods            0
    scattered                         0
  Meter's total              29,390,000

Alignment
  Found 2 of 2 markers, to within 0.000 s.
  The log runs from 2.000 to 112.000 s on the meter's clock.
  The markers show no drift between the clocks.

Recording
  The meter measured 109.000 s, and the costs rest on 75.000 s of that.
  Gap from 46.000 to 51.000 s on the meter's clock, excluded.
