Wrong estimates
  None found.

Costs
  State                 Time s  Estimate mW  Corrected mW  ± mW  Verdict
  baseline             108.000         30.0          30.0   0.0  ok
  marker on             10.000            -        2000.0   0.0  no estimate
  screen on             18.000        300.0         300.0   0.0  ok
  gps on + compass on   12.000         75.0          75.0   0.0  ok
  The baseline is the phone at rest: cpu idle, screen off, gps off, compass off.
  Other rows take the phone's estimates for those resting states as right.
  States joined by + can't be told apart in this run, so they share one cost.

Lingering power
  None found.

Unexplained drain
   Phone's clock s   Meter's clock s  Measured s    mW          µJ
  47.000 to 61.000  49.000 to 63.000      14.000  80.0  +1,120,000
  63.000 to 77.000  65.000 to 79.000      14.000  80.0  +1,120,000

Energy
                                     µJ
  Attributed                 29,540,000
    baseline                  3,240,000
    marker on                20,000,000
    screen on                 5,400,000
    gps on + compass on         900,000
  Remainder                  +2,360,000
    before or after the log    +120,000
    in unexplained periods   +2,240,000
    scattered                         0
  Meter's total              31,900,000

Alignment
  Found 2 of 2 markers, to within 0.000 s.
  The log runs from 2.000 to 112.000 s on the meter's clock.
  The markers show no drift between the clocks.

Recording
  The meter measured 112.000 s, and the costs rest on 56.000 s of that.
  Gap from 63.000 to 65.000 s on the meter's clock, excluded.
