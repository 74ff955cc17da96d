Wrong estimates
  None found.

Costs
  State       Time s  Estimate mW  Corrected mW  ± mW  Verdict
  baseline   110.000         30.0          30.0   0.0  ok
  marker on   10.000            -        2000.0   0.0  no estimate
  screen on   18.000        300.0         300.0   0.0  ok
  The baseline is the phone at rest: cpu idle, screen off.
  Other rows take the phone's estimates for those resting states as right.

Lingering power
  None found.

Unexplained drain
   Phone's clock s   Meter's clock s  Measured s     mW          µJ
  33.000 to 84.000  35.000 to 86.000      51.000  150.0  +7,650,000

Energy
                                     µJ
  Attributed                 28,700,000
    baseline                  3,300,000
    marker on                20,000,000
    screen on                 5,400,000
  Remainder                  +8,070,000
    before or after the log    +120,000
    in unexplained periods   +7,650,000
    scattered                  +300,000
  Meter's total              36,770,000

Alignment
  Found 2 of 2 markers, to within 0.000 s.
  The log runs from 2.000 to 112.000 s on the meter's clock.
  The markers show no drift between the clocks.

Recording
  The meter measured 114.000 s, and the costs rest on 37.000 s of that.
