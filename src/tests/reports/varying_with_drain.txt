Wrong estimates
  None found.

Costs
  State       Time s  Estimate mW  Corrected mW  ± mW  Verdict
  baseline   110.000         30.0          30.0   0.0  ok
  marker on   10.000            -        2000.0   0.0  no estimate
  screen on   64.000        300.0         300.0   0.0  ok
  The baseline is the phone at rest: cpu idle, screen off.
  Other rows take the phone's estimates for those resting states as right.

Varying power
  State      Measurements  Lowest mW  Highest mW  Allowed ± mW
  screen on             4      300.0       300.0          90.0

Lingering power
  None found.

Unexplained drain
   Phone's clock s   Meter's clock s  Measured s     mW          µJ
  57.000 to 62.000  59.000 to 64.000       5.000  200.0  +1,000,000

Energy
                                     µJ
  Attributed                 42,500,000
    baseline                  3,300,000
    marker on                20,000,000
    screen on                19,200,000
  Remainder                  +1,120,000
    before or after the log    +120,000
    in unexplained periods   +1,000,000
    scattered                         0
  Meter's total              43,620,000

Alignment
  Found 2 of 2 markers, to within 0.000 s.
  The log runs from 2.000 to 112.000 s on the meter's clock.
  The markers show no drift between the clocks.

Recording
  The meter measured 114.000 s, and the costs rest on 77.000 s of that.
