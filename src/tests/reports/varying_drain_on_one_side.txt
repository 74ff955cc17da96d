Wrong estimates
  None found.

Costs
  State       Time s  Estimate mW  Corrected mW  ± mW  Verdict
  baseline   110.000         30.0          30.0   0.0  ok
  marker on   10.000            -        2000.0   0.0  no estimate
  screen on   40.000        300.0         300.0  19.4  ok
  The baseline is the phone at rest: cpu idle, screen off.
  Other rows take the phone's estimates for those resting states as right.

Varying power
  State      Measurements  Lowest mW  Highest mW  Allowed ± mW
  screen on             4      285.0       315.0          90.0

Lingering power
  None found.

Unexplained drain
   Phone's clock s   Meter's clock s  Measured s    mW        µJ
  61.000 to 74.000  63.000 to 76.000      13.000  40.0  +520,000

Energy
                                     µJ
  Attributed                 35,300,000
    baseline                  3,300,000
    marker on                20,000,000
    screen on                12,000,000
  Remainder                    +840,000
    before or after the log    +120,000
    in unexplained periods     +520,000
    scattered                  +200,000
  Meter's total              36,140,000

Alignment
  Found 2 of 2 markers, to within 0.000 s.
  The log runs from 2.000 to 112.000 s on the meter's clock.
  The markers show no drift between the clocks.

Recording
  The meter measured 114.000 s, and the costs rest on 60.000 s of that.
