Wrong estimates
  radio active draws 450.0 mW, not 700.0: the phone counts 3.000 J too much.

Costs
  State          Time s  Estimate mW  Corrected mW  ± mW  Verdict
  baseline      110.000         30.0          30.0   0.0  ok
  marker on      10.000            -        2000.0   0.0  no estimate
  screen on      12.000        300.0         300.0   0.0  ok
  radio active   12.000        700.0         450.0   0.0  too high
  The baseline is the phone at rest: cpu idle, screen off, radio idle.
  Other rows take the phone's estimates for those resting states as right.

Lingering power
  None found.

Unexplained drain
   Phone's clock s   Meter's clock s  Measured s     mW          µJ
  36.000 to 70.000  38.000 to 72.000      34.000  250.0  +8,500,000

Energy
                                     µJ
  Attributed                 32,300,000
    baseline                  3,300,000
    marker on                20,000,000
    screen on                 3,600,000
    radio active              5,400,000
  Remainder                  +8,620,000
    before or after the log    +120,000
    in unexplained periods   +8,500,000
    scattered                         0
  Meter's total              40,920,000

Alignment
  Found 2 of 2 markers, to within 0.000 s.
  The log runs from 2.000 to 112.000 s on the meter's clock.
  The markers show no drift between the clocks.

Recording
  The meter measured 114.000 s, and the costs rest on 56.000 s of that.
