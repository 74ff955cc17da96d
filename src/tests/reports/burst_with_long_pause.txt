Wrong estimates
  radio active draws 450.0 mW, not 900.0: the phone counts 3.600 J too much.

Costs
  State          Time s  Estimate mW  Corrected mW  ± mW  Verdict
  baseline      110.000         30.0          30.0   0.0  ok
  marker on      10.000            -        2000.0   0.0  no estimate
  screen on      12.000        300.0         300.0   0.0  ok
  radio active    8.000        900.0         450.0   0.0  too high
  The baseline is the phone at rest: cpu idle, screen off, radio idle.
  Other rows take the phone's estimates for those resting states as right.

Lingering power
  None found.

Unexplained drain
   Phone's clock s   Meter's clock s  Measured s     mW          µJ
  41.000 to 70.000  43.000 to 72.000      29.000  250.0  +7,250,000

Energy
                                     µJ
  Attributed                 30,500,000
    baseline                  3,300,000
    marker on                20,000,000
    screen on                 3,600,000
    radio active              3,600,000
  Remainder                  +7,620,000
    before or after the log    +120,000
    in unexplained periods   +7,250,000
    scattered                  +250,000
  Meter's total              38,120,000

Alignment
  Found 2 of 2 markers, to within 0.000 s.
  The log runs from 2.000 to 112.000 s on the meter's clock.
  The markers show no drift between the clocks.

Recording
  The meter measured 114.000 s, and the costs rest on 60.000 s of that.
