Wrong estimates
  screen on draws 420.0 mW, not 300.0: the phone counts 2.160 J too little.

Costs
  State          Time s  Estimate mW  Corrected mW  ± mW  Verdict
  baseline      110.000         30.0          30.0   0.0  ok
  marker on      10.000            -        2000.0   0.0  no estimate
  screen on      18.000        300.0         420.0   0.0  too low
  radio active    5.000        700.0         700.0   0.0  ok
  The baseline is the phone at rest: cpu idle, screen off, radio idle.
  Other rows take the phone's estimates for those resting states as right.

Lingering power
  None found.

Unexplained drain
   Phone's clock s   Meter's clock s  Measured s    mW          µJ
  33.000 to 84.000  35.000 to 86.000      51.000  80.0  +4,080,000

Energy
                                     µJ
  Attributed                 34,360,000
    baseline                  3,300,000
    marker on                20,000,000
    screen on                 7,560,000
    radio active              3,500,000
  Remainder                  +4,360,000
    before or after the log    +120,000
    in unexplained periods   +4,080,000
    scattered                  +160,000
  Meter's total              38,720,000

Alignment
  Found 2 of 2 markers, to within 0.000 s.
  The log runs from 2.000 to 112.000 s on the meter's clock.
  The markers show no drift between the clocks.

Recording
  The meter measured 114.000 s, and the costs rest on 37.000 s of that.
