Wrong estimates
  baseline draws 110.0 mW, not 30.0: the phone counts 8.800 J too little.

Costs
  State       Time s  Estimate mW  Corrected mW  ± mW  Verdict
  baseline   110.000         30.0         110.0   0.0  too low
  marker on   10.000            -        2000.0   0.0  no estimate
  screen on   18.000        300.0         300.0   0.0  ok
  gps on      12.000         60.0          60.0   0.0  ok
  The baseline is the phone at rest: cpu idle, screen off, gps off.
  Other rows take the phone's estimates for those resting states as right.

Lingering power
  None found.

Unexplained drain
  None found.

Energy
                                     µJ
  Attributed                 38,220,000
    baseline                 12,100,000
    marker on                20,000,000
    screen on                 5,400,000
    gps on                      720,000
  Remainder                    +440,000
    before or after the log    +440,000
    in unexplained periods            0
    scattered                         0
  Meter's total              38,660,000

Alignment
  Found 2 of 2 markers, to within 0.000 s.
  The log runs from 2.000 to 112.000 s on the meter's clock.
  The markers show no drift between the clocks.

Recording
  The meter measured 114.000 s, and the costs rest on 80.000 s of that.
