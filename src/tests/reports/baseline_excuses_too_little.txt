Wrong estimates
  baseline draws 60.0 mW, not 30.0: the phone counts 3.300 J too little.
  cpu slow draws 140.0 mW, not 200.0: the phone counts 0.840 J too much.

Costs
  State       Time s  Estimate mW  Corrected mW  ± mW  Verdict
  baseline   110.000         30.0          60.0   0.0  too low
  marker on   10.000            -        2000.0   0.0  no estimate
  cpu slow    14.000        200.0         140.0   0.0  too high
  cpu fast    14.000        900.0         870.0   0.0  ok
  screen on   14.000        100.0         100.0   0.0  ok
  The baseline is the phone at rest: cpu idle, screen off.
  Other rows take the phone's estimates for those resting states as right.

Lingering power
  None found.

Unexplained drain
  None found.

Energy
                                     µJ
  Attributed                 41,300,000
    baseline                  6,600,000
    marker on                20,000,000
    cpu slow                  1,540,000
    cpu fast                 11,760,000
    screen on                 1,400,000
  Remainder                    +240,000
    before or after the log    +240,000
    in unexplained periods            0
    scattered                         0
  Meter's total              41,540,000

Alignment
  Found 2 of 2 markers, to within 0.000 s.
  The log runs from 2.000 to 112.000 s on the meter's clock.
  The markers show no drift between the clocks.

Recording
  The meter measured 114.000 s, and the costs rest on 76.000 s of that.
