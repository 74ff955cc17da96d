Wrong estimates
  screen on draws 420.0 mW, not 300.0: the phone counts 2.520 J too little.

Costs
  State       Time s  Estimate mW  Corrected mW  ± mW  Verdict
  baseline   110.000         30.0          30.0   0.0  ok
  marker on   10.000            -        2000.0   0.0  no estimate
  screen on   21.000        300.0         420.0   0.0  too low
  The baseline is the phone at rest: cpu idle, screen off.
  Other rows take the phone's estimates for those resting states as right.

Lingering power
  None found.

Unexplained drain
  None found.

Energy
                                     µJ
  Attributed                 32,120,000
    baseline                  3,300,000
    marker on                20,000,000
    screen on                 8,820,000
  Remainder                    +120,000
    before or after the log    +120,000
    in unexplained periods            0
    scattered                         0
  Meter's total              32,240,000

Alignment
  Found 2 of 2 markers, to within 0.000 s.
  The log runs from 2.000 to 112.000 s on the meter's clock.
  The markers show no drift between the clocks.
  Warning: those markers span under half of the log, so the rest may be misaligned.

Recording
  The meter measured 114.000 s, and the costs rest on 88.000 s of that.
