Wrong estimates
  cpu fast draws 1225.0 mW, not 900.0: the phone counts 4.550 J too little.
  baseline draws 5.0 mW, not 30.0: the phone counts 2.750 J too much.

Costs
  State       Time s  Estimate mW  Corrected mW  ± mW  Verdict
  baseline   110.000         30.0           5.0   0.0  too high
  marker on   10.000            -        2000.0   0.0  no estimate
  cpu slow    14.000        200.0         225.0   0.0  unsure
  cpu fast    14.000        900.0        1225.0   0.0  too low
  screen on   14.000        100.0         100.0   0.0  ok
  The baseline is the phone at rest: cpu idle, screen off.
  Other rows take the phone's estimates for those resting states as right.
  cpu slow may be right, if the baseline's error is in its resting state.

Lingering power
  None found.

Unexplained drain
  None found.

Energy
                                     µJ
  Attributed                 41,410,000
    baseline                    550,000
    marker on                20,000,000
    cpu slow                  2,730,000
    cpu fast                 16,730,000
    screen on                 1,400,000
  Remainder                     +20,000
    before or after the log     +20,000
    in unexplained periods            0
    scattered                         0
  Meter's total              41,430,000

Alignment
  Found 2 of 2 markers, to within 0.000 s.
  The log runs from 2.000 to 112.000 s on the meter's clock.
  The markers show no drift between the clocks.

Recording
  The meter measured 114.000 s, and the costs rest on 76.000 s of that.
