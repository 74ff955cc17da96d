Wrong estimates
  cpu busy draws 630.0 mW, not 900.0: the phone counts 6.480 J too much.

Costs
  State       Time s  Estimate mW  Corrected mW   ± mW  Verdict
  baseline   110.000         30.0          30.0    0.0  ok
  marker on   10.000            -        2000.0    0.0  no estimate
  cpu busy    24.000        900.0         630.0  116.2  too high
  screen on   24.000        300.0         320.0   19.4  unsure
  The baseline is the phone at rest: cpu idle, screen off.
  Other rows take the phone's estimates for those resting states as right.

Varying power
  State      Measurements  Lowest mW  Highest mW  Allowed ± mW
  cpu busy              4      540.0       720.0         150.0
  screen on             4      305.0       335.0          96.0

Lingering power
  None found.

Unexplained drain
  None found.

Energy
                                     µJ
  Attributed                 45,380,000
    baseline                  3,300,000
    marker on                20,000,000
    cpu busy                 14,400,000
    screen on                 7,680,000
  Remainder                    +120,000
    before or after the log    +120,000
    in unexplained periods            0
    scattered                         0
  Meter's total              45,500,000

Alignment
  Found 2 of 2 markers, to within 0.000 s.
  The log runs from 2.000 to 112.000 s on the meter's clock.
  The markers show no drift between the clocks.

Recording
  The meter measured 114.000 s, and the costs rest on 68.000 s of that.
