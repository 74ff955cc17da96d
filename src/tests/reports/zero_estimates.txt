Wrong estimates
  radio active draws 700.0 mW, not 0.0: the phone counts 14.000 J too little.
  screen on draws 400.0 mW, not 0.0: the phone counts 7.600 J too little.

Costs
  State          Time s  Estimate mW  Corrected mW  ± mW  Verdict
  baseline      130.000         40.0          40.0   0.0  ok
  marker on      15.000            -        2000.0   0.0  no estimate
  screen on      19.000          0.0         400.0   0.0  too low
  radio active   20.000          0.0         700.0   0.0  too low
  The baseline is the phone at rest: cpu idle, screen off, radio idle.
  Other rows take the phone's estimates for those resting states as right.

Lingering power
  None found.

Unexplained drain
  None found.

Energy
                                     µJ
  Attributed                 56,600,000
    baseline                  5,200,000
    marker on                30,000,000
    screen on                 7,600,000
    radio active             13,800,000
  Remainder                    +160,000
    before or after the log    +160,000
    in unexplained periods            0
    scattered                         0
  Meter's total              56,760,000

Alignment
  Found 3 of 3 markers, to within 0.000 s.
  The log runs from 2.000 to 132.000 s on the meter's clock.
  The markers show no drift between the clocks.

Recording
  The meter measured 134.000 s, and the costs rest on 88.000 s of that.
