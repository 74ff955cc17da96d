Wrong estimates
  radio active lingers for 8.0 s: the phone counts 4.250 J too little.

Costs
  State          Time s  Estimate mW  Corrected mW  ± mW  Verdict
  baseline      109.000         30.0          30.0   0.0  ok
  marker on      10.000            -        2000.0   0.0  no estimate
  screen on      12.000        300.0         300.0   0.0  ok
  radio active   12.000        700.0         700.0   0.0  ok
  The baseline is the phone at rest: cpu idle, screen off, radio idle.
  Other rows take the phone's estimates for those resting states as right.

Lingering power
  After         While       Times   Lasting s  Extra mW  ± mW
  radio active  radio idle      3  0.0 to 8.0     250.0   0.0

Unexplained drain
  None found.

Energy
                                             µJ
  Attributed                         39,520,000
    baseline                          3,270,000
    marker on                        20,000,000
    screen on                         3,600,000
    radio active                      8,400,000
    0.0 to 8.0 s after radio active   4,250,000
  Remainder                            +120,000
    before or after the log            +120,000
    in unexplained periods                    0
    scattered                                 0
  Meter's total                      39,640,000

Alignment
  Found 2 of 2 markers, to within 0.000 s.
  The log runs from 2.000 to 112.000 s on the meter's clock.
  The markers show no drift between the clocks.

Recording
  The meter measured 113.000 s, and the costs rest on 77.000 s of that.
  Gap from 48.000 to 49.000 s on the meter's clock, excluded.
