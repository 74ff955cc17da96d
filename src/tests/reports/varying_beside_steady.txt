Wrong estimates
  radio active lingers for 8.0 s: the phone counts 6.000 J too little.

Costs
  State          Time s  Estimate mW  Corrected mW  ± mW  Verdict
  baseline      160.000         30.0          30.0   0.0  ok
  marker on      10.000            -        2000.0   0.0  no estimate
  screen on      64.000        300.0         300.0   0.0  ok
  radio active   13.000        700.0         700.0   0.0  ok
  gps on         12.000         60.0          60.0     ?  unsure
  The baseline is the phone at rest: cpu idle, screen off, radio idle, gps off.
  Other rows take the phone's estimates for those resting states as right.

Varying power
  State      Measurements  Lowest mW  Highest mW  Allowed ± mW
  screen on             4      300.0       300.0          90.0
  gps on needs at least 4 measurements.

Lingering power
  After         While       Times   Lasting s  Extra mW  ± mW
  radio active  radio idle      3  0.0 to 8.0     250.0   0.0

Unexplained drain
  None found.

Energy
                                             µJ
  Attributed                         59,820,000
    baseline                          4,800,000
    marker on                        20,000,000
    screen on                        19,200,000
    radio active                      9,100,000
    gps on                              720,000
    0.0 to 8.0 s after radio active   6,000,000
  Remainder                            +120,000
    before or after the log            +120,000
    in unexplained periods                    0
    scattered                                 0
  Meter's total                      59,940,000

Alignment
  Found 2 of 2 markers, to within 0.000 s.
  The log runs from 2.000 to 162.000 s on the meter's clock.
  The markers show no drift between the clocks.

Recording
  The meter measured 164.000 s, and the costs rest on 108.000 s of that.
