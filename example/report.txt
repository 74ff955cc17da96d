Wrong estimates
  cpu busy draws 630.2 mW, not 900.0: the phone counts 5.666 J too much.
  radio active lingers for 5.0 s: the phone counts 4.998 J too little.
  screen on draws 420.1 mW, not 300.0: the phone counts 4.803 J too little.

Costs
  State                 Time s  Estimate mW  Corrected mW  ± mW  Verdict
  baseline             115.950         30.0          30.1   0.5  ok
  marker on              4.700            -        1999.9   1.4  no estimate
  screen on             40.000        300.0         420.1   0.6  too low
  radio active           8.500        700.0         700.2   1.0  ok
  cpu busy              21.000        900.0         630.2   0.7  too high
  gps on + compass on   31.000         75.0          76.4   0.6  ok
  The baseline is the phone at rest: screen off, radio idle, cpu idle, gps off, compass off.
  Other rows take the phone's estimates for those resting states as right.
  States joined by + can't be told apart in this run, so they share one cost.

Lingering power
  After         While       Times   Lasting s  Extra mW  ± mW
  radio active  radio idle      4  0.0 to 5.0     249.9   0.8

Unexplained drain
       Phone's clock s   Meter's clock s  Measured s     mW          µJ
  5087.000 to 5096.000  89.050 to 98.050       9.000  140.2  +1,261,989

Energy
                                             µJ
  Attributed                         55,738,088
    baseline                          3,489,399
    marker on                         9,399,544
    screen on                        16,803,360
    radio active                      5,866,776
    cpu busy                         12,813,969
    gps on + compass on               2,367,408
    0.0 to 5.0 s after radio active   4,997,632
  Remainder                          +1,383,637
    before or after the log            +120,700
    in unexplained periods           +1,261,989
    scattered                              +948
  Meter's total                      57,121,725

Alignment
  Found 4 of 4 markers, to within 0.000 s.
  The log runs from 2.050 to 122.050 s on the meter's clock.
  The markers show no drift between the clocks.

Recording
  The meter measured 119.900 s, and the costs rest on 102.750 s of that.
  Gap from 57.000 to 61.050 s on the meter's clock, excluded.
