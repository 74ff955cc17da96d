Wrong estimates
  None found.

Costs
  State                 Time s  Estimate mW  Corrected mW  ± mW  Verdict
  baseline             200.000         30.0          30.0   0.0  ok
  marker on             10.000            -        2000.0   0.0  no estimate
  radio active          18.000        700.0         700.0     ?  unsure
  gps on + compass on  120.000         75.0          75.0   0.0  ok
  The baseline is the phone at rest: cpu idle, radio idle, gps off, compass off.
  Other rows take the phone's estimates for those resting states as right.
  States joined by + can't be told apart in this run, so they share one cost.

Varying power
  State                Measurements  Lowest mW  Highest mW  Allowed ± mW
  radio active                    3      660.0       760.0         140.0
  gps on + compass on             4       75.0        75.0          30.0
  radio active needs at least 4 measurements.
  cpu has no measured state that can vary.

Lingering power
  None found.

Unexplained drain
  None found.

Energy
                                     µJ
  Attributed                 47,600,000
    baseline                  6,000,000
    marker on                20,000,000
    radio active             12,600,000
    gps on + compass on       9,000,000
  Remainder                    +120,000
    before or after the log    +120,000
    in unexplained periods            0
    scattered                         0
  Meter's total              47,720,000

Alignment
  Found 2 of 2 markers, to within 0.000 s.
  The log runs from 2.000 to 202.000 s on the meter's clock.
  The markers show no drift between the clocks.

Recording
  The meter measured 204.000 s, and the costs rest on 174.000 s of that.
