Wrong estimates
  radio active lingers for 16.0 s: the phone counts 16.000 J too little.

Costs
  State          Time s  Estimate mW  Corrected mW  ± mW  Verdict
  baseline      230.000         30.0          30.0   0.0  ok
  marker on      13.000            -        2000.0   0.0  no estimate
  radio active   28.000        700.0         700.0   0.0  ok
  cpu busy       32.000        900.0         900.0   0.0  ok
  The baseline is the phone at rest: radio idle, cpu idle.
  Other rows take the phone's estimates for those resting states as right.

Lingering power
  After         While       Times    Lasting s  Extra mW  ± mW
  radio active  radio idle      4  0.0 to 16.0     250.0   0.0

Unexplained drain
  None found.

Energy
                                              µJ
  Attributed                          96,340,000
    baseline                           6,900,000
    marker on                         26,000,000
    radio active                      19,600,000
    cpu busy                          27,840,000
    0.0 to 16.0 s after radio active  16,000,000
  Remainder                             +120,000
    before or after the log             +120,000
    in unexplained periods                     0
    scattered                                  0
  Meter's total                       96,460,000

Alignment
  Found 3 of 3 markers, to within 0.000 s.
  The log runs from 2.000 to 232.000 s on the meter's clock.
  The markers show no drift between the clocks.

Recording
  The meter measured 234.000 s, and the costs rest on 184.000 s of that.
