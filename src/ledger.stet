// Accounts for all the energy that the meter measured, in whole microjoules.
import ./meter { Meter }
import ./units { Cost, whole_microjoules }

// A fitted cost, and how long it was drawn while the meter measured.
pub data Charge { cost: Cost, time: Size }

pub fn Charge.picojoules(self) -> i128 { i128(@cost) * @time }

pub type Ledger {
  pub readonly total: i128,
  pub readonly shares: List<i128>,  // one for each charge
  pub readonly attributed: i128,
  pub readonly remainder: i128,
  pub readonly outside_log: i128,  // this and the next are the parts of the remainder
  pub readonly scattered: i128,
}
  claim @attributed + @remainder == @total
  claim @shares.sum() == @attributed
  claim @outside_log + @scattered == @remainder

// `outside_log` is the picojoules that were measured before or after the log.
pub fn Ledger.new(meter: Meter, charges: [Charge], outside_log: i128) -> Ledger {
  total = whole_microjoules(meter.measure(meter.span()).picojoules)
  shares = charges.map(charge => whole_microjoules(charge.picojoules()))
  attributed = shares.sum()
  remainder = total - attributed
  outside = whole_microjoules(outside_log)
  Ledger {
    total,
    shares,
    attributed,
    remainder,
    outside_log: outside,
    scattered: remainder - outside,
  }
}
