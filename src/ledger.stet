// Accounts for all the energy that the meter measured, in whole microjoules.
import ./meter { Meter }
import ./units { whole_microjoules }

// A fitted cost, and how long it was drawn while the meter measured.
pub data Charge { cost: Size, time: Size }

pub fn Charge.picojoules(self) -> i128 { i128(@cost) * @time }

pub type Ledger {
  pub readonly total: i128,
  pub readonly shares: List<i128>,  // one for each charge
  pub readonly attributed: i128,
  pub readonly remainder: i128,

  // The parts of the remainder.
  pub readonly outside_log: i128,
  pub readonly periods: List<i128>,  // one for each unexplained period
  pub readonly in_periods: i128,
  pub readonly scattered: i128,
}
  claim @attributed + @remainder == @total
  claim @shares.sum() == @attributed
  claim @outside_log + @in_periods + @scattered == @remainder
  claim @periods.sum() == @in_periods

// `outside_log` is what was measured before or after the log, and `unexplained` has each period's
// excess. Both are in picojoules.
pub fn Ledger.new(
  meter: Meter,
  charges: [Charge],
  outside_log: i128,
  unexplained: [i128],
) -> Ledger {
  // The total and each share are the true energy, to the nearest microjoule.
  claim (result.total * 1_000_000 - meter.energy_in(meter.span())).abs() <= 500_000
  claim result.shares.size == charges.size
  claim every at, charge in charges {
    (result.shares[at] * 1_000_000 - charge.cost * charge.time).abs() <= 500_000
  }

  // So are the parts of the remainder that it's given.
  claim (result.outside_log * 1_000_000 - outside_log).abs() <= 500_000
  claim result.periods.size == unexplained.size
  claim every at, energy in unexplained {
    (result.periods[at] * 1_000_000 - energy).abs() <= 500_000
  }

  total = whole_microjoules(meter.measure(meter.span()).picojoules)
  shares = charges.map(charge => whole_microjoules(charge.picojoules()))
  attributed = shares.sum()
  remainder = total - attributed
  outside = whole_microjoules(outside_log)
  periods = unexplained.map(energy => whole_microjoules(energy))
  in_periods = periods.sum()
  Ledger {
    total,
    shares,
    attributed,
    remainder,
    outside_log: outside,
    periods,
    in_periods,
    scattered: remainder - outside - in_periods,
  }
}
