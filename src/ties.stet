// In a tie, the recording fits two accounts, which give a state different costs. Only the phone's
// estimate can then say which is true.
import ./findings { Tolerance }

// The favored account is the one that wins if the estimate is as near to both costs.
pub type Choice = favored | rival | neither

// How far an estimate may be from a cost and still point to it. Either limit will do.
pub data Reach { tolerance: Tolerance, min_power: Size }

fn Reach.covers(self, estimate: Int, cost: Int) -> Bool {
  distance = (i128(cost) - estimate).abs()
  distance <= @min_power or 100 * distance <= i128(@tolerance) * estimate
}

spec fn is_within(estimate: Int, cost: Int, reach: Reach) -> Bool {
  100 * (cost - estimate).abs() <= max(reach.tolerance * estimate, 100 * reach.min_power)
}

pub fn choose(estimate: Int, favored: Int, rival: Int, reach: Reach) -> Choice {
  claim (result == :neither)
    == not (is_within(estimate, favored, reach) or is_within(estimate, rival, reach))
  claim if result == :favored { (favored - estimate).abs() <= (rival - estimate).abs() }
  claim if result == :rival { (rival - estimate).abs() < (favored - estimate).abs() }

  if not reach.covers(estimate, favored) and not reach.covers(estimate, rival) { return :neither }

  if (i128(favored) - estimate).abs() <= (i128(rival) - estimate).abs() { :favored } else { :rival }
}

// States that share a tie settle it only if none of their estimates points the other way.
pub fn agreed(choices: [Choice]) -> Choice {
  claim if choices.has(:favored) { result != :rival }
  claim if choices.has(:rival) { result != :favored }
  claim if choices is [only] { result == only }

  match (choices.has(:favored), choices.has(:rival)) {
    (true, false) => :favored
    (false, true) => :rival
    else => :neither
  }
}

const usual = Reach { tolerance: 10, min_power: 20 }

test choose {
  700, 700, 450, usual                            => :favored
  450, 700, 450, usual                            => :rival
  637, 700, 450, usual                            => :favored
  636, 700, 450, usual                            => :neither
  500, 700, 450, usual                            => :rival
  501, 700, 450, usual                            => :neither
  120, 100, 30, usual                             => :favored
  121, 100, 30, usual                             => :neither
  575, 700, 450, Reach { ..usual, tolerance: 25 } => :favored
  574, 700, 450, Reach { ..usual, tolerance: 25 } => :rival
}
