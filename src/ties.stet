// A tail that fills a burst's pauses gives the same recording as a steady drain that starts with
// the burst. The state then has two possible costs, and only the phone's estimate can say which.
// Work in another state's tail has two as well. That tail is then :tail, and the work's own :drain.
import ./findings { Tolerance }

pub type Choice = tail | drain | neither

// How far an estimate may be from a cost and still point to it. Either limit will do.
pub data Reach { tolerance: Tolerance, min_power: Size }

fn Reach.covers(self, estimate: Int, cost: Int) -> Bool {
  distance = (i128(cost) - estimate).abs()
  distance <= @min_power or 100 * distance <= i128(@tolerance) * estimate
}

spec fn is_within(estimate: Int, cost: Int, reach: Reach) -> Bool {
  100 * (cost - estimate).abs() <= max(reach.tolerance * estimate, 100 * reach.min_power)
}

pub fn choose(estimate: Int, with_tail: Int, on_drain: Int, reach: Reach) -> Choice {
  claim (result == :neither)
    == not (is_within(estimate, with_tail, reach) or is_within(estimate, on_drain, reach))
  claim if result == :tail { (with_tail - estimate).abs() <= (on_drain - estimate).abs() }
  claim if result == :drain { (on_drain - estimate).abs() < (with_tail - estimate).abs() }

  if not reach.covers(estimate, with_tail) and not reach.covers(estimate, on_drain) {
    return :neither
  }

  if (i128(with_tail) - estimate).abs() <= (i128(on_drain) - estimate).abs() {
    :tail
  } else {
    :drain
  }
}

// States that share a tie settle it only if none of their estimates points the other way.
pub fn agreed(choices: [Choice]) -> Choice {
  claim if choices.has(:tail) { result != :drain }
  claim if choices.has(:drain) { result != :tail }
  claim if choices is [only] { result == only }

  match (choices.has(:tail), choices.has(:drain)) {
    (true, false) => :tail
    (false, true) => :drain
    else => :neither
  }
}

const usual = Reach { tolerance: 10, min_power: 20 }

test choose {
  700, 700, 450, usual                            => :tail
  450, 700, 450, usual                            => :drain
  637, 700, 450, usual                            => :tail
  636, 700, 450, usual                            => :neither
  500, 700, 450, usual                            => :drain
  501, 700, 450, usual                            => :neither
  120, 100, 30, usual                             => :tail
  121, 100, 30, usual                             => :neither
  575, 700, 450, Reach { ..usual, tolerance: 25 } => :tail
  574, 700, 450, Reach { ..usual, tolerance: 25 } => :drain
}
