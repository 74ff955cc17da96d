// Finds the costs that best explain a recording.
import ./fit { Design }
import ./model { Model }
import ./phone_log { Timeline }
import ./profile { Profile }
import ./robust
import ./slices { Sliced }
import ./unexplained { Period }
import ./units { Cost }

pub data Solution {
  model: Model,
  costs: List<Cost>,  // what each group adds to the power
  standard_errors: List<F64?>,
  periods: List<Period>,
  fitted_time: Int,  // in the slices that the costs rest on
}

pub fn solve(estimates: Profile, timeline: Timeline, sliced: Sliced, min_power: F64) -> Solution {
  chosen = Model(timeline, sliced.slices, model.usual_rests(estimates, timeline, sliced.slices))
  design = Design {
    term_count: chosen.groups.size,
    rows: chosen.groups_by_mix,
    row_of: sliced.slices.map(slice => slice.mix),
  }

  found = robust.solve(design, sliced, min_power)
  Solution {
    model: chosen,
    costs: found.fit.costs.map(cost => whole_cost(cost)),
    standard_errors: design.standard_errors(sliced.slices, found.trust, found.fit),
    periods: found.periods,
    fitted_time: trusted_time(sliced, found.trust),
  }
}

fn trusted_time(sliced: Sliced, trust: [F64]) -> Int {
  var time = 0
  for at, slice in sliced.slices {
    if trust[at] == 1.0 { time += slice.span.length() }
  }

  time
}

// No fitted cost is above the highest reading, apart from rounding.
fn whole_cost(cost: F64) -> Cost {
  Cost.of(min(units.nearest(cost), units.max_power)) else panic("the solver gives no negative cost")
}
