// Finds the costs that best explain a recording.
import ./fit { Design }
import ./model { Model }
import ./phone_log { Timeline }
import ./profile { Profile }
import ./slices { Sliced }
import ./units { Cost }

pub data Solution {
  model: Model,
  costs: List<Cost>,            // what each group adds to the power
  standard_errors: List<F64>?,  // none if there's too little data to say
}

pub fn solve(estimates: Profile, timeline: Timeline, sliced: Sliced) -> Solution {
  chosen = Model(timeline, sliced.slices, model.usual_rests(estimates, timeline, sliced.slices))
  design = Design {
    term_count: chosen.groups.size,
    rows: chosen.groups_by_mix,
    row_of: sliced.slices.map(slice => slice.mix),
  }

  trust = List.filled(sliced.slices.size, 1.0)
  fitted = design.fit(sliced.slices, trust)
  Solution {
    model: chosen,
    costs: fitted.costs.map(cost => whole_cost(cost)),
    standard_errors: design.standard_errors(sliced.slices, trust, fitted),
  }
}

// No fitted cost is above the highest reading, apart from rounding.
fn whole_cost(cost: F64) -> Cost {
  Cost.of(min(units.nearest(cost), units.max_power)) else panic("the solver gives no negative cost")
}
