// How the quartermaster works out a plan for a gap.
import ./crossing { Crossing }
import ./dispatch { Guide }
import ./forecast { Forecast }
import ./plan { Offset, Plan }
import ./road { Gap }

// The gap that a plan is tried on, and the loads and the guide that it would have there.
pub data Trial { gap: Gap, capacity: Size, stride: Offset }

// In the gap that the herd is in, the guide keeps the stride that it had on arrival.
pub fn Trial.new(gap: Gap, crossing: Crossing, guide: Guide) -> Trial {
  guide_there = if gap == crossing.gap { guide } else { Guide.for_capacity(crossing.capacity) }
  Trial { gap, capacity: crossing.capacity, stride: guide_there.stride }
}

pub fn Trial.forecast(self, plan: Plan) -> Forecast {
  forecast.of_plan(plan, @gap, @capacity, @stride)
}

// Plans are ranked by their hours, and then by their jars. Less is better.
fn Trial.cost(self, plan: Plan) -> (Size, Size) {
  outlook = @forecast(plan)
  (outlook.min_hours, outlook.jars)
}

pub spec fn is_better(one: Forecast, other: Forecast) -> Bool {
  one.min_hours < other.min_hours or (one.min_hours == other.min_hours and one.jars < other.jars)
}

// Returns the draft for this plan's herd, or none if it's no better than the plan.
pub fn improve(plan: Plan, trial: Trial) -> Plan? {
  claim if result is some(better) {
    better.routes.size == plan.routes.size
      and is_better(trial.forecast(better), trial.forecast(plan))
  }

  var best: Plan? = none, cost_to_beat = trial.cost(plan)

  // The widest spacing comes first, so that it wins a tie.
  for spacing in reverse 1..=(trial.capacity - 1) / 2 {
    invariant cost_to_beat == trial.cost(best else plan)
    invariant best is none or cost_to_beat < trial.cost(plan)

    candidate = with_spacing(plan, spacing, trial)
    cost = trial.cost(candidate)
    if cost < cost_to_beat { (best, cost_to_beat) = (candidate, cost) }
  }

  best
}

// The same herd, with a depot at each multiple of `spacing`, and each camel in turn put where the
// crossing is held up.
fn with_spacing(plan: Plan, spacing: Offset, trial: Trial) -> Plan {
  claim result.routes.size == plan.routes.size

  var spaced = plan.without_depots(), last: Size = 0
  while trial.gap.width - last > trial.capacity {
    last += spacing
    spaced.place_depot(last)
  }

  for _ in 0..plan.herd_size() {
    // A gap that needs no depots has no work for a camel.
    mile = trial.forecast(spaced).slowest_mile() else break
    if not spaced.assign_camel(mile) { panic("each camel is given out once") }
  }

  spaced
}
