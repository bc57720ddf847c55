// What a plan would cost in a gap, starting with no jars in the sand.
import ./dispatch
import ./expedition
import ./plan { Offset, Plan }
import ./road { Gap }
import ./supply_line

pub data Workload {
  mile: Offset,
  trips: Size,
  camels: Size,              // 0 if it's left to the guide
  hours: Size,               // of walking, for each of those camels or for the guide
  is_slowest: Bool = false,  // whether it holds up the crossing
}

pub data Forecast {
  depots: List<Workload>,
  jars: Size,
  min_hours: Size,  // Camels also wait for one another's deliveries, so it usually takes longer.
}

pub fn of_plan(plan: Plan, gap: Gap, capacity: Size, stride: Offset) -> Forecast {
  needed = supply_line.survey(expedition.camp_before(gap, capacity, plan), plan.depots, stride)
  if needed.is_empty() {
    return Forecast { depots: [], jars: plan.herd_size() * gap.width, min_hours: gap.width }
  }

  served = plan.routes.map(route => route.map(mile => dispatch.depot_served(needed, mile)))
  var depots = List<Workload>(), guide_hours = 0, route_hours = 0
  for index, depot in needed {
    camels = served.count(target => target == index)
    hours = depot.trips.ceil_div(max(camels, 1)) * 2 * depot.mile
    if camels == 0 { guide_hours += hours } else { route_hours = max(route_hours, hours) }
    depots.push(Workload { mile: depot.mile, trips: depot.trips, camels, hours })
  }

  stocking_hours = max(guide_hours, route_hours)
  for edit depot in depots {
    depot.is_slowest = stocking_hours == if depot.camels == 0 { guide_hours } else { depot.hours }
  }

  // Every shuttle leaves the well full, and so does each camel when it crosses.
  loads = needed.sum(depot => depot.trips) + plan.herd_size()
  Forecast { depots, jars: loads * capacity, min_hours: stocking_hours + gap.width }
}

// If it is, the jars and the hours are too low.
pub fn Forecast.is_countless(self) -> Bool {
  @depots.any(depot => depot.trips == supply_line.countless)
}

// Of the depots that hold up the crossing, the one with the most hours, and then the nearest.
pub fn Forecast.slowest_mile(self) -> Offset? {
  @depots.max_by(depot => (depot.is_slowest, depot.hours))?.mile
}
