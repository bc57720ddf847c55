// Who sets out, and when. This only proposes trips: `Crossing.send` decides whether they're safe.
import ./camel { Stop }
import ./crossing { Crossing }
import ./plan { Offset, Plan }
import ./supply_line { Depot }

// The guide stocks the depots that no route serves, leading one camel at a time. That's slow, but
// it means that no plan leaves the expedition stuck.
pub data Guide {
  // How far apart the guide puts depots. It's fixed for the whole gap, so that buying saddles
  // doesn't move them away from the jars that are already there.
  stride: Offset,
  leading: Size? = none,  // a position in the herd
}

pub fn Guide.for_capacity(capacity: Size) -> Guide {
  require capacity >= 3

  Guide { stride: capacity / 3 }
}

// The position in `depots` of the one that a camel on this route stocks. If the gap is too narrow
// to need the route's own depot, that's the last one.
pub fn depot_served(depots: [Depot], route: Offset) -> Size {
  require not depots.is_empty()

  depots.find_where(depot => depot.mile == route) else (depots.size - 1)
}

// Sends out each camel that's waiting at the near well and has something to do.
pub fn send_camels(edit crossing: Crossing, plan: Plan, edit guide: Guide) {
  require plan.routes.size >= crossing.camels.size
  claim crossing.gap == old crossing.gap and crossing.capacity == old crossing.capacity
  claim crossing.camels.size == (old crossing.camels).size and guide.stride == old guide.stride
  claim every index, camel in old crossing.camels {
    camel.is_waiting() or crossing.camels[index] == camel
  }

  if guide.leading is some(led) and crossing.camels[led].is_resting() { guide.leading = none }
  if not crossing.camels.any(camel => camel.is_waiting()) { return }

  var depots = supply_line.survey(crossing, plan.depots, guide.stride)
  if depots.all(depot => depot.trips == 0) { return send_herd_across(edit crossing, depots) }

  served = plan.routes.map(route => route.map(mile => depot_served(depots, mile)))

  // The farthest depots come first, since they need all of the others to be stocked at once.
  for target in reverse 0..depots.size {
    for index in 0..crossing.camels.size {
      if served[index] == target and crossing.camels[index].is_waiting() {
        if not is_worth_a_trip(crossing, depots, target) { break }
        send_shuttle(edit crossing, edit depots, index, target)
      }
    }
  }

  if guide.leading is not none { return }
  index = camel_for_guide(crossing, plan) else return
  for target in reverse 0..depots.size {
    if not served.has(target) and is_worth_a_trip(crossing, depots, target) {
      send_shuttle(edit crossing, edit depots, index, target)
      guide.leading = index
      return
    }
  }
}

// Whether this depot needs more jars, and those before it can water a shuttle.
fn is_worth_a_trip(crossing: Crossing, depots: [Depot], target: Size) -> Bool {
  depots[target].trips > 0 and depots[..target].all(depot => depot.can_water_shuttle(crossing))
}

// A spare camel if one is waiting, or else one whose route has nothing for it to do.
fn camel_for_guide(crossing: Crossing, plan: Plan) -> Size? {
  for index, camel in crossing.camels {
    if camel.is_waiting() and plan.routes[index] is none { return index }
  }

  crossing.camels.find_where(camel => camel.is_waiting())
}

fn send_shuttle(edit crossing: Crossing, edit depots: [Depot], index: Size, target: Size) {
  stops = supply_line.shuttle_trip(depots[..target], depots[target], crossing.capacity)
  send(edit crossing, index, crossing.capacity, stops)
  depots[target].trips -= 1
}

// The herd crosses together, once the last shuttle is home.
fn send_herd_across(edit crossing: Crossing, depots: [Depot]) {
  if crossing.camels.any(camel => camel.destination() == 0 and not camel.is_resting()) { return }
  stops = supply_line.crossing_trip(depots, crossing.gap.width, crossing.capacity)
  water = min(crossing.gap.width, crossing.capacity)
  for index in 0..crossing.camels.size {
    if crossing.camels[index].is_waiting() { send(edit crossing, index, water, stops) }
  }
}

fn send(edit crossing: Crossing, index: Size, water: Size, take stops: List<Stop>) {
  if not crossing.send(index, water, stops) { panic("the supply line proposed an unsafe trip") }
}
