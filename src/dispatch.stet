// Who sets out, and when. This only proposes trips: `Crossing.send` decides whether they're safe.
import ./camel { Stop }
import ./crossing { Crossing, is_booked }
import ./plan { Offset, Plan }
import ./progress { Haul }
import ./supply_line { Depot, can_stock, mile_before, spans }

// The guide stocks the depots that no route serves, leading one camel at a time. That's slow, but
// it means that no plan leaves the expedition stuck.
pub data Guide {
  // How far apart the guide puts depots. It's fixed for the whole gap, so that buying saddles
  // doesn't move them away from the jars that are already there.
  stride: Offset,

  // The one camel that he's leading is in the herd or among the sold camels. These are two fields
  // because saves have them so, and the methods below keep that from the rest of the code.
  leading: Size? = none,
  leading_sold: Size? = none,
}

pub fn Guide.for_capacity(capacity: Size) -> Guide {
  require capacity >= 3

  Guide { stride: capacity / 3 }
}

fn Guide.is_leading(self) -> Bool { @leading is not none or @leading_sold is not none }

// Whether any camel that he's leading is one of this crossing's.
pub fn Guide.belongs_to(self, crossing: Crossing) -> Bool {
  if @leading is some(led) and led >= crossing.camels.size { return false }
  if @leading_sold is some(led) and led >= crossing.sold.size { return false }
  true
}

fn Guide.lead(edit self, index: Size) { @leading = index }

fn Guide.let_go_if_home(edit self, crossing: Crossing) {
  proved require @belongs_to(crossing)

  if @leading is some(led) and crossing.camels[led].is_resting() { @leading = none }
  if @leading_sold is some(led) and crossing.sold[led].is_resting() { @leading_sold = none }
}

// Keeps the guide with his camel, now that the one at `index` has left the herd. `sold_index` is
// that one's position among the sold camels, if it's out.
pub fn Guide.note_sale(edit self, index: Size, sold_index: Size?) {
  led = @leading else return
  if led == index { (@leading, @leading_sold) = (none, sold_index) }
  if led > index { @leading = led - 1 }
}

// The position in `depots` of the one that a camel on this route stocks. If the gap is too narrow
// to need the route's own depot, that's the last one.
pub fn depot_served(depots: [Depot], route: Offset) -> Size {
  require not depots.is_empty()

  depots.find_where(depot => depot.mile == route) else (depots.size - 1)
}

// Whether all that has happened to the herd is that some camels that were waiting have set out.
pub spec fn has_only_departures(now: Crossing, earlier: Crossing) -> Bool {
  now.gap == earlier.gap
    and now.capacity == earlier.capacity
    and now.drunk == earlier.drunk
    and now.sold == earlier.sold
    and now.piles.map(pile => pile.jars) == earlier.piles.map(pile => pile.jars)
    and now.camels.size == earlier.camels.size
    and every index, camel in now.camels {
      camel == earlier.camels[index]
        or (earlier.camels[index].is_waiting() and camel.mile == 0 and not camel.is_resting())
    }
}

// Sends out each camel that's waiting at the near well and has something to do.
pub fn send_camels(edit crossing: Crossing, plan: Plan, edit guide: Guide) {
  require plan.routes.size >= crossing.camels.size
  proved require guide.stride * 2 < crossing.capacity
  proved require guide.belongs_to(crossing)
  proved require crossing.is_herd_together()
  proved require crossing.has_herd_left() or plan.routes.size == crossing.camels.size
  claim has_only_departures(crossing, old crossing) and guide.stride == old guide.stride
  claim crossing.is_herd_together()
  claim guide.belongs_to(crossing)

  // Whatever the plan, there's work for at least one camel.
  claim crossing.is_anyone_out() or (old crossing).is_finished()

  // No trip is in vain.
  spec haul = Haul.of(old crossing, plan.depots, old guide.stride)
  claim crossing == old crossing
    or haul.departures_left(crossing) < haul.departures_left(old crossing)

  guide.let_go_if_home(crossing)
  if not crossing.camels.any(camel => camel.is_waiting()) { return }

  var depots = supply_line.survey(crossing, plan.depots, guide.stride)
  if depots.all(depot => depot.trips == 0) { return send_herd_across(edit crossing, depots) }

  served = plan.routes.map(route => route.map(mile => depot_served(depots, mile)))

  // If every camel is at home, the nearest depot that's short of jars can be reached.
  spec nearest = depots.find_where(depot => depot.trips > 0) else 0
  prove crossing.is_anyone_out() or crossing.piles.all(pile => pile.expected == 0)
  prove crossing.is_anyone_out() or can_stock(crossing, depots, nearest)

  // The farthest depots come first, since they need all of the others to be stocked at once.
  for target in reverse 0..depots.size {
    invariant has_only_departures(crossing, old crossing) and not crossing.has_herd_left()
    invariant haul.needs(depots, crossing.stock())
    invariant crossing == old crossing
      or haul.departures_left(crossing) < haul.departures_left(old crossing)
    invariant crossing.is_anyone_out() or can_stock(crossing, depots, nearest)
    invariant crossing.is_anyone_out() or nearest < target or not served.has(nearest)

    for index in 0..crossing.camels.size {
      invariant has_only_departures(crossing, old crossing) and not crossing.has_herd_left()
      invariant haul.needs(depots, crossing.stock())
      invariant crossing == old crossing
        or haul.departures_left(crossing) < haul.departures_left(old crossing)
      invariant crossing.is_anyone_out() or can_stock(crossing, depots, nearest)
      invariant crossing.is_anyone_out() or nearest <= target or not served.has(nearest)
      invariant crossing.is_anyone_out()
        or nearest != target
        or every passed in 0..index { served[passed] != nearest }

      if served[index] == target and crossing.camels[index].is_waiting() {
        if not is_worth_a_trip(crossing, depots, target) { break }
        send_shuttle(edit crossing, edit depots, index, target, proof_only(haul))
      }
    }
  }

  if guide.is_leading() { return }
  index = camel_for_guide(crossing, plan) else return
  for target in reverse 0..depots.size {
    invariant crossing.is_anyone_out() or nearest < target

    if not served.has(target) and is_worth_a_trip(crossing, depots, target) {
      send_shuttle(edit crossing, edit depots, index, target, proof_only(haul))
      guide.lead(index)
      return
    }
  }
}

// Whether this depot needs more jars, and those before it can water a shuttle.
fn is_worth_a_trip(crossing: Crossing, depots: [Depot], target: Size) -> Bool {
  proved require target < depots.size and spans(depots, crossing.gap.width, crossing.capacity)
  claim result == can_stock(crossing, depots, target)

  depots[target].trips > 0 and depots[..target].all(depot => depot.can_water_shuttle(crossing))
}

// A spare camel if one is waiting, or else one whose route has nothing for it to do.
fn camel_for_guide(crossing: Crossing, plan: Plan) -> Size? {
  proved require plan.routes.size >= crossing.camels.size

  for index, camel in crossing.camels {
    if camel.is_waiting() and plan.routes[index] is none { return index }
  }

  crossing.camels.find_where(camel => camel.is_waiting())
}

fn send_shuttle(
  edit crossing: Crossing,
  edit depots: [Depot],
  index: Size,
  target: Size,
  haul: ProofOnly<Haul>,
) {
  proved require index < crossing.camels.size and crossing.camels[index].is_waiting()
  proved require not crossing.has_herd_left() and can_stock(crossing, depots, target)
  proved require haul.is_of(crossing) and haul.needs(depots, crossing.stock())
  claim has_only_departures(crossing, old crossing) and haul.needs(depots, crossing.stock())
  claim haul.departures_left(crossing) == haul.departures_left(old crossing) - 1
  claim crossing.is_anyone_out() and not crossing.has_herd_left()

  stops = supply_line.shuttle_trip(depots[..target], depots[target], crossing.capacity)
  proof supply_line.one_leg_to_each_depot(depots[..target])
  send(edit crossing, index, crossing.capacity, stops)
  proof progress.shuttle_makes_progress(
    haul,
    depots,
    target,
    crossing.stock(),
    (old crossing).stock(),
  )
  depots[target].trips -= 1
}

// The herd crosses together, once the last shuttle is home.
fn send_herd_across(edit crossing: Crossing, depots: [Depot]) {
  proved require not crossing.has_herd_left() and not crossing.camels.is_empty()
  proved require spans(depots, crossing.gap.width, crossing.capacity)
  proved require depots.all(depot => depot.trips == 0)
    and supply_line.allows_for_herd(depots, crossing)
  claim has_only_departures(crossing, old crossing)
  claim crossing.is_anyone_out() and crossing.is_herd_together()
  claim crossing == old crossing or crossing.has_herd_left()

  if crossing.camels.any(camel => camel.destination() == 0 and not camel.is_resting()) { return }
  if crossing.is_sold_camel_out() { return }
  prove crossing.piles.all(pile => pile.expected == 0)
  prove crossing.camels.count(camel => camel.destination() == 0) == crossing.camels.size
  stops = supply_line.crossing_trip(depots, crossing.gap.width, crossing.capacity)
  water = min(crossing.gap.width, crossing.capacity)
  for index in 0..crossing.camels.size {
    invariant has_only_departures(crossing, old crossing)
    invariant every gone in 0..index {
      crossing.camels[gone].destination() == crossing.gap.width
        and not crossing.camels[gone].is_resting()
    }

    invariant every later in index..crossing.camels.size { crossing.camels[later].is_waiting() }
    invariant every depot in depots {
      crossing.piles[depot.mile].jars - crossing.piles[depot.mile].reserved
        >= (crossing.camels.size - index) * depot.top_up(crossing.gap.width, crossing.capacity)
    }

    if crossing.camels[index].is_waiting() { send(edit crossing, index, water, stops) }
  }
}

fn send(edit crossing: Crossing, index: Size, water: Size, take stops: List<Stop>) {
  proved require index < crossing.camels.size and crossing.camels[index].is_waiting()
  proved require crossing.is_safe(0, water, stops)

  // Every trip that's proposed is safe, so the panic is never reached.
  claim Crossing.send never returned false
  claim is_booked(crossing.piles, old crossing.piles, old stops)
  claim has_only_departures(crossing, old crossing) and crossing.camels[index].stops == old stops
  claim crossing.camels == (old crossing.camels).with_item_at(index, crossing.camels[index])

  if not crossing.send(index, water, stops) { panic("the supply line proposed an unsafe trip") }
}
