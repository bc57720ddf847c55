// The depots that a gap needs, and the trips that stock them.
//
// A shuttle leaves the well full, tops up at each depot that it passes, and turns back at its own.
// It keeps just enough to get back to the one before, and lives off the depots on its way home.
part proofs/depots

import ./camel { Stop, has_water_for_legs, is_provisioned }
import ./crossing { Crossing, left_at, taken_at }
import ./plan { Offset }
import ./progress { Haul }

// Trips multiply from one depot to the next, so a bad plan can need more than an Int holds. No
// expedition could make this many, so a count stops here, and then means "at least this many".
pub const countless = 1_000_000_000_000

pub data Depot {
  mile: Offset,
  leg: Size,        // the miles from the depot before it, or from the well
  trips: Size = 0,  // the shuttles that have yet to set out for it
}

// Returns the depots that are needed, and the trips that each still needs. These are the `planned`
// ones, as far as the first from which a full load reaches the far well. Wherever the next of those
// is out of reach, the guide adds one, `stride` miles on.
pub fn survey(crossing: Crossing, planned: [Offset], stride: Offset) -> List<Depot> {
  require stride * 2 < crossing.capacity
  spec haul = Haul.of(crossing, planned, stride)
  claim haul.needs(result, crossing.stock())
  claim allows_for_shuttles(result, crossing) and allows_for_herd(result, crossing)

  var depots = List<Depot>(), last: Size = 0
  while crossing.gap.width - last > crossing.capacity {
    invariant last == mile_before(depots, depots.size)
    invariant every index, depot in depots {
      depot.mile - depot.leg == mile_before(depots, index)
        and 0 < 2 * depot.leg < crossing.capacity
        and crossing.gap.width - (depot.mile - depot.leg) > crossing.capacity
        and depot.mile <= last
        and depot.mile == haul.depot_after(depot.mile - depot.leg)
        and every nearer in 0..index { depots[nearer].mile < depot.mile }
    }

    var mile: Offset = last + stride
    if planned.first_where(depot => depot > last) is some(next) {
      if (next - last) * 2 < crossing.capacity { mile = next }
    }

    depots.push(Depot { mile, leg: mile - last })
    last = mile
  }

  count_trips(edit depots, crossing, proof_only(haul))
  depots
}

// Works back from the far end, since the shuttles to each depot drink from all of those before it.
fn count_trips(edit depots: [Depot], crossing: Crossing, haul: ProofOnly<Haul>) {
  proved require haul.is_of(crossing) and haul.has_sites(depots)
  claim haul.needs(depots, crossing.stock())
  claim allows_for_shuttles(depots, crossing) and allows_for_herd(depots, crossing)

  yet_to_cross = crossing.camels.count(camel => camel.destination() == 0)
  var passing_shuttles = 0
  for index in reverse 0..depots.size {
    // Only the trips change.
    invariant has_same_sites(depots, old depots) and passing_shuttles >= 0
    invariant passing_shuttles <= haul.shuttles_past(mile_before(depots, index), crossing.stock())

    // No depot so far asks for a trip that isn't needed.
    invariant every far in index..depots.size {
      depots[far].trips <= haul.trips_to(depots[far], crossing.stock())
    }

    invariant every far in index..depots.size { depots[far].trips <= passing_shuttles }

    // One that asks for none has the jars for the herd.
    invariant every far in index..depots.size {
      depots[far].trips > 0 or depots[far].can_water_herd(crossing)
    }

    invariant every far in index..depots.size {
      every near in index..far {
        if depots[far].trips > 0 and depots[near].trips == 0 {
          depots[near].stock_in(crossing.stock()) >= 2 * depots[near].leg
        }
      }
    }

    edit depot = depots[index]

    // A camel that's crossing replaces what it drank, but takes no more than it needs to finish.
    top_up = min(depot.leg, crossing.gap.width - depot.mile + depot.leg - crossing.capacity)
    needed = yet_to_cross * top_up + passing_shuttles * 2 * depot.leg
    pile = crossing.piles[depot.mile]
    missing = max(needed - (pile.jars - pile.reserved) - pile.expected, 0)
    trips = min(missing.ceil_div(crossing.capacity - 2 * depot.leg), countless)

    spec passing = haul.shuttles_past(depot.mile, crossing.stock())
    spec jars = depot.stock_in(crossing.stock())
    prove needed <= haul.herd_size * top_up + passing * 2 * depot.leg
    prove jars == pile.jars - pile.reserved + pile.expected

    // One trip fewer would leave the depot short.
    prove (trips - 1) * (crossing.capacity - 2 * depot.leg) < missing
    prove trips == 0 or (trips - 1) * (haul.capacity - 2 * depot.leg) < needed - jars
    prove trips <= haul.trips_over(depot.mile - depot.leg, depot.leg, passing, jars)
    depot.trips = trips
    passing_shuttles += trips
  }
}

// Whether this depot has the jars for one more shuttle to pass it, out and back.
pub fn Depot.can_water_shuttle(self, crossing: Crossing) -> Bool {
  proved require @mile < crossing.piles.size

  pile = crossing.piles[@mile]
  pile.jars - pile.reserved >= 2 * @leg
}

// The stops of a shuttle that leaves the well full, passes `on_the_way` and stocks `target`.
pub fn shuttle_trip(on_the_way: [Depot], target: Depot, capacity: Size) -> List<Stop> {
  proved require is_chain(on_the_way, capacity) and 0 < 2 * target.leg < capacity
  proved require target.mile - target.leg == mile_before(on_the_way, on_the_way.size)
  claim is_provisioned(0, capacity, result) and result[result.size - 1].mile == 0
  claim every stop in result { stop.mile <= target.mile and stop.leaves_with <= capacity }
  claim every mile: Size { taken_at(result, mile) == 2 * leg_to(on_the_way, mile) }
  claim every mile: Size {
    left_at(result, mile) == if mile == target.mile { capacity - 2 * target.leg } else { 0 }
  }

  var stops = on_the_way.map(depot => depot.outward_stop(capacity, leaves_with: capacity))
  stops.push(target.outward_stop(capacity, leaves_with: target.leg))
  for index, depot in reverse on_the_way {
    invariant has_water_for_legs(0, capacity, stops)
    invariant stops[stops.size - 1].mile - stops[stops.size - 1].leaves_with
      == mile_before(on_the_way, index)
    invariant stops[stops.size - 1].leaves_with > 0
    invariant every mile: Size {
      taken_at(stops, mile) == leg_to(on_the_way, mile) + leg_to(on_the_way[index..], mile)
    }

    stops.push(Stop { mile: depot.mile, arrives_with: 0, leaves_with: depot.leg })
  }

  stops.push(Stop { mile: 0, arrives_with: 0, leaves_with: 0 })
  stops
}

// The stops of a camel that crosses to the far well.
pub fn crossing_trip(depots: [Depot], width: Size, capacity: Size) -> List<Stop> {
  proved require width > 0 and spans(depots, width, capacity)
  claim is_provisioned(0, min(width, capacity), result) and result[result.size - 1].mile == width
  claim every stop in result { stop.mile <= width and stop.leaves_with <= capacity }
  claim every depot in depots {
    taken_at(result, depot.mile) == depot.top_up(width, capacity)
  }

  claim every mile: Size {
    taken_at(result, mile) == 0 or depots.any(depot => depot.mile == mile)
  }

  var stops = depots.map(depot => depot.outward_stop(capacity, min(capacity, width - depot.mile)))
  stops.push(Stop { mile: width, arrives_with: 0, leaves_with: 0 })
  proof one_way_trip_takes_once(stops)
  stops
}

fn Depot.outward_stop(self, capacity: Size, leaves_with: Size) -> Stop {
  proved require @leg <= capacity

  Stop { mile: @mile, arrives_with: capacity - @leg, leaves_with }
}
