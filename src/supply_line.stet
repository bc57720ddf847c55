// The depots that a gap needs, and the trips that stock them.
//
// A shuttle leaves the well full, tops up at each depot that it passes, and turns back at its own.
// It keeps just enough to get back to the one before, and lives off the depots on its way home.
import ./camel { Stop }
import ./crossing { Crossing }
import ./plan { Offset }

// Trips multiply from one depot to the next, so a bad plan can need more than an Int holds. No
// expedition could make this many, so a count stops here, and then means "at least this many".
pub const countless = 1_000_000_000_000

pub data Depot {
  mile: Offset,
  leg: Size,        // the miles from the depot before it, or from the well
  trips: Size = 0,  // the shuttles that have yet to set out for it
}

// Returns the depots that are needed, and the trips that each still needs. These are the `planned`
// ones, as far as the first from which a full load reaches the far well. Wherever the next of those
// is out of reach, the guide adds one, `stride` miles on.
pub fn survey(crossing: Crossing, planned: [Offset], stride: Offset) -> List<Depot> {
  require stride * 2 < crossing.capacity

  var depots = List<Depot>(), last: Size = 0
  while crossing.gap.width - last > crossing.capacity {
    var mile: Offset = last + stride
    if planned.first_where(depot => depot > last) is some(next) {
      if (next - last) * 2 < crossing.capacity { mile = next }
    }

    depots.push(Depot { mile, leg: mile - last })
    last = mile
  }

  count_trips(edit depots, crossing)
  depots
}

// Works back from the far end, since the shuttles to each depot drink from all of those before it.
fn count_trips(edit depots: [Depot], crossing: Crossing) {
  yet_to_cross = crossing.camels.count(camel => camel.destination() == 0)
  var passing_shuttles = 0
  for index in reverse 0..depots.size {
    edit depot = depots[index]

    // A camel that's crossing replaces what it drank, but takes no more than it needs to finish.
    top_up = min(depot.leg, crossing.gap.width - depot.mile + depot.leg - crossing.capacity)
    needed = yet_to_cross * top_up + passing_shuttles * 2 * depot.leg
    pile = crossing.piles[depot.mile]
    missing = max(needed - (pile.jars - pile.reserved) - pile.expected, 0)
    depot.trips = min(missing.ceil_div(crossing.capacity - 2 * depot.leg), countless)
    passing_shuttles += depot.trips
  }
}

// Whether this depot has the jars for one more shuttle to pass it, out and back.
pub fn Depot.can_water_shuttle(self, crossing: Crossing) -> Bool {
  pile = crossing.piles[@mile]
  pile.jars - pile.reserved >= 2 * @leg
}

// The stops of a shuttle that leaves the well full, passes `on_the_way` and stocks `target`.
pub fn shuttle_trip(on_the_way: [Depot], target: Depot, capacity: Size) -> List<Stop> {
  var stops = on_the_way.map(depot => depot.outward_stop(capacity, leaves_with: capacity))
  stops.push(target.outward_stop(capacity, leaves_with: target.leg))
  for depot in reverse on_the_way {
    stops.push(Stop { mile: depot.mile, arrives_with: 0, leaves_with: depot.leg })
  }

  stops.push(Stop { mile: 0, arrives_with: 0, leaves_with: 0 })
  stops
}

// The stops of a camel that crosses to the far well.
pub fn crossing_trip(depots: [Depot], width: Size, capacity: Size) -> List<Stop> {
  var stops = depots.map(depot => depot.outward_stop(capacity, min(capacity, width - depot.mile)))
  stops.push(Stop { mile: width, arrives_with: 0, leaves_with: 0 })
  stops
}

fn Depot.outward_stop(self, capacity: Size, leaves_with: Size) -> Stop {
  Stop { mile: @mile, arrives_with: capacity - @leg, leaves_with }
}
