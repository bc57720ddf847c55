// A count of the trips that a gap still needs, to prove that the expedition gets across it. None of
// this is built, so unlike the supply line's own count, it never has to stop at `countless`.
import ./crossing { Crossing }
import ./plan { Offset }
import ./supply_line { Depot, mile_before, spans }

// What stays the same in a gap until the next order.
pub spec data Haul {
  planned: List<Offset>,
  stride: Offset,
  width: Size,
  capacity: Size,
  herd_size: Int,
}

pub spec fn Haul.of(crossing: Crossing, planned: [Offset], stride: Offset) -> Haul {
  Haul {
    planned,
    stride,
    width: crossing.gap.width,
    capacity: crossing.capacity,
    herd_size: crossing.camels.size,
  }
}

pub spec fn Haul.is_of(self, crossing: Crossing) -> Bool {
  @width == crossing.gap.width
    and @capacity == crossing.capacity
    and @herd_size == crossing.camels.size
}

// The shuttles that have yet to set out, and one more for the herd.
pub spec fn Haul.departures_left(self, crossing: Crossing) -> Int {
  claim result >= 0

  if crossing.has_herd_left() { 0 } else { 1 + @shuttles_past(0, crossing.stock()) }
}

// The shuttles that have yet to set out for depots beyond the one at this mile.
pub spec fn Haul.shuttles_past(self, mile: Int, stock: [Int]) -> Int {
  decreases max(@width - mile, 0)
  claim result >= 0

  if @width - mile <= @capacity { return 0 }
  next = @depot_after(mile)
  passing = @shuttles_past(next, stock)
  passing + @trips_over(mile, next - mile, passing, stock.get(next) else 0)
}

// The trips to a depot that's `leg` miles past `mile` and has these jars, if this many shuttles
// have yet to pass it.
pub spec fn Haul.trips_over(self, mile: Int, leg: Int, passing: Int, jars: Int) -> Int {
  claim result >= 0

  needed = @herd_size * min(leg, @width - mile - @capacity) + passing * 2 * leg
  max(needed - jars, 0).ceil_div(max(@capacity - 2 * leg, 1))
}

pub spec fn Haul.depot_after(self, mile: Int) -> Int {
  claim result > mile

  next = @planned.first_where(depot => depot > mile) else return mile + @stride
  if (next - mile) * 2 < @capacity { next } else { mile + @stride }
}

// Whether these are the depots that it calls for.
pub spec fn Haul.has_sites(self, depots: [Depot]) -> Bool {
  spans(depots, @width, @capacity)
    and every depot in depots { depot.mile == @depot_after(depot.mile - depot.leg) }
}

pub spec fn Haul.trips_to(self, depot: Depot, stock: [Int]) -> Int {
  @shuttles_past(depot.mile - depot.leg, stock) - @shuttles_past(depot.mile, stock)
}

// Whether these are its depots, and none asks for a trip that isn't needed.
pub spec fn Haul.needs(self, depots: [Depot], stock: [Int]) -> Bool {
  @has_sites(depots) and every depot in depots { depot.trips <= @trips_to(depot, stock) }
}

// Whether the stock has gone from `earlier` to `now` by sending one shuttle to `target`.
pub spec fn Haul.has_sent(self, depots: [Depot], target: Int, now: [Int], earlier: [Int]) -> Bool {
  every index, depot in depots {
    depot.stock_in(now) - depot.stock_in(earlier)
      == if index < target {
        -2 * depot.leg
      } else if index == target {
        @capacity - 2 * depot.leg
      } else {
        0
      }
  }
}

// Sending a shuttle that's needed leaves its depot with one trip fewer to go. The jars that it
// takes on its way were allowed for, so no other depot needs more.
pub proof fn shuttle_makes_progress(
  haul: Haul,
  depots: [Depot],
  target: Int,
  now: [Int],
  earlier: [Int],
) {
  require 0 <= target < depots.size and haul.has_sites(depots)
  require haul.trips_to(depots[target], earlier) > 0 and haul.has_sent(depots, target, now, earlier)
  claim haul.shuttles_past(0, now) == haul.shuttles_past(0, earlier) - 1
  claim every at, depot in depots {
    haul.trips_to(depot, now) == haul.trips_to(depot, earlier) - if at == target { 1 } else { 0 }
  }

  prove every first in 0..=depots.size {
    haul.shuttles_past(mile_before(depots, first), now)
      == haul.shuttles_past(mile_before(depots, first), earlier)
        - if first <= target { 1 } else { 0 }
  } by {
    one_shuttle_fewer(haul, depots, target, now, earlier, first)
  }

  prove mile_before(depots, 0) == 0
}

// The induction for that, which works back from the far well to the `first` depot.
proof fn one_shuttle_fewer(
  haul: Haul,
  depots: [Depot],
  target: Int,
  now: [Int],
  earlier: [Int],
  first: Int,
) {
  require 0 <= target < depots.size and 0 <= first <= depots.size and haul.has_sites(depots)
  require haul.trips_to(depots[target], earlier) > 0 and haul.has_sent(depots, target, now, earlier)
  decreases depots.size - first
  claim haul.shuttles_past(mile_before(depots, first), now)
    == haul.shuttles_past(mile_before(depots, first), earlier) - if first <= target { 1 } else { 0 }

  if first < depots.size {
    one_shuttle_fewer(haul, depots, target, now, earlier, first + 1)
    depot = depots[first]
    passing = haul.shuttles_past(depot.mile, earlier)
    shuttle_is_allowed_for(
      haul,
      depot.mile - depot.leg,
      depot.leg,
      passing,
      depot.stock_in(earlier),
    )
  }
}

proof fn shuttle_is_allowed_for(haul: Haul, mile: Int, leg: Int, passing: Int, jars: Int) {
  require 0 < 2 * leg < haul.capacity

  spec trips = haul.trips_over(mile, leg, passing, jars)
  claim haul.trips_over(mile, leg, passing - 1, jars - 2 * leg) == trips
  claim trips == 0
    or haul.trips_over(mile, leg, passing, jars + haul.capacity - 2 * leg) == trips - 1
}
