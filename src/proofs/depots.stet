// The terms in which the supply line's claims describe its depots, and two lemmas about them.
part of supply_line

// Whether these depots lead from the near well to within one load of the far one, and no farther.
pub spec fn spans(depots: [Depot], width: Int, capacity: Int) -> Bool {
  is_chain(depots, capacity)
    and width - mile_before(depots, depots.size) <= capacity
    and every depot in depots { width - (depot.mile - depot.leg) > capacity }
}

// Whether a shuttle can walk to each depot from the one before, and back, with a jar to spare.
spec fn is_chain(depots: [Depot], capacity: Int) -> Bool {
  every index, depot in depots {
    depot.mile - depot.leg == mile_before(depots, index)
      and 0 < 2 * depot.leg < capacity
      and every nearer in 0..index { depots[nearer].mile < depot.mile }
  }
}

pub spec fn mile_before(depots: [Depot], index: Int) -> Int {
  if 0 < index <= depots.size { depots[index - 1].mile } else { 0 }
}

// Whether each depot that needs no more trips will have the jars for a shuttle that has to pass it.
pub spec fn allows_for_shuttles(depots: [Depot], crossing: Crossing) -> Bool {
  every far in 0..depots.size {
    every near in 0..far {
      if depots[far].trips > 0 and depots[near].trips == 0 {
        depots[near].stock_in(crossing.stock()) >= 2 * depots[near].leg
      }
    }
  }
}

// Whether each depot that needs no more trips will have the jars for the herd to pass it.
pub spec fn allows_for_herd(depots: [Depot], crossing: Crossing) -> Bool {
  every depot in depots { depot.trips > 0 or depot.can_water_herd(crossing) }
}

spec fn Depot.can_water_herd(self, crossing: Crossing) -> Bool {
  yet_to_cross = crossing.camels.count(camel => camel.destination() == 0)
  @stock_in(crossing.stock()) >= yet_to_cross * @top_up(crossing.gap.width, crossing.capacity)
}

// The jars that a camel takes from this depot on its way to the far well.
pub spec fn Depot.top_up(self, width: Int, capacity: Int) -> Int {
  min(@leg, width - @mile + @leg - capacity)
}

pub spec fn Depot.stock_in(self, stock: [Int]) -> Int { stock.get(@mile) else 0 }

// Whether the two lists differ only in their trips.
pub spec fn has_same_sites(depots: [Depot], others: [Depot]) -> Bool {
  depots.size == others.size and every index, depot in depots {
    depot.mile == others[index].mile and depot.leg == others[index].leg
  }
}

// Whether the depot at `target` needs a shuttle, and the jars for its way are in the sand.
pub spec fn can_stock(crossing: Crossing, depots: [Depot], target: Int) -> Bool {
  0 <= target < depots.size and depots[target].trips > 0 and every near in 0..target {
    crossing.piles.get(depots[near].mile) is some(pile)
      and pile.jars - pile.reserved >= 2 * depots[near].leg
  }
}

// The leg that ends at this mile, or 0 if there's no depot there.
pub spec fn leg_to(depots: [Depot], mile: Int) -> Int {
  depots.sum(depot => if depot.mile == mile { depot.leg } else { 0 })
}

pub proof fn one_leg_to_each_depot(depots: [Depot]) {
  require every far in 0..depots.size {
    every near in 0..far { depots[near].mile < depots[far].mile }
  }

  claim every depot in depots { leg_to(depots, depot.mile) == depot.leg }
  claim every mile: Size {
    leg_to(depots, mile) == 0 or depots.any(depot => depot.mile == mile)
  }

  if not depots.is_empty() { one_leg_to_each_depot(depots[..depots.size - 1]) }
}

proof fn one_way_trip_takes_once(stops: [Stop]) {
  require every far in 0..stops.size {
    every near in 0..far { stops[near].mile < stops[far].mile }
  }

  claim every stop in stops { taken_at(stops, stop.mile) == stop.jars_taken() }
  claim every mile: Size {
    taken_at(stops, mile) == 0 or stops.any(stop => stop.mile == mile)
  }

  if not stops.is_empty() { one_way_trip_takes_once(stops[..stops.size - 1]) }
}
