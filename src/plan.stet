// The player's standing orders, which apply to every gap that's too wide for one load.
import json { Json }

// A number of miles past the last well.
pub type Offset = Size where it >= 1

pub type Plan {
  pub readonly depots: List<Offset> = [],

  // For each camel, the depot that it shuttles to from the well, or none if it's spare.
  pub readonly routes: List<Offset?> = [],
}
  claim every i in 1..@depots.size { @depots[i - 1] < @depots[i] }

  // allow(slow-guard): there are a few dozen camels and depots.
  claim every route in @routes {
    if route is some(mile) { @depots.has(mile) }
  }

pub Plan is Json

pub fn Plan.new() -> Plan { Plan {} }

pub fn Plan.herd_size(self) -> Size { @routes.size }
pub fn Plan.spare_camels(self) -> Size { @routes.count(route => route is none) }
pub fn Plan.camels_on(self, mile: Offset) -> Size { @routes.count(route => route == mile) }

// The same herd, with everything left to the guide.
pub fn Plan.without_depots(self) -> Plan { Plan { routes: List.filled(@routes.size, none) } }

// The same plan for a herd of this size. New camels are spare, and extra ones go as in a sale.
pub fn Plan.for_herd(self, herd_size: Size) -> Plan {
  claim result.routes.size == herd_size and result.depots == @depots
  claim herd_size < @routes.size or result.only_adds_spares_to(self)

  var fitted = self
  while fitted.routes.size > herd_size { _ = fitted.remove_camel() }
  fitted.routes.grow_to(herd_size, none)
  fitted
}

// Whether this is the `earlier` plan, apart from any camels that have joined it as spares.
pub spec fn Plan.only_adds_spares_to(self, earlier: Plan) -> Bool {
  @depots == earlier.depots
    and @routes.size >= earlier.routes.size
    and every index, route in @routes {
      if index < earlier.routes.size { route == earlier.routes[index] } else { route is none }
    }
}

pub fn Plan.add_camel(edit self) { @routes.push(none) }

// Takes out the last spare camel, or else the last on the farthest route. Returns its position.
pub fn Plan.remove_camel(edit self) -> Size {
  require not @routes.is_empty()
  claim @is_one_sale_after(old self)
  claim result <= @routes.size and @routes == (old @routes)[..result] + (old @routes)[result + 1..]

  var chosen: Size = 0
  for index, route in @routes {
    invariant every passed in 0..index { not goes_before(@routes[passed], @routes[chosen]) }

    if not goes_before(@routes[chosen], route) { chosen = index }
  }

  _ = @routes.remove(chosen)
  chosen
}

// Whether this is the `earlier` plan without one camel. That one was spare, or else none was and it
// was on the farthest route.
pub spec fn Plan.is_one_sale_after(self, earlier: Plan) -> Bool {
  @depots == earlier.depots and any index, gone in earlier.routes {
    @routes == earlier.routes[..index] + earlier.routes[index + 1..]
      and if gone is some(farthest) {
        every route in earlier.routes { route is some(mile) and mile <= farthest }
      } else {
        true
      }
  }
}

// Whether a camel on this route is given up sooner than one on the other.
fn goes_before(route: Offset?, other: Offset?) -> Bool {
  other_mile = other else return false
  mile = route else return true
  mile > other_mile
}

pub fn Plan.place_depot(edit self, mile: Offset) {
  claim @depots.has(mile) and @routes == old @routes

  if @depots.has(mile) { return }
  @depots.insert(@depots.find_where(depot => depot > mile) else @depots.size, mile)
}

// The camels that were on its route become spare.
pub fn Plan.remove_depot(edit self, mile: Offset) {
  claim not @depots.has(mile) and @routes.size == (old @routes).size

  @routes = @routes.map(route => if route == mile { none } else { route })
  if @depots.find(mile) is some(index) { _ = @depots.remove(index) }
}

// Puts a spare camel on the route to this mile, which gets a depot if it has none. Returns false if
// no camel is spare.
pub fn Plan.assign_camel(edit self, mile: Offset) -> Bool {
  claim @routes.size == (old @routes).size

  index = @routes.find_where(route => route is none) else return false
  @place_depot(mile)
  @routes[index] = mile
  true
}

// Takes a camel off the route to this mile. Returns false if there's none on it.
pub fn Plan.release_camel(edit self, mile: Offset) -> Bool {
  claim @routes.size == (old @routes).size

  index = @routes.find_last_where(route => route == mile) else return false
  @routes[index] = none
  true
}
