import ./helpers { plan_of }

test "depots are kept in order, once each" {
  var plan = Plan.new()
  for mile in [5, 2, 9, 5] { plan.place_depot(mile) }
  expect plan.depots == [2, 5, 9]
}

test "a route needs a spare camel, and gets a depot" {
  var plan = plan_of(spares: 2)
  expect plan.assign_camel(3) and plan.assign_camel(3)
  expect not plan.assign_camel(6)
  expect plan.depots == [3] and plan.camels_on(3) == 2 and plan.spare_camels() == 0
}

test "a camel that's taken off a route is spare, and the depot stays" {
  var plan = plan_of(spares: 1)
  expect plan.assign_camel(3)
  expect not plan.release_camel(4)
  expect plan.release_camel(3)
  expect plan.depots == [3] and plan.spare_camels() == 1
}

test "removing a depot frees its camels and no others" {
  var plan = plan_of(spares: 3)
  for mile in [2, 4, 2] { expect plan.assign_camel(mile) }
  plan.remove_depot(2)
  expect plan.depots == [4] and plan.routes == [none, 4, none]
}

// Its routes are out of order, and its farthest depot has no camel.
fn jumbled_plan() -> Plan {
  Plan { depots: [2, 4, 6, 9], routes: [4, none, 6, 2, none, 4, 2] }
}

test "spare camels go first, then those on the farthest route, and the depots stay" {
  var plan = jumbled_plan()
  for position in [4, 1, 1, 2, 0, 1, 0] { expect plan.remove_camel() == position }
  expect plan == Plan { depots: [2, 4, 6, 9] }
}

test "a plan is fitted to a larger herd or a smaller one" {
  plan = jumbled_plan()
  expect plan.for_herd(7) == plan
  expect plan.for_herd(8).routes == [4, none, 6, 2, none, 4, 2, none]
  expect plan.for_herd(5).routes == [4, 6, 2, 4, 2]
  expect plan.for_herd(3) == Plan { depots: plan.depots, routes: [4, 2, 2] }
}
