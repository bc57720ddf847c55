import ./expedition { Expedition }
import ./helpers { gap_after, obey, pass_hour, plan_of }

test "the forecast shows each depot's trips, and who makes them" {
  forecast = of_plan(plan_of([2, 2, 4]), gap_after(113), 8, stride: 2)
  expect forecast.depots == [
    Workload { mile: 2, trips: 8, camels: 2, hours: 16 },
    Workload { mile: 4, trips: 4, camels: 1, hours: 32, is_slowest: true },
    Workload { mile: 6, trips: 2, camels: 0, hours: 24 },
  ]
  expect forecast.jars == 136 and forecast.min_hours == 46 and not forecast.is_countless()
}

test "a narrow gap costs a jar a mile for each camel" {
  expect of_plan(plan_of([2, 2]), gap_after(23), 8, stride: 2)
    == Forecast { depots: [], jars: 12, min_hours: 6 }
}

test "a hopeless plan is forecast without overflow" {
  expect of_plan(plan_of([3]), gap_after(436_273_009), 8, stride: 2).is_countless()
}

type Near = Int where 1 <= it <= 11

test "the jars are exactly those that the log records, and the hours are no more" (
  routes: [Near; 3],
  depots: List<Near>,
) {
  var actual = Expedition.new()
  for mile in depots { obey(edit actual, :toggle_depot(mile)) }
  for mile in routes { obey(edit actual, :assign_camel(mile)) }
  while actual.crossing.gap.start < 127 { pass_hour(edit actual) }
  for record in actual.log {
    forecast = of_plan(actual.plan, record.gap, 8, stride: 2)
    expect record.jars_spent == forecast.jars and record.hours >= forecast.min_hours
  }
}
