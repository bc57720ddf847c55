import ./helpers { down, left, right, up }
import ./player { late_player, plan_row, player_at }

type Near = Int where 1 <= it <= 6

test "at first the plan is all the guide's, and is tried on the first gap that needs one" {
  var player = player_at(2)
  screen = player.screen()
  expect screen.contains("Plan, tried on the 14-mile gap at mile 113")
  expect plan_row(screen, "mile") == "△2 △4 △6 (≈)" and plan_row(screen, "trips") == "8 4 2"
  expect plan_row(screen, "camels") == "guide guide guide"
  expect screen.contains("136 jars, 102+ h") and screen.contains("3 of 3 camels spare")
}

test "the arrows set routes, and the forecast follows" {
  var player = player_at(2)
  screen = player.press("{up}{up}{right}{right}{up}")
  expect plan_row(screen, "mile") == "▲2 ▲4 △6 (≈)" and plan_row(screen, "camels") == "2 1 guide"
  expect screen.contains("136 jars, 46+ h  (no plan: 136 jars, 102+ h)")
  expect player.press(up).contains("No camel is spare")
  expect plan_row(player.press(down), "camels") == "2 guide guide"
  expect player.press(down).contains("No camel shuttles")
}

test "Space places a depot and takes it away" {
  var player = player_at(2)
  expect plan_row(player.press("{right} "), "mile") == "▲3 △5 △7 (≈)"
  expect plan_row(player.press(" "), "mile") == "△2 +3 △4 △6 (≈)"
}

test "the cursor stays between the wells, and a depot that isn't needed lends its camels" {
  var player = player_at(2)
  _ = player.press(left.repeat(5))
  expect player.app.cursor == 1
  screen = player.press(right.repeat(20) + up)
  expect plan_row(screen, "mile") == "△2 △4 △6 ▲13 (≈)"
  expect plan_row(screen, "camels") == "guide guide 0+1 1"
}

test "the strip scrolls to the cursor" {
  var player = player_at(1327)
  expect not plan_row(player.screen(), "mile").contains("(≈)")
  expect plan_row(player.press(right.repeat(40)), "mile").ends_with("+33 (≈)")
  expect ui.highlighted_text(player.frame()).trim() == "+33"
}

test "Tab goes to the depot that's holding things up" {
  var player = player_at(2)
  _ = player.press("{up}\t")
  expect player.app.cursor == 4
}

test "of the guide's depots, Tab goes to the one that takes longest" {
  var player = player_at(2)
  screen = player.press("{left} {right} {right} {right} {right} {right} ")
  expect plan_row(screen, "hours") == "8 12 12 16 10 12"
  _ = player.press("\t")
  expect player.app.cursor == 4
}

test "with any plan, Tab goes to the most hours of those in red" (
  depots: List<Near>,
  routes: List<Near>,
) {
  var player = player_at(2)
  for mile in depots { player.app.give(:toggle_depot(mile)) }
  for mile in routes { player.app.give(:assign_camel(mile)) }
  _ = player.press("\t")

  outlook = forecast.of_plan(player.app.expedition.plan, player.app.planning_gap(), 8, stride: 2)
  in_red = outlook.depots.filter(depot => depot.is_slowest)
  chosen = in_red.first_where(depot => depot.mile == player.app.cursor) else panic("it isn't red")
  expect in_red.all(depot => depot.hours <= chosen.hours)
}

test "larger saddles that bring the depots just within reach make the plan far slower" {
  var player = late_player(31_397, capacity: 20, figure: 100_000, herd_size: 6)
  for mile in 10..=60 by 10 { player.app.give(:assign_camel(mile)) }
  expect player.screen().contains("│ 142k jars, 102k+ h")
  expect player.exact_forecast() == (142_560, 102_532)
  expect player.press("s").contains("│ 10M jars, 8784k+ h")
  expect player.exact_forecast() == (10_629_432, 8_784_672)
}
