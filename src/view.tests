import ./forecast
import ./helpers { down, escape, left, right, start, up }
import ./player { busy_game_after, late_player, plain_game_after, plan_row, player_at, player_with }

test "the expedition moves by itself, and its records appear in the log" {
  var player = player_at(2)
  expect player.screen().contains("Record gap of 1 from mile 2: on the march.")
  screen = player.wait(7)
  expect screen.contains("day 2 · well 10") and screen.contains("Gap of 2 from mile 29")
  expect screen.contains("Gap of 6 from mile 23: 18 jars spent in 6 hours.")
}

test "p stops the clock and starts it again" {
  var player = player_at(2)
  expect player.press("p").contains("paused")
  expect player.wait(3).contains("well 1 ")
  _ = player.press("p")
  expect player.wait(1).contains("well 3 ")
}

test "a fast pace lasts until a record gap needs depots, and can be chosen again there" {
  var player = player_at(2)
  expect player.press("++-").contains("pace ×4")
  expect player.wait(6).contains("pace ×4")
  screen = player.wait(2)
  expect screen.contains("Record gap of 14 from mile 113: 16 jars drawn, trips to go: 12.")
    and screen.contains("pace ×1")
  _ = player.press("+")
  expect player.wait(1).contains("pace ×4")
}

test "c and s buy a camel and saddles, or say why not for a few seconds" {
  var player = player_at(211)
  expect player.screen().contains("627 coins  [c] camel: 80  [s] saddles, 8→10 jars: 400")
  expect player.press("cs").contains("147 coins  [c] camel: 120  [s] saddles, 10→12 jars: 800")
  expect player.press("s").contains("can't afford")
  expect not player.wait(5).contains("can't afford")
}

test "at first the plan is all the guide's, and is tried on the first gap that needs one" {
  var player = player_at(2)
  screen = player.screen()
  expect screen.contains("Plan, tried on the 14-mile gap at mile 113")
  expect plan_row(screen, "mile") == "△2 △4 △6 (≈)" and plan_row(screen, "trips") == "8 4 2"
  expect plan_row(screen, "camels") == "guide guide guide"
  expect screen.contains("136 jars, 102+ h") and screen.contains("3 of 3 camels spare")
}

test "the arrows set routes, and the forecast follows" {
  var player = player_at(2)
  screen = player.press("{up}{up}{right}{right}{up}")
  expect plan_row(screen, "mile") == "▲2 ▲4 △6 (≈)" and plan_row(screen, "camels") == "2 1 guide"
  expect screen.contains("136 jars, 46+ h  (no plan: 136 jars, 102+ h)")
  expect player.press(up).contains("No camel is spare")
  expect plan_row(player.press(down), "camels") == "2 guide guide"
  expect player.press(down).contains("No camel shuttles")
}

test "Tab goes to the depot that's holding things up" {
  var player = player_at(2)
  _ = player.press("{up}\t")
  expect player.app.cursor == 4
}

test "of the guide's depots, Tab goes to the one that takes longest" {
  var player = player_at(2)
  screen = player.press("{left} {right} {right} {right} {right} {right} ")
  expect plan_row(screen, "hours") == "8 12 12 16 10 12"
  _ = player.press("\t")
  expect player.app.cursor == 4
}

type Near = Int where 1 <= it <= 6

test "with any plan, Tab goes to the most hours of those in red" (
  depots: List<Near>,
  routes: List<Near>,
) {
  var player = player_at(2)
  for mile in depots { player.app.give(:toggle_depot(mile)) }
  for mile in routes { player.app.give(:assign_camel(mile)) }
  _ = player.press("\t")

  outlook = forecast.of_plan(player.app.expedition.plan, player.app.planning_gap(), 8, stride: 2)
  in_red = outlook.depots.filter(depot => depot.is_slowest)
  chosen = in_red.first_where(depot => depot.mile == player.app.cursor) else panic("it isn't red")
  expect in_red.all(depot => depot.hours <= chosen.hours)
}

test "Space places a depot and takes it away" {
  var player = player_at(2)
  expect plan_row(player.press("{right} "), "mile") == "▲3 △5 △7 (≈)"
  expect plan_row(player.press(" "), "mile") == "△2 +3 △4 △6 (≈)"
}

test "the cursor stays between the wells, and a depot that isn't needed lends its camels" {
  var player = player_at(2)
  _ = player.press(left.repeat(5))
  expect player.app.cursor == 1
  screen = player.press(right.repeat(20) + up)
  expect plan_row(screen, "mile") == "△2 △4 △6 ▲13 (≈)"
  expect plan_row(screen, "camels") == "guide guide 0+1 1"
}

test "the strip scrolls to the cursor" {
  var player = player_at(1327)
  expect not plan_row(player.screen(), "mile").contains("(≈)")
  expect plan_row(player.press(right.repeat(40)), "mile").ends_with("+33 (≈)")
  expect ui.highlighted_text(player.frame()).trim() == "+33"
}

test "the help fits the screen, and stops the clock while it's open" {
  var player = player_at(2)
  screen = player.press("?")
  for line in instructions.lines() { expect screen.contains(line) }
  expect screen.contains("carry on")
  _ = player.wait(3)
  expect player.app.expedition.hour == 0
  expect not player.press("\r").contains("carry on")
  _ = player.wait(1)
  expect player.app.expedition.hour == 4
}

test "l shows the whole log, and its arrows don't change the plan" {
  var player = player_at(127)
  expect player.press("l{down}{down}{up}").contains("Left in sand")
  expect ui.highlighted_text(player.frame()).words().list() == ["8", "89", "24", "0", "3", "8"]
  expect player.app.expedition.plan.depots.is_empty()
  expect not player.press("\r").contains("Left in sand")
}

test "any keys can be pressed on a screen of any size" (columns: u8, rows: u8, choices: List<u8>) {
  var player = player_at(113)
  player.session.resize((Int(columns), Int(rows % 50)))
  _ = player.frame()
  for choice in choices.first_items(20) {
    events = player.session.active_events()
    player.session.send_event(events[choice % events.size])
    _ = player.wait(1)
  }
}

test "after an absence, it says how far the caravan has come" {
  var player = player_at(2, absence: 25s)
  expect player.wait(1).contains("away: 101 miles gained, 5 record gaps crossed.")

  player = player_at(113, absence: 1s)
  expect not player.wait(1).contains("away")
}

test "a long absence is played a part at a time, and Esc gives up the rest" {
  var player = player_at(2, absence: 24h * 365)
  expect player.screen().contains("Catching up: 126,144,000 hours to go.")
  _ = player.wait(1)
  expect player.app.to_saved().played_to == start + 250ms * player.app.expedition.hour
  player.session.send_event(:key(:escape, :plain))
  expect not player.screen().contains("Catching up")
  expect player.app.to_saved().played_to == player.now
}

test "the trips to go and the spare camels can be read a month into a game" {
  var player = late_player(1_357_201, capacity: 36, figure: 1_539_468)
  screen = player.screen()
  expect screen.contains("trips to go: 95k.") and screen.contains("29 of 29 camels spare")
}

test "nothing is cut off at 80 by 24, however large the figures grow" {
  well = Size(each(113, 19_609, 1_357_201, 17_051_707))
  figure = 10.pow(each(4, 6, 7, 9, 12, 15)) - 1
  var player = late_player(well, capacity: each(8, 36, 60), figure)
  expect not player.screen().contains("…")
}

test "after a day away with both duties on, it says what he bought" {
  var player = player_with(coins: 5012)
  _ = player.press("hbd")
  player.come_back_after(24h)
  screen = player.catch_up()
  expedition = player.app.expedition
  expect 275_000 <= expedition.crossing.gap.start <= 283_000
  expect expedition.plan.herd_size() == 28 and expedition.crossing.capacity == 32
  expect screen.contains("miles gained, 10 record gaps crossed.")
  expect screen.contains("The quartermaster bought 25 camels and 12 saddles.")
  expect screen.count("jars spent") == 3 and not screen.contains("…")
  expect not player.wait(6).contains("bought")
}

test "what I buy while it catches up isn't put down to him" {
  var player = player_with(coins: 7000)
  _ = player.press("h")
  player.come_back_after(1m)
  expect player.press("cs").contains("of 4 camels")
  screen = player.catch_up()
  expect screen.contains("While you were away") and not screen.contains("bought")
}

test "Esc gives up the rest of an absence while a notice is shown" {
  (key, notice, camels): (Str, Str, Int) =
    each(("x", "Sold a camel", 2), ("b", "no quartermaster", 3))
  var player = plain_game_after(24h * 60)
  expect player.press(key).contains(notice) and player.wait(1).contains(notice)
  hour = player.app.expedition.hour
  _ = player.press(escape)
  expect not player.wait(3).contains("Catching up")
  expect player.app.expedition.hour == hour + 12
  expect player.app.expedition.plan.herd_size() == camels

  player.come_back_after(0s)
  _ = player.wait(1)
  expect player.app.expedition.hour == hour + 16
}

const all_keys: List<Text> = "cxshbdu+-pl? \t\r".chars.map(key => "{key}") + [up, down, left, right]

type KeyIndex = Int where 0 <= it < all_keys.size

test "after any keys, Esc closes a dialog, or else gives up the hours that are left" (
  keys: List<KeyIndex>,
) {
  var player = player_with(coins: 7000)
  player.come_back_after(24h)
  for key in keys { _ = player.press(all_keys[key]) }
  before = player.app
  _ = player.press(escape)
  expect player.app.dialog is none and player.app.expedition == before.expedition
  expect player.app.timekeeper.hours_due() == if before.dialog is none { 0 } else { 345_600 }
}

test "a pause and the help hold the hours that are left, and Esc gives them up in a pause" {
  var player = plain_game_after(24h * 60)
  _ = player.wait(1)
  paused = player.press("p")
  expect paused.contains("Catching up: 20,686,004 hours to go.") and player.wait(4) == paused
  _ = player.press("p")
  expect player.wait(1).contains("20,636,008 hours to go")

  _ = player.press("?")
  _ = player.wait(4)
  expect player.press(escape).contains("20,636,008 hours to go")
  expect player.wait(1).contains("20,586,012 hours to go")

  for key in ["p", escape, "p"] { _ = player.press(key) }
  _ = player.wait(2)
  expect player.app.expedition.hour == 111 + 150_000 + 8
}

test "the hours that are left stay on the screen while I mend my plan" {
  var player = plain_game_after(24h)
  screen = player.press("p{down}")
  expect screen.contains("No camel shuttles") and screen.contains("345,600 hours to go")
}

test "a key that's read before the first frame after Ctrl-Z comes after the time away" {
  (before, after, hours_left): (Str, Str, Int) =
    each(("", escape, 0), ("", "p", 80), ("", "?", 80), ("p", "p", 0), ("?", "\r", 0))
  var player = plain_game_after(0s)
  _ = player.press(before)
  player.now += 20s
  _ = player.press(after)
  player.app.tick(player.now)
  expect player.app.expedition.hour == 111 and player.app.timekeeper.hours_due() == hours_left
}

test "the report waits for the log or the help to close, and then gets its five seconds" {
  var player = busy_game_after(24h * 3)
  _ = player.wait(1)
  _ = player.press(each("l", "?"))
  _ = player.wait(30)
  _ = player.press("\r")
  _ = player.catch_up()
  screen = player.wait(4)
  expect screen.contains("miles gained, 13 record gaps crossed.")
  expect screen.contains("The quartermaster bought 28 camels and 14 saddles.")
  expect not player.wait(1).contains("While you were away")
}
