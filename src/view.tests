import ./draft { Trial }
import ./forecast
import ./helpers { down, escape, left, right, start, up }
import ./plan { Offset }
import ./player {
  Player, busy_game_after, late_player, plain_game_after, plan_row, player_at, player_with,
}

test "the expedition moves by itself, and its records appear in the log" {
  var player = player_at(2)
  expect player.screen().contains("Record gap of 1 from mile 2: on the march.")
  screen = player.wait(7)
  expect screen.contains("day 2 · well 10") and screen.contains("Gap of 2 from mile 29")
  expect screen.contains("Gap of 6 from mile 23: 18 jars spent in 6 hours.")
}

test "p stops the clock and starts it again" {
  var player = player_at(2)
  expect player.press("p").contains("paused")
  expect player.wait(3).contains("well 1 ")
  _ = player.press("p")
  expect player.wait(1).contains("well 3 ")
}

test "a fast pace lasts until a record gap needs depots, and can be chosen again there" {
  var player = player_at(2)
  expect player.press("++-").contains("pace ×4")
  expect player.wait(6).contains("pace ×4")
  screen = player.wait(2)
  expect screen.contains("Record gap of 14 from mile 113: 16 jars drawn, trips to go: 12.")
    and screen.contains("pace ×1")
  _ = player.press("+")
  expect player.wait(1).contains("pace ×4")
}

test "c and s buy a camel and saddles, or say why not for a few seconds" {
  var player = player_at(211)
  expect player.screen().contains("627 coins  [c] camel: 80  [s] saddles, 8→10 jars: 400")
  expect player.press("cs").contains("147 coins  [c] camel: 120  [s] saddles, 10→12 jars: 800")
  expect player.press("s").contains("can't afford")
  expect not player.wait(5).contains("can't afford")
}

test "at first the plan is all the guide's, and is tried on the first gap that needs one" {
  var player = player_at(2)
  screen = player.screen()
  expect screen.contains("Plan, tried on the 14-mile gap at mile 113")
  expect plan_row(screen, "mile") == "△2 △4 △6 (≈)" and plan_row(screen, "trips") == "8 4 2"
  expect plan_row(screen, "camels") == "guide guide guide"
  expect screen.contains("136 jars, 102+ h") and screen.contains("3 of 3 camels spare")
}

test "the arrows set routes, and the forecast follows" {
  var player = player_at(2)
  screen = player.press("{up}{up}{right}{right}{up}")
  expect plan_row(screen, "mile") == "▲2 ▲4 △6 (≈)" and plan_row(screen, "camels") == "2 1 guide"
  expect screen.contains("136 jars, 46+ h  (no plan: 136 jars, 102+ h)")
  expect player.press(up).contains("No camel is spare")
  expect plan_row(player.press(down), "camels") == "2 guide guide"
  expect player.press(down).contains("No camel shuttles")
}

test "Tab goes to the depot that's holding things up" {
  var player = player_at(2)
  _ = player.press("{up}\t")
  expect player.app.cursor == 4
}

test "of the guide's depots, Tab goes to the one that takes longest" {
  var player = player_at(2)
  screen = player.press("{left} {right} {right} {right} {right} {right} ")
  expect plan_row(screen, "hours") == "8 12 12 16 10 12"
  _ = player.press("\t")
  expect player.app.cursor == 4
}

type Near = Int where 1 <= it <= 6

test "with any plan, Tab goes to the most hours of those in red" (
  depots: List<Near>,
  routes: List<Near>,
) {
  var player = player_at(2)
  for mile in depots { player.app.give(:toggle_depot(mile)) }
  for mile in routes { player.app.give(:assign_camel(mile)) }
  _ = player.press("\t")

  outlook = forecast.of_plan(player.app.expedition.plan, player.app.planning_gap(), 8, stride: 2)
  in_red = outlook.depots.filter(depot => depot.is_slowest)
  chosen = in_red.first_where(depot => depot.mile == player.app.cursor) else panic("it isn't red")
  expect in_red.all(depot => depot.hours <= chosen.hours)
}

test "Space places a depot and takes it away" {
  var player = player_at(2)
  expect plan_row(player.press("{right} "), "mile") == "▲3 △5 △7 (≈)"
  expect plan_row(player.press(" "), "mile") == "△2 +3 △4 △6 (≈)"
}

test "the cursor stays between the wells, and a depot that isn't needed lends its camels" {
  var player = player_at(2)
  _ = player.press(left.repeat(5))
  expect player.app.cursor == 1
  screen = player.press(right.repeat(20) + up)
  expect plan_row(screen, "mile") == "△2 △4 △6 ▲13 (≈)"
  expect plan_row(screen, "camels") == "guide guide 0+1 1"
}

test "the strip scrolls to the cursor" {
  var player = player_at(1327)
  expect not plan_row(player.screen(), "mile").contains("(≈)")
  expect plan_row(player.press(right.repeat(40)), "mile").ends_with("+33 (≈)")
  expect ui.highlighted_text(player.frame()).trim() == "+33"
}

test "the help fits the screen, and stops the clock while it's open" {
  var player = player_at(2)
  screen = player.press("?")
  for line in instructions.lines() { expect screen.contains(line) }
  expect screen.contains("carry on")
  _ = player.wait(3)
  expect player.app.expedition.hour == 0
  expect not player.press("\r").contains("carry on")
  _ = player.wait(1)
  expect player.app.expedition.hour == 4
}

test "l shows the whole log, and its arrows don't change the plan" {
  var player = player_at(127)
  expect player.press("l{down}{down}{up}").contains("Left in sand")
  expect ui.highlighted_text(player.frame()).words().list() == ["8", "89", "24", "0", "3", "8"]
  expect player.app.expedition.plan.depots.is_empty()
  expect not player.press("\r").contains("Left in sand")
}

test "any keys can be pressed on a screen of any size" (columns: u8, rows: u8, choices: List<u8>) {
  var player = player_at(113)
  player.session.resize((Int(columns), Int(rows % 50)))
  _ = player.frame()
  for choice in choices.first_items(20) {
    events = player.session.active_events()
    player.session.send_event(events[choice % events.size])
    _ = player.wait(1)
  }
}

test "after an absence, it says how far the caravan has come" {
  var player = player_at(2, absence: 25s)
  expect player.wait(1).contains("away: 101 miles gained, 5 record gaps crossed.")

  player = player_at(113, absence: 1s)
  expect not player.wait(1).contains("away")
}

test "a long absence is played a part at a time, and Esc gives up the rest" {
  var player = player_at(2, absence: 24h * 365)
  expect player.screen().contains("Catching up: 126,144,000 hours to go.")
  _ = player.wait(1)
  expect player.app.to_saved().played_to == start + 250ms * player.app.expedition.hour
  player.session.send_event(:key(:escape, :plain))
  expect not player.screen().contains("Catching up")
  expect player.app.to_saved().played_to == player.now
}

test "the trips to go and the spare camels can be read a month into a game" {
  var player = late_player(1_357_201, capacity: 36, figure: 1_539_468)
  screen = player.screen()
  expect screen.contains("trips to go: 95k.") and screen.contains("29 of 29 camels spare")
}

test "nothing is cut off at 80 by 24, however large the figures grow" {
  well = Size(each(113, 19_609, 1_357_201, 17_051_707))
  figure = 10.pow(each(4, 6, 7, 9, 12, 15)) - 1
  var player = late_player(well, capacity: each(8, 36, 60), figure)
  expect not player.screen().contains("…")
}

test "h hires a quartermaster once, with both duties off" {
  var player = player_with(coins: 4999)
  expect player.screen().contains("[h] quartermaster: 5,000")
  player.expect_refusal("h", "can't afford")

  player = player_with(coins: 5012)
  screen = player.press("h")
  expect screen.contains(" 12 coins") and not screen.contains("5,000")
  expect screen.contains("[b] buying off  [d] drafting off")
  player.expect_refusal("h", "You have a quartermaster already.")

  player = player_with(coins: 10_000)
  _ = player.press("h")
  player.expect_refusal("h", "You have a quartermaster already.")
}

test "the quartermaster takes no row from the log" {
  var player = player_with(coins: 5012)
  screen = player.press(each("", "h"))
  for well in [7, 23, 89] { expect screen.contains("from mile {well}: ") }
}

test "b turns buying on, and he buys at once, even in a pause" {
  var player = player_with(coins: 7000)
  player.expect_refusal("b", "You have no quartermaster.")
  screen = player.press("hb")
  expect screen.contains("buying on") and screen.contains("8 of 8 camels spare")
  expect screen.contains(" 540 coins") and screen.contains("saddles, 10→12 jars")
  expect player.press("b").contains("buying off")
}

test "d turns drafting on, and he changes the plan at once" {
  var player = player_with(coins: 5012)
  player.expect_refusal("d", "You have no quartermaster.")
  screen = player.press("hd")
  expect screen.contains("changed the plan") and screen.contains("drafting on")
  expect plan_row(screen, "mile") == "▲1 ▲2 ▲3 ▲4 ▲5 ▲6 (≈)"
  expect plan_row(screen, "camels") == "guide 1 1 1 guide guide"
  expect screen.contains("128 jars, 44+ h")

  drafted = player.app.expedition.plan
  expect player.press("d").contains("drafting off") and player.app.expedition.plan == drafted
}

// Places depots at miles 1, 2, 4 and 6, with two camels on the route to 4 and one on that to 6.
const good_plan_keys = "{left} {right} {right}{right}{up}{up}{right}{right}{up}"

test "he keeps a plan that's better than his draft" {
  var player = player_with(coins: 5012)
  expect player.press(good_plan_keys).contains("128 jars, 38+ h")
  mine = player.app.expedition.plan
  screen = player.press("hd")
  expect screen.contains("kept the plan") and screen.contains("drafting on")
  expect player.app.expedition.plan == mine
  player.expect_refusal("u", "The plan is yours already.")

  changed = player.press(left.repeat(5) + " ")
  expect changed.contains("Drafting is off") and changed.contains("drafting off")
  expect player.app.expedition.plan.depots == [2, 4, 6]
}

test "he drafts once, after all of his buying" {
  var player = player_with(coins: 7000)
  screen = player.press("{up}{up}{right}{right}{up}hdb")
  expect screen.contains(" 540 coins") and screen.contains("saddles, 10→12 jars")
  expect plan_row(screen, "mile") == "▲2 ▲4 (≈)" and plan_row(screen, "camels") == "5 3"
  expect screen.contains("160 jars, 22+ h") and screen.contains("0 of 8 camels spare")
}

test "he drafts after each purchase of mine" {
  var player = player_with(coins: 7000)
  expect player.press("hdc").contains("0 of 4 camels spare")
  expect plan_row(player.press("cccs"), "camels") == "4 3"

  // A draft with one more camel is no better, so that camel stays spare.
  screen = player.press("c")
  expect screen.contains("160 jars, 22+ h") and screen.contains("1 of 8 camels spare")
}

test "u is refused without a quartermaster, or before he has replaced the plan" {
  var player = player_with(coins: 5012)
  player.expect_refusal("u", "You have no quartermaster.")
  _ = player.press("h")
  player.expect_refusal("u", "The plan is yours already.")
}

test "a refused arrow leaves drafting on, and u brings back the empty plan" {
  var player = player_with(coins: 5012)
  expect player.press("hd").contains("[u] your plan")
  player.expect_refusal(up, "No camel is spare.")
  _ = player.press(left)
  player.expect_refusal(down, "No camel shuttles")
  expect player.screen().contains("drafting on")

  screen = player.press("u")
  expect screen.contains("3 of 3 camels spare") and screen.contains("drafting off")
  expect player.app.expedition.plan.depots.is_empty()
  player.expect_refusal("u", "The plan is yours already.")
}

test "a draft that I've changed is my plan, and buying goes on" {
  var player = player_with(coins: 7000)
  screen = player.press("hdccccsc" + "b" + each(" ", up, down))
  expect screen.contains("Drafting is off") and screen.contains("buying on  [d] drafting off")
  player.expect_refusal("u", "The plan is yours already.")

  mine = player.app.expedition.plan
  _ = player.press("d")
  _ = player.press("p")
  _ = player.wait(30)
  expect player.app.expedition.plan.depots != mine.depots
  expect player.press("u").contains("buying on  [d] drafting off")
  restored = player.app.expedition.plan
  expect restored.depots == mine.depots and restored.routes[..8] == mine.routes
  expect restored.herd_size() > 8 and restored.routes[8..].all(route => route is none)
}

test "turning drafting off doesn't make his draft mine" {
  var player = player_with(coins: 5012)
  expect player.press("hddu").contains("3 of 3 camels spare")
}

test "after a day away with both duties on, it says what he bought" {
  var player = player_with(coins: 5012)
  _ = player.press("hbd")
  player.come_back_after(24h)
  screen = player.catch_up()
  expedition = player.app.expedition
  expect 275_000 <= expedition.crossing.gap.start <= 283_000
  expect expedition.plan.herd_size() == 28 and expedition.crossing.capacity == 32
  expect screen.contains("miles gained, 10 record gaps crossed.")
  expect screen.contains("The quartermaster bought 25 camels and 12 saddles.")
  expect screen.count("jars spent") == 3 and not screen.contains("…")
  expect not player.wait(6).contains("bought")
}

test "what I buy while it catches up isn't put down to him" {
  var player = player_with(coins: 7000)
  _ = player.press("h")
  player.come_back_after(1m)
  expect player.press("cs").contains("of 4 camels")
  screen = player.catch_up()
  expect screen.contains("While you were away") and not screen.contains("bought")
}

// The jars and the hours of the plan's forecast, which the screen would round.
fn Player.exact_forecast(self) -> (Size, Size) {
  expedition = @app.expedition
  trial = Trial.new(@app.planning_gap(), expedition.crossing, expedition.guide)
  outlook = trial.forecast(expedition.plan)
  (outlook.jars, outlook.min_hours)
}

test "h and d make a plan for the gap at mile 31,397" {
  var player = late_player(31_397, capacity: 26, figure: 5000, herd_size: 19)
  expect player.press("hd").contains("14k jars, 1076+ h")
  expect player.exact_forecast() == (14_898, 1076)
}

test "he rescues an old save that's stuck at mile 19,609" {
  var player = late_player(19_609, capacity: 8, figure: 58_821, herd_size: 3)
  screen = player.press("hbd")
  expect screen.contains(" 9,681 coins") and screen.contains("of 16 camels")
  expect screen.contains("saddles, 18→20") and player.exact_forecast() == (13_230, 1156)
  player.app.tick(start + 250ms * 2500)
  expect player.app.expedition.crossing.gap.start >= 19_661
}

test "he plans for a record that's millions of miles on, as soon as the last is crossed" {
  var player = late_player(4_652_353, capacity: 42, figure: 5000, herd_size: 35)
  _ = player.press("hd")
  first_draft = player.app.expedition.plan
  expect player.exact_forecast() == (316_260, 12_106)
  while player.app.expedition.crossing.gap.start == 4_652_353 {
    expect player.app.expedition.plan == first_draft
    player.now += 250ms
    player.app.tick(player.now)
  }

  expect player.app.expedition.plan.depots == List.filled_by(35, index => Offset(4 * index + 4))
  expect player.exact_forecast() == (1_224_720, 47_316)
  expect player.screen().contains("the 180-mile gap at mile 17,051,707")
}

test "nothing that the quartermaster adds is cut off at 80 by 24" {
  var player = late_player(each(113, 1_357_201), each(8, 36), figure: each(9999, 10.pow(15) - 1))
  for key in "bhhubdudd ddb".chars { expect not player.press("{key}").contains("…") }
}

test "x sells a camel for half of what it would cost to buy back, even in a pause" {
  var player = player_with(coins: 0, camels: 8)
  expect player.screen().contains("[x] sell a camel: 205 ") and player.screen().contains("190+ h")
  var screen = player.press("x")
  expect screen.contains("Sold a camel for 205 coins.") and not screen.contains("Buying")
  expect screen.contains(" 205 coins  [c] camel: 410") and screen.contains("7 of 7 camels spare")

  screen = player.press("x")
  expect screen.contains(" 340 coins") and screen.contains("6 of 6 camels spare")
  expect screen.contains("│ 216 jars, 146+ h")
}

test "the log and the next well's coins go by the smaller herd" {
  var player = player_with(coins: 100)
  var screen = player.press("cx")
  expect screen.contains(" 60 coins") and screen.contains("3 of 3 camels spare")
  screen = player.press("x")
  expect screen.contains(" 100 coins  [c] camel: 80") and screen.contains("2 of 2 camels spare")

  _ = player.press("p")
  expect player.wait(15).contains(" 128 coins") and player.app.expedition.crossing.gap.start == 127
  entry = player.app.expedition.log[5]
  expect (entry.gap.start, entry.jars_spent, entry.hours, entry.camels) == (113, 72, 58, 2)
}

test "a spare camel goes first, and then one from the farthest route, whose depot stays" {
  var player = player_with(coins: 0, camels: 4)
  var screen = player.press("{up}{up}{right}{right}{up}x")
  expect plan_row(screen, "camels") == "2 1 guide" and screen.contains("0 of 3 camels spare")

  screen = player.press("x")
  expect screen.contains(" 80 coins") and screen.contains("│ 72 jars, 42+ h")
  expect plan_row(screen, "mile") == "▲2 ▲4 △6 (≈)"
    and plan_row(screen, "camels") == "2 guide guide"
}

test "a sale turns buying off, and he drafts after it" {
  var player = player_with(coins: 7000)
  screen = player.press("{up}{up}{right}{right}{up}hdbx")
  expect screen.contains("Sold a camel for 205 coins. The herd is 7. Buying is off.")
  expect screen.contains(" 745 coins") and screen.contains("buying off  [d] drafting on  [u]")
  expect plan_row(screen, "mile") == "▲2 ▲4 (≈)" and plan_row(screen, "camels") == "4 3"
  expect screen.contains("│ 150 jars, 22+ h")
}

const three_route_keys = "{up}{up}{right}{right}{up}{right}{right}{up}"

test "u brings my plan back without the camels that I no longer have" {
  var player = player_with(coins: 5000, camels: 5)
  screen = player.press(three_route_keys + "hdxxu")
  expect screen.contains(" 100 coins") and screen.contains("│ 136 jars, 46+ h")
  expect plan_row(screen, "mile") == "▲2 ▲4 ▲6 (≈)" and plan_row(screen, "camels") == "2 1 guide"
}

test "u brings all of my plan back if I've bought the camels again" {
  var player = player_with(coins: 5100, camels: 5)
  _ = player.press(three_route_keys)
  mine = player.app.expedition.plan
  _ = player.press("hdxx")
  player.come_back_after(0s)
  _ = player.press("ccu")
  expect player.app.expedition.plan == mine
}

test "x is refused for the last camel, and then leaves buying on" {
  var player = player_with(coins: 4920)
  expect player.press("xxhb").contains("[x] can't sell a camel")
  player.expect_refusal("x", "You can't sell your last camel.")
  expect player.screen().contains("buying on")
}

test "a second sale at the same price is told of for its full time" {
  var player = player_with(coins: 100)
  _ = player.press("x")
  _ = player.wait(4)
  _ = player.press(each("x", "cx"))
  expect player.wait(4).contains("Sold a camel for 40 coins.")
  expect not player.wait(1).contains("Sold")
}

test "late in a game, the offer is shown in full, and so are the other prices" {
  var player = late_player(4_652_353, capacity: 42, figure: 30_000_000, herd_size: 35)
  var screen = player.press("p")
  expect screen.contains(
    "30,000,000 coins  [c] camel: 35,433,050  [s] saddles, 42→44 jars: 52,428,800"
  )
  expect screen.contains("[h] quartermaster: 5,000") and screen.count("jars spent") == 3
  expect screen.contains("[x] sell a camel: 11,811,015")

  screen = player.press("x")
  expect screen.contains("41,811,015 coins") and screen.contains("34 of 34 camels spare")
}

test "nothing that a sale adds is cut off at 80 by 24" {
  // A camel has no price with a herd of more than 87.
  var player = late_player(113, capacity: 8, figure: 10.pow(15), herd_size: each(2, 35, 88, 89))
  for key in "hbxxx".chars { expect not player.press("{key}").contains("…") }
}

test "Esc gives up the rest of an absence while a notice is shown" {
  (key, notice, camels): (Str, Str, Int) =
    each(("x", "Sold a camel", 2), ("b", "no quartermaster", 3))
  var player = plain_game_after(24h * 60)
  expect player.press(key).contains(notice) and player.wait(1).contains(notice)
  hour = player.app.expedition.hour
  _ = player.press(escape)
  expect not player.wait(3).contains("Catching up")
  expect player.app.expedition.hour == hour + 12
  expect player.app.expedition.plan.herd_size() == camels

  player.come_back_after(0s)
  _ = player.wait(1)
  expect player.app.expedition.hour == hour + 16
}

const all_keys: List<Text> = "cxshbdu+-pl? \t\r".chars.map(key => "{key}") + [up, down, left, right]

type KeyIndex = Int where 0 <= it < all_keys.size

test "after any keys, Esc closes a dialog, or else gives up the hours that are left" (
  keys: List<KeyIndex>,
) {
  var player = player_with(coins: 7000)
  player.come_back_after(24h)
  for key in keys { _ = player.press(all_keys[key]) }
  before = player.app
  _ = player.press(escape)
  expect player.app.dialog is none and player.app.expedition == before.expedition
  expect player.app.timekeeper.hours_due() == if before.dialog is none { 0 } else { 345_600 }
}

test "a pause and the help hold the hours that are left, and Esc gives them up in a pause" {
  var player = plain_game_after(24h * 60)
  _ = player.wait(1)
  paused = player.press("p")
  expect paused.contains("Catching up: 20,686,004 hours to go.") and player.wait(4) == paused
  _ = player.press("p")
  expect player.wait(1).contains("20,636,008 hours to go")

  _ = player.press("?")
  _ = player.wait(4)
  expect player.press(escape).contains("20,636,008 hours to go")
  expect player.wait(1).contains("20,586,012 hours to go")

  for key in ["p", escape, "p"] { _ = player.press(key) }
  _ = player.wait(2)
  expect player.app.expedition.hour == 111 + 150_000 + 8
}

test "the hours that are left stay on the screen while I mend my plan" {
  var player = plain_game_after(24h)
  screen = player.press("p{down}")
  expect screen.contains("No camel shuttles") and screen.contains("345,600 hours to go")
}

test "a key that's read before the first frame after Ctrl-Z comes after the time away" {
  (before, after, hours_left): (Str, Str, Int) =
    each(("", escape, 0), ("", "p", 80), ("", "?", 80), ("p", "p", 0), ("?", "\r", 0))
  var player = plain_game_after(0s)
  _ = player.press(before)
  player.now += 20s
  _ = player.press(after)
  player.app.tick(player.now)
  expect player.app.expedition.hour == 111 and player.app.timekeeper.hours_due() == hours_left
}

test "the report waits for the log or the help to close, and then gets its five seconds" {
  var player = busy_game_after(24h * 3)
  _ = player.wait(1)
  _ = player.press(each("l", "?"))
  _ = player.wait(30)
  _ = player.press("\r")
  _ = player.catch_up()
  screen = player.wait(4)
  expect screen.contains("miles gained, 13 record gaps crossed.")
  expect screen.contains("The quartermaster bought 28 camels and 14 saddles.")
  expect not player.wait(1).contains("While you were away")
}
