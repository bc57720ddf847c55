// Hiring the quartermaster and giving him orders, as the player sees it.
import ./helpers { down, left, right, start, up }
import ./plan { Offset }
import ./player { late_player, plan_row, player_with }

// Places depots at miles 1, 2, 4 and 6, with two camels on the route to 4 and one on that to 6.
const good_plan_keys = "{left} {right} {right}{right}{up}{up}{right}{right}{up}"

test "h hires a quartermaster once, with both duties off" {
  var player = player_with(coins: 4999)
  expect player.screen().contains("[h] quartermaster: 5,000")
  player.expect_refusal("h", "can't afford")

  player = player_with(coins: 5012)
  screen = player.press("h")
  expect screen.contains(" 12 coins") and not screen.contains("5,000")
  expect screen.contains("[b] buying off  [d] drafting off")
  player.expect_refusal("h", "You have a quartermaster already.")

  player = player_with(coins: 10_000)
  _ = player.press("h")
  player.expect_refusal("h", "You have a quartermaster already.")
}

test "the quartermaster takes no row from the log" {
  var player = player_with(coins: 5012)
  screen = player.press(each("", "h"))
  for well in [7, 23, 89] { expect screen.contains("from mile {well}: ") }
}

test "nothing that the quartermaster adds is cut off at 80 by 24" {
  var player = late_player(each(113, 1_357_201), each(8, 36), figure: each(9999, 10.pow(15) - 1))
  for key in "bhhubdudd ddb".chars { expect not player.press("{key}").contains("…") }
}

test "b turns buying on, and he buys at once, even in a pause" {
  var player = player_with(coins: 7000)
  player.expect_refusal("b", "You have no quartermaster.")
  screen = player.press("hb")
  expect screen.contains("buying on") and screen.contains("8 of 8 camels spare")
  expect screen.contains(" 540 coins") and screen.contains("saddles, 10→12 jars")
  expect player.press("b").contains("buying off")
}

test "d turns drafting on, and he changes the plan at once" {
  var player = player_with(coins: 5012)
  player.expect_refusal("d", "You have no quartermaster.")
  screen = player.press("hd")
  expect screen.contains("changed the plan") and screen.contains("drafting on")
  expect plan_row(screen, "mile") == "▲1 ▲2 ▲3 ▲4 ▲5 ▲6 (≈)"
  expect plan_row(screen, "camels") == "guide 1 1 1 guide guide"
  expect screen.contains("128 jars, 44+ h")

  drafted = player.app.expedition.plan
  expect player.press("d").contains("drafting off") and player.app.expedition.plan == drafted
}

test "he keeps a plan that's better than his draft" {
  var player = player_with(coins: 5012)
  expect player.press(good_plan_keys).contains("128 jars, 38+ h")
  mine = player.app.expedition.plan
  screen = player.press("hd")
  expect screen.contains("kept the plan") and screen.contains("drafting on")
  expect player.app.expedition.plan == mine
  player.expect_refusal("u", "The plan is yours already.")

  changed = player.press(left.repeat(5) + " ")
  expect changed.contains("Drafting is off") and changed.contains("drafting off")
  expect player.app.expedition.plan.depots == [2, 4, 6]
}

test "he drafts once, after all of his buying" {
  var player = player_with(coins: 7000)
  screen = player.press("{up}{up}{right}{right}{up}hdb")
  expect screen.contains(" 540 coins") and screen.contains("saddles, 10→12 jars")
  expect plan_row(screen, "mile") == "▲2 ▲4 (≈)" and plan_row(screen, "camels") == "5 3"
  expect screen.contains("160 jars, 22+ h") and screen.contains("0 of 8 camels spare")
}

test "he drafts after each purchase of mine" {
  var player = player_with(coins: 7000)
  expect player.press("hdc").contains("0 of 4 camels spare")
  expect plan_row(player.press("cccs"), "camels") == "4 3"

  // A draft with one more camel is no better, so that camel stays spare.
  screen = player.press("c")
  expect screen.contains("160 jars, 22+ h") and screen.contains("1 of 8 camels spare")
}

test "h and d make a plan for the gap at mile 31,397" {
  var player = late_player(31_397, capacity: 26, figure: 5000, herd_size: 19)
  expect player.press("hd").contains("14k jars, 1076+ h")
  expect player.exact_forecast() == (14_898, 1076)
}

test "he rescues an old save that's stuck at mile 19,609" {
  var player = late_player(19_609, capacity: 8, figure: 58_821, herd_size: 3)
  screen = player.press("hbd")
  expect screen.contains(" 9,681 coins") and screen.contains("of 16 camels")
  expect screen.contains("saddles, 18→20") and player.exact_forecast() == (13_230, 1156)
  player.app.tick(start + 250ms * 2500)
  expect player.app.expedition.crossing.gap.start >= 19_661
}

test "he plans for a record that's millions of miles on, as soon as the last is crossed" {
  var player = late_player(4_652_353, capacity: 42, figure: 5000, herd_size: 35)
  _ = player.press("hd")
  first_draft = player.app.expedition.plan
  expect player.exact_forecast() == (316_260, 12_106)
  while player.app.expedition.crossing.gap.start == 4_652_353 {
    expect player.app.expedition.plan == first_draft
    player.now += 250ms
    player.app.tick(player.now)
  }

  expect player.app.expedition.plan.depots == List.filled_by(35, index => Offset(4 * index + 4))
  expect player.exact_forecast() == (1_224_720, 47_316)
  expect player.screen().contains("the 180-mile gap at mile 17,051,707")
}

test "u is refused without a quartermaster, or before he has replaced the plan" {
  var player = player_with(coins: 5012)
  player.expect_refusal("u", "You have no quartermaster.")
  _ = player.press("h")
  player.expect_refusal("u", "The plan is yours already.")
}

test "a refused arrow leaves drafting on, and u brings back the empty plan" {
  var player = player_with(coins: 5012)
  expect player.press("hd").contains("[u] your plan")
  player.expect_refusal(up, "No camel is spare.")
  _ = player.press(left)
  player.expect_refusal(down, "No camel shuttles")
  expect player.screen().contains("drafting on")

  screen = player.press("u")
  expect screen.contains("3 of 3 camels spare") and screen.contains("drafting off")
  expect player.app.expedition.plan.depots.is_empty()
  player.expect_refusal("u", "The plan is yours already.")
}

test "a draft that I've changed is my plan, and buying goes on" {
  var player = player_with(coins: 7000)
  screen = player.press("hdccccsc" + "b" + each(" ", up, down))
  expect screen.contains("Drafting is off") and screen.contains("buying on  [d] drafting off")
  player.expect_refusal("u", "The plan is yours already.")

  mine = player.app.expedition.plan
  _ = player.press("d")
  _ = player.press("p")
  _ = player.wait(30)
  expect player.app.expedition.plan.depots != mine.depots
  expect player.press("u").contains("buying on  [d] drafting off")
  restored = player.app.expedition.plan
  expect restored.depots == mine.depots and restored.routes[..8] == mine.routes
  expect restored.herd_size() > 8 and restored.routes[8..].all(route => route is none)
}

test "turning drafting off doesn't make his draft mine" {
  var player = player_with(coins: 5012)
  expect player.press("hddu").contains("3 of 3 camels spare")
}
