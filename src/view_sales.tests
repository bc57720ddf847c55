// Selling camels, as the player sees it.
import ./helpers { right, up }
import ./player { late_player, plan_row, player_with }

const three_route_keys = "{up}{up}{right}{right}{up}{right}{right}{up}"

test "x sells a camel for half of what it would cost to buy back, even in a pause" {
  var player = player_with(coins: 0, camels: 8)
  expect player.screen().contains("[x] sell a camel: 205 ") and player.screen().contains("190+ h")
  var screen = player.press("x")
  expect screen.contains("Sold a camel for 205 coins.") and not screen.contains("Buying")
  expect screen.contains(" 205 coins  [c] camel: 410") and screen.contains("7 of 7 camels spare")

  screen = player.press("x")
  expect screen.contains(" 340 coins") and screen.contains("6 of 6 camels spare")
  expect screen.contains("│ 216 jars, 146+ h")
}

test "x is refused for the last camel, and then leaves buying on" {
  var player = player_with(coins: 4920)
  expect player.press("xxhb").contains("[x] can't sell a camel")
  player.expect_refusal("x", "You can't sell your last camel.")
  expect player.screen().contains("buying on")
}

test "a second sale at the same price is told of for its full time" {
  var player = player_with(coins: 100)
  _ = player.press("x")
  _ = player.wait(4)
  _ = player.press(each("x", "cx"))
  expect player.wait(4).contains("Sold a camel for 40 coins.")
  expect not player.wait(1).contains("Sold")
}

test "the log and the next well's coins go by the smaller herd" {
  var player = player_with(coins: 100)
  var screen = player.press("cx")
  expect screen.contains(" 60 coins") and screen.contains("3 of 3 camels spare")
  screen = player.press("x")
  expect screen.contains(" 100 coins  [c] camel: 80") and screen.contains("2 of 2 camels spare")

  _ = player.press("p")
  expect player.wait(15).contains(" 128 coins") and player.app.expedition.crossing.gap.start == 127
  entry = player.app.expedition.log[5]
  expect (entry.gap.start, entry.jars_spent, entry.hours, entry.camels) == (113, 72, 58, 2)
}

test "a spare camel goes first, and then one from the farthest route, whose depot stays" {
  var player = player_with(coins: 0, camels: 4)
  var screen = player.press("{up}{up}{right}{right}{up}x")
  expect plan_row(screen, "camels") == "2 1 guide" and screen.contains("0 of 3 camels spare")

  screen = player.press("x")
  expect screen.contains(" 80 coins") and screen.contains("│ 72 jars, 42+ h")
  expect plan_row(screen, "mile") == "▲2 ▲4 △6 (≈)"
    and plan_row(screen, "camels") == "2 guide guide"
}

test "a sale turns buying off, and he drafts after it" {
  var player = player_with(coins: 7000)
  screen = player.press("{up}{up}{right}{right}{up}hdbx")
  expect screen.contains("Sold a camel for 205 coins. The herd is 7. Buying is off.")
  expect screen.contains(" 745 coins") and screen.contains("buying off  [d] drafting on  [u]")
  expect plan_row(screen, "mile") == "▲2 ▲4 (≈)" and plan_row(screen, "camels") == "4 3"
  expect screen.contains("│ 150 jars, 22+ h")
}

test "u brings my plan back without the camels that I no longer have" {
  var player = player_with(coins: 5000, camels: 5)
  screen = player.press(three_route_keys + "hdxxu")
  expect screen.contains(" 100 coins") and screen.contains("│ 136 jars, 46+ h")
  expect plan_row(screen, "mile") == "▲2 ▲4 ▲6 (≈)" and plan_row(screen, "camels") == "2 1 guide"
}

test "u brings all of my plan back if I've bought the camels again" {
  var player = player_with(coins: 5100, camels: 5)
  _ = player.press(three_route_keys)
  mine = player.app.expedition.plan
  _ = player.press("hdxx")
  player.come_back_after(0s)
  _ = player.press("ccu")
  expect player.app.expedition.plan == mine
}

test "late in a game, the offer is shown in full, and so are the other prices" {
  var player = late_player(4_652_353, capacity: 42, figure: 30_000_000, herd_size: 35)
  var screen = player.press("p")
  expect screen.contains(
    "30,000,000 coins  [c] camel: 35,433,050  [s] saddles, 42→44 jars: 52,428,800"
  )
  expect screen.contains("[h] quartermaster: 5,000") and screen.count("jars spent") == 3
  expect screen.contains("[x] sell a camel: 11,811,015")

  screen = player.press("x")
  expect screen.contains("41,811,015 coins") and screen.contains("34 of 34 camels spare")
}

test "nothing that a sale adds is cut off at 80 by 24" {
  // A camel has no price with a herd of more than 87.
  var player = late_player(113, capacity: 8, figure: 10.pow(15), herd_size: each(2, 35, 88, 89))
  for key in "hbxxx".chars { expect not player.press("{key}").contains("…") }
}
