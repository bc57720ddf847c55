// The clock, the shop, the dialogs and the layout. The other tests of the screen are in
// plan_panel.tests, scene.tests and view_*.tests.
import ./helpers { down, up }
import ./player { late_player, player_at }

test "the expedition moves by itself, and its records appear in the log" {
  var player = player_at(2)
  expect player.screen().contains("Record gap of 1 from mile 2: on the march.")
  screen = player.wait(7)
  expect screen.contains("day 2 · well 10") and screen.contains("Gap of 2 from mile 29")
  expect screen.contains("Gap of 6 from mile 23: 18 jars spent in 6 hours.")
}

test "p stops the clock and starts it again" {
  var player = player_at(2)
  expect player.press("p").contains("paused")
  expect player.wait(3).contains("well 1 ")
  _ = player.press("p")
  expect player.wait(1).contains("well 3 ")
}

test "= raises the pace as + does, and - lowers it" {
  var player = player_at(2)
  player.app = App.begin(player.now)
  _ = player.frame()
  _ = player.press("\r")
  for (key, factor) in [("=", 4), ("=", 16), ("-", 4), ("-", 1)] {
    expect player.press(key).lines()[0].trim().ends_with("pace ×{factor}")
  }
}

test "a fast pace lasts until a record gap needs depots, and can be chosen again there" {
  var player = player_at(2)
  expect player.press("++-").contains("pace ×4")
  expect player.wait(6).contains("pace ×4")
  screen = player.wait(2)
  expect screen.contains("Record gap of 14 from mile 113: 16 jars drawn, trips to go: 12.")
    and screen.contains("pace ×1")
  _ = player.press("+")
  expect player.wait(1).contains("pace ×4")
}

test "c and s buy a camel and saddles, or say why not for a few seconds" {
  var player = player_at(211)
  expect player.screen().contains("627 coins  [c] camel: 80  [s] saddles, 8→10 jars: 400")
  expect player.press("cs").contains("147 coins  [c] camel: 120  [s] saddles, 10→12 jars: 800")
  expect player.press("s").contains("can't afford")
  expect not player.wait(5).contains("can't afford")
}

test "the help fits the screen, and stops the clock while it's open" {
  var player = player_at(2)
  screen = player.press("?")
  for line in instructions.lines() { expect screen.contains(line) }
  expect screen.contains("carry on")
  _ = player.wait(3)
  expect player.app.expedition.hour == 0
  expect not player.press("\r").contains("carry on")
  _ = player.wait(1)
  expect player.app.expedition.hour == 4
}

test "l shows the whole log, and its arrows don't change the plan" {
  var player = player_at(127)
  expect player.press("l{down}{down}{up}").contains("Left in sand")
  expect ui.highlighted_text(player.frame()).words().list() == ["8", "89", "24", "0", "3", "8"]
  expect player.app.expedition.plan.depots.is_empty()
  expect not player.press("\r").contains("Left in sand")
}

test "any keys can be pressed on a screen of any size" (columns: u8, rows: u8, choices: List<u8>) {
  var player = player_at(113)
  player.session.resize((Int(columns), Int(rows % 50)))
  _ = player.frame()
  for choice in choices.first_items(20) {
    events = player.session.active_events()
    player.session.send_event(events[choice % events.size])
    _ = player.wait(1)
  }
}

test "the trips to go and the spare camels can be read a month into a game" {
  var player = late_player(1_357_201, capacity: 36, figure: 1_539_468)
  screen = player.screen()
  expect screen.contains("trips to go: 95k.") and screen.contains("29 of 29 camels spare")
}

test "nothing is cut off at 80 by 24, however large the figures grow" {
  well = Size(each(113, 19_609, 1_357_201, 17_051_707))
  figure = 10.pow(each(4, 6, 7, 9, 12, 15)) - 1
  var player = late_player(well, capacity: each(8, 36, 60), figure)
  expect not player.screen().contains("…")
}
