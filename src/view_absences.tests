// Coming back from an absence, as the player sees it: catching up, and then the report.
import ./helpers { Tally, down, escape, left, report_on, right, start, up }
import ./player { busy_game_after, plain_game_after, player_at, player_with }

const all_keys: List<Text> = "cxshbdu+-pl? \t\r".chars.map(key => "{key}") + [up, down, left, right]

type KeyIndex = Int where 0 <= it < all_keys.size

test "a long absence is played a part at a time, and Esc gives up the rest" {
  var player = player_at(2, absence: 24h * 365)
  expect player.screen().contains("Catching up: 126,144,000 hours to go.")
  _ = player.wait(1)
  expect player.app.to_saved().played_to == start + 250ms * player.app.expedition.hour
  player.session.send_event(:key(:escape, :plain))
  expect not player.screen().contains("Catching up")
  expect player.app.to_saved().played_to == player.now
}

test "Esc gives up the rest of an absence while a notice is shown" {
  (key, notice, camels): (Str, Str, Int) =
    each(("x", "Sold a camel", 2), ("b", "no quartermaster", 3))
  var player = plain_game_after(24h * 60)
  expect player.press(key).contains(notice) and player.wait(1).contains(notice)
  hour = player.app.expedition.hour
  _ = player.press(escape)
  expect not player.wait(3).contains("Catching up")
  expect player.app.expedition.hour == hour + 12
  expect player.app.expedition.plan.herd_size() == camels

  player.come_back_after(0s)
  _ = player.wait(1)
  expect player.app.expedition.hour == hour + 16
}

test "after any keys, Esc closes a dialog, or else gives up the hours that are left" (
  keys: List<KeyIndex>,
) {
  var player = player_with(coins: 7000)
  player.come_back_after(24h)
  for key in keys { _ = player.press(all_keys[key]) }
  before = player.app
  _ = player.press(escape)
  expect player.app.dialog is none and player.app.expedition == before.expedition
  expect player.app.timekeeper.hours_due() == if before.dialog is none { 0 } else { 345_600 }
}

test "a pause and the help hold the hours that are left, and Esc gives them up in a pause" {
  var player = plain_game_after(24h * 60)
  _ = player.wait(1)
  paused = player.press("p")
  expect paused.contains("Catching up: 20,686,004 hours to go.") and player.wait(4) == paused
  _ = player.press("p")
  expect player.wait(1).contains("20,636,008 hours to go")

  _ = player.press("?")
  _ = player.wait(4)
  expect player.press(escape).contains("20,636,008 hours to go")
  expect player.wait(1).contains("20,586,012 hours to go")

  for key in ["p", escape, "p"] { _ = player.press(key) }
  _ = player.wait(2)
  expect player.app.expedition.hour == 111 + 150_000 + 8
}

test "the hours that are left stay on the screen while I mend my plan" {
  var player = plain_game_after(24h)
  screen = player.press("p{down}")
  expect screen.contains("No camel shuttles") and screen.contains("345,600 hours to go")
}

test "a key that's read before the first frame after Ctrl-Z comes after the time away" {
  (before, after, hours_left): (Str, Str, Int) =
    each(("", escape, 0), ("", "p", 80), ("", "?", 80), ("p", "p", 0), ("?", "\r", 0))
  var player = plain_game_after(0s)
  _ = player.press(before)
  player.now += 20s
  _ = player.press(after)
  player.app.tick(player.now)
  expect player.app.expedition.hour == 111 and player.app.timekeeper.hours_due() == hours_left
}

test "after an absence, it says how far the caravan has come" {
  var player = player_at(2, absence: 25s)
  expect player.wait(1).contains("away: 101 miles gained, 5 record gaps crossed.")

  player = player_at(113, absence: 1s)
  expect not player.wait(1).contains("away")
}

test "after a day away with both duties on, it says what he bought" {
  var player = player_with(coins: 5012)
  _ = player.press("hbd")
  player.come_back_after(24h)
  screen = player.catch_up()
  expedition = player.app.expedition
  expect 275_000 <= expedition.crossing.gap.start <= 283_000
  expect expedition.plan.herd_size() == 28 and expedition.crossing.capacity == 32
  expect screen.contains("miles gained, 10 record gaps crossed.")
  expect screen.contains("The quartermaster bought 25 camels and 12 saddles.")
  expect screen.count("jars spent") == 3 and not screen.contains("…")
  expect not player.wait(6).contains("bought")
}

test "what I buy while it catches up isn't put down to him" {
  var player = player_with(coins: 7000)
  _ = player.press("h")
  player.come_back_after(1m)
  expect player.press("cs").contains("of 4 camels")
  screen = player.catch_up()
  expect screen.contains("While you were away") and not screen.contains("bought")
}

test "the report waits for the log or the help to close, and then gets its five seconds" {
  var player = busy_game_after(24h * 3)
  _ = player.wait(1)
  _ = player.press(each("l", "?"))
  _ = player.wait(30)
  _ = player.press("\r")
  _ = player.catch_up()
  screen = player.wait(4)
  expect screen.contains("miles gained, 13 record gaps crossed.")
  expect screen.contains("The quartermaster bought 28 camels and 14 saddles.")
  expect not player.wait(1).contains("While you were away")
}

test "a notice goes below the report, and each has its own five seconds" {
  notice = "You have a quartermaster already."
  var player = busy_game_after(24h * 3)
  _ = player.catch_up()
  _ = player.wait(2)
  lines = player.press("h").lines().map(line => "{line}")
  top = lines.find_where(line => line.contains("While you were away")) else panic("it isn't shown")
  expect lines[top + 1].contains("The quartermaster bought") and lines[top + 2].contains(notice)

  var screen = player.wait(4)
  expect screen.contains(notice) and report_on(screen) == Tally {}
  screen = player.wait(2)
  expect not screen.contains(notice) and report_on(screen) == Tally {}
}
