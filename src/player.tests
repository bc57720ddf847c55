// A player for the tests of the screen, who presses keys and reads what's drawn. A Session runs the
// view with no terminal.
import json
import extra/term_ui as ui
import extra/tui { Frame }
import ./app { App }
import ./expedition { Expedition, expedition_at }
import ./helpers { gap_after, record_wells, start }
import ./saved { Saved }
import ./view

pub data Player { app: App, session: ui.Session, now: Moment }

// Opens a game that was saved at `start`, and draws its first frame.
pub fn Player.new(expedition: Expedition, absence: Duration = 0s) -> Player {
  now = start + absence
  app = App.resume(Saved { played_to: start, expedition }, now)
  var player = Player { app, now, session: ui.Session.new((80, 24)) }
  _ = player.frame()
  player
}

// A player whose expedition has just reached this well by itself.
pub fn player_at(well: Size, absence: Duration = 0s) -> Player {
  Player.new(expedition_at(well), absence)
}

// A paused game that has just reached mile 113, with loads of 8 and no plan.
pub fn player_with(coins: Size, camels: Size = 3) -> Player {
  var player = Player.new(expedition_at(113, camels, coins: coins))
  _ = player.press("p")
  player
}

// A player who's at the record gap after this well with no plan, and one camel nearly home.
// The coins, the hours and the jars, in this gap and in the log, are all about `figure`.
pub fn late_player(well: Size, capacity: Int, figure: Int, herd_size: Int = 29) -> Player {
  width = gap_after(well).width
  piles = List.filled(width + 1, "\{}").join(",")
  camels = `{"mile":0},`.repeat(herd_size - 1)
    + `{"mile":1,"water":1,"stops":[{"mile":0,"arrives_with":0,"leaves_with":0}]}`
  entries = record_wells.filter(earlier => earlier < well).map(earlier => {
    "\{\"gap\":{earlier},\"jars_spent\":{figure},\"jars_abandoned\":0,\"camels\":3,\"hours\":{figure}}"
  })

  file = """
    \{"played_to":"{start}","expedition":\{
      "crossing":\{"gap":{well},"capacity":{capacity},"camels":[{camels}],"piles":[{piles}],
        "drawn":{figure},"drunk":{figure - 1}},
      "plan":\{"routes":[{List.filled(herd_size, "null").join(",")}]},"guide":\{"stride":{capacity / 3}},
      "hour":{figure},"coins":{figure},"log":[{entries.join(",")}]}}
    """
  Player.new(json.decode_saved<Saved>(file).expedition)
}

// A game that had just reached mile 113 with 24 coins and no plan, opened after this absence.
pub fn plain_game_after(absence: Duration) -> Player {
  var player = player_with(coins: 24)
  player.come_back_after(absence)
  player
}

// The same as `plain_game_after`, with a quartermaster who has both duties on.
pub fn busy_game_after(absence: Duration) -> Player {
  var player = player_with(coins: 5024)
  _ = player.press("hbd")
  player.come_back_after(absence)
  player
}

pub fn Player.frame(edit self) -> Frame {
  drawn =
    @session.render((edit provider) => with ui.View = edit provider { view.show(edit @app, @now) })
  @app.mark_shown()
  drawn
}

pub fn Player.screen(edit self) -> Text { @frame().text() }

pub fn Player.press(edit self, keys: Str) -> Text {
  @session.send_keys(keys)
  @screen()
}

pub fn Player.wait(edit self, seconds: Int) -> Text {
  for _ in 0..seconds {
    @now += 1s
    @session.advance(1s)
    _ = @frame()
  }

  @screen()
}

pub fn Player.come_back_after(edit self, absence: Duration) {
  file = json.encode(@app.to_saved())
  @now += absence
  @app = App.resume(json.decode_saved<Saved>(file), @now)
  @session = ui.Session.new((80, 24))
  _ = @frame()
}

pub fn Player.catch_up(edit self) -> Text {
  while @app.is_catching_up() {
    @session.advance(view.frame_time)
    _ = @frame()
  }

  @screen()
}

pub fn Player.expect_refusal(edit self, key: Str, reason: Str) {
  before = @app.to_saved()
  expect @press(key).contains(reason) and @app.to_saved() == before
}

// The jars and the hours of the plan's forecast, which the screen would round.
pub fn Player.exact_forecast(self) -> (Size, Size) {
  outlook = @app.trial().forecast(@app.expedition.plan)
  (outlook.jars, outlook.min_hours)
}

// The words after the title in a row of the plan.
pub fn plan_row(screen: Str, title: Str) -> Text {
  row = screen.lines().first_where(line => line.starts_with("│ {title}")) else panic("no {title}")
  row.words().filter(word => word != "│" and word != "·")[1..].join(" ")
}
