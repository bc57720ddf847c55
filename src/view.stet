// What the screen shows, and the timers that keep it moving.
import extra/term_ui as ui
import extra/tui { Run, Style }
import ./app { App }
import ./expedition { Expedition }
import ./figures { Detail, detail_for }
import ./keys
import ./log_view
import ./plan_panel
import ./prices
import ./scene
import ./supply_line

pub const frame_time = 50ms
const notice_time = 5s
const highlight = Style { color: :yellow, bold: true }

const instructions = """
  There's water at every prime-numbered mile, and none between. A camel
  drinks a jar a mile. If a gap is wider than its load, camels shuttle
  jars from the well to depots in the sand, until the herd can cross.

    ← →     choose a mile past the well
    Space   place a depot there (▲), or take it away
    ↑ ↓     put a camel on the route to that depot, or take one off
    c       buy a camel, which works a route and earns a coin a mile
    x       sell a camel, spares first, for half the cost of buying it back
    s       buy larger saddles for the whole herd

  Your plan is used in every gap. Where it falls short, the guide adds
  depots (△) and leads one camel at a time. That works, but it's slow.

  Close depots waste less water, and the nearest need the most trips.
  The hours in red show what's holding you up, and Tab goes there.

    h       hire a quartermaster, who works even while you're away
    b       turn his buying of camels and saddles on or off (x ends it)
    d       turn his drafting of plans on or off (Space, ↑ or ↓ ends it)
    u       bring back your own last plan, and turn drafting off
  """

// This runs again after every key or timer, so change the state only inside a handler.
pub fn show(edit app: App, now: Moment) {
  run_clock(edit app, now)
  expire_messages(edit app)
  main_screen(app)
  keys.on_main_screen(edit app)
  match app.dialog {
    some(:help) => help_dialog(edit app)
    some(:log(selected)) => log_dialog(edit app, selected)
    none => {}
  }
}

fn run_clock(edit app: App, now: Moment) {
  if ui.every("frame", frame_time) { app.tick(now) }

  // After Ctrl-Z, a key may be read before the next frame.
  ui.intercept_keys(_ => {
    app.wake(now)
    false
  })
}

fn expire_messages(edit app: App) {
  // The timer is named after the notice, so a new notice gets its full time.
  if not app.notice.is_empty() and ui.after(app.notice, notice_time) { app.notice.clear() }

  // A new report is due for at least one frame, which starts this timer again.
  if app.report() is :told(_) and ui.after("report", notice_time) { app.dismiss_report() }
}

fn main_screen(app: App) {
  var lines = message_lines(app)
  last_line = lines.pop()
  header(app)
  ui.column(height: :percent(34), () => {
    ui.canvas((edit frame) => {
      scene.draw(edit frame, app.expedition, app.timekeeper.hour_progress())
    })

    // The status line has only one row, so any other lines take theirs from the sky.
    for line in lines { message_line(line) }
  })

  if last_line is some(line) { message_line(line) } else { activity_line(app.expedition) }
  plan_panel.show(app)
  log_view.show_latest(app.expedition.log, footer: () => quartermaster_line(app.expedition))
  shop(app.expedition)
  ui.label(
    " ←→ mile  space depot  ↑↓ camels  + - pace  p pause  l log  ? help  q quit",
    style: Style { dim: true },
  )
}

fn header(app: App) {
  expedition = app.expedition
  day = expedition.hour / 24 + 1
  pace = if app.is_paused { "paused" } else { "pace ×{app.timekeeper.pace.factor}" }
  ui.row(padding: (1, 0), () => {
    ui.label("Wells at the Primes", style: highlight)
    ui.spacer()
    ui.label("day {day.with_commas()} · well {expedition.wells_reached.with_commas()} · {pace}")
  })
}

fn message_lines(app: App) -> List<Text> {
  var lines = List<Text>()
  if app.report() is :due(report) | :told(report) { lines = report.lines() }
  if not app.notice.is_empty() { lines.push(app.notice) }
  if app.is_catching_up() {
    hours = app.timekeeper.hours_due()
    lines.push("Catching up: {hours.with_commas()} hours to go. Esc gives them up.")
  }

  lines
}

fn message_line(text: Str) { ui.label(" {text}", style: highlight) }

fn activity_line(expedition: Expedition) {
  ui.with_size(height: :fixed(1), (room, _) => {
    ui.label(activity(expedition, detail_for(activity(expedition, :exact), room)))
  })
}

fn activity(expedition: Expedition, detail: Detail) -> Text {
  crossing = expedition.crossing
  kind = if expedition.is_at_record_gap() { "Record gap" } else { "Gap" }
  gap = " {kind} of {crossing.gap.width} from mile {crossing.gap.start.with_commas()}"
  if crossing.has_herd_left() { return "{gap}: on the march." }
  depots = supply_line.survey(crossing, expedition.plan.depots, expedition.guide.stride)
  trips = depots.sum(depot => depot.trips)
  to_go = if trips < supply_line.countless {
    detail.write(trips)
  } else if detail is :exact {
    "countless"
  } else {
    "{detail.write(supply_line.countless)}+"
  }

  "{gap}: {detail.write(crossing.drawn)} jars drawn, trips to go: {to_go}."
}

fn shop(expedition: Expedition) {
  ui.with_size(height: :fixed(1), (room, _) => {
    exact_line = shop_runs(expedition, :exact).map(run => run.text).join("")
    ui.styled_text(shop_runs(expedition, detail_for(exact_line, room)), wraps: false)
  })
}

fn shop_runs(expedition: Expedition, detail: Detail) -> List<Run> {
  coins = expedition.coins
  capacity = expedition.crossing.capacity
  saddles = "saddles, {capacity}→{capacity + prices.jars_per_saddle} jars"
  [
    Run { text: " {detail.write(coins)} coins ", style: highlight },
    offer('c', "camel", expedition.camel_price(), coins, detail),
    Run { text: " " },
    offer('s', saddles, expedition.saddle_price(), coins, detail),
  ]
}

fn offer(key: Char, item: Str, price: Size?, coins: Size, detail: Detail) -> Run {
  cost = price else return Run { text: "" }
  style = if cost <= coins { Style { color: :green, bold: true } } else { Style {} }
  Run { text: " [{key}] {item}: {detail.write(cost)}", style }
}

fn quartermaster_line(expedition: Expedition) {
  runs: List<Run> = if expedition.quartermaster is some(hired) {
    [
      Run { text: " Quartermaster:" },
      duty('b', "buying", hired.is_buying),
      duty('d', "drafting", hired.is_drafting),
      Run { text: if hired.own_plan is none { "" } else { "  [u] your plan" } },
    ]
  } else {
    [offer('h', "quartermaster", prices.of_quartermaster, expedition.coins, :exact)]
  }

  ui.styled_text(runs + [Run { text: " " }], wraps: false)
}

fn duty(key: Char, name: Str, is_on: Bool) -> Run {
  if is_on { return Run { text: "  [{key}] {name} on", style: highlight } }
  Run { text: "  [{key}] {name} off" }
}

fn help_dialog(edit app: App) {
  ui.dialog("help", "Wells at the Primes", width: :fixed(80), () => {
    ui.scroll("instructions", height: :fit, () => ui.text(instructions))
    keys.in_dialog(edit app)
    ui.key_help()
  })
}

fn log_dialog(edit app: App, selected: Size) {
  ui.dialog("log", log_view.title, width: :percent(100), height: :percent(100), () => {
    app.dialog = :log(log_view.show_all(app.expedition.log, selected))
    keys.in_dialog(edit app)
    ui.key_help()
  })
}
