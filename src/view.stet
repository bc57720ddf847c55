// What the screen shows, and what each key does.
import extra/term_ui as ui
import extra/tui { Run, Style }
import ./app { App }
import ./expedition { Expedition, Record }
import ./plan_panel
import ./prices
import ./scene
import ./timekeeper { Timekeeper }

const frame_time = 50ms
const notice_time = 4s
const highlight = Style { color: :yellow, bold: true }

// This runs again after every key or timer, so change the state only inside a handler.
pub fn show(edit app: App, now: Moment) {
  if ui.every("frame", frame_time) { app.tick(now) }

  header(app.expedition, app.timekeeper)
  ui.canvas(height: :fixed(scene.min_rows), (edit frame) => {
    scene.draw(edit frame, app.expedition, app.timekeeper.hour_progress())
  })

  status_line(edit app)
  plan_panel.show(edit app)
  ui.panel("Log of record gaps", height: :fill, () => latest_records(app.expedition.log))
  shop(app.expedition)

  if ui.is_pressed(:char('c')) { app.give(:buy_camel) }
  if ui.is_pressed(:char('s')) { app.give(:buy_saddles) }
  if ui.is_pressed(:char('+')) or ui.is_pressed(:char('=')) { app.timekeeper.speed_up() }
  if ui.is_pressed(:char('-')) { app.timekeeper.slow_down() }
  if ui.is_pressed(:char('p')) { app.timekeeper.is_paused = not app.timekeeper.is_paused }
  if ui.is_pressed(:char('q')) { ui.quit() }
  ui.label(" ←→ mile  space depot  ↑↓ camels  + - pace  p pause  q quit", style: Style {
    dim: true,
  })
}

fn header(expedition: Expedition, timekeeper: Timekeeper) {
  day = expedition.hour / 24 + 1
  pace = if timekeeper.is_paused { "paused" } else { "pace ×{timekeeper.pace.factor}" }
  ui.row(padding: (1, 0), () => {
    ui.label("Wells at the Primes", style: highlight)
    ui.spacer()
    ui.label("day {day.with_commas()} · well {expedition.wells_reached.with_commas()} · {pace}")
  })
}

fn status_line(edit app: App) {
  if app.notice.is_empty() { return ui.label(" {activity(app.expedition)}") }
  ui.label(" {app.notice}", style: highlight)

  // The timer is named after the notice, so a new notice gets its full time.
  if ui.after(app.notice, notice_time) { app.notice.clear() }
}

fn activity(expedition: Expedition) -> Text {
  crossing = expedition.crossing
  kind = if expedition.is_at_record_gap() { "Record gap" } else { "Gap" }
  gap = "{kind} of {crossing.gap.width} from mile {crossing.gap.start.with_commas()}"
  if crossing.has_herd_left() { return "{gap}: on the march." }
  "{gap}: stocking depots, {crossing.drawn.with_commas()} jars drawn."
}

fn latest_records(log: [Record]) {
  ui.with_size((_, rows) => {
    for record in log.last_items(rows) { ui.label(describe(record)) }
  })
}

fn describe(record: Record) -> Text {
  width = "{record.width}".pad_start(3)
  jars = record.jars_spent.with_commas()
  time = "{record.hours.with_commas()} h"
  "{width} from mile {record.start.with_commas()}: {jars} jars, {record.camels} camels, {time}"
}

fn shop(expedition: Expedition) {
  coins = expedition.coins
  capacity = expedition.crossing.capacity
  camel = "camel no. {expedition.plan.herd_size() + 1}"
  saddles = "saddles, {capacity}→{capacity + prices.jars_per_saddle} jars"
  runs: List<Run> = [
    Run { text: " {coins.with_commas()} coins", style: highlight },
    offer('c', camel, expedition.camel_price(), coins),
    offer('s', saddles, expedition.saddle_price(), coins),
  ]
  ui.styled_text(runs, wraps: false)
}

fn offer(key: Char, item: Str, price: Size?, coins: Size) -> Run {
  cost = price else return Run { text: "" }
  style = if cost <= coins { Style { color: :green, bold: true } } else { Style {} }
  Run { text: "  [{key}] {item}: {cost.with_commas()}", style }
}
