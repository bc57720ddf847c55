// What each key does.
import extra/term_ui as ui
import ./app { App }

// None of these keys works while a dialog is open.
pub fn on_main_screen(edit app: App) {
  plan_keys(edit app)
  shop_keys(edit app)
  quartermaster_keys(edit app)
  clock_keys(edit app)
  if ui.is_pressed(:char('l')) { app.dialog = :log(0) }
  if ui.is_pressed(:char('?')) { app.dialog = :help }
  if ui.is_pressed(:char('q')) { ui.quit() }
}

pub fn in_dialog(edit app: App) {
  if ui.is_pressed(:enter, help: "carry on") or ui.is_pressed(:escape) { app.dialog = none }
  if ui.is_pressed(:char('q'), help: "quit") { ui.quit() }
}

fn plan_keys(edit app: App) {
  if ui.is_pressed(:left) { app.move_cursor(-1) }
  if ui.is_pressed(:right) { app.move_cursor(1) }
  if ui.is_pressed(:tab) { app.move_cursor_to_slowest() }
  if ui.is_pressed(:char(' ')) { app.give(:toggle_depot(app.cursor)) }
  if ui.is_pressed(:up) { app.give(:assign_camel(app.cursor)) }
  if ui.is_pressed(:down) { app.give(:release_camel(app.cursor)) }
}

fn shop_keys(edit app: App) {
  if ui.is_pressed(:char('c')) { app.give(:buy_camel) }
  if ui.is_pressed(:char('x')) { app.give(:sell_camel) }
  if ui.is_pressed(:char('s')) { app.give(:buy_saddles) }
}

fn quartermaster_keys(edit app: App) {
  if ui.is_pressed(:char('h')) { app.give(:hire) }
  if ui.is_pressed(:char('b')) { app.give(:toggle_buying) }
  if ui.is_pressed(:char('d')) { app.give(:toggle_drafting) }
  if ui.is_pressed(:char('u')) { app.give(:restore_plan) }
}

fn clock_keys(edit app: App) {
  // Esc is always listened for, since `App.wake` may find hours to give up only as it arrives.
  if ui.is_pressed(:escape) and app.is_catching_up() { app.timekeeper.forget_hours_due() }
  if ui.is_pressed(:char('+')) or ui.is_pressed(:char('=')) { app.timekeeper.speed_up() }
  if ui.is_pressed(:char('-')) { app.timekeeper.slow_down() }
  if ui.is_pressed(:char('p')) { app.is_paused = not app.is_paused }
}
