// The panel in which the player places depots and sets routes. It's a strip of miles, with a column
// of figures below each depot.
import extra/term_ui as ui
import extra/tui { Frame, Style }
import ./app { App }
import ./expedition { Expedition }
import ./figures { short }
import ./forecast { Forecast, Workload }
import ./plan { Offset, Plan }
import ./road { Gap }

const row_titles = ["mile", "camels", "trips", "hours"]
const title_width = 6
const muted = Style { dim: true }

pub fn show(app: App) {
  expedition = app.expedition
  trial = app.trial()
  gap = trial.gap
  planned = trial.forecast(expedition.plan)
  unplanned = trial.forecast(expedition.plan.without_depots())

  title = "Plan, tried on the {gap.width}-mile gap at mile {gap.start.with_commas()}"
  ui.panel(title, padding: (1, 0), () => {
    ui.canvas(height: :fixed(row_titles.size), (edit frame) => {
      draw_strip(edit frame, app, gap, planned)
    })

    ui.row(gap: 2, () => {
      ui.label("{cost(planned)}", style: Style { bold: true })
      ui.label("(no plan: {cost(unplanned)})", style: muted)
      spare = "{expedition.plan.spare_camels()} of {expedition.plan.herd_size()} camels spare"
      ui.label(spare, align: :right, width: :fill)
    })

    // This goes on the bottom border, since the shop's line has no room for it late in a game.
    ui.overlay(:below, () => sale_offer(expedition))
  })
}

fn sale_offer(expedition: Expedition) {
  price = expedition.sale_price() catch _ {
    return ui.label(" [x] can't sell a camel ", style: muted)
  }

  ui.label(" [x] sell a camel: {price.with_commas()} ")
}

fn cost(outlook: Forecast) -> Text {
  if outlook.is_countless() { return "countless jars" }
  "{short(outlook.jars)} jars, {short(outlook.min_hours)}+ h"
}

// One mile of the strip, with a text for each of the rows that it fills.
type Column {
  texts: List<Text>,
  width: Size = 6,
  style: Style = Style {},
  is_slowest: Bool = false,
}

// The strip scrolls to keep the cursor in the middle, once its start has left the screen.
fn draw_strip(edit frame: Frame, app: App, gap: Gap, outlook: Forecast) {
  room = frame.columns - title_width
  first: Offset = max(app.cursor - frame.columns, 1)
  last = min(app.cursor + frame.columns, max(app.last_mile(), gap.width))
  var columns = List<Column>()
  for mile in first..=last { columns.push(column_at(mile, app, gap, outlook)) }

  through_cursor = columns[..=app.cursor - first].sum(column => column.width)
  overflow = columns.sum(column => column.width) - room
  var left = title_width - max(min(through_cursor - room / 2, overflow), 0)
  for index, column in columns {
    if left >= title_width and left + column.width <= frame.columns {
      draw_column(edit frame, left, column, has_cursor: first + index == app.cursor)
    }

    left += column.width
  }

  for row, title in row_titles { frame.put(0, row, title, muted) }
}

fn draw_column(edit frame: Frame, left: Int, column: Column, has_cursor: Bool) {
  for row, text in column.texts {
    var style = Style { ..column.style, reverse: has_cursor and row == 0 }
    if column.is_slowest and row == 3 { style = Style { color: :red, bold: true } }
    frame.put(left + column.width - text.char_count(), row, text, style)
  }
}

fn column_at(mile: Offset, app: App, gap: Gap, outlook: Forecast) -> Column {
  plan = app.expedition.plan
  is_planned = plan.depots.has(mile)
  if outlook.depots.first_where(depot => depot.mile == mile) is some(depot) {
    figures: List<Text> = if outlook.is_countless() {
      []
    } else {
      [short(depot.trips), short(depot.hours)]
    }

    return Column {
      texts: [if is_planned { "▲{mile}" } else { "△{mile}" }, crew(depot, plan)] + figures,
      style: Style { color: if is_planned { :yellow } else { :magenta } },
      is_slowest: depot.is_slowest,
    }
  }

  if is_planned {
    return Column { texts: ["▲{mile}", "{plan.camels_on(mile)}", "-"], style: muted }
  }

  if mile == app.cursor { return Column { texts: ["+{mile}"] } }
  if mile == gap.width {
    return Column { texts: ["(≈)"], width: 4, style: Style { color: :cyan } }
  }

  Column { texts: ["·"], width: 2, style: muted }
}

// The camels on a depot's own route, and any that help because theirs goes farther than is needed.
fn crew(depot: Workload, plan: Plan) -> Text {
  own = plan.camels_on(depot.mile)
  if depot.camels == 0 { return "guide" }
  if depot.camels == own { "{own}" } else { "{own}+{depot.camels - own}" }
}
