// The log of record gaps: its latest lines on the main screen, and the whole of it in a dialog.
import extra/term_ui as ui
import ./figures { Detail, detail_for }
import ./logbook { Record }

pub const title = "Log of record gaps"

const columns = [
  ui.TableColumn { title: "Gap", width: :fixed(3), align: :right },
  ui.TableColumn { title: "From mile", align: :right },
  ui.TableColumn { title: "Jars spent", align: :right },
  ui.TableColumn { title: "Left in sand", align: :right },
  ui.TableColumn { title: "Camels", width: :fixed(7), align: :right },
  ui.TableColumn { title: "Hours", align: :right },
]

// `footer` is drawn on the panel's bottom border, so that it takes no row from the log.
pub fn show_latest(log: [Record], footer: fn()) {
  ui.panel(title, height: :fill, padding: (1, 0), () => {
    ui.with_size((room, rows) => {
      for record in log.last_items(rows) {
        ui.label(describe(record, detail_for(describe(record, :exact), room)))
      }
    })

    ui.overlay(:below, footer)
  })
}

fn describe(record: Record, detail: Detail) -> Text {
  gap = "Gap of {record.gap.width} from mile {record.gap.start.with_commas()}"
  hours = if record.hours == 1 { "1 hour" } else { "{detail.write(record.hours)} hours" }
  "{gap}: {detail.write(record.jars_spent)} jars spent in {hours}."
}

// Shows the newest first, and returns the row that's selected.
pub fn show_all(log: [Record], selected: Size) -> Size {
  ui.table_list("log", columns, log.size, selected, (row, column) => {
    ui.label(cells(log[log.size - 1 - row])[column].with_commas(), align: :right)
  })
}

fn cells(record: Record) -> [Size; 6] {
  [
    record.gap.width,
    record.gap.start,
    record.jars_spent,
    record.jars_abandoned,
    record.camels,
    record.hours,
  ]
}
