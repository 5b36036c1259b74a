// What the screen shows, and what each key does.
import extra/term_ui as ui
import extra/tui { Style }
import ./board
import ./desk { Desk }

pub fn show(desk: Desk) {
  ui.column(height: :fill, padding: (1, 0), () => {
    heading(desk)
    board.show(desk.night.value)
    warnings(desk)
    ui.key_help()
  })

  if ui.is_pressed(:char('q'), help: "quit") { ui.quit() }
}

fn heading(desk: Desk) {
  ui.row(gap: 2, () => {
    ui.label(desk.night.appeal.title, style: Style { bold: true }, width: :fill)
    ui.label(desk.now.to_minute().written(desk.night.appeal.date))
  })
}

fn warnings(desk: Desk) {
  for warning in desk.warnings {
    ui.text("Not up to date. {warning}", style: ui.theme().error)
  }
}
