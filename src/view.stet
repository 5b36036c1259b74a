// What the screen shows, and what each key does.
import extra/term_ui as ui
import ./desk { Desk }
import ./money { dollars }

pub fn show(desk: Desk) {
  ui.label(desk.night.appeal.title)
  for index, cause in desk.night.appeal.causes {
    ui.label(
      "{cause.name}: {dollars(desk.night.tally.funds[index].total())} of {dollars(cause.goal)}"
    )
  }

  ui.spacer()
  for warning in desk.warnings {
    ui.text("Not up to date. {warning}", style: ui.theme().error)
  }

  if ui.is_pressed(:char('q'), help: "quit") { ui.quit() }
  ui.key_help()
}
