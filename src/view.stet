// What the screen shows, and what each key does.
import extra/term_ui as ui
import ./appeal { Appeal }
import ./money { dollars }

pub fn show(plan: Appeal) {
  ui.panel(
    plan.title,
    height: :fill,
    () => for cause in plan.causes { ui.label("{cause.name}: {dollars(cause.goal)}") },
  )
  if ui.is_pressed(:char('q'), help: "quit") { ui.quit() }
  ui.key_help()
}
