// What the screen shows, and what each key does.
import extra/term_ui as ui
import extra/tui { Style }
import ./board
import ./desk { Desk }
import ./form { Form }
import ./money { Amount }
import ./offers_view
import ./pledges_view

table Page | key: Char {
  board    | 'b'
  offers   | 'o'
  pledges  | 'p'
}

// The sizes of gift that the host can ask for.
const asks: [Amount; 10] = [10, 25, 50, 100, 250, 500, 1_000, 2_500, 5_000, 10_000]

pub type App {
  pub desk: Desk,
  page: Page = :board,
  ask_index: Size = 3,
  selected: Size = 0,
  form: Form? = none,
}

pub fn App.new(take desk: Desk) -> App { App { desk } }

// Why the pledge in the open form wasn't saved, if that was tried.
pub fn App.refusal(self) -> Text? { @form?.refusal }

fn App.turn_to(edit self, page: Page) {
  @page = page
  @select_last_pledge()
}

fn App.select_last_pledge(edit self) { @selected = max(@desk.night.pledges.size - 1, 0) }

pub fn show(edit app: App) {
  ui.column(height: :fill, padding: (1, 0), () => {
    heading(app.desk)
    match app.page {
      :board => board_page(edit app)
      :offers => offers_view.page(app.desk.night.value, app.desk.now)
      :pledges => pledges_page(edit app)
    }

    warnings(app.desk)
    ui.key_help()
  })

  if ui.is_pressed(:char('a'), help: "add") { app.form = Form.blank() }
  for page in Page.all {
    if page != app.page and ui.is_pressed(:char(page.key), help: page.name) { app.turn_to(page) }
  }

  if ui.is_pressed(:char('q'), help: "quit") { ui.quit() }
  pledge_form(edit app)
}

fn pledge_form(edit app: App) {
  edit open = app.form else return
  outcome = open.show(edit app.desk)
  if outcome is not :editing { app.form = none }
  if outcome is :added { app.select_last_pledge() }
}

fn board_page(edit app: App) {
  board.show(app.desk.night.value, app.desk.now, asks[app.ask_index])
  if ui.is_pressed(:char('+'), help: "ask more") or ui.is_pressed(:up) {
    app.ask_index = min(app.ask_index + 1, asks.size - 1)
  }

  if ui.is_pressed(:char('-'), help: "ask less") or ui.is_pressed(:down) {
    app.ask_index = max(app.ask_index - 1, 0)
  }
}

fn pledges_page(edit app: App) {
  app.selected = pledges_view.page(app.desk.night.value, app.selected)
  pledge = app.desk.night.pledges.get(app.selected) else return
  if ui.is_pressed(:enter, help: "correct") { app.form = Form.correcting(pledge.row) }
}

fn heading(desk: Desk) {
  ui.row(gap: 2, () => {
    ui.label(desk.night.appeal.title, style: Style { bold: true }, width: :fill)
    pledges_view.uncounted(desk.night.value)
    ui.label(desk.now.to_minute().written(desk.night.appeal.date))
  })
}

fn warnings(desk: Desk) {
  for warning in desk.warnings {
    ui.text("Not up to date. {warning}", style: ui.theme().error)
  }
}
