// The dialog in which a volunteer enters a pledge, or corrects one.
import unicode
import extra/term_ui as ui
import ./appeal { Appeal }
import ./desk { Desk }
import ./night { is_withdrawal }
import ./pledge_list { Cells, Entry, Row }
import ./pledge_time

pub type Form {
  typed: Cells = Cells {},
  entry: Entry = Entry {},
  pub readonly refusal: Text? = none,
}

pub type Outcome = editing | added | corrected | canceled

pub fn Form.blank() -> Form { Form {} }

pub fn Form.correcting(row: Row) -> Form {
  Form { typed: row.cells, entry: Entry { original: row } }
}

pub fn Form.show(edit self, edit desk: Desk) -> Outcome {
  var outcome = Outcome.editing
  title: Text = if @entry.original is some(row) { "Correct row {row.number}" } else { "New pledge" }
  ui.dialog("pledge", title, width: :fixed(60), () => {
    if @fields(desk.night.appeal) { outcome = @submit(edit desk) }
    if @entry.original?.overflow is some(overflow) {
      for warning in overflow.warnings() { ui.text(warning, style: ui.theme().error) }
    }

    if @refusal is some(reason) { ui.text("Can't save: {reason}.", style: ui.theme().error) }
    ui.label("enter save  tab next field  esc cancel", style: ui.theme().muted)
    if ui.is_pressed(:escape) { outcome = :canceled }
  })

  outcome
}

// Returns true if Enter is pressed in any of them.
fn Form.fields(edit self, appeal: Appeal) -> Bool {
  is_new = @entry.original is none
  entered = [
    field("Donor", edit @typed.donor, "Anonymous"),
    field("Amount", edit @typed.amount, if is_new { "" } else { "0 withdraws the pledge" }),
    field("Cause", edit @typed.cause, appeal.causes.map(cause => cause.name).join(", ")),
    field("Time", edit @typed.time, if is_new { "now" } else { "" }),
  ]

  entered.has(true)
}

fn field(name: Str, edit value: Text, hint: Str) -> Bool {
  var is_entered = false
  ui.row(() => {
    ui.label(name, width: :fixed(8))
    is_entered = ui.text_input(name, edit value, placeholder: hint)
  })

  is_entered
}

// Saves the pledge, or moves on to a field that it still needs.
fn Form.submit(edit self, edit desk: Desk) -> Outcome {
  @entry.cells = @completed(desk)
  needs_cause = @entry.original is none or not is_withdrawal(@entry.cells)
  if @entry.cells.amount.is_empty() or (@entry.cells.cause.is_empty() and needs_cause) {
    ui.focus(if @entry.cells.amount.is_empty() { "Amount" } else { "Cause" })
    return :editing
  }

  // Another try keeps this time, or the pledge could miss an offer that it was in time for.
  @typed.time = @entry.cells.time
  desk.enter(edit @entry) catch e {
    @refusal = e.message
    return :editing
  }

  if @entry.original is none { :added } else { :corrected }
}

// A correction never takes the present time, which would move it past other gifts.
fn Form.completed(self, desk: Desk) -> Cells {
  appeal = desk.night.appeal
  var cells = Cells {
    time: unicode.trim(@typed.time),
    donor: unicode.trim(@typed.donor),
    amount: unicode.trim(@typed.amount),
    cause: spelled_out(unicode.trim(@typed.cause), appeal),
  }

  if cells.time.is_empty() and @entry.original is none {
    cells.time = pledge_time.written(desk.now, appeal.date)
  }

  cells
}

// A cause's first letters will do, if they fit no other.
fn spelled_out(typed: Str, appeal: Appeal) -> Text {
  if appeal.find_cause(typed) is some(index) { return appeal.causes[index].name }
  key = unicode.name_key(typed)
  fitting = appeal.causes.filter(cause => unicode.name_key(cause.name).starts_with(key))
  if fitting is [only] { only.name } else { typed }
}
