// The volunteers' page: every row of the list, and whether it counts.
import extra/term_ui as ui
import extra/tui { Style }
import ./money { dollars }
import ./night { Night, Pledge, Standing }

const columns = [
  ui.TableColumn { title: "Row", width: :fit, align: :right },
  ui.TableColumn { title: "Time", width: :at_most(19) },
  ui.TableColumn { title: "Donor" },
  ui.TableColumn { title: "Amount", width: :at_most(15), align: :right },
  ui.TableColumn { title: "Cause" },
  ui.TableColumn { title: "", width: :fixed(9) },
]

table remark(standing: Standing) -> (Str, Style) {
  :counted(_) => ("", Style {})
  :waiting(_) => ("waiting", Style { color: :cyan })
  :withdrawn  => ("withdrawn", Style { dim: true })
  :faulty(_)  => ("to fix", Style { color: :red })
}

// Returns the position of the selected pledge.
pub fn page(night: Night, selected: Size) -> Size {
  pledges = night.pledges
  chosen = ui.table_list("pledges", columns, pledges.size, selected, (row, column) => {
    pledge = pledges[row]
    ui.label(cell(pledge, column), style: remark(pledge.standing).1, align: columns[column].align)
  })

  if pledges.get(chosen)?.standing is some(:faulty(reason)) {
    ui.text("This row doesn't count: {reason}.", style: ui.theme().error)
  }

  if next_faulty(pledges, chosen) is some(next) and ui.is_pressed(:char('n'), help: "next to fix") {
    return next
  }

  chosen
}

fn cell(pledge: Pledge, column: Size) -> Text {
  cells = pledge.row.cells
  match column {
    0 => "{pledge.row.number}"
    1 => cells.time
    2 => cells.donor
    3 => if pledge.standing is :counted(gift) | :waiting(gift) {
      dollars(gift.amount)
    } else {
      cells.amount
    }
    4 => cells.cause
    else => remark(pledge.standing).0
  }
}

// Goes round to the top after the last one.
fn next_faulty(pledges: [Pledge], selected: Size) -> Size? {
  for step in 1..=pledges.size {
    index = (selected + step) % pledges.size
    if pledges[index].standing is :faulty(_) { return index }
  }

  none
}

// Shown on every page, so that no pledge is left out of the totals unnoticed.
pub fn uncounted(night: Night) {
  waiting = night.pledges.count(pledge => pledge.standing is :waiting(_))
  faulty = night.pledges.count(pledge => pledge.standing is :faulty(_))
  if waiting > 0 {
    ui.label("{waiting.with_commas()} dated later", style: Style { dim: true })
  }

  if faulty > 0 {
    ui.label("{faulty.with_noun("pledge", "pledges")} to fix", style: ui.theme().error)
  }
}
