// The page that the room sees.
import extra/term_ui as ui
import extra/tui { Run, Style }
import ./appeal { Appeal, Cause }
import ./big_figures
import ./host
import ./label { Label }
import ./money { Amount, Money, dollars }
import ./night { Night, Receipt }
import ./offers_view
import ./thermometer { cause_color, gold, matched_fill }
import ./wall_time { WallTime }

const bold = Style { bold: true }
const min_cause_columns = 16
const max_name_columns = 30
const name_gap = 2  // One space would look like the gap between two words.
const figure_gap = 1
const offer_padding = 1  // This is on each side.
const min_offer_rows = 4
const roomy_rows = 32
const turn_time = 8s
const celebration_seconds = 20

// `ask` is the size of the next gift that the host is asking for.
pub fn show(night: Night, now: WallTime, ask: Amount) {
  ui.with_size((columns, rows) => {
    is_roomy = rows >= roomy_rows
    grand_total(night, if is_roomy { columns } else { 0 })
    ui.row(height: :fill, padding: (0, Size(is_roomy)), () => {
      thermometers(night, now, ask)
      offers(night, now)
    })

    ui.separator()
    latest_gifts(night, if is_roomy { 3 } else { 2 })
    celebration(night, now)
    host_line(night, now)
  })
}

// Returns the range of items to show. If there isn't room for them all, they take turns, since
// nobody is there to scroll.
fn in_turn(count: Size, room: Size) -> (Size, Size) {
  if count <= max(room, 1) { return (0, count) }
  turns = count.ceil_div(max(room, 1))
  turn = ui.elapsed().ms() / turn_time.ms() % turns
  (count * turn / turns, count * (turn + 1) / turns)
}

// The total is in big figures if they fit in `big_columns`.
fn grand_total(night: Night, big_columns: Size) {
  given = dollars(night.tally.funds.sum(fund => fund.given))
  matched = dollars(night.tally.funds.sum(fund => fund.matched))
  raised = dollars(night.raised())
  if big_figures.columns(raised) <= big_columns {
    ui.canvas(
      height: :fixed(big_figures.rows + 1),
      (edit frame) => big_figures.draw_centered(edit frame, raised, bold),
    )
  } else {
    ui.label("{raised} raised", style: bold, align: :center)
  }

  runs: List<Run> = [
    Run { text: "█ {given} from {night.donor_count.with_noun("donor", "donors")}   " },
    Run { text: "{matched_fill} {matched} from sponsors", style: gold },
  ]
  ui.styled_text(runs, align: :center)
}

// The lines under a thermometer. `next` is what the next gift would become.
data Figures { total: Text, progress: Text, next: Text, is_matched: Bool }

fn Figures.of(night: Night, cause: Size, now: WallTime, ask: Amount) -> Figures {
  (total, goal) = (night.tally.funds[cause].total(), night.appeal.causes[cause].goal)
  becomes = night.preview(ask, cause, now)
  Figures {
    total: dollars(total),
    progress: "{total.units * 100 / goal.units}% of {dollars(goal)}",
    next: "{dollars(ask)} → {dollars(becomes)}",
    is_matched: becomes > ask,
  }
}

fn Figures.columns(self) -> Size {
  max(tui.display_width(@total), max(tui.display_width(@progress), tui.display_width(@next)))
}

// Causes share the room equally, so each needs as much as the widest, with its gap.
fn columns_per_cause(causes: [Cause], figures: [Figures]) -> Int {
  var needed = min_cause_columns
  for lines in figures { needed = max(needed, lines.columns() + figure_gap) }
  for cause in causes {
    needed = max(needed, min(Label.narrowest(cause.name).columns(), max_name_columns) + name_gap)
  }

  needed
}

fn thermometers(night: Night, now: WallTime, ask: Amount) {
  causes = night.appeal.causes
  figures = List.filled_by(causes.size, cause => Figures.of(night, cause, now, ask))
  needed = columns_per_cause(causes, figures)
  ui.with_size((columns, _) => {
    (first, end) = in_turn(causes.size, columns / needed)
    cause_row(night, figures, first, end, columns)
  })
}

// Draws the causes from `first` up to `end` side by side, across `columns`.
fn cause_row(night: Night, figures: [Figures], first: Size, end: Size, columns: Size) {
  name_columns = columns / (end - first) - name_gap
  labels = night.appeal.causes.map(cause => Label.fitted(cause.name, name_columns))

  // Every label has as many rows, so that the thermometers are the same height.
  has_two_rows = labels.any(label => not label.bottom.is_empty())
  ui.row(
    height: :fill,
    () => for index in first..end {
      ui.column(width: :fill, () => {
        cause_column(night, index, labels[index], has_two_rows, figures[index])
      })
    },
  )
}

fn cause_column(night: Night, index: Size, label: Label, has_two_rows: Bool, figures: Figures) {
  cause = night.appeal.causes[index]
  fund = night.tally.funds[index]
  color = cause_color(index)
  ui.canvas((edit frame) => thermometer.draw(edit frame, fund, cause.goal, color))
  ui.column(padding: (name_gap / 2, 0), style: Style { color, bold: true }, () => {
    ui.label(label.top, align: :center)
    if has_two_rows { ui.label(label.bottom, align: :center) }
  })

  ui.label(figures.total, style: bold, align: :center)
  ui.label(figures.progress, align: :center)
  style = if figures.is_matched { Style { ..gold, bold: true } } else { Style { dim: true } }
  ui.label(figures.next, style: style, align: :center)
}

data Listed { sponsor_index: Size, offer_index: Size, is_over: Bool }

// Offers that can still pay come first. Those that are over are shown only in the room that's left.
fn offers(night: Night, now: WallTime) {
  var listed = List<Listed>()
  for sponsor_index, account in night.tally.accounts {
    for offer_index, progress in account.offers {
      is_over = account.status(progress, now).is_over()
      listed.push(Listed { sponsor_index, offer_index, is_over })
    }
  }

  if listed.is_empty() { return }
  listed.sort_by(item => item.is_over)
  live = listed.count(item => not item.is_over)

  ui.with_size(width: :percent(38), (columns, rows) => {
    text_columns = max(columns - 2 * offer_padding, 1)
    var height = min_offer_rows
    for item in listed {
      account = night.tally.accounts[item.sponsor_index]
      needed = offers_view.brief_rows(account, item.offer_index, night.appeal, now, text_columns)
      height = max(height, needed)
    }

    room = (rows + 1) / (height + 1)
    (first, end) = in_turn(max(live, min(listed.size, room)), room)
    ui.column(gap: 1, padding: (offer_padding, 0), () => {
      for item in listed[first..end] {
        account = night.tally.accounts[item.sponsor_index]
        offers_view.brief(account, item.offer_index, night.appeal, now)
      }
    })
  })
}

fn latest_gifts(night: Night, count: Size) {
  ui.column(height: :fixed(count), () => {
    if night.arrivals.is_empty() { ui.label("Who will be the first to give?") }
    for index in reverse max(night.arrivals.size - count, 0)..night.arrivals.size {
      gift_line(night.receipt(index), night.appeal)
    }
  })
}

fn gift_line(receipt: Receipt, appeal: Appeal) {
  (gift, unlocked) = (receipt.gift, receipt.unlocked)
  donor = receipt.donor else "Someone"
  var runs: List<Run> = [
    Run { text: "{donor} gave {dollars(gift.amount)} to " },
    Run { text: appeal.causes[gift.cause].name, style: Style { color: cause_color(gift.cause) } },
  ]
  if unlocked > 0 {
    runs.push(Run { text: " and unlocked {dollars(unlocked)}", style: gold })
  }

  ui.styled_text(runs, wraps: false)
}

fn celebration(night: Night, now: WallTime) {
  var wins = List<Text>()
  for account in night.tally.accounts {
    for progress in account.offers {
      if progress.is_won()
          and progress.last_paid_at is some(at)
          and Int(now - at) < celebration_seconds {
        wins.push("{dollars(progress.paid)} from {account.name}")
      }
    }
  }

  if wins.is_empty() { return }
  ui.label(
    " ★ BONUS WON: {wins.join(", ")} ★ ",
    style: Style { ..gold, bold: true, reverse: true },
    align: :center,
  )
}

fn host_line(night: Night, now: WallTime) {
  ui.row(gap: 1, () => {
    ui.label(" HOST ", style: Style { bold: true, reverse: true })
    ui.text(host.line(night, now), style: bold, width: :fill)
  })
}
