// The offers: in brief beside the thermometers, and in full on the treasurer's page.
import extra/term_ui as ui
import extra/tui { Run, Style }
import ./account { Account, Status }
import ./appeal { Appeal }
import ./chance { is_out_of_reach }
import ./night { Night }
import ./wall_time { WallTime }
import ./wording

table status_style(status: Status) -> Style {
  :upcoming(_)         => Style { color: :cyan }
  :open                => Style { color: :green, bold: true }
  :won                 => Style { color: :yellow, bold: true }
  :used_up or :expired => Style { dim: true }
}

fn status_of(account: Account, index: Size, appeal: Appeal, now: WallTime) -> (Text, Style) {
  if is_out_of_reach(account, index, appeal.causes.size, now) {
    return ("Out of reach", Style { dim: true })
  }

  progress = account.offers[index]
  (wording.status(account, progress, appeal, now), status_style(account.status(progress, now)))
}

pub fn brief(account: Account, index: Size, appeal: Appeal, now: WallTime) {
  progress = account.offers[index]
  is_over = account.status(progress, now) is :used_up | :expired
  (status, style) = status_of(account, index, appeal, now)
  ui.column(style: Style { dim: is_over }, () => {
    ui.label(account.name, style: Style { bold: true })
    ui.text(wording.headline(progress.offer, appeal, :named))
    ui.text(status, style: style)
  })
}

// The rows that `brief` takes, in this many columns.
pub fn brief_rows(
  account: Account,
  index: Size,
  appeal: Appeal,
  now: WallTime,
  columns: Size,
) -> Int {
  headline = wording.headline(account.offers[index].offer, appeal, :named)
  (status, _) = status_of(account, index, appeal, now)
  1 + tui.wrap([Run { text: "{headline}\n{status}" }], columns).size
}

pub fn page(night: Night, now: WallTime) {
  ui.scroll("offers", () => {
    if night.tally.accounts.is_empty() { ui.label("There are no sponsors yet.") }
    for account in night.tally.accounts { account_in_full(account, night.appeal, now) }
  })
}

fn account_in_full(account: Account, appeal: Appeal, now: WallTime) {
  ui.separator()
  ui.text(wording.bill(account), style: Style { bold: true })
  for index, progress in account.offers {
    ui.row(gap: 2, padding: (2, 0), () => {
      ui.text(wording.full_terms(progress.offer, appeal, :named), width: :fill)
      (status, style) = status_of(account, index, appeal, now)
      ui.label(status, style: style)
    })
  }
}
