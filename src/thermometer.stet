// Draws one thermometer, with donors' money at the bottom and sponsors' money in gold above it.
import extra/tui { Color, Frame, Style }
import ./money { Amount, Money }
import ./tally { Fund }

// A row of the tube, by how many eighths of it are full.
const levels: [Str; 9] = [" ", "▁", "▂", "▃", "▄", "▅", "▆", "▇", "█"]
const cause_colors: [Color; 5] = [:red, :cyan, :green, :magenta, :blue]

pub const gold = Style { color: :yellow }
pub const matched_fill = "▓"

pub fn cause_color(cause: Size) -> Color { cause_colors[cause % cause_colors.size] }

// How many eighths of a row an amount fills, in a tube of this many rows.
fn height_of(amount: Money, goal: Amount, rows: u16) -> Int {
  require amount >= 0, rows > 0

  // The tube looks full only once the goal is reached.
  claim 0 <= result <= 8 * rows and (result == 8 * rows) == (amount >= goal)

  min(amount, goal).units * 8 * rows / goal.units
}

pub fn draw(edit frame: Frame, fund: Fund, goal: Amount, color: Color) {
  // The top takes one row, and the bulb two.
  rows = frame.rows - 3
  if rows < 1 { return }

  bore = if rows >= 16 and frame.columns >= 20 { 7 } else { 3 }
  left = (frame.columns - bore) / 2 - 1
  glass = if fund.total() >= goal { gold } else { Style {} }
  mercury = Style { color }
  frame.put(left, 0, "╭{"─".repeat(bore)}╮", glass)
  frame.put(left - 1, rows + 1, "▄{"█".repeat(bore + 2)}▄", mercury)
  frame.put(left - 1, rows + 2, "▀{"█".repeat(bore + 2)}▀", mercury)

  given_height = height_of(fund.given, goal, u16(rows))
  total_height = height_of(fund.total(), goal, u16(rows))
  for step in 0..rows {
    level = (total_height - 8 * step).clamp(0, 8)

    // A row has one color, which goes to whoever filled most of it.
    is_matched = 2 * (given_height - 8 * step) < level
    fill = if is_matched and level == 8 { matched_fill } else { levels[level] }
    frame.put(left, rows - step, "│{" ".repeat(bore)}├", glass)
    frame.put(left + 1, rows - step, fill.repeat(bore), if is_matched { gold } else { mercury })
  }
}
