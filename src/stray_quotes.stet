// Any two stray quotes make one cell of all the lines between them, which hides the pledges there.
// A note may have several lines too, so this tells the two apart.
import unicode
import ./columns { Columns }
import ./money { parse_dollars }

const line_ends = ascii_set("\r\n")
const cell_ends = ascii_set(",\r\n")

// `columns` is none if the row is the headings, since nothing says yet what a pledge looks like.
pub fn have_joined_lines(row: [Text], columns: Columns?) -> Bool {
  row.any(written => has_line_break(written))
    and (is_joined_by_ditto(row) or (columns is some(known) and has_several_pledges(row, known)))
}

fn has_line_break(text: Str) -> Bool { text.find_in(line_ends) is not none }

// A ditto mark is a quote that's alone in its cell. If one opens or closes a cell of several lines,
// that cell's text begins or ends with a comma or a line break.
fn is_joined_by_ditto(row: [Text]) -> Bool {
  for column, written in row {
    if not has_line_break(written) { continue }
    parts = written.split_in(cell_ends).list()
    if is_space(parts[0]) { return true }

    // A note may end with a line break, which leaves its closing quote on a line of its own.
    has_own_line = is_space(written.split_in(line_ends).last() else panic("it has several lines"))
      and row[column + 1..].all(later => is_space(later))
    if is_space(parts[parts.size - 1]) and not has_own_line { return true }
  }

  false
}

// A quote is alone if trimming its cell would leave nothing else. `is_blank` would also pass over
// zero-width characters, which trimming keeps, and so would refuse a note that has one at its edge.
fn is_space(text: Str) -> Bool { unicode.trim(text).is_empty() }

// Puts the row's lines back together. A note's lines don't look like pledges.
fn has_several_pledges(row: [Text], columns: Columns) -> Bool {
  // A cell such as "1,000" has lost its quotes by now, so its commas would shift the later columns.
  // In a cell of several lines, they may be the very commas that set a pledge's cells apart.
  typed = row
    .map(written => if has_line_break(written) { copy written } else { written.replace(",", "") })
    .join(",")
  typed.split_in(line_ends).count(line => looks_like_pledge(line, columns)) > 1
}

// The line has a time, an amount and a cause, though one of them may be blank.
fn looks_like_pledge(line: Str, columns: Columns) -> Bool {
  parts = line.split(',').map(part => part.trim())
  last_needed = max(max(columns.time, columns.donor), max(columns.amount, columns.cause))
  if parts.size <= last_needed { return false }
  (time, amount, cause) = (parts[columns.time], parts[columns.amount], parts[columns.cause])
  [time, amount, cause].count(part => part.is_empty()) <= 1
    and (time.is_empty() or (time.contains(":") and time.bytes.any(byte => byte.is_digit())))
    and (amount.is_empty() or parse_dollars(amount) is not none)
}
