// The volunteers' list: a CSV file with a row for each pledge. It's handled here as text, so that a
// row with a mistake in it can still be shown and corrected.
import csv
import unicode
import ./money { parse_dollars }
import ./problem { Problem }

pub data Cells { time: Text = "", donor: Text = "", amount: Text = "", cause: Text = "" }

// `number` is the one that a spreadsheet shows. `extra` has the cells beyond the header's that
// aren't blank, as when the comma in 1,000 isn't in quotes. If such a comma may have split the
// amount, `split_amount` has that cell and the next, as in "1,000".
pub data Row { number: Size, cells: Cells, extra: List<Text> = [], split_amount: Text? = none }

pub fn Row.overflows(self) -> Bool { not @extra.is_empty() }

// Where each cell is in a row. A list may have other columns too, in any order.
data Columns { time: Size, donor: Size, amount: Size, cause: Size, count: Size }

fn Columns.read(edit reader: csv.Reader) -> Columns {
  if not next_row(edit reader) { fail Problem { message: "it's empty" } }
  names = reader.row.map(name => unicode.name_key(name))
  Columns {
    time: find_column(names, "time"),
    donor: find_column(names, "donor"),
    amount: find_column(names, "amount"),
    cause: find_column(names, "cause"),
    count: names.size,
  }
}

fn find_column(names: [Text], wanted: Str) -> Size {
  if names.count(name => name == wanted) == 1
      and names.find_where(name => name == wanted) is some(at) {
    return at
  }

  fail Problem { message: "its first row needs one column called {wanted}" }
}

fn next_row(edit reader: csv.Reader) -> Bool {
  has_row = reader.next() catch e { fail Problem { message: "{e}" } }
  if has_row and is_joined_by_ditto(reader.row) { fail joined_rows(reader) }
  has_row
}

fn joined_rows(reader: csv.Reader) -> Problem {
  Problem { message: "a quote in row {reader.row_number} joins it to the pledges below it" }
}

fn Columns.current_row(self, reader: csv.Reader) -> Row {
  row = reader.row
  if @has_several_pledges(row) { fail joined_rows(reader) }

  cells = Cells {
    time: cell(row, @time),
    donor: cell(row, @donor),
    amount: cell(row, @amount),
    cause: cell(row, @cause),
  }

  extra = row[min(@count, row.size)..].filter(written => not written.is_blank())
  Row { number: reader.row_number, cells, extra, split_amount: @split_amount(row) }
}

// A row that fits the header is taken as written, since $5 from table 100 looks like 5,100.
fn Columns.split_amount(self, row: [Text]) -> Text? {
  if row.size <= @count { return none }
  next = cell(row, @amount + 1)
  (digits, _) = next.cut('.')
  if digits.size != 3 or digits.to_u64() is none or parse_dollars(next) is none { return none }
  "{cell(row, @amount)},{next}"
}

// A ditto mark is a quote that's alone in its cell. If one opens or closes a cell of several lines,
// that cell's text begins or ends with a comma or a line break.
fn is_joined_by_ditto(row: [Text]) -> Bool {
  for column, written in row {
    if not has_line_break(written) { continue }
    parts = written.split_in(cell_ends).list()
    if is_space(parts[0]) { return true }

    // A note may end with a line break, which leaves its closing quote on a line of its own.
    has_own_line = is_space(written.split_in(line_ends).last() else panic("it has several lines"))
      and row[column + 1..].all(later => is_space(later))
    if is_space(parts[parts.size - 1]) and not has_own_line { return true }
  }

  false
}

fn is_space(text: Str) -> Bool { unicode.trim(text).is_empty() }

// Any two stray quotes make one cell of all the lines between them. A note may have several lines
// too, but those don't look like pledges.
fn Columns.has_several_pledges(self, row: [Text]) -> Bool {
  if not row.any(written => has_line_break(written)) { return false }
  joined = row
    .map(written => if has_line_break(written) { copy written } else { written.replace(",", "") })
    .join(",")
  joined.split_in(line_ends).count(line => @looks_like_pledge(line)) > 1
}

const line_ends = ascii_set("\r\n")
const cell_ends = ascii_set(",\r\n")

fn has_line_break(text: Str) -> Bool { text.find_in(line_ends) is not none }

// The line has a time, an amount and a cause, though one of them may be blank.
fn Columns.looks_like_pledge(self, line: Str) -> Bool {
  parts = line.split(',').map(part => part.trim())
  if parts.size <= max(max(@time, @donor), max(@amount, @cause)) { return false }
  (time, amount, cause) = (parts[@time], parts[@amount], parts[@cause])
  [time, amount, cause].count(part => part.is_empty()) <= 1
    and (time.is_empty() or (time.contains(":") and time.bytes.any(byte => byte.is_digit())))
    and (amount.is_empty() or parse_dollars(amount) is not none)
}

// A row may leave off its last cells.
fn cell(row: [Text], column: Size) -> Text {
  written = row.get(column) else return ""
  unescaped = csv.unescape_formula(written)
  copy unicode.trim(unescaped)
}

// Allows for what people type by hand, such as the quotes in Al "Doc" Reyes.
fn repaired(text: Str) -> Text {
  csv.repair(text, ',', csv.Leniency {
    quotes: :allow_stray,
    trim_around_quotes: true,
    allow_lone_cr: true,
  })
}

pub fn rows(text: Str) -> List<Row> {
  strict = repaired(text)
  var reader = csv.reader(strict, ','), found = List<Row>()
  columns = Columns.read(edit reader)
  while next_row(edit reader) {
    if reader.row.any(written => not written.is_blank()) { found.push(columns.current_row(reader)) }
  }

  found
}

// A spreadsheet needs the byte-order mark to read accented names.
pub const empty = "\u{feff}time,donor,amount,cause\n"

// A pledge on its way into the list. `original` is the row that it corrects, as the volunteer saw
// it. A save that reports a failure may still have happened, so `attempts` has the rows that
// earlier tries may have left.
pub data Entry { cells: Cells = Cells {}, original: Row? = none, attempts: List<Row> = [] }

// Returns the list with the entry in it, and the entry's row. A correction keeps its place, and a
// new pledge only adds to the text.
pub fn with_entry(text: Str, entry: Entry) -> (Text, Row) {
  target = rows(text).first_where(row => row == entry.original or entry.attempts.has(row))?.number
  if target is none and entry.original is not none {
    fail Problem { message: "someone else has changed or moved this pledge, so open it again" }
  }

  var strict = repaired(text)
  if target is some(number) { strict = without_extra_cells(strict, number) }
  writer = csv.Writer.for_people(',')
  var changed = csv.with_changes(strict, writer, changes(strict, entry.cells, target)) catch _ {
    panic("the list has just been read, and has the row")
  }

  if target is none { changed = text + changed[strict.size..] }

  // Otherwise, the next line that another program adds would run on from the last.
  if not changed.ends_with("\n") {
    changed += if text.contains("\r\n") { "\r\n" } else { "\n" }
  }

  written = rows(changed)
  row = written.last_where(row => target is none or row.number == target)
    else panic("a pledge isn't blank")
  (changed, row)
}

// Writes the cells over the `target` row, or else in a new last row.
fn changes(text: Str, cells: Cells, target: Size?) -> List<csv.Change> {
  var reader = csv.reader(text, ',')
  columns = Columns.read(edit reader)
  placed = [
    (columns.time, cells.time),
    (columns.donor, cells.donor),
    (columns.amount, cells.amount),
    (columns.cause, cells.cause),
  ]
  number = target else {
    var row = List.filled(columns.count, Text())
    for (column, value) in placed { row[column] = value }
    return [:append(row)]
  }

  placed.map(((column, value)) => csv.Change.set(number, column, value))
}

// Cuts a row down to the header's size. Even blank extra cells could leave it marked to fix.
fn without_extra_cells(take text: Text, number: Size) -> Text {
  var reader = csv.reader(text, ',')
  columns = Columns.read(edit reader)
  while reader.row_number < number and next_row(edit reader) {}
  if reader.row.size <= columns.count { return text }

  // A writer for people would put a mark before a cell such as +44, which has to stay as it is.
  replacement: [csv.Change] = [:insert(number, copy reader.row[..columns.count]), :remove(number)]
  csv.with_changes(text, csv.Writer.for_programs(','), replacement) catch _ {
    panic("the row has just been read")
  }
}
