// The volunteers' list: a CSV file with a row for each pledge. It's handled here as text, so that a
// row with a mistake in it can still be shown and corrected.
import csv
import unicode
import ./columns { Columns }
import ./money { parse_dollars }
import ./problem { Problem }
import ./stray_quotes

pub data Cells { time: Text = "", donor: Text = "", amount: Text = "", cause: Text = "" }

// `number` is the one that a spreadsheet shows.
pub data Row { number: Size, cells: Cells, overflow: Overflow? = none }

// What's doubtful in a row that has more cells than the headings, as when the comma in 1,000 isn't
// in quotes. `extra` has the cells beyond the headings that aren't blank. If such a comma may have
// split the amount, `split_amount` has that cell and the next, as in "1,000".
pub data Overflow { extra: List<Text>, split_amount: Text? }
  where not extra.is_empty() or split_amount is not none

// Returns none if there's nothing to doubt. A row that fits the headings is taken as written, since
// $5 from table 100 looks like 5,100.
fn Overflow.of(row: [Text], columns: Columns) -> Overflow? {
  if row.size <= columns.count { return none }
  extra = row[columns.count..].filter(written => not written.is_blank())
  both = split_amount(row, columns)
  if extra.is_empty() and both is none { none } else { Overflow { extra, split_amount: both } }
}

fn split_amount(row: [Text], columns: Columns) -> Text? {
  next = cell(row, columns.amount + 1)
  (digits, _) = next.cut('.')
  if digits.size != 3 or digits.to_u64() is none or parse_dollars(next) is none { return none }
  "{cell(row, columns.amount)},{next}"
}

// Why the row is to fix.
pub fn Overflow.reason(self) -> Text {
  if @extra.is_empty() and @split_amount is some(both) {
    "its amount may be {both}, split in two"
  } else {
    "it has more cells than the first row"
  }
}

// What a volunteer has to know before they correct the row.
pub fn Overflow.warnings(self) -> List<Text> {
  var lines = List<Text>()
  if @split_amount is some(both) { lines.push("The amount and the next cell read: {both}") }
  if not @extra.is_empty() {
    lines.push("Saving erases this row's extra cells: {@extra.join(", ")}")
  }

  lines
}

fn next_row(edit reader: csv.Reader) -> Bool {
  reader.next() catch e { fail Problem { message: "{e}" } }
}

fn refuse_joined_lines(reader: csv.Reader, columns: Columns?) {
  if stray_quotes.have_joined_lines(reader.row, columns) {
    fail Problem { message: "a quote in row {reader.row_number} joins it to the pledges below it" }
  }
}

fn read_headings(edit reader: csv.Reader) -> Columns {
  if not next_row(edit reader) { fail Problem { message: "it's empty" } }
  refuse_joined_lines(reader, none)
  Columns.of(reader.row)
}

fn current_row(reader: csv.Reader, columns: Columns) -> Row {
  row = reader.row
  cells = Cells {
    time: cell(row, columns.time),
    donor: cell(row, columns.donor),
    amount: cell(row, columns.amount),
    cause: cell(row, columns.cause),
  }

  Row { number: reader.row_number, cells, overflow: Overflow.of(row, columns) }
}

// A row may leave off its last cells.
fn cell(row: [Text], column: Size) -> Text {
  written = row.get(column) else return ""
  unescaped = csv.unescape_formula(written)
  copy unicode.trim(unescaped)
}

// Allows for what people type by hand, such as the quotes in Al "Doc" Reyes.
fn repaired(text: Str) -> Text {
  csv.repair(text, ',', csv.Leniency {
    quotes: :allow_stray,
    trim_around_quotes: true,
    allow_lone_cr: true,
  })
}

pub fn rows(text: Str) -> List<Row> {
  strict = repaired(text)
  var reader = csv.reader(strict, ','), found = List<Row>()
  columns = read_headings(edit reader)
  while next_row(edit reader) {
    refuse_joined_lines(reader, columns)
    if reader.row.any(written => not written.is_blank()) {
      found.push(current_row(reader, columns))
    }
  }

  found
}

// A spreadsheet needs the byte-order mark to read accented names.
pub const empty = "\u{feff}time,donor,amount,cause\n"

// A pledge on its way into the list. `original` is the row that it corrects, as the volunteer saw
// it. A save that reports a failure may still have happened, so `attempts` has the rows that
// earlier tries may have left.
pub data Entry { cells: Cells = Cells {}, original: Row? = none, attempts: List<Row> = [] }

// Returns the list with the entry in it, and the entry's row. A correction keeps its place, and a
// new pledge only adds to the text.
pub fn with_entry(text: Str, entry: Entry) -> (Text, Row) {
  target = rows(text).first_where(row => row == entry.original or entry.attempts.has(row))?.number
  if target is none and entry.original is not none {
    fail Problem { message: "someone else has changed or moved this pledge, so open it again" }
  }

  var strict = repaired(text)
  if target is some(number) { strict = without_extra_cells(strict, number) }
  writer = csv.Writer.for_people(',')
  var changed = csv.with_changes(strict, writer, changes(strict, entry.cells, target)) catch _ {
    panic("the list has just been read, and has the row")
  }

  if target is none { changed = text + changed[strict.size..] }

  // Otherwise, the next line that another program adds would run on from the last.
  if not changed.ends_with("\n") {
    changed += if text.contains("\r\n") { "\r\n" } else { "\n" }
  }

  written = rows(changed)
  row = written.last_where(row => target is none or row.number == target)
    else panic("a pledge isn't blank")
  (changed, row)
}

// Writes the cells over the `target` row, or else in a new last row.
fn changes(text: Str, cells: Cells, target: Size?) -> List<csv.Change> {
  var reader = csv.reader(text, ',')
  columns = read_headings(edit reader)
  placed = [
    (columns.time, cells.time),
    (columns.donor, cells.donor),
    (columns.amount, cells.amount),
    (columns.cause, cells.cause),
  ]
  number = target else {
    var row = List.filled(columns.count, Text())
    for (column, value) in placed { row[column] = value }
    return [:append(row)]
  }

  placed.map(((column, value)) => csv.Change.set(number, column, value))
}

// Cuts a row down to the header's size. Even blank extra cells could leave it marked to fix.
fn without_extra_cells(take text: Text, number: Size) -> Text {
  var reader = csv.reader(text, ',')
  columns = read_headings(edit reader)
  while reader.row_number < number and next_row(edit reader) {}
  if reader.row.size <= columns.count { return text }

  // A writer for people would put a mark before a cell such as +44, which has to stay as it is.
  replacement: [csv.Change] = [:insert(number, copy reader.row[..columns.count]), :remove(number)]
  csv.with_changes(text, csv.Writer.for_programs(','), replacement) catch _ {
    panic("the row has just been read")
  }
}
