// The volunteers' list: a CSV file with a row for each pledge. It's handled here as text, so that a
// row with a mistake in it can still be shown and corrected.
import csv
import unicode
import ./problem { Problem }

pub data Cells { time: Text = "", donor: Text = "", amount: Text = "", cause: Text = "" }

// `number` is the one that a spreadsheet shows. A row `overflows` if it has cells beyond the
// header's, as when the comma in 1,000 isn't in quotes.
pub data Row { number: Size, cells: Cells, overflows: Bool = false }

// Where each cell is in a row. A list may have other columns too, in any order.
data Columns { time: Size, donor: Size, amount: Size, cause: Size, count: Size }

fn Columns.read(edit reader: csv.Reader) -> Columns {
  if not next_row(edit reader) { fail Problem { message: "it's empty" } }
  names = reader.row.map(name => unicode.name_key(name))
  Columns {
    time: find_column(names, "time"),
    donor: find_column(names, "donor"),
    amount: find_column(names, "amount"),
    cause: find_column(names, "cause"),
    count: names.size,
  }
}

fn find_column(names: [Text], wanted: Str) -> Size {
  if names.count(name => name == wanted) == 1
      and names.find_where(name => name == wanted) is some(at) {
    return at
  }

  fail Problem { message: "its first row needs one column called {wanted}" }
}

fn next_row(edit reader: csv.Reader) -> Bool {
  reader.next() catch e { fail Problem { message: "{e}" } }
}

fn Columns.current_row(self, reader: csv.Reader) -> Row {
  row = reader.row
  cells = Cells {
    time: cell(row, @time),
    donor: cell(row, @donor),
    amount: cell(row, @amount),
    cause: cell(row, @cause),
  }

  overflows = row.size > @count and row[@count..].any(extra => not extra.is_blank())
  Row { number: reader.row_number, cells, overflows }
}

// A row may leave off its last cells.
fn cell(row: [Text], column: Size) -> Text {
  written = row.get(column) else return ""
  unescaped = csv.unescape_formula(written)
  copy unicode.trim(unescaped)
}

// Allows for what people type by hand, such as the quotes in Al "Doc" Reyes.
fn repaired(text: Str) -> Text {
  csv.repair(text, ',', csv.Leniency {
    quotes: :allow_stray,
    trim_around_quotes: true,
    allow_lone_cr: true,
  })
}

pub fn rows(text: Str) -> List<Row> {
  strict = repaired(text)
  var reader = csv.reader(strict, ','), found = List<Row>()
  columns = Columns.read(edit reader)
  while next_row(edit reader) {
    if reader.row.any(written => not written.is_blank()) { found.push(columns.current_row(reader)) }
  }

  found
}
