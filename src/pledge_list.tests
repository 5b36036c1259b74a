pub const ann = Cells { time: "19:00", donor: "Ann", amount: "50", cause: "Roof" }

pub fn listing(lines: Str) -> Text { "time,donor,amount,cause\n{lines}" }

test "a spreadsheet's file is read, whatever its columns' order" {
  text = "\u{feff}Cause,Table, Donor ,Amount,Time\r\n\r\n,,,,\r\nRoof,7, Ann ,50,19:00\r\n"
  expect rows(text) == [Row { number: 4, cells: ann }]
}

test "quotes that were typed by hand are kept" {
  expect rows(listing(`19:00,Al "Doc" Reyes, "1,000",Roof`))[0].cells
    == Cells { ..ann, donor: `Al "Doc" Reyes`, amount: "1,000" }
}

test "a row that's too short or too long doesn't spoil the others" {
  found = rows(listing("19:00,Ann\n19:00,Ann,50,Roof,000\n19:00,Ann,50,Roof,\n"))
  expect found.map(row => row.overflow)
    == [none, Overflow { extra: ["000"], split_amount: none }, none]
  expect found.map(row => row.cells) == [Cells { time: "19:00", donor: "Ann" }, ann, ann]
}

fn split_in(line: Str) -> Text? {
  rows("time,donor,cause,amount,table\n{line}")[0].overflow?.split_amount
}

test "an amount may be split if three digits follow it, in a row that's too long" {
  next = each("500", "000", "000.50", "500.5")
  expect split_in("19:00,Ann,Roof,2,{each("", " ")}{next},{each("", " ", ",", "7")}") == "2,{next}"
  expect split_in("19:00,Ann,Roof,2,{next}") is none
  expect split_in(
    "19:00,Ann,Roof,2,{each("", "50", "5000", "5.0", "$50", "-50", "A12", "500.", "500.123", "500.x")},"
  ) is none
}

test "a file whose rows can't be told apart is refused" {
  expect rows("") fails Problem { message: "it's empty" }
  expect rows(each("time,donor,cause", "time,donor,amount,amount,cause")) fails Problem {
    message: "its first row needs one column called amount",
  }

  expect rows(listing("19:00,\"Ann,50,Roof\n19:01,Bo,5,Roof\n")) fails Problem { .. }
}

test "a pledge is added in the list's own layout" {
  text = "\u{feff}\"Cause\",Table,Donor,Amount,Time\r\nYouth,7,Bo,5,18:00"
  ending = each("", "\r\n")
  expect with_entry(text + ending, Entry { cells: ann })
    == ("{text}\r\nRoof,,Ann,50,19:00\r\n", Row { number: 3, cells: ann })
}

test "a correction leaves other rows and columns alone" {
  text = "time,donor,amount,cause,table\n19:00,Ann,5,Roof,7\n19:00,Ann,5,Roof,8\n"
  expect with_entry(text, Entry { cells: ann, original: rows(text)[1] }).0
    == text.replace("5,Roof,8", "50,Roof,8")
}

test "a row that's too short or too long can be corrected" {
  text = listing(each("19:00,Ann", "19:00,Ann,1,000,Roof\n"))
  expect with_entry(text, Entry { cells: ann, original: rows(text)[0] }).1
    == Row { number: 2, cells: ann }
}

test "a correction drops even blank extra cells, and keeps the other columns and rows" {
  (end, note) = (each("\n", "\r\n"), each("+44 20", "'=1", "\"a,\nb\""))
  above = "time,donor,cause,amount,table,note{end}{end}19:00,Cy,Roof,20,7,,{end}"
  below = each("", "{end}19:00,Bo,Roof,5,100,,")
  text = "{above}19:00,Ann,Roof,5,100,{note},{each("", "x,")}{below}"
  expect with_entry(text, Entry { cells: ann, original: rows(text)[1] })
    == ("{above}19:00,Ann,Roof,50,100,{note}{below}{end}", Row { number: 4, cells: ann })
}

test "a correction to a row that has changed is refused" {
  entry = Entry { cells: Cells { ..ann, amount: "5" }, original: Row { number: 2, cells: ann } }
  expect with_entry(listing(each("19:00,Ann,60,Roof", "")), entry) fails Problem { .. }
}

test "a second try replaces the first, if that reached the list" {
  (saved, row) = with_entry(empty, Entry { cells: ann })
  retry = Entry { cells: Cells { ..ann, time: "19:01" }, attempts: [row] }
  expect with_entry(each(saved, empty), retry).0 == "{empty}19:01,Ann,50,Roof\n"
}

test "any name reads back, and makes just one row" (name: Text) {
  odd = each(name, ",,a\n,")
  donor = each(odd, "=1+1", "Li, \"Jo\"\n19:00,Bo,5,Roof")
  cells = Cells { ..ann, donor: unicode.trim(donor) }
  (saved, _) = with_entry(empty, Entry { cells }) catch e {
    // A name with a line break and commas can be just like two pledges with stray quotes, and the
    // quote beside a comma at either end is just like a ditto mark.
    expect donor == odd and (odd.has('\n') or odd.has('\r'))
    expect odd.count(",") >= 2 or cells.donor.starts_with(",") or cells.donor.ends_with(",")
    expect e.message == "a quote in row 2 joins it to the pledges below it"
    return
  }

  expect rows(saved) == [Row { number: 2, cells }]
}

test "a second try leaves other pledges alone, in its row or just like it" {
  retry = Entry { cells: ann, attempts: [Row { number: 3, cells: ann }] }
  text = listing("19:00,Ann,50,Roof\n19:00,Bo,5,Roof\n")
  expect with_entry(text, retry).0 == text + "19:00,Ann,50,Roof\n"
}

test "a new pledge only adds to the text, however the rest of it was typed" (pieces: List<u8>) {
  typed: [Str] = ["19:00", "Al", ",", ",", " ", "\"", "\n", "\r", "\r\n"]
  text = "time,donor,amount,cause{each("\n", "\r\n", "\r")}"
    + pieces.map(piece => typed[piece % typed.size]).join("")
  before = rows(text) catch _ { return }
  (changed, row) = with_entry(text, Entry { cells: ann })
  expect changed.starts_with(text) and changed.ends_with("\n")
  expect row.cells == ann and rows(changed) == before + [row]
}

test "a correction changes just its row, however the list was typed" (pieces: List<u8>) {
  typed: [Str] = ["100", "Al", ",", ",,,,", " ", "\"", "\n", "\r", "\r\n"]
  text = "time,donor,cause,amount,table{each("\n", "\r\n", "\r")}"
    + pieces.map(piece => typed[piece % typed.size]).join("")
  before = rows(text) catch _ { return }
  for index, original in before {
    (changed, row) = with_entry(text, Entry { cells: ann, original })
    expect row == Row { number: original.number, cells: ann }
    expect rows(changed) == before[..index] + [row] + before[index + 1..]
  }
}
