const ann = Cells { time: "19:00", donor: "Ann", amount: "50", cause: "Roof" }

fn listing(lines: Str) -> Text { "time,donor,amount,cause\n{lines}" }

test "a spreadsheet's file is read, whatever its columns' order" {
  text = "\u{feff}Cause,Table, Donor ,Amount,Time\r\n\r\n,,,,\r\nRoof,7, Ann ,50,19:00\r\n"
  expect rows(text) == [Row { number: 4, cells: ann }]
}

test "quotes that were typed by hand are kept" {
  expect rows(listing(`19:00,Al "Doc" Reyes, "1,000",Roof`))[0].cells
    == Cells { ..ann, donor: `Al "Doc" Reyes`, amount: "1,000" }
}

test "a row that's too short or too long doesn't spoil the others" {
  found = rows(listing("19:00,Ann\n19:00,Ann,50,Roof,000\n19:00,Ann,50,Roof,\n"))
  expect found.map(row => row.overflows) == [false, true, false]
  expect found.map(row => row.cells) == [Cells { time: "19:00", donor: "Ann" }, ann, ann]
}

test "a file whose rows can't be told apart is refused" {
  expect rows("") fails Problem { message: "it's empty" }
  expect rows(each("time,donor,cause", "time,donor,amount,amount,cause")) fails Problem {
    message: "its first row needs one column called amount",
  }

  expect rows(listing("19:00,\"Ann,50,Roof\n19:01,Bo,5,Roof\n")) fails Problem { .. }
}
