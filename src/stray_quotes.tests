// These read whole lists, since the quotes are gone by the time that a row is checked.
import ./pledge_list { Cells, Row, ann, listing, rows }
import ./problem { Problem }

test "ditto marks don't make one row of two pledges" {
  expect rows(listing("19:00,Ann,50,Roof\n19:01,\",500,Roof\n19:02,\",20,Youth\n")) fails Problem {
    message: "a quote in row 3 joins it to the pledges below it",
  }
}

// A stray quote at the start or the end of a cell, or in its place.
type Place = Int where 0 <= it <= 4
type Slip = before(Place) | after(Place) | ditto(Place)

fn typed_line(cells: [Str; 5], slip: Slip?, first: Place) -> Text {
  var typed = List.filled_by(5, at => "{cells[at]}")
  if slip is some(:before(at)) { typed[at] = "\"{typed[at]}" }
  if slip is some(:after(at)) { typed[at] = "{typed[at]}\"" }
  if slip is some(:ditto(at)) { typed[at] = "\"" }
  (typed[first..] + typed[..first]).join(",") + "\n"
}

test "each line of pledges is a row, or the list is refused, wherever quotes stray" (
  slips: List<Slip?>,
  first: Place,
) {
  lines = slips.map(slip => typed_line(["19:00", "Ann", "50", "Roof", "7"], slip, first))
  header = typed_line(["time", "donor", "amount", "cause", "table"], none, first)
  found = rows(header + lines.join("")) catch _ {
    expect slips.any(slip => slip is not none)
    return
  }

  expect found.size == lines.size
}

// What a cell may hold, whichever column it's in.
table Scrawl | text: Str {
  ditto      | "\""
  spaced     | " \"\t"
  pasted     | "\"\u{a0}"
  blank      | ""
  time       | "19:00"
  bad_time   | "19.02"
  amount     | "50"
  bad_amount | "3O"
  quoted     | "\"1,000\""
  two_names  | "Reyes, Cy"
}

// A name among any other cells, so that the line is never blank.
data ScrawledLine { before: List<Scrawl>, after: List<Scrawl> }

// `stray` is the line, if any, whose name has a quote at its start or its end.
test "ditto marks never hide a line, whatever the lines and the headings hold" (
  more_headings: List<Scrawl>,
  scrawled: List<ScrawledLine>,
  stray: Place,
) {
  (end, slip) = (each("\n", "\r\n", "\r"), each("\"Ann", "Ann\""))
  var text = (["time,donor,amount,cause"] + more_headings.map(item => item.text)).join(",") + end
  for index, line in scrawled {
    name = if index == stray { slip } else { "Ann" }
    cells = line.before.map(item => item.text) + [name] + line.after.map(item => item.text)
    text += cells.join(",") + end
  }

  found = rows(text) catch _ {
    expect text.replace(Scrawl.quoted.text, "").has('"')
    return
  }

  expect found.map(row => row.number) == List.filled_by(scrawled.size, index => index + 2)
}

test "a note or an address may have several lines" {
  note = each(
    "Flat 2,\n1 High St, Leeds, 12, UK",
    "Called back\n19:30, left a message",
    "Ends with\r\nline breaks\r\n\r\n",
    "Pipes of\n5,\"\",6\"\"",
  )
  expect rows("time,donor,amount,cause,note,a,b,c\n19:00,Ann,50,Roof,\"{note}\"{each("", ",,,")}\n")
    == [Row { number: 2, cells: ann }]
}

test "a ditto mark can't open or close a cell of several lines, even in the headings" {
  note = each("\n\n", "\nFlat 2", " ,\nFlat 2", "1 High St\nFlat 2, ")
  expect rows("time,donor,amount,cause,note\n19:00,Ann,50,Roof,\"{note}\"\n") fails Problem {
    message: "a quote in row 2 joins it to the pledges below it",
  }

  expect rows("time,donor,amount,cause,\"{note}\"\n") fails Problem {
    message: "a quote in row 1 joins it to the pledges below it",
  }
}

test "two ditto marks on one line join no lines" {
  expect rows("time,donor,amount,cause,table,note\n19:00,Ann,50,Roof,\",\"\n")
    == [Row { number: 2, cells: ann }]
}

test "a quote beside a zero-width character isn't alone in its cell" {
  note = each("\u{200b}\nFlat 2", "1 High St\nFlat 2,\u{feff}")
  expect rows("time,donor,amount,cause,note\n19:00,Ann,50,Roof,\"{note}\"\n")
    == [Row { number: 2, cells: ann }]
}

test "commas in another quoted cell don't disguise pledges that stray quotes have joined" {
  expect rows(listing(`19:00,"Fay, Jr","1,000","Roof` + "\n" + `19:01,Bo,5,Roof"`)) fails Problem {
    message: "a quote in row 2 joins it to the pledges below it",
  }
}
