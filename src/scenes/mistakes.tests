// Stray quotes, doubtful times and other mistakes in the list.
import server/scenarios { CommandResult, read_file, run_command, write_file }
import ../keys { clear, enter, new_pledge, tab }
import ../main {
  arguments, on_the_night, paper, screen, shows, shows_words, start, statements_into, top_names,
}
import ../samples { gala, gala_match, list_text }

test "a list in which ditto marks join lines is refused, even if one has a typo" with scenarios {
  with_tables = "time,donor,amount,cause,table\n19:00,Ann,100,Roof,4\n19:01,Bo,200,Roof,\"\n"
  last = each("19.02,Cy,300", "1902,Cy,300", "19:02,Cy,3O", "19:02,Reyes, Cy,300")
  (list, row) = each(
    ("{with_tables}{last},Roof,\"\n", 3),
    (list_text(["19:00,Ann,100,Roof", `19:01,Bo,2OO,"`, `19:02,Cy,300,"`]), 3),
    (list_text([`19:01,",200,Roof`, `19.02,",300,Roof`]), 2),
  )
  on_the_night(gala().with_list(list), () => {
    refusal = CommandResult {
      exit_code: 1,
      stderr: "thermometer: pledges.csv: a quote in row {row} joins it to the pledges below it\n",
    }

    expect statements_into("out") == refusal and run_command(arguments()) == refusal
    expect top_names() == ["appeal.json", "pledges.csv"]
  })
}

test "ditto marks that come later hold up the board and a save, until they're replaced"
    with scenarios {
  joined = list_text(["19:00,Ann,100,Roof", `19:01,",200,Roof`, `19:02,",300,Roof`])
  on_the_night(gala(["19:00,Ann,100,Roof"]), () => {
    program = start()
    write_file("pledges.csv", joined)
    expect shows(program, "Not up to date. pledges.csv: a quote in row 3")
    expect shows(program, "$200 raised")

    program.type_text(new_pledge("Di", "50", "Roof") + enter)
    expect shows(program, "Can't save: a quote in row 3 joins it to the pledges")
    expect shows_words(program, "below it.") and read_file("pledges.csv") == joined

    write_file("pledges.csv", joined.replace(`"`, "Ann"))
    program.type_text(enter)
    expect shows(program, "$1,250 raised") and not screen(program).contains("Not up to date")
  })
}

test "a pledge with an address of two lines counts" with scenarios {
  address = "\"12 High St\nFlat 2, Leeds, LS1, UK\""
  on_the_night(
    gala().with_list("time,donor,amount,cause,note\n19:00,Ann,100,Roof,{address}\n"),
    () => {
      expect statements_into("out").exit_code == 0
      expect paper("out/causes.csv").contains("\nRoof,5000.00,100.00,100.00,200.00\n")
    },
  )
}

test "a 12-hour time is marked to fix, and takes no match until it's corrected" with scenarios {
  (corrected, totals) = each(("22:15", "$1,200 $500"), ("2027-03-06 10:15", "$700 $1,000"))
  sample = gala(["20:00,Ann,600,Roof", "10:15,Bo,500,Youth"], [gala_match + `, "until": "21:00"`])
  on_the_night(sample, () => {
    advice = "use the 24-hour clock or give the date"
    refused = statements_into("out")
    expect refused.exit_code == 1 and refused.stderr.starts_with("row 3 is to fix: {advice}")

    program = start()
    expect shows_words(program, "$1,200 $0") and shows(program, "1 pledge to fix")
    program.type_text("p{enter}{tab}{tab}{tab}{enter}")
    expect shows(program, "Can't save: {advice}") and read_file("pledges.csv") == sample.list

    program.type_text("{clear}{corrected}{enter}b")
    expect shows_words(program, totals) and not screen(program).contains("to fix")
  })
}

test "a pledge's time needs its date from 05:00 to 12:59:59" with scenarios {
  lines: [Str] = [
    "04:59:59,Ann,100,Roof", "05:00,Ann,100,Roof", "12:59:59,Ann,100,Roof", "13:00,Ann,100,Roof",
  ]
  on_the_night(gala(lines), () => {
    expect statements_into("out").stderr.lines().first_items(3) == [
      "row 2 is dated later: 2027-03-07 04:59:59",
      "row 3 is to fix: use the 24-hour clock or give the date, as in 17:00 or 2027-03-06 05:00",
      "row 4 is to fix: use the 24-hour clock or give the date, as in 00:59:59 or 2027-03-06 12:59:59",
    ]

    expect shows_words(start(), "$200 $0")
  })
}

test "at a morning event, the time that's filled in has its date" with scenarios {
  on_the_night(gala(), () => {
    program = start("10:15")
    program.type_text(new_pledge("Bo", "500", "Roof") + enter)
    expect shows_words(program, "$1,000 $0") and not screen(program).contains("to fix")
    expect paper("pledges.csv").lines()[1].starts_with("2027-03-06 10:15")
  })
}

test "a row's amount is questioned before its cause, and its cause before its time" with scenarios {
  lines: [Str] = ["10:15,Ann,x,Rof", "10:15,Bo,5,Rof", "10:15,Cy,5,Roof", "10:15,Di,0,Rof"]
  on_the_night(gala(lines), () => {
    refused = statements_into("out")
    expect refused.exit_code == 1
    expect refused.stderr.lines().filter(line => line.starts_with("row ")) == [
      `row 2 is to fix: "x" isn't an amount like 1,250.50`,
      `row 3 is to fix: there's no cause called "Rof"`,
      "row 4 is to fix: use the 24-hour clock or give the date, as in 22:15 or 2027-03-06 10:15",
    ]
  })
}

test "a row with a split amount and an extra cell has both in its form" with scenarios {
  headings = "time,donor,cause,amount,table\n"
  on_the_night(gala().with_list("{headings}19:05,Ann,Roof,2,500,7\n"), () => {
    program = start()
    program.type_text("p")
    expect shows(program, "it has more cells than the first row")
    program.type_text(enter)
    expect shows(program, "The amount and the next cell read: 2,500")
    expect shows(program, "Saving erases this row's extra cells: 7")

    program.type_text("{tab}{clear}2500{enter}b")
    expect shows(program, "$3,100 raised")
    expect read_file("pledges.csv") == "{headings}19:05,Ann,Roof,2500,500\n"
  })
}
