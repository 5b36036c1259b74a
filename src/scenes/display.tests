// What the display shows, as keys are pressed and as the list and the clock move on.
import server/scenarios { start_command, write_file }
import ../keys { down, up }
import ../main { on_the_night, shows, start }
import ../samples { gala, list_text, supper, supper_under_way }

test "the screen follows the list, and the clock" with scenarios {
  on_the_night(supper_under_way(), () => {
    program = start()
    expect shows(program, "6% of $1,000")
    write_file("pledges.csv", list_text(["19:00,Ann,40,Roof", "23:00:10,Bo,5,Youth"]))
    expect shows(program, "8% of $1,000") and shows(program, " 0% of $500")
    scenarios.wait(9s)
    expect shows(program, "2% of $500")
    write_file("pledges.csv", "")
    expect shows(program, "pledges.csv: it's empty") and shows(program, "8% of $1,000")
  })
}

// The simulated clock starts just after 09:00 UTC.
test "on the night itself, the clock is the hall's local time" with scenarios {
  on_the_night(supper(), settings: ["TZ=EST5"], () => {
    expect shows(start_command("appeal.json new.csv", has_terminal: true), "2027-03-01 04:00")
  })
}

test "o shows what each sponsor pays, and b goes back to the board" with scenarios {
  on_the_night(supper_under_way(), () => {
    program = start()
    program.type_text("o")
    expect shows(program, "Bank pays $30")
    program.type_text("b")
    expect shows(program, "$60 raised")
  })
}

test "+ and - change the size of the next gift" with scenarios {
  on_the_night(supper_under_way(), () => {
    program = start()
    expect shows(program, "$100 → $170")
    program.type_text("-----+")
    expect shows(program, "$25 → $50")
    program.type_text("++++++++++-")
    expect shows(program, "$5,000 → $5,070")
  })
}

test "the arrows change the size of the next gift, even before the first" with scenarios {
  on_the_night(gala(), () => {
    program = start()
    expect shows(program, "Who will be the first to give?") and shows(program, "$100 → $200")
    program.type_text(up)
    expect shows(program, "$250 → $500")
    program.type_text(down + down)
    expect shows(program, "$50 → $100")
  })
}

test "two bonuses that one gift wins are celebrated together" with scenarios {
  bonuses: [Str] = [`"bonus": 25, "at_donor": 1`, `"bonus": 40, "at_total": 100`]
  on_the_night(gala(["23:00,Ann,100,Roof"], bonuses), () => {
    program = start()
    expect shows(program, "$165 raised")
    expect shows(program, "BONUS WON: $25 from Bank, $40 from Bank")
  })
}
