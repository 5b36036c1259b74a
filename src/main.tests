// These tests run the real main on a simulated machine.
import extra/tui
import server/scenarios {
  HostProcess, becomes_true, read_file, run_command, start_command, write_file,
}
import ./samples { appeal_text, list_text, sponsor }

const arguments = "appeal.json pledges.csv --at 2027-01-08T20:00"

fn on_the_night(scene: fn()) {
  offers =
    appeal_text([sponsor("Bank", [`"percent": 100, "cap": 100`, `"bonus": 25, "at_donor": 3`])])
  pledges = list_text(["19:00,Ann,30,Roof"])
  scenarios.run(
    main,
    autostart: false,
    files: [("appeal.json", offers.bytes), ("pledges.csv", pledges.bytes)],
    scene,
  )
}

fn start() -> HostProcess {
  program = start_command(arguments, has_terminal: true)
  expect shows(program, "Gala")
  program
}

fn screen(program: HostProcess) -> Text {
  var pane = tui.Pane.new(80, 24, 0)
  _ = pane.push(program.terminal_output().bytes)
  pane.frame(0).text()
}

fn shows(program: HostProcess, text: Str, patience: Duration = 3s) -> Bool {
  becomes_true(patience, () => screen(program).contains(text))
}

test "q quits, and Ctrl-C isn't a success" with scenarios {
  (key, code) = each(("q", 0), ("\x03", 130))
  on_the_night(() => {
    program = start()
    program.type_text(key)
    expect program.wait_for_exit(1s) == code
  })
}

test "it says why it can't start" with scenarios {
  on_the_night(() => {
    missing = run_command("gone.json pledges.csv")
    expect missing.exit_code == 1
    expect missing.stderr == "thermometer: gone.json: no such file or folder\n"
    expect run_command(arguments).stderr.contains("can't use the terminal")
  })
}

test "the screen follows the list, and the clock" with scenarios {
  on_the_night(() => {
    program = start()
    expect shows(program, "6% of $1,000")
    write_file("pledges.csv", list_text(["19:00,Ann,40,Roof", "20:00:10,Bo,5,Youth"]))
    expect shows(program, "8% of $1,000") and shows(program, " 0% of $500")
    scenarios.wait(9s)
    expect shows(program, "2% of $500")
    write_file("pledges.csv", "")
    expect shows(program, "pledges.csv: it's empty") and shows(program, "8% of $1,000")
  })
}

test "o shows what each sponsor pays, and b goes back to the board" with scenarios {
  on_the_night(() => {
    program = start()
    program.type_text("o")
    expect shows(program, "Bank pays $30")
    program.type_text("b")
    expect shows(program, "$60 raised")
  })
}

test "+ and - change the size of the next gift" with scenarios {
  on_the_night(() => {
    program = start()
    expect shows(program, "$100 → $170")
    program.type_text("-----+")
    expect shows(program, "$25 → $50")
    program.type_text("++++++++++-")
    expect shows(program, "$5,000 → $5,070")
  })
}

// The simulator may pause a program for seconds at any file operation. These share the machine's
// clock, since each rehearsal has a clock of its own.
test "three volunteers can start a list and type at once" with scenarios {
  on_the_night(() => {
    volunteers = simulate(only: [], () => {
      programs = List.filled_by(3, _ => start_command("appeal.json new.csv", has_terminal: true))
      for program in programs { expect shows(program, "Gala", 1m) }
      for index, program in programs { program.type_text("a\r{1 << index}\rr\r") }
      expect becomes_true(1m, () => {
        // A save gives up if another program is paused in its turn, and the volunteer tries again.
        for program in programs {
          if screen(program).contains("it's busy") { program.type_text("\r") }
        }

        programs.all(program => screen(program).contains("$39 raised"))
      })

      programs
    })

    for program in volunteers { program.signal(:kill) }
    scenarios.power_loss()
    expect shows(start_command("appeal.json new.csv", has_terminal: true), "$39 raised")
  })
}

test "the second of two corrections to a pledge is refused" with scenarios {
  on_the_night(() => {
    (first, second) = (start(), start())
    second.type_text("p\r\t9")
    expect shows(second, "309")
    first.type_text("p\r\t0\r")
    expect shows(first, "$300")
    second.type_text("\r")
    expect shows(second, "someone else has changed")
    expect read_file("pledges.csv") == list_text(["19:00,Ann,300,Roof"])
  })
}

// The simulated clock starts just after 09:00 UTC.
test "on the night itself, the clock is the hall's local time" with scenarios {
  offers = appeal_text([])
  scenarios.run(
    main,
    autostart: false,
    settings: ["TZ=EST5"],
    files: [("appeal.json", offers.bytes)],
    () => {
      expect shows(start_command("appeal.json new.csv", has_terminal: true), "2027-03-01 04:00")
    },
  )
}
