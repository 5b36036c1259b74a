// These tests run the real main on a simulated machine.
import extra/tui
import server/scenarios { HostProcess, becomes_true, run_command, start_command, write_file }
import ./samples { appeal_text, list_text, sponsor }

const arguments = "appeal.json pledges.csv --at 2027-01-08T20:00"

fn on_the_night(scene: fn()) {
  offers =
    appeal_text([sponsor("Bank", [`"percent": 100, "cap": 100`, `"bonus": 25, "at_donor": 3`])])
  pledges = list_text(["19:00,Ann,30,Roof"])
  scenarios.run(
    main,
    autostart: false,
    files: [("appeal.json", offers.bytes), ("pledges.csv", pledges.bytes)],
    scene,
  )
}

fn start() -> HostProcess {
  program = start_command(arguments, has_terminal: true)
  expect shows(program, "Gala")
  program
}

fn screen(program: HostProcess) -> Text {
  var pane = tui.Pane.new(80, 24, 0)
  _ = pane.push(program.terminal_output().bytes)
  pane.frame(0).text()
}

fn shows(program: HostProcess, text: Str) -> Bool {
  becomes_true(3s, () => screen(program).contains(text))
}

test "q quits, and Ctrl-C isn't a success" with scenarios {
  (key, code) = each(("q", 0), ("\x03", 130))
  on_the_night(() => {
    program = start()
    program.type_text(key)
    expect program.wait_for_exit(1s) == code
  })
}

test "it says why it can't start" with scenarios {
  on_the_night(() => {
    missing = run_command("gone.json pledges.csv")
    expect missing.exit_code == 1
    expect missing.stderr == "thermometer: gone.json: no such file or folder\n"
    expect run_command(arguments).stderr.contains("can't use the terminal")
  })
}

test "the screen follows the list, and the clock" with scenarios {
  on_the_night(() => {
    program = start()
    expect shows(program, "6% of $1,000")
    write_file("pledges.csv", list_text(["19:00,Ann,40,Roof", "20:00:10,Bo,5,Youth"]))
    expect shows(program, "8% of $1,000") and shows(program, " 0% of $500")
    scenarios.wait(9s)
    expect shows(program, "2% of $500")
    write_file("pledges.csv", "")
    expect shows(program, "pledges.csv: it's empty") and shows(program, "8% of $1,000")
  })
}

test "o shows what each sponsor pays, and b goes back to the board" with scenarios {
  on_the_night(() => {
    program = start()
    program.type_text("o")
    expect shows(program, "Bank pays $30")
    program.type_text("b")
    expect shows(program, "$60 raised")
  })
}

test "+ and - change the size of the next gift" with scenarios {
  on_the_night(() => {
    program = start()
    expect shows(program, "$100 → $170")
    program.type_text("-----+")
    expect shows(program, "$25 → $50")
    program.type_text("++++++++++-")
    expect shows(program, "$5,000 → $5,070")
  })
}
