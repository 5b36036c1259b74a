// These tests run the real main on a simulated machine.
import extra/tui
import server/scenarios { HostProcess, becomes_true, run_command, start_command }

const gala = `{"title": "Gala", "date": "2027-01-08", "causes": [{"name": "Roof", "goal": 1000}]}`

fn on_the_night(scene: fn()) {
  scenarios.run(main, autostart: false, files: [("appeal.json", gala)], scene)
}

fn screen(program: HostProcess) -> Text {
  var pane = tui.Pane.new(80, 24, 0)
  _ = pane.push(program.terminal_output().bytes)
  pane.frame(0).text()
}

fn shows(program: HostProcess, text: Str) -> Bool {
  becomes_true(3s, () => screen(program).contains(text))
}

test "q quits, and Ctrl-C isn't a success" with scenarios {
  (key, code) = each(("q", 0), ("\x03", 130))
  on_the_night(() => {
    program = start_command("appeal.json", has_terminal: true)
    expect shows(program, "$1,000")
    program.type_text(key)
    expect program.wait_for_exit(1s) == code
  })
}

test "it says why it can't start" with scenarios {
  on_the_night(() => {
    missing = run_command("gone.json")
    expect missing.exit_code == 1
    expect missing.stderr == "thermometer: gone.json: no such file or folder\n"
    expect run_command("appeal.json").stderr.contains("can't use the terminal")
  })
}
