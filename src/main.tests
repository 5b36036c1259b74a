// Runs the real main on a simulated machine. The tests of starting and quitting are here, and
// scenes/ has the rest, by subject.
import io
import extra/tui
import server/scenarios {
  CommandResult, HostProcess, becomes_true, main_host, read_file, run_command, start_command,
}
import ./keys { ctrl_c, enter, new_pledge }
import ./samples { Sample, appeal_date, gala, list_text, supper_under_way }
import ./screens { squeezed }

// Plays a scene on a machine that has the sample's two files, and no program running yet.
pub fn on_the_night(sample: Sample, settings: [Str] = [], scene: fn()) {
  appeal = sample.appeal_text()
  scenarios.run(
    main,
    autostart: false,
    settings: settings,
    files: [("appeal.json", appeal.bytes), ("pledges.csv", sample.list.bytes)],
    scene,
  )
}

// What the clock says as a program starts, unless its test gives another time.
const usual_clock = "23:00"

pub fn arguments(clock: Str = usual_clock) -> Text {
  "appeal.json pledges.csv --at {appeal_date}T{clock}"
}

// Starts the display, and waits for its board.
pub fn start(clock: Str = usual_clock) -> HostProcess {
  program = start_command(arguments(clock), has_terminal: true)
  expect shows(program, " HOST ")
  program
}

pub fn screen(program: HostProcess) -> Text {
  var pane = tui.Pane.new(80, 24, 0)
  _ = pane.push(program.terminal_output().bytes)
  pane.frame(0).text()
}

pub fn shows(program: HostProcess, text: Str, patience: Duration = 3s) -> Bool {
  becomes_true(patience, () => screen(program).contains(text))
}

// Whether a line of the screen comes to have these words, however they're spaced.
pub fn shows_words(program: HostProcess, words: Str) -> Bool {
  becomes_true(
    3s,
    () => screen(program).lines().any(line => " {squeezed(line)} ".contains(" {words} ")),
  )
}

pub fn statements_into(folder: Str, clock: Str = usual_clock) -> CommandResult {
  run_command("{arguments(clock)} --statements {folder}")
}

pub fn names_in(folder: Str) -> List<Text> {
  main_host().run_function(() => io.list_names("./{folder}"))
}

// Every simulated machine starts with a folder called data.
pub fn top_names() -> List<Text> {
  main_host().run_function(() => io.list_names(".")).filter(name => name != "data")
}

pub fn paper(path: Str) -> Text { read_file(path) else panic("{path} is missing") }

test "it says why it can't start" with scenarios {
  on_the_night(supper_under_way(), () => {
    missing = run_command("gone.json pledges.csv")
    expect missing.exit_code == 1
    expect missing.stderr == "thermometer: gone.json: no such file or folder\n"
    expect run_command(arguments()).stderr.contains("can't use the terminal")
  })
}

test "a missing list isn't created unless the appeal can be read" with scenarios {
  on_the_night(gala(), () => {
    expect run_command("gone.json new.csv").exit_code == 1
    expect top_names() == ["appeal.json", "pledges.csv"]
  })
}

test "q quits, and Ctrl-C isn't a success" with scenarios {
  (key, code) = each(("q", 0), (ctrl_c, 130))
  on_the_night(supper_under_way(), () => {
    program = start()
    program.type_text(key)
    expect program.wait_for_exit(1s) == code
  })
}

test "Ctrl-C reports a refused pledge that's still in the form" with scenarios {
  on_the_night(gala(), () => {
    program = start()
    program.type_text(new_pledge("Ann", "12,50", "Roof") + enter)
    expect shows(program, "Can't save")
    program.type_text(ctrl_c)
    expect program.wait_for_exit(1s) == 130 and read_file("pledges.csv") == list_text([])
    expect screen(program).lines()[0].trim()
      == `thermometer: a pledge may not be saved: "12,50" isn't an amount like 1,250.50`
  })
}
