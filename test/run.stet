// Types into the built program, PROGRAM, on a terminal of its own, and checks what it draws. The
// night is far larger than a real one, with 100,000 pledges and 20 offers. Then it has the program
// write the statements. A second night as large has a match that lists 5,000 people.
import exec
import io
import net
import settings
import tasks
import extra/tui

// Plays the program's output on `screen`, which is a terminal emulator, until that shows `text`.
fn wait_for(terminal: net.Conn, edit screen: tui.Pane, text: Str) {
  while not screen.frame(0).text().contains(text) {
    output = tasks.limit_waits(60s, () => terminal.next()) catch _ { none }
    _ = screen.push(output else panic("it didn't show {text}, but {screen.frame(0).text()}"))
  }
}

fn write_large_night() {
  template = `{"name": "Sponsor NUMBER", "offers": [{"percent": 100, "cap": 1000}, `
    + `{"bonus": 7, "at_donor": DONOR}]}`
  sponsors =
    List.filled_by(10, n => template.replace("NUMBER", "{n}").replace("DONOR", "{100_002 + n}"))
  head = `{"title": "Gala", "date": "2020-01-08", "causes": [{"name": "Roof", "goal": 1000}]`
  io.save("appeal.json", head + `, "sponsors": [` + sponsors.join(", ") + "]}")

  rows = List.filled_by(100_000, n => "19:{(n % 60).zero_pad(2)},Donor {n},10,Roof\n")
  io.save("pledges.csv", "time,donor,amount,cause\n" + rows.join(""))
}

fn check_statements() {
  program = settings.text("PROGRAM") else panic("PROGRAM isn't set")
  :started(child) = exec.start("{program} appeal.json pledges.csv --statements papers")
    else panic("it didn't start")
  if not exec.wait_for_end(child) is :exited(0) { panic("it didn't write the statements") }

  causes = io.read_text("papers/causes.csv")
  if not causes.ends_with("\nRoof,1000.00,1000020.00,10000.00,1010020.00\n") { panic("{causes}") }
  if io.read_text("papers/donors.csv").lines().size != 1 + 100_001 { panic("a donor is missing") }
  last = io.read_text("papers/sponsor-10.txt")
  if last.count("paid $10\n") != 100 or not last.contains("100,001 of 100,011 donors") {
    panic("{last}")
  }
}

// Starts the program, lets `scene` use its terminal, and quits it.
fn with_display<E>(scene: fn(net.Conn) fails E) {
  program = settings.program("PROGRAM") else panic("PROGRAM isn't set")
  options = exec.Start {
    input: :terminal,
    output: :terminal,
    rows: 24,
    columns: 80,
    input_permit: exec.any_input(),
  }

  :started(child) =
    exec.start("{program} appeal.json pledges.csv", options) else panic("it didn't start")
  terminal = Exec.stream(child, :input) else panic("it has no terminal")
  scene(terminal)
  terminal.add("q".bytes)

  // Read to the end, since it can't end while the terminal's buffer is full.
  while tasks.limit_waits(60s, () => terminal.next()) is not none {}
  if not exec.wait_for_end(child) is :exited(0) { panic("it didn't end cleanly") }
}

fn write_staff_night() {
  names = List.filled_by(5_000, n => "\"Staff {n + 1}\"").join(", ")
  bank = `{"name": "Bank", "offers": [{"percent": 100, "cap": 9000, "donors": [` + names + "]}]}"
  dental = `{"name": "Dental", "offers": [{"percent": 50, "cap": 1000}]}`
  causes = `[{"name": "Roof", "goal": 5000}, {"name": "Youth", "goal": 2000}]`
  head = `{"title": "Gala", "date": "2020-01-08", "causes": ` + causes
  io.save("appeal.json", head + `, "sponsors": [` + "{bank}, {dental}]}")

  rows = List.filled_by(100_000, n => "19:00,Staff {n + 1},1,Roof\n")
  io.save("pledges.csv", "time,donor,amount,cause\n" + rows.join(""))
}

fn check_staff_night() {
  write_staff_night()
  started = Clock.monotonic()
  with_display(terminal => {
    var screen = tui.Pane.new(80, 24, 0)
    wait_for(terminal, edit screen, "$106,000 raised")
    waited = Clock.monotonic() - started
    if waited > 2s { panic("the board took {waited} to appear") }

    wait_for(terminal, edit screen, "2120% of $5,000")
    terminal.add("o".bytes)
    wait_for(terminal, edit screen, "Doubles gifts by Staff 1 or 4,999 others")
    wait_for(terminal, edit screen, "$4,000 left")
  })
}

fn main() {
  write_large_night()
  with_display(terminal => {
    var screen = tui.Pane.new(80, 24, 0)
    wait_for(terminal, edit screen, "$1,010,000 raised")
    wait_for(terminal, edit screen, "2 new donors will win $7 from Sponsor 0.")

    // One pledge comes from another program, and one is typed here and then withdrawn.
    io.append_lines("pledges.csv", "19:30,Ann,20,Roof\n")
    wait_for(terminal, edit screen, "$1,010,020 raised")
    terminal.add("aBo\r5\r".bytes)
    wait_for(terminal, edit screen, "$1,010,032 raised")
    terminal.add("p\r\t\x7f0\rb".bytes)
    wait_for(terminal, edit screen, "1 new donor will win $7 from Sponsor 0.")
  })

  check_statements()
  check_staff_night()
}
