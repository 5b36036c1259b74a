// These tests run the real main on a simulated machine.
import file_details
import io
import sim
import tasks
import unix
import extra/tui
import server/scenarios {
  CommandResult, HostProcess, becomes_true, main_host, read_file, remove_file, run_command,
  start_command, write_file,
}
import ./keys { backspace, clear, ctrl_c, down, enter, home, new_amount, new_pledge, tab }
import ./samples {
  Sample, appeal_date, auction, auction_lines, gala, gala_match, list_text, sponsor, staff_lines,
  staff_match, staff_party, supper,
}
import ./screens { squeezed }

// Plays a scene on a machine that has the sample's two files, and no program running yet.
fn on_the_night(sample: Sample, settings: [Str] = [], scene: fn()) {
  appeal = sample.appeal_text()
  scenarios.run(
    main,
    autostart: false,
    settings: settings,
    files: [("appeal.json", appeal.bytes), ("pledges.csv", sample.list.bytes)],
    scene,
  )
}

// What the clock says as a program starts, unless its test gives another time.
const usual_clock = "23:00"

fn arguments(clock: Str = usual_clock) -> Text {
  "appeal.json pledges.csv --at {appeal_date}T{clock}"
}

// Starts the display, and waits for its board.
fn start(clock: Str = usual_clock) -> HostProcess {
  program = start_command(arguments(clock), has_terminal: true)
  expect shows(program, " HOST ")
  program
}

// Bank has $70 left to match, and a bonus that two more donors would win.
fn supper_under_way() -> Sample {
  bank = sponsor("Bank", [`"percent": 100, "cap": 100`, `"bonus": 25, "at_donor": 3`])
  supper([bank], ["19:00,Ann,30,Roof"])
}

fn screen(program: HostProcess) -> Text {
  var pane = tui.Pane.new(80, 24, 0)
  _ = pane.push(program.terminal_output().bytes)
  pane.frame(0).text()
}

fn shows(program: HostProcess, text: Str, patience: Duration = 3s) -> Bool {
  becomes_true(patience, () => screen(program).contains(text))
}

test "q quits, and Ctrl-C isn't a success" with scenarios {
  (key, code) = each(("q", 0), (ctrl_c, 130))
  on_the_night(supper_under_way(), () => {
    program = start()
    program.type_text(key)
    expect program.wait_for_exit(1s) == code
  })
}

test "it says why it can't start" with scenarios {
  on_the_night(supper_under_way(), () => {
    missing = run_command("gone.json pledges.csv")
    expect missing.exit_code == 1
    expect missing.stderr == "thermometer: gone.json: no such file or folder\n"
    expect run_command(arguments()).stderr.contains("can't use the terminal")
  })
}

test "the screen follows the list, and the clock" with scenarios {
  on_the_night(supper_under_way(), () => {
    program = start()
    expect shows(program, "6% of $1,000")
    write_file("pledges.csv", list_text(["19:00,Ann,40,Roof", "23:00:10,Bo,5,Youth"]))
    expect shows(program, "8% of $1,000") and shows(program, " 0% of $500")
    scenarios.wait(9s)
    expect shows(program, "2% of $500")
    write_file("pledges.csv", "")
    expect shows(program, "pledges.csv: it's empty") and shows(program, "8% of $1,000")
  })
}

test "o shows what each sponsor pays, and b goes back to the board" with scenarios {
  on_the_night(supper_under_way(), () => {
    program = start()
    program.type_text("o")
    expect shows(program, "Bank pays $30")
    program.type_text("b")
    expect shows(program, "$60 raised")
  })
}

test "+ and - change the size of the next gift" with scenarios {
  on_the_night(supper_under_way(), () => {
    program = start()
    expect shows(program, "$100 → $170")
    program.type_text("-----+")
    expect shows(program, "$25 → $50")
    program.type_text("++++++++++-")
    expect shows(program, "$5,000 → $5,070")
  })
}

// The simulator may pause a program for seconds at any file operation. These share the machine's
// clock, since each rehearsal has a clock of its own.
test "three volunteers can start a list and type at once" with scenarios {
  on_the_night(supper_under_way(), () => {
    volunteers = simulate(only: [], () => {
      programs = List.filled_by(3, _ => start_command("appeal.json new.csv", has_terminal: true))
      for program in programs { expect shows(program, "Supper", 1m) }
      for index, program in programs {
        program.type_text(new_pledge("", "{1 << index}", "r") + enter)
      }

      expect becomes_true(1m, () => {
        // A save gives up if another program is paused in its turn, and the volunteer tries again.
        for program in programs {
          if screen(program).contains("it's busy") { program.type_text(enter) }
        }

        programs.all(program => screen(program).contains("$39 raised"))
      })

      programs
    })

    for program in volunteers { program.signal(:kill) }
    scenarios.power_loss()
    expect shows(start_command("appeal.json new.csv", has_terminal: true), "$39 raised")
  })
}

test "the second of two corrections to a pledge is refused" with scenarios {
  on_the_night(supper_under_way(), () => {
    (first, second) = (start(), start())
    second.type_text("p{enter}{tab}9")
    expect shows(second, "309")
    first.type_text("p{enter}{tab}0{enter}")
    expect shows(first, "$300")
    second.type_text(enter)
    expect shows(second, "someone else has changed")
    expect read_file("pledges.csv") == list_text(["19:00,Ann,300,Roof"])
  })
}

// The simulated clock starts just after 09:00 UTC.
test "on the night itself, the clock is the hall's local time" with scenarios {
  on_the_night(supper(), settings: ["TZ=EST5"], () => {
    expect shows(start_command("appeal.json new.csv", has_terminal: true), "2027-03-01 04:00")
  })
}

fn statements_into(folder: Str, clock: Str = usual_clock) -> CommandResult {
  run_command("{arguments(clock)} --statements {folder}")
}

fn names_in(folder: Str) -> List<Text> {
  main_host().run_function(() => io.list_names("./{folder}"))
}

// Every simulated machine starts with a folder called data.
fn top_names() -> List<Text> {
  main_host().run_function(() => io.list_names(".")).filter(name => name != "data")
}

fn paper(path: Str) -> Text { read_file(path) else panic("{path} is missing") }

fn papers_in(folder: Str) -> List<Text> { names_in(folder).map(name => paper("{folder}/{name}")) }

test "--statements writes four papers without a terminal, and says what's paid" with scenarios {
  on_the_night(auction(), () => {
    expect statements_into("out") == CommandResult {
      stdout: "sponsor-1.txt: Bank pays $1,000\nsponsor-2.txt: Dental pays $100\n",
    }

    expect top_names() == ["appeal.json", "out", "pledges.csv"]
    expect names_in("out") == ["causes.csv", "donors.csv", "sponsor-1.txt", "sponsor-2.txt"]
    bank = paper("out/sponsor-1.txt")
    expect bank.contains("Bank pays $1,000 of at most $1,000\n  $649.99 to Roof\n")
    expect not (bank.contains("Ann") or bank.contains("Fay") or bank.contains("Dental"))
    expect paper("out/sponsor-2.txt").contains("Dental pays $100\n  $100 to Youth\n")
    expect paper("out/causes.csv").contains("\nRoof,5000.00,900.00,649.99,1549.99\n")
    expect paper("out/donors.csv").contains("\nAnn Chen,2 3,600.01,500.00,100.01\n")
    expect read_file("pledges.csv") == list_text(auction_lines)
  })
}

test "after a correction, the papers need a new folder" with scenarios {
  on_the_night(auction(), () => {
    expect statements_into("out").exit_code == 0
    sent = papers_in("out")

    program = start()
    program.type_text("p{home}{enter}{tab}{tab}{backspace.repeat(4)}Youth{enter}q")
    expect program.wait_for_exit(3s) == 0

    expect statements_into("out") == CommandResult {
      exit_code: 1,
      stderr: "thermometer: can't write the papers: out: it already exists\n",
    }

    expect papers_in("out") == sent
    expect statements_into("new").exit_code == 0
    expect paper("new/sponsor-1.txt").contains("\n  $349.99 to Roof\n  $650.01 to Youth\n")
    expect paper("new/sponsor-2.txt").lines().filter(line => line.contains("Row"))
      == ["  Row 2, 2027-03-06 19:00, Youth, gift of $500: paid $100 (offer's cap)"]
  })
}

test "an empty folder, a file or a link is in the way too" with scenarios {
  name = each("empty", "pledges.csv", "link")
  on_the_night(auction(), () => {
    main_host().run_function(() => {
      io.make_folders("empty")
      file_details.make_symlink("nowhere", "link")
    })

    refused = statements_into(name)
    expect refused.exit_code == 1 and refused.stderr.ends_with("{name}: it already exists\n")
    expect top_names() == ["appeal.json", "empty", "link", "pledges.csv"]
    expect names_in("empty").is_empty() and read_file("pledges.csv") == list_text(auction_lines)
  })
}

test "no papers are written while a pledge is to fix or dated later" with scenarios {
  on_the_night(auction(auction_lines + ["19:55,Cy,ten,Roof", "23:30,Di,50,Roof"]), () => {
    refused = statements_into("out")
    expect refused.exit_code == 1 and refused.stdout == ""
    expect refused.stderr.lines() == [
      `row 8 is to fix: "ten" isn't an amount like 1,250.50`,
      "row 9 is dated later: 2027-03-06 23:30",
      "thermometer: nothing was written, since a missing gift can change what later ones drew",
    ]

    expect statements_into("out", "23:30").exit_code == 1
    write_file("pledges.csv", paper("pledges.csv").replace("ten", "10") + "23:59,Ed,0,Roof\n")
    expect statements_into("out").exit_code == 1
    expect top_names() == ["appeal.json", "pledges.csv"]

    expect statements_into("out", "23:30").exit_code == 0
    expect paper("out/causes.csv").contains("\nRoof,5000.00,960.00,649.99,1609.99\n")
  })
}

test "a list with only its headings gives statements for $0" with scenarios {
  on_the_night(auction([]), () => {
    expect statements_into("out")
      == CommandResult { stdout: "sponsor-1.txt: Bank pays $0\nsponsor-2.txt: Dental pays $0\n" }
    expect paper("out/sponsor-1.txt").contains("0 of 3 donors")
    expect paper("out/sponsor-2.txt").contains("Dental pays $0\n")
  })
}

test "a file that's missing or can't be read is refused, and nothing is created" with scenarios {
  (name, other) = each(("appeal.json", "pledges.csv"), ("pledges.csv", "appeal.json"))
  on_the_night(auction(), () => {
    write_file(name, "oops")
    refused = statements_into("out")
    expect refused.exit_code == 1 and refused.stderr.starts_with("thermometer: {name}: ")

    remove_file(name)
    expect statements_into("out")
      == CommandResult { exit_code: 1, stderr: "thermometer: {name}: no such file or folder\n" }
    expect top_names() == [other]
  })
}

test "the papers appear whole or not at all, after a kill, a power cut or a disk fault"
    with scenarios {
  on_the_night(auction(), () => scenarios.check_all_or_nothing("{arguments()} --statements out"))
}

test "a disk that fills up leaves nothing behind, and is reported" with scenarios {
  on_the_night(auction(), () => {
    expect statements_into("whole").exit_code == 0
    needed = papers_in("whole").sum(text => text.size)
    room = each(0, needed / 2, needed - 1)
    main_host().edit_disk((edit disk) => { disk.free_bytes = room })

    failed = statements_into("out")
    expect failed.exit_code == 1 and failed.stdout == ""
    expect failed.stderr.ends_with("the disk is full\n")
    expect top_names() == ["appeal.json", "pledges.csv", "whole"]
  })
}

test "of two runs into one folder, one writes all the papers and one is refused" with scenarios {
  on_the_night(auction(), () => {
    write_file("other.csv", list_text(["19:00,Cy,5,Youth"]))
    scenarios.check_concurrent(
      "{arguments()} --statements out",
      "{arguments().replace("pledges.csv", "other.csv")} --statements out",
      busy: ["busy"],
    )
  })
}

// Whether a line of the screen comes to have these words, however they're spaced.
fn shows_words(program: HostProcess, words: Str) -> Bool {
  becomes_true(
    3s,
    () => screen(program).lines().any(line => " {squeezed(line)} ".contains(" {words} ")),
  )
}

test "a match that lists people pays on their gifts alone, within its other limits" with scenarios {
  limits = `, "min_gift": 200, "cause": "Youth", "per_gift": 300`
  (offer, totals, bill) = each(
    (staff_match(), "$950 $1,375", "$600"),
    (staff_match() + limits, "$750 $1,275", "$300"),
    (staff_match(`"Cy Diaz", "cy  diaz"`), "$1,050 $975", "$300"),
    (staff_match(`"Cy Diaz", "Ann Chen", "Di Fox"`), "$1,250 $1,075", "$600"),
  )
  on_the_night(staff_party(bank_offer: offer), () => {
    program = start()
    expect shows_words(program, totals)
    program.type_text("o")
    expect shows_words(program, "Bank pays {bill}") and shows_words(program, "Dental pays $575")
  })
}

test "the board and the offers page say whose gifts a match covers" with scenarios {
  on_the_night(staff_party(), () => {
    program = start()
    expect shows_words(program, "Doubles gifts by Ann Chen") and shows_words(program, "Bo Reyes")
    program.type_text("o")
    expect shows_words(program, "Doubles gifts by Ann Chen or Bo Reyes")
  })
}

test "the next gift is from someone who isn't listed" with scenarios {
  on_the_night(staff_party(staff_lines[..4]), () => {
    program = start()
    expect shows_words(program, "$950 $525") and shows_words(program, "$250 left")
    expect shows_words(program, "$100 → $150 $100 → $150")
  })
}

test "a gift that's corrected to a listed person's draws the match in its turn" with scenarios {
  on_the_night(staff_party(), () => {
    program = start()
    expect shows_words(program, "$950 $1,375")
    program.type_text("p{home}{down}{enter}{clear}Bo Reyes{enter}b")
    expect shows_words(program, "$1,250 $1,075")
    program.type_text("o")
    expect shows_words(program, "Bank pays $600")
  })
}

test "it doesn't start if donors is empty, names nobody or is on a bonus" with scenarios {
  on_a_bonus = `"bonus": 400, "donors": ["Ann Chen", "Bo Reyes"], `
  (offer, reason) = each(
    (staff_match(""), "donors needs at least one name"),
    (staff_match(`"Ann Chen", " "`), `donors can't have " ", which is blank or anonymous`),
    (staff_match(`"anon"`), `donors can't have "anon", which is blank or anonymous`),
    (on_a_bonus + `"at_donor": 2`, "a bonus can't have donors"),
    (on_a_bonus + `"at_total": 500`, "a bonus can't have donors"),
  )
  on_the_night(staff_party(bank_offer: offer), () => {
    expect run_command(arguments()) == CommandResult {
      exit_code: 1,
      stderr: "thermometer: appeal.json: Bank, offer 1: {reason}\n",
    }
  })
}

test "a list in which ditto marks join lines is refused, even if one has a typo" with scenarios {
  with_tables = "time,donor,amount,cause,table\n19:00,Ann,100,Roof,4\n19:01,Bo,200,Roof,\"\n"
  last = each("19.02,Cy,300", "1902,Cy,300", "19:02,Cy,3O", "19:02,Reyes, Cy,300")
  (list, row) = each(
    ("{with_tables}{last},Roof,\"\n", 3),
    (list_text(["19:00,Ann,100,Roof", `19:01,Bo,2OO,"`, `19:02,Cy,300,"`]), 3),
    (list_text([`19:01,",200,Roof`, `19.02,",300,Roof`]), 2),
  )
  on_the_night(gala().with_list(list), () => {
    refusal = CommandResult {
      exit_code: 1,
      stderr: "thermometer: pledges.csv: a quote in row {row} joins it to the pledges below it\n",
    }

    expect statements_into("out") == refusal and run_command(arguments()) == refusal
    expect top_names() == ["appeal.json", "pledges.csv"]
  })
}

test "a pledge with an address of two lines counts" with scenarios {
  address = "\"12 High St\nFlat 2, Leeds, LS1, UK\""
  on_the_night(
    gala().with_list("time,donor,amount,cause,note\n19:00,Ann,100,Roof,{address}\n"),
    () => {
      expect statements_into("out").exit_code == 0
      expect paper("out/causes.csv").contains("\nRoof,5000.00,100.00,100.00,200.00\n")
    },
  )
}

// Adds a line as a simple program does, to the file that it opened before it waited for the lock.
fn add_from_the_web(delay: Duration = 0s) {
  main_host().run_function(() => {
    list = io.open_to_write("pledges.csv", durable: false)
    list.lock()
    _ = tasks.sleep(delay)
    list.add("{web_pledge}\n")
  })
}

const web_pledge = "19:30,Web,500,Roof"

// A hidden file stands beside the list while it's being replaced.
fn wait_for_replacement() {
  deadline = Clock.monotonic() + 1s
  while not top_names().any(name => name.starts_with(".")) { expect Clock.monotonic() < deadline }
}

// Opens the form on a list of this many pledges from Ann, and leaves just Enter to be pressed.
// `scene` is given the pledges that the list should then have.
fn about_to_save(count: Size = 1, scene: fn(HostProcess, [Str])) {
  listed = List<Str>.filled(count, "19:00,Ann,100,Roof")
  (typed, saved) = each(
    (new_pledge("Cy", "300", "Roof") + "{tab}23:00", listed + ["23:00,Cy,300,Roof"]),
    (new_amount("150"), listed[1..] + ["19:00,Ann,150,Roof"]),
  )
  on_the_night(gala(listed), () => {
    program = start()
    program.type_text(typed)
    expect shows(program, "esc cancel")
    scene(program, saved)
  })
}

test "a stop during a save keeps both its pledge and another program's" with scenarios {
  signal: unix.SignalKind = each(:term, :hup)
  about_to_save(300, (program, pledges) => {
    program.type_text(enter)
    wait_for_replacement()
    add_from_the_web()
    program.signal(signal)
    expect program.wait_for_exit(3s) == Int(signal.exit_code())

    expect paper("pledges.csv") == list_text(pledges + [web_pledge])
    expect statements_into("out").exit_code == 0
    raised = if pledges.has("23:00,Cy,300,Roof") { "31400.00" } else { "31150.00" }
    expect paper("out/causes.csv").contains(",{raised}\n")
  })
}

// Presses Enter, and calls `interfere` just before each of the save's file operations in turn.
// Returns false if the save had already ended.
fn at_any_point_of_a_save(program: HostProcess, interfere: concurrent fn()) -> Bool {
  operation = each(1..=last_operation)
  (_, interference) = sim.pause_at_file_operation(
    operation,
    10ms,
    () => {
      program.type_text(enter)
      _ = becomes_true(200ms, () => not screen(program).contains("esc cancel"))
    },
    _ => interfere(),
  )

  if operation == last_operation { expect interference is none }
  interference is not none
}

const last_operation = 70

fn has_just(pledges: [Str]) -> Bool {
  paper("pledges.csv").lines()[1..].sorted() == pledges.sorted()
}

test "no pledge is lost, wherever in a save a signal and another program's line come"
    with scenarios {
  run_as_written()
  is_signal_first = each(true, false)
  about_to_save((program, pledges) => {
    has_interfered = at_any_point_of_a_save(program, () => {
      if is_signal_first { program.signal(:hup) }
      add_from_the_web()
      program.signal(:term)
    })

    if not has_interfered { return }
    expect program.wait_for_exit(3s) is not none
    expect has_just(pledges + [web_pledge])
  })
}

test "a program that follows README.md's advice keeps its line, wherever a save is killed"
    with scenarios {
  about_to_save((program, pledges) => {
    has_interfered = at_any_point_of_a_save(program, () => {
      // This appends under the lock, to the file that has the list's name once the wait is over.
      main_host().run_function(() => io.append_lines("pledges.csv", "{web_pledge}\n"))
      program.signal(:kill)
    })

    if not has_interfered { return }
    expect has_just(pledges + [web_pledge]) or has_just(["19:00,Ann,100,Roof", web_pledge])
  })
}

test "a stop waits for a save that other programs hold up for as long as they may" with scenarios {
  on_the_night(gala(["19:00,Ann,100,Roof"]), () => {
    program = start()
    main_host().run_function(() => {
      _lock = io.lock("pledges.csv")
      program.type_text(new_amount("150") + enter)
      _ = tasks.sleep(100ms)
      program.signal(:term)
      _ = tasks.sleep(4.8s)
    })

    wait_for_replacement()
    add_from_the_web(delay: 4.9s)
    expect program.wait_for_exit(1s) == 143
    expect has_just(["19:00,Ann,150,Roof", web_pledge])
  })
}

test "if a save fails while the program is stopping, it says so as it exits" with scenarios {
  about_to_save((program, _) => main_host().run_function(() => {
    _lock = io.lock("pledges.csv")
    program.type_text(enter)
    _ = tasks.sleep(100ms)
    if each(true, false) { program.signal(:term) } else { program.type_text(ctrl_c) }
    expect program.wait_for_exit(6s) is some(143 | 130)
    expect screen(program).starts_with("thermometer: a pledge may not be saved: ")
  }))
}

test "a 12-hour time is marked to fix, and takes no match until it's corrected" with scenarios {
  (corrected, totals) = each(("22:15", "$1,200 $500"), ("2027-03-06 10:15", "$700 $1,000"))
  sample = gala(["20:00,Ann,600,Roof", "10:15,Bo,500,Youth"], [gala_match + `, "until": "21:00"`])
  on_the_night(sample, () => {
    advice = "use the 24-hour clock or give the date"
    refused = statements_into("out")
    expect refused.exit_code == 1 and refused.stderr.starts_with("row 3 is to fix: {advice}")

    program = start()
    expect shows_words(program, "$1,200 $0") and shows(program, "1 pledge to fix")
    program.type_text("p{enter}{tab}{tab}{tab}{enter}")
    expect shows(program, "Can't save: {advice}") and read_file("pledges.csv") == sample.list

    program.type_text("{clear}{corrected}{enter}b")
    expect shows_words(program, totals) and not screen(program).contains("to fix")
  })
}

test "a pledge's time needs its date from 05:00 to 12:59:59" with scenarios {
  lines: [Str] = [
    "04:59:59,Ann,100,Roof", "05:00,Ann,100,Roof", "12:59:59,Ann,100,Roof", "13:00,Ann,100,Roof",
  ]
  on_the_night(gala(lines), () => {
    expect statements_into("out").stderr.lines().first_items(3) == [
      "row 2 is dated later: 2027-03-07 04:59:59",
      "row 3 is to fix: use the 24-hour clock or give the date, as in 17:00 or 2027-03-06 05:00",
      "row 4 is to fix: use the 24-hour clock or give the date, as in 00:59:59 or 2027-03-06 12:59:59",
    ]

    expect shows_words(start(), "$200 $0")
  })
}

test "at a morning event, the time that's filled in has its date" with scenarios {
  on_the_night(gala(), () => {
    program = start("10:15")
    program.type_text(new_pledge("Bo", "500", "Roof") + enter)
    expect shows_words(program, "$1,000 $0") and not screen(program).contains("to fix")
    expect paper("pledges.csv").lines()[1].starts_with("2027-03-06 10:15")
  })
}

test "a listed person draws the match whatever their accents and apostrophes" with scenarios {
  offer = staff_match(`"Sean O'Neil", "José Ruiz", "İpek Demir", "Işık Yılmaz"`)
  names = ["Sean O’Neil", "Jose Ruiz", "ipek demir", "IŞIK YILMAZ", "Sean ONeil", "Sean Neil"]
  list = list_text([]) + names.map(name => "19:00,{name},100,Roof\n").join("")
  on_the_night(gala(offers: [offer]).with_list(list), () => {
    expect statements_into("out").stdout == "sponsor-1.txt: Bank pays $500\n"
    expect paper("out/donors.csv").contains("\nSean O’Neil,2 6,200.00,200.00,0.00\n")

    program = start()
    expect shows_words(program, "$1,100 $0") and shows_words(program, "from 5 donors")
    program.type_text((new_pledge("Anon.", "100", "Roof") + enter).repeat(2))
    expect shows_words(program, "$1,300 $0") and shows_words(program, "from 7 donors")
    expect paper("pledges.csv").starts_with(list) and paper("pledges.csv").count(",Anon.,") == 2
  })
}
