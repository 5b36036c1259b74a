// Saves that meet other volunteers, other programs and signals.
import io
import sim
import tasks
import unix
import server/scenarios { HostProcess, becomes_true, main_host, read_file, start_command }
import ../keys { ctrl_c, enter, new_amount, new_pledge, tab }
import ../main { on_the_night, paper, screen, shows, start, statements_into, top_names }
import ../samples { gala, list_text, supper_under_way }

// The simulator may pause a program for seconds at any file operation. These share the machine's
// clock, since each rehearsal has a clock of its own.
test "three volunteers can start a list and type at once" with scenarios {
  on_the_night(supper_under_way(), () => {
    volunteers = simulate(only: [], () => {
      programs = List.filled_by(3, _ => start_command("appeal.json new.csv", has_terminal: true))
      for program in programs { expect shows(program, "Supper", 1m) }
      for index, program in programs {
        program.type_text(new_pledge("", "{1 << index}", "r") + enter)
      }

      expect becomes_true(1m, () => {
        // A save gives up if another program is paused in its turn, and the volunteer tries again.
        for program in programs {
          if screen(program).contains("it's busy") { program.type_text(enter) }
        }

        programs.all(program => screen(program).contains("$39 raised"))
      })

      programs
    })

    for program in volunteers { program.signal(:kill) }
    scenarios.power_loss()
    expect shows(start_command("appeal.json new.csv", has_terminal: true), "$39 raised")
  })
}

test "the second of two corrections to a pledge is refused" with scenarios {
  on_the_night(supper_under_way(), () => {
    (first, second) = (start(), start())
    second.type_text("p{enter}{tab}9")
    expect shows(second, "309")
    first.type_text("p{enter}{tab}0{enter}")
    expect shows(first, "$300")
    second.type_text(enter)
    expect shows(second, "someone else has changed")
    expect read_file("pledges.csv") == list_text(["19:00,Ann,300,Roof"])
  })
}

const web_pledge = "19:30,Web,500,Roof"

// Adds a line as a simple program does, to the file that it opened before it waited for the lock.
fn add_from_the_web(delay: Duration = 0s) {
  main_host().run_function(() => {
    list = io.open_to_write("pledges.csv", durable: false)
    list.lock()
    _ = tasks.sleep(delay)
    list.add("{web_pledge}\n")
  })
}

// A hidden file stands beside the list while it's being replaced.
fn wait_for_replacement() {
  deadline = Clock.monotonic() + 1s
  while not top_names().any(name => name.starts_with(".")) { expect Clock.monotonic() < deadline }
}

// Opens the form on a list of this many pledges from Ann, and leaves just Enter to be pressed.
// `scene` is given the pledges that the list should then have.
fn about_to_save(count: Size = 1, scene: fn(HostProcess, [Str])) {
  listed = List<Str>.filled(count, "19:00,Ann,100,Roof")
  (typed, saved) = each(
    (new_pledge("Cy", "300", "Roof") + "{tab}23:00", listed + ["23:00,Cy,300,Roof"]),
    (new_amount("150"), listed[1..] + ["19:00,Ann,150,Roof"]),
  )
  on_the_night(gala(listed), () => {
    program = start()
    program.type_text(typed)
    expect shows(program, "esc cancel")
    scene(program, saved)
  })
}

const last_operation = 70

// Presses Enter, and calls `interfere` just before each of the save's file operations in turn.
// Returns false if the save had already ended.
fn at_any_point_of_a_save(program: HostProcess, interfere: concurrent fn()) -> Bool {
  operation = each(1..=last_operation)
  (_, interference) = sim.pause_at_file_operation(
    operation,
    10ms,
    () => {
      program.type_text(enter)
      _ = becomes_true(200ms, () => not screen(program).contains("esc cancel"))
    },
    _ => interfere(),
  )

  if operation == last_operation { expect interference is none }
  interference is not none
}

fn has_just(pledges: [Str]) -> Bool {
  paper("pledges.csv").lines()[1..].sorted() == pledges.sorted()
}

test "a stop during a save keeps both its pledge and another program's" with scenarios {
  signal: unix.SignalKind = each(:term, :hup)
  about_to_save(300, (program, pledges) => {
    program.type_text(enter)
    wait_for_replacement()
    add_from_the_web()
    program.signal(signal)
    expect program.wait_for_exit(3s) == Int(signal.exit_code())

    expect paper("pledges.csv") == list_text(pledges + [web_pledge])
    expect statements_into("out").exit_code == 0
    raised = if pledges.has("23:00,Cy,300,Roof") { "31400.00" } else { "31150.00" }
    expect paper("out/causes.csv").contains(",{raised}\n")
  })
}

test "no pledge is lost, wherever in a save a signal and another program's line come"
    with scenarios {
  run_as_written()
  is_signal_first = each(true, false)
  about_to_save((program, pledges) => {
    has_interfered = at_any_point_of_a_save(program, () => {
      if is_signal_first { program.signal(:hup) }
      add_from_the_web()
      program.signal(:term)
    })

    if not has_interfered { return }
    expect program.wait_for_exit(3s) is not none
    expect has_just(pledges + [web_pledge])
  })
}

test "a program that follows README.md's advice keeps its line, wherever a save is killed"
    with scenarios {
  about_to_save((program, pledges) => {
    has_interfered = at_any_point_of_a_save(program, () => {
      // This appends under the lock, to the file that has the list's name once the wait is over.
      main_host().run_function(() => io.append_lines("pledges.csv", "{web_pledge}\n"))
      program.signal(:kill)
    })

    if not has_interfered { return }
    expect has_just(pledges + [web_pledge]) or has_just(["19:00,Ann,100,Roof", web_pledge])
  })
}

test "a stop waits for a save that other programs hold up for as long as they may" with scenarios {
  on_the_night(gala(["19:00,Ann,100,Roof"]), () => {
    program = start()
    main_host().run_function(() => {
      _lock = io.lock("pledges.csv")
      program.type_text(new_amount("150") + enter)
      _ = tasks.sleep(100ms)
      program.signal(:term)
      _ = tasks.sleep(4.8s)
    })

    wait_for_replacement()
    add_from_the_web(delay: 4.9s)
    expect program.wait_for_exit(1s) == 143
    expect has_just(["19:00,Ann,150,Roof", web_pledge])
  })
}

test "if a save fails while the program is stopping, it says so as it exits" with scenarios {
  about_to_save((program, _) => main_host().run_function(() => {
    _lock = io.lock("pledges.csv")
    program.type_text(enter)
    _ = tasks.sleep(100ms)
    if each(true, false) { program.signal(:term) } else { program.type_text(ctrl_c) }
    expect program.wait_for_exit(6s) is some(143 | 130)
    expect screen(program).starts_with("thermometer: a pledge may not be saved: ")
  }))
}
