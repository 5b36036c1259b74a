// thermometer APPEAL PLEDGES
//
// Shows a fundraising night on the terminal until the user quits, or writes its statements.
import cli
import file_trees
import io
import printf
import screen_io { ScreenIo }
import system
import terminal
import zone
import extra/term_ui as ui
import ./desk { Desk }
import ./papers { Unsettled }
import ./problem { Problem }
import ./saving
import ./view
import ./wall_time { WallTime }

// Shows each cause's progress on a fundraising night.
data Options {
  appeal: cli.File,       // the causes and the sponsors' offers, in JSON
  pledges: cli.File,      // the volunteers' list, in CSV
  at: zone.LocalTime?,    // rehearse, with the clock starting at a time such as 2027-01-08T19:30
  statements: cli.File?,  // write the statements and the tables into this new folder, and exit
}

Options is cli.Cli {
  appeal as "APPEAL", pledges as "PLEDGES", at as "--at TIME", statements as "--statements FOLDER"
}

// How long the program has to finish after a signal such as SIGTERM. A save may be under way.
const time_to_stop = saving.longest_wait + 5s
const refresh_interval = 250ms

// The local time, which a rehearsal moves by `shift`.
type HallClock { local: zone.Zone, shift: WallTime = 0 }

fn HallClock.starting_at(start: zone.LocalTime?) -> HallClock {
  local = zone.local(system.time_zone()) catch e { fail Problem { message: "{e}" } }
  var hall = HallClock { local }
  if start is some(wanted) {
    hall.shift = WallTime.on(wanted.date, wanted.time) - hall.now()
  }

  hall
}

fn HallClock.now(self) -> WallTime {
  shown = @local.to_local(Clock.now())
  WallTime.on(shown.date, shown.time) + @shift
}

fn run(options: Options) -> ui.Ending {
  hall = HallClock.starting_at(options.at)
  var app = view.App.new(Desk.open(options.appeal.path(), options.pledges.path(), hall.now()))
  (ending, received) = terminal.full_screen(time_to_stop, screen => with ScreenIo = screen.io() {
    ui.run(edit app, (edit draft, edit provider) => with ui.View = edit provider {
      if ui.every("refresh", refresh_interval) { draft.desk.refresh(hall.now()) }
      view.show(edit draft)
    })
  }) catch e {
    fail Problem { message: "can't use the terminal: {e}" }
  }

  // A save that failed as the program was stopping may never have been seen in the form.
  if app.refusal() is some(reason) { _ = report("a pledge may not be saved: {reason}") }

  // If a signal stopped the program, it exits by that signal once main has returned.
  if received is some(signal) { Signals.exit_with_signal(signal) }
  ending
}

fn write_statements(options: Options, folder: Path) {
  // The new folder is all that's written, so a missing list isn't created.
  claim never uses files except [
    files.read,
    file_trees.save_tree_with,
    file_trees.TreeWriter.add_file,
  ]

  now = HallClock.starting_at(options.at).now()
  night = desk.read_night(options.appeal.path(), options.pledges.path(), now)
  bills = papers.write(night.value, folder)
  io.write_stdout(bills.map(bill => "{printf.replace_control_chars(bill)}\n").join("")) catch e {
    fail Problem { message: "the papers are written, but can't be listed: {e.unquoted()}" }
  }
}

fn report(message: Str) -> u8 { io.report(1, "thermometer: {system.unquoted_line(message)}") }

fn report_unsettled(unsettled: Unsettled) -> u8 {
  for reason in unsettled.reasons { io.print_error(printf.replace_control_chars(reason)) }
  report("nothing was written, since a missing gift can change what later ones drew")
}

fn main() -> u8 {
  options = cli.read<Options>("thermometer") catch e { return cli.report(e) }
  if options.statements is some(folder) {
    write_statements(options, folder.path()) catch e {
      return match e {
        Problem(refusal) => report(refusal.message)
        Unsettled(unsettled) => report_unsettled(unsettled)
      }
    }

    return 0
  }

  ending = run(options) catch e { return report(e.message) }
  match ending {
    :quit => 0
    :interrupted => 130  // as a shell reports Ctrl-C
  }
}
