// thermometer APPEAL PLEDGES
//
// Shows a fundraising night on the terminal until the user quits.
import cli
import io
import screen_io { ScreenIo }
import system
import terminal
import zone
import extra/term_ui as ui
import ./desk { Desk }
import ./problem { Problem }
import ./view
import ./wall_time { WallTime }

// Shows each cause's progress on a fundraising night.
data Options {
  appeal: cli.File,     // the causes and the sponsors' offers, in JSON
  pledges: cli.File,    // the volunteers' list, in CSV
  at: zone.LocalTime?,  // rehearse, with the clock starting at a time such as 2027-01-08T19:30
}

Options is cli.Cli { appeal as "APPEAL", pledges as "PLEDGES", at as "--at TIME" }

// How long the program has to finish after a signal such as SIGTERM.
const time_to_stop = 5s
const refresh_interval = 250ms

// The local time, which a rehearsal moves by `shift`.
type HallClock { local: zone.Zone, shift: WallTime = 0 }

fn HallClock.starting_at(start: zone.LocalTime?) -> HallClock {
  local = zone.local(system.time_zone()) catch e { fail Problem { message: "{e}" } }
  var hall = HallClock { local }
  if start is some(wanted) {
    hall.shift = WallTime.on(wanted.date, wanted.time) - hall.now()
  }

  hall
}

fn HallClock.now(self) -> WallTime {
  shown = @local.to_local(Clock.now())
  WallTime.on(shown.date, shown.time) + @shift
}

fn run(options: Options) -> ui.Ending {
  hall = HallClock.starting_at(options.at)
  var app = view.App.new(Desk.open(options.appeal.path(), options.pledges.path(), hall.now()))
  (ending, received) = terminal.full_screen(time_to_stop, screen => with ScreenIo = screen.io() {
    ui.run(edit app, (edit draft, edit provider) => with ui.View = edit provider {
      if ui.every("refresh", refresh_interval) { draft.desk.refresh(hall.now()) }
      view.show(edit draft)
    })
  }) catch e {
    fail Problem { message: "can't use the terminal: {e}" }
  }

  // If a signal stopped the program, it exits by that signal once main has returned.
  if received is some(signal) { Signals.exit_with_signal(signal) }
  ending
}

fn main() -> u8 {
  options = cli.read<Options>("thermometer") catch e { return cli.report(e) }
  ending = run(options) catch e {
    return io.report(1, "thermometer: {system.unquoted_line(e.message)}")
  }

  match ending {
    :quit => 0
    :interrupted => 130  // as a shell reports Ctrl-C
  }
}
