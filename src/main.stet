// thermometer APPEAL
//
// Shows a fundraising night on the terminal until the user quits.
import cli
import io
import screen_io { ScreenIo }
import system
import terminal
import extra/term_ui as ui
import ./appeal { Appeal }
import ./problem { Problem }
import ./view

// Shows each cause's progress on a fundraising night.
data Options {
  appeal: cli.File,  // the causes and the sponsors' offers, in JSON
}

Options is cli.Cli { appeal as "APPEAL" }

// How long the program has to finish after a signal such as SIGTERM.
const time_to_stop = 5s

fn run(options: Options) -> ui.Ending {
  text = io.read_text(options.appeal.path()) catch e { fail Problem { message: e.unquoted() } }
  var plan = Appeal.parse(text)
  (ending, received) = terminal.full_screen(time_to_stop, screen => with ScreenIo = screen.io() {
    ui.run(edit plan, (edit draft, edit provider) => with ui.View = edit provider {
      view.show(draft)
    })
  }) catch e {
    fail Problem { message: "can't use the terminal: {e}" }
  }

  // If a signal stopped the program, it exits by that signal once main has returned.
  if received is some(signal) { Signals.exit_with_signal(signal) }
  ending
}

fn main() -> u8 {
  options = cli.read<Options>("thermometer") catch e { return cli.report(e) }
  ending = run(options) catch e {
    return io.report(1, "thermometer: {system.unquoted_line(e.message)}")
  }

  match ending {
    :quit => 0
    :interrupted => 130  // as a shell reports Ctrl-C
  }
}
