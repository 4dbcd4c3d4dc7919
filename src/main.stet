// destmap INVOICE
//
// Reads the files, and runs the picker on the terminal until the analyst quits.
must be proved

import cli
import io
import screen_io { ScreenIo }
import system
import terminal
import extra/term_ui as ui
import ./app { App }
import ./csv_rows { BadFile }
import ./invoice
import ./view

// Maps the destination names on a partner's invoice to your groups of dialing prefixes.
data Options {
  invoice: cli.File,  // a CSV file with the columns destination and rate
}

Options is cli.Cli { invoice as "INVOICE" }

// How long the program has to finish after a signal such as SIGTERM.
const time_to_stop = 5s

type CantStart { message: LogLine }

fn read_csv<T: Owned>(path: Path, parse: fn(Str) -> T fails BadFile) -> T {
  text = io.read_text(path) catch e { fail CantStart { message: "{e}" } }
  parse(text) catch bad {
    fail CantStart { message: "{path.display()}: {system.unquoted_line(bad.message)}" }
  }
}

fn load(options: Options) -> App {
  App { lines: read_csv(options.invoice.path(), invoice.parse) }
}

// Takes over the terminal, runs the view until it ends, and then puts the terminal back.
fn run_on_screen(edit app: App) -> ui.Ending {
  (ending, received) = terminal.full_screen(time_to_stop, screen => with ScreenIo = screen.io() {
    ui.run(edit app, (edit draft, edit provider) => with ui.View = edit provider {
      view.show(edit draft)
    })
  })

  // If a signal stopped the program, it exits by that signal once main has returned.
  if received is some(signal) { Signals.exit_with_signal(signal) }
  ending
}

fn main() -> u8 {
  options = cli.read<Options>("destmap") catch e { return cli.report(e) }
  var app = load(options) catch problem { return io.report(1, "destmap: {problem.message}") }
  ending = run_on_screen(edit app) catch e {
    return io.report(1, "destmap: can't use the terminal: {e}")
  }

  match ending {
    :quit => 0
    :interrupted => 130  // as a shell reports Ctrl-C
  }
}
