// destmap INVOICE GROUPS TABLE
//
// Reads the files, and runs the picker on the terminal until the analyst quits.
must be proved

import cli
import io
import json
import screen_io { ScreenIo }
import system
import terminal
import extra/term_ui as ui
import ./app { App }
import ./csv_rows { BadFile }
import ./groups
import ./invoice
import ./mapping_table { Table }
import ./table_file
import ./view
import ./worksheet { Inputs, Worksheet }

// Every write takes its turn, and catches up with the file first.
claim never uses files except [files.read, table_file.change]

// Maps the destination names on a partner's invoice to your groups of dialing prefixes.
data Options {
  invoice: cli.File,  // a CSV file with the columns destination and rate, and maybe start and end
  groups: cli.File,   // a CSV file with the columns group, prefix, start and end
  table: cli.File,    // this partner's mapping table, which is created if it's missing
}

Options is cli.Cli { invoice as "INVOICE", groups as "GROUPS", table as "TABLE" }

// How long the program has to finish after a signal such as SIGTERM.
const time_to_stop = 5s

type CantStart { message: LogLine }

fn read_csv<T: Owned>(path: Path, parse: fn(Str) -> T fails BadFile) -> T {
  text = io.read_text(path) catch e { fail CantStart { message: "{e}" } }
  parse(text) catch bad {
    fail CantStart { message: "{path.display()}: {system.unquoted_line(bad.message)}" }
  }
}

fn load_table(path: Path) -> Table {
  table_file.load(path) catch e {
    match e {
      io.Error(problem) => fail CantStart { message: "{problem}" }
      json.Error(problem) => fail CantStart {
        message: "{path.display()} isn't a mapping table: {problem}",
      }
    }
  }
}

fn load(options: Options) -> App {
  // The picker starts with the table that was read, and never without one.
  claim if succeeds {
    last table_file.load(from) returned table
      and from == options.table.path()
      and identical(result.sheet.table, table)
  }

  inputs = Inputs {
    lines: read_csv(options.invoice.path(), invoice.parse),
    groups: read_csv(options.groups.path(), groups.parse),
  }

  App.new(Worksheet.new(Frozen.of(inputs), load_table(options.table.path())))
}

// Takes over the terminal, runs the view until it ends, and then puts the terminal back.
fn run_on_screen(edit app: App, table_path: Path) -> ui.Ending {
  (ending, received) = terminal.full_screen(time_to_stop, screen => with ScreenIo = screen.io() {
    // With the mouse off, the terminal lets the analyst select and copy a refusal.
    ui.run(
      edit app,
      ui.Options { uses_mouse: false },
      (edit draft, edit provider) => with ui.View = edit provider {
        view.show(edit draft, table_path)
      },
    )
  })

  // If a signal stopped the program, it exits by that signal once main has returned.
  if received is some(signal) { Signals.exit_with_signal(signal) }
  ending
}

fn main() -> u8 {
  options = cli.read<Options>("destmap") catch e { return cli.report(e) }
  var app = load(options) catch problem { return io.report(1, "destmap: {problem.message}") }
  ending = run_on_screen(edit app, options.table.path()) catch e {
    return io.report(1, "destmap: can't use the terminal: {e}")
  }

  // Each change was saved as it was made, so there is nothing left to do.
  match ending {
    :quit => 0
    :interrupted => 130  // as a shell reports Ctrl-C
  }
}
