// ruletable FILE
//
// Opens the table in FILE, or starts one, and edits it on the terminal until the user quits.
import cli
import io
import screen_io { ScreenIo }
import system
import terminal
import extra/term_ui as ui
import ./app { App }
import ./rules { Table }
import ./table_file
import ./view

// Edits a table of business rules, and finds its gaps and contradictions.
data Options { file: cli.File }

Options is cli.Cli { file as "FILE" }

// How long the program has to finish after a signal such as SIGTERM.
const time_to_stop = 5s

type Failure { message: Text }

fn load(path: Path) -> Table {
  bytes = io.read(path) catch e {
    if e.reason is :missing { return Table {} }
    fail Failure { message: "can't read the table: {e}" }
  }

  table_file.decode(bytes) catch e {
    fail Failure { message: "that file doesn't hold a valid table: {e.message}" }
  }
}

fn run(options: Options) -> ui.Ending {
  var app = App(load(options.file.path()))
  file_name: Text = options.file.text()
  (ending, received) = terminal.full_screen(time_to_stop, screen => with ScreenIo = screen.io() {
    ui.run(edit app, (edit draft, edit provider) => with ui.View = edit provider {
      view.show(edit draft, file_name)
    })
  }) catch e {
    fail Failure { message: "can't use the terminal: {e}" }
  }

  // If a signal stopped the program, it exits by that signal once main has returned.
  if received is some(signal) { Signals.exit_with_signal(signal) }
  ending
}

fn main() -> u8 {
  options = cli.read<Options>("ruletable") catch e { return cli.report(e) }
  ending = run(options) catch e {
    return io.report(1, "ruletable: {system.unquoted_line(e.message)}")
  }

  match ending {
    :quit => 0
    :interrupted => 130  // as a shell reports Ctrl-C
  }
}
