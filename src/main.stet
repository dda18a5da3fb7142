// ruletable FILE [--export REPORT]
//
// Opens the table in FILE, or starts one, and edits it on the terminal until the user quits. Each
// change is saved as it's made.
import cli
import io
import screen_io { ScreenIo }
import system
import terminal
import extra/term_ui as ui
import ./app { App }
import ./files { Failure, Store }
import ./report
import ./saver { Saver }
import ./sheet { Sheet }
import ./table_file
import ./view
import ./wording

// Edits a table of business rules, and finds its gaps and contradictions.
data Options {
  file: cli.File,
  report: cli.File?,  // where x exports to, in place of FILE.md in the current folder
}

Options is cli.Cli { file as "FILE", report as "--export REPORT" }

// The title of the screen and of an export.
fn Options.file_name(self) -> Text { @file.text().cut_last('/').1 else @file.text() }

fn Options.report_path(self) -> Path {
  if @report is some(file) { file.path() } else { "./{@file_name()}.md" }
}

// Only the store and the export write files, and each has rules about what it may replace.
claim never uses files except [files.read, Store.save, files.export]

// After a signal such as SIGTERM, the program finishes the key that it's on, however long that
// takes. Only then can it print a table that couldn't be saved.
const time_to_stop = Duration.from_ms(Int.max_value())

type State { app: App, saver: Saver }
  // No change can go unnoticed.
  claim if @saver.is_saved() { @saver.store.table == @app.sheet.table() }

fn State.open(path: Path) -> State {
  (contents, store) = files.open(path)
  var app = App(contents.table)
  if contents.lost_marks > 0 {
    lost = wording.lost_marks_text(contents.lost_marks)
    app.notice = "{lost} Rows or columns were changed in the file."
  }

  State { app, saver: Saver(path, store) }
}

fn save_then_check(edit state: State) {
  change = state.app.unchecked else return

  // A signal may have come already, while a form was being read.
  as_cleanup(() => state.saver.save(change.table))
  state.app.check()
}

fn export(edit app: App, options: Options) {
  path = options.report_path()
  app.notice = "Exported to {path.display()}."
  files.export(path, report.markdown(app.sheet.review, options.file_name())) catch e {
    app.notice = "Not exported: {e.message}."
  }
}

// Draws the screen and handles a key.
fn respond(edit state: State, options: Options) {
  // After every key, the table on the screen is the one that was saved, or else there's a warning.
  claim state.app.unchecked is none
  claim state.app.warning.is_empty() == state.saver.is_saved()
  claim if state.saver.is_saved() { state.saver.store.table == state.app.sheet.table() }

  // However long a check takes, no edit waits for it to be saved.
  claim before Sheet.new(checked) { Store.save(table: checked) called }

  // Another's change is overwritten only at the key for that.
  claim before Store.overwrite(_, _, _) { last ui.is_pressed(key: :char('O')) returned true }

  state.saver.stop_idling(is_warning_covered: state.app.dialog is not none)
  view.show(edit state.app, options.file_name())
  save_then_check(edit state)
  state.saver.handle_keys(state.app.sheet.table())
  state.app.warning = state.saver.warning()
  if ui.is_pressed(:char('x'), help: "export") { export(edit state.app, options) }
  state.saver.start_idling()
}

fn edit_on_terminal(edit state: State, options: Options) -> ui.Ending {
  (ending, received) = terminal.full_screen(time_to_stop, screen => with ScreenIo = screen.io() {
    ui.run(edit state, (edit draft, edit provider) => with ui.View = edit provider {
      respond(edit draft, options)
    })
  }) catch e {
    fail Failure { message: "can't use the terminal: {e}" }
  }

  // If a signal stopped the program, it exits by that signal once main has returned.
  if received is some(signal) { Signals.exit_with_signal(signal) }
  ending
}

// The last chance for a table whose save has failed.
fn save_or_print(edit state: State) {
  table = state.app.sheet.table()
  if not state.saver.is_saved() { as_cleanup(() => state.saver.save(table)) }
  if not state.saver.is_saved() {
    Console.print(table_file.encode(table))
    fail Failure { message: "the table couldn't be saved, so it's printed above" }
  }
}

fn run(options: Options) -> ui.Ending {
  var state = State.open(options.file.path())
  ending = edit_on_terminal(edit state, options)
  save_or_print(edit state)
  ending
}

fn main() -> u8 {
  options = cli.read<Options>("ruletable") catch e { return cli.report(e) }
  ending = run(options) catch e {
    return io.report(1, "ruletable: {system.unquoted_line(e.message)}")
  }

  match ending {
    :quit => 0
    :interrupted => 130  // as a shell reports Ctrl-C
  }
}
