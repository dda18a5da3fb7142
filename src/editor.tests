// Drives the whole screen with keys, and no terminal.
import extra/term_ui as ui
import ./app { App }
import ./forms { Form }
import ./rules { Table }
import ./table_file
import ./view

pub const up = "\x1b[A"
pub const down = "\x1b[B"
pub const right = "\x1b[C"
pub const left = "\x1b[D"
pub const page_down = "\x1b[6~"
pub const escape = "\x1b"
pub const clear = "\x15"

// `changes` counts the changes of the table, undos included.
pub data Editor { app: App, session: ui.Session, screen: Text = "", changes: Size = 0 }

pub fn Editor.new(take table: Table, size: (Int, Int) = (80, 24)) -> Editor {
  var editor = Editor { app: App(table), session: ui.Session.new(size) }
  editor.press("")
  editor
}

// Opens the text of a table's file.
pub fn reopened(text: Str) -> Editor { Editor(table_file.decode(text).table) }

pub fn Editor.press(edit self, keys: Str) {
  @session.send_keys(keys)
  frame = @session.render((edit provider) => with ui.View = edit provider {
    view.show(edit @app, "rules.json")
    if @app.unchecked is not none { @changes += 1 }
    @app.check()
  })

  @screen = frame.text()
}

pub fn Editor.table(self) -> read Table { @app.sheet.table() }

pub fn Editor.form(self) -> Form? {
  if @app.dialog is some(:form(form)) { form } else { none }
}

// Whether the screen has this text, whatever the spaces and borders between its words.
pub fn Editor.shows(self, text: Str) -> Bool {
  @screen.replace("│", " ").replace("┃", " ").words().list().join(" ").contains(text)
}

// Rows and columns are counted from 1 here and below.
pub fn Editor.go_to(edit self, row: Int, column: Int = 1) {
  @press(up.repeat(9) + left.repeat(9) + down.repeat(row - 1) + right.repeat(column - 1))
}

pub fn Editor.set_cell(edit self, row: Int, column: Int, text: Str) {
  @go_to(row, column)
  @press("\r{clear}{text}\r")
}

// The findings need to have the focus.
pub fn Editor.select(edit self, first: Int, second: Int) {
  at = @app.sheet.findings.find_where(found => found.rows() == [first - 1, second - 1])
    else panic("those rows have no finding")
  @press(up.repeat(@app.cursor.finding) + down.repeat(at))
}

pub fn Editor.counts(self, open: Int, meant: Int) -> Bool {
  @shows("Findings: {open} conflicts, 0 hidden rows, 0 gaps, {meant} meant")
}
