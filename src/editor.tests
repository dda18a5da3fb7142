// Drives the whole screen with keys, and no terminal.
import extra/term_ui as ui
import ./app { App }
import ./rules { Table }
import ./view

pub const up = "\x1b[A"
pub const down = "\x1b[B"
pub const right = "\x1b[C"
pub const left = "\x1b[D"
pub const page_down = "\x1b[6~"
pub const escape = "\x1b"
pub const clear = "\x15"

pub data Editor { app: App, session: ui.Session, screen: Text = "" }

pub fn Editor.new(take table: Table, size: (Int, Int) = (80, 24)) -> Editor {
  var editor = Editor { app: App(table), session: ui.Session.new(size) }
  editor.press("")
  editor
}

pub fn Editor.press(edit self, keys: Str) {
  @session.send_keys(keys)
  frame = @session.render((edit provider) => with ui.View = edit provider {
    view.show(edit @app, "rules.json")
  })

  @screen = frame.text()
}

// Whether the screen has this text, whatever the spaces and borders between its words.
pub fn Editor.shows(self, text: Str) -> Bool {
  @screen.replace("│", " ").replace("┃", " ").words().list().join(" ").contains(text)
}
