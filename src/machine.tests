// Runs the real main on a simulated machine, where programs share a disk that can fail.
import extra/tui
import server/scenarios { HostProcess, becomes_true, start_command, write_file }
import ./helpers { refunds }
import ./table_file

pub const three_rows = ["1 | * | * | a", "2 | * | * | b", "3 | * | * | c"]

// Returns the text of the file that holds these rows.
pub fn saved(rows: [Str]) -> Text { table_file.encode(refunds(rows)) }

pub fn screen(editor: HostProcess) -> Text {
  var pane = tui.Pane.new(80, 24, 0)
  _ = pane.push(editor.terminal_output().bytes)
  pane.frame(0).text()
}

pub fn press(editor: HostProcess, keys: Str, expected: Str) {
  editor.type_text(keys)
  expect becomes_true(5s, () => screen(editor).contains(expected))
}

pub fn open_editor(arguments: Str = "rules.json") -> HostProcess {
  editor = start_command(arguments, has_terminal: true)
  press(editor, "", "Findings")
  editor
}

// Writes `three_rows` to rules.json, and starts an editor.
pub fn open_three_rows(arguments: Str = "rules.json") -> HostProcess {
  write_file("rules.json", saved(three_rows))
  open_editor(arguments)
}
