// The dialog that lists every key, and how cells are written.
import extra/term_ui as ui
import extra/tui { Style }
import ./app { App }

const keys: [(Str, Str)] = [
  ("arrows", "move between cells, or between findings"),
  ("Tab", "switch between the rules and the findings"),
  ("Enter", "edit the cell, or act on the finding"),
  ("a  y  d", "add a row, add a copy of this one, delete it"),
  ("K  J", "move the row up, down"),
  ("R", "rename the outcome in every row that has it"),
  ("n  c", "add a column of numbers, of choices"),
  ("e  D", "edit the column, delete it"),
  ("m", "mark the conflict as meant, or remove its mark"),
  ("M", "mark all of the row's open conflicts as meant"),
  ("v", "view all of the selected finding"),
  ("t", "try a case"),
  ("x", "export the rules, with examples"),
  ("u  r", "undo, redo"),
  ("q", "quit (each change is saved as it's made)"),
]

const cells: [(Str, Str)] = [
  ("*", "anything, as is a blank"),
  ("5   5..9", "exactly 5, and 5 to 9 with both ends included"),
  ("< 5   <= 5", "below 5, and up to 5, and likewise > and >="),
  ("> 5 and <= 9", "a range that leaves an end out"),
  ("late, lost", "any of these choices"),
]

fn draw_entries(entries: [(Str, Str)]) {
  for (term, meaning) in entries {
    ui.row(() => {
      ui.label(term, style: Style { color: :cyan }, width: :fixed(15))
      ui.text(meaning, width: :fill)
    })
  }
}

pub fn show(edit app: App) {
  ui.dialog("help", "Help (Esc closes)", width: :fixed(66), () => {
    draw_entries(keys)
    ui.separator()
    draw_entries(cells)
    if ui.is_pressed(:escape) or ui.is_pressed(:char('?')) or ui.is_pressed(:char('q')) {
      app.dialog = none
    }
  })
}
