// The state of the editor, and what the user can do to it. This module knows nothing of the screen.
import ./review { Finding }
import ./rules { Table }
import ./sheet { Sheet }

// `column` is one past the conditions when the cursor is on the outcome.
pub data Cursor { row: Size = 0, column: Size = 0, finding: Size = 0 }

// The screen copies this for each key, so whatever is large is shared.
pub type App { pub readonly sheet: Frozen<Sheet>, pub cursor: Cursor = Cursor {} }

pub fn App.new(take table: Table) -> App { App { sheet: Frozen.of(Sheet(table)) } }

pub fn App.table(self) -> read Table { @sheet.review.table }

pub fn App.selected_finding(self) -> read Finding? { @sheet.findings.get(@cursor.finding) }

pub fn App.step_column(edit self, step: Int) {
  @cursor.column = (@cursor.column + step).clamp(0, @table().columns.size)
}
