// The state of the editor, and what the user can do to it. This module knows nothing of the screen.
import ./columns
import ./conflicts { Conflict }
import ./forms { ColumnKind, Form, Refusal }
import ./marks
import ./merge_rows
import ./merges { Merge }
import ./outcomes
import ./review { Finding }
import ./rows
import ./rules { Cell, Column, Pair, Row, Table, is_case, outcome }
import ./sheet { Sheet }
import ./wording

// `column` is one past the conditions when the cursor is on the outcome.
pub data Cursor { row: Size = 0, column: Size = 0, finding: Size = 0 }

pub type Dialog =
  | form(Form)
  | finding  // all of the selected one
  | help

// A table to go back or forward to, and a name for the change in between.
type Version { table: Frozen<Table>, cursor: Cursor, change: Text }

// A change that has been made, and isn't on the screen until it has been checked.
pub data Unchecked { table: Table, cursor: Cursor }

// The screen copies this for each key, so whatever is large is shared.
pub type App {
  pub readonly sheet: Frozen<Sheet>,          // what's on the screen, and what a change starts from
  pub readonly unchecked: Unchecked? = none,  // none, except between a key and `check`
  pub cursor: Cursor = Cursor {},
  pub notice: Text = "",   // what the last key did
  pub warning: Text = "",  // stays until the table is saved
  pub dialog: Dialog? = none,
  past: List<Version> = [],
  future: List<Version> = [],
}
  // A change waits for `check`, so that it can be saved first.
  claim every method except [check] { identical(@sheet.table(), (old @sheet).table()) }
  // Each change adds the table from before it to the history, and nothing else touches that.
  claim every method except [undo, redo, set_table, check] {
    if @unchecked == old @unchecked {
      @past == old @past
    } else {
      old @unchecked is none
        and @unchecked is some(change)
        and change.table != @sheet.table()
        and is_pushed(old @past, @sheet.table(), @past)
    }
  }

spec fn is_pushed(before: [Version], table: Table, after: [Version]) -> Bool {
  after.last() is some(last) and last.table.value == table and after[..after.size - 1] == before
}

pub fn App.new(take table: Table) -> App { App { sheet: Frozen.of(Sheet(table)) } }

pub fn App.has_rows(self) -> Bool { not @sheet.table().rows.is_empty() }

pub fn App.selected_finding(self) -> read Finding? { @sheet.findings.get(@cursor.finding) }

pub fn App.step_column(edit self, step: Int) {
  @cursor.column = (@cursor.column + step).clamp(0, @sheet.table().columns.size)
}

fn last_index(count: Size) -> Size { max(count - 1, 0) }

// Every change of the table comes through here.
fn App.set_table(edit self, take table: Table, cursor: Cursor) {
  require @unchecked is none
  claim @unchecked?.table == old table

  @unchecked = Unchecked { table, cursor }
}

// Checks a changed table afresh, and shows it. Call this after each key.
pub fn App.check(edit self) {
  claim @unchecked is none and @past == old @past
  claim identical(@sheet.table(), (old @unchecked)?.table else (old @sheet).table())

  Unchecked { table, cursor } = @unchecked.take() else return
  @sheet = Frozen.of(Sheet(table))
  @cursor = Cursor {
    row: min(cursor.row, last_index(@sheet.table().rows.size)),
    column: min(cursor.column, @sheet.table().columns.size),
    finding: min(cursor.finding, last_index(@sheet.findings.size)),
  }
}

fn App.version(self, change: Str) -> Version {
  Version { table: Frozen.of(@sheet.table()), cursor: @cursor, change }
}

// Makes a change that can be undone. `change` says what it was, as in "Deleted row 2".
fn App.change(edit self, take table: Table, cursor: Cursor, change: Str) {
  if table == @sheet.table() {
    @cursor = cursor
    return
  }

  @past.push(@version(change))
  @future.clear()
  @set_table(table, cursor)
  @notice = "{change}."
}

pub fn App.undo(edit self) {
  // It brings back the latest table in the history, and keeps this one for a redo.
  claim (old @past).is_empty()
    or (@unchecked is some(change)
      and is_pushed(@past, change.table, old @past)
      and is_pushed(old @future, @sheet.table(), @future))

  earlier = @past.pop() else {
    @notice = "There's nothing to undo."
    return
  }

  @future.push(@version(earlier.change))
  @set_table(earlier.table.value, earlier.cursor)
  @notice = "Undone: {earlier.change}."
}

pub fn App.redo(edit self) {
  claim (old @future).is_empty()
    or (@unchecked is some(change)
      and is_pushed(@future, change.table, old @future)
      and is_pushed(old @past, @sheet.table(), @past))

  later = @future.pop() else {
    @notice = "There's nothing to redo."
    return
  }

  @past.push(@version(later.change))
  @set_table(later.table.value, later.cursor)
  @notice = "Redone: {later.change}."
}

pub fn App.delete_row(edit self) {
  require @has_rows()

  var table = copy @sheet.table()
  rows.remove(edit table, @cursor.row)
  @change(table, @cursor, "Deleted row {@cursor.row + 1}")
}

// Swaps the cursor's row with the one above it or below it, if there is one.
pub fn App.move_row(edit self, step: Int) {
  (from, to) = (@cursor.row, @cursor.row + step)
  if not 0 <= to < @sheet.table().rows.size { return }
  var table = copy @sheet.table()
  rows.exchange(edit table, from, to)
  @change(table, Cursor { ..@cursor, row: to }, "Swapped rows {from + 1} and {to + 1}")
}

// A new row goes below the cursor.
fn App.next_row(self) -> Size { min(@cursor.row + 1, @sheet.table().rows.size) }

pub fn App.start_new_row(edit self) {
  blank = Row { cells: List.filled(@sheet.table().columns.size, Cell.anything), outcome: "" }
  @dialog = :form(forms.add_row(@sheet.table(), @next_row(), blank))
}

pub fn App.start_copy_of_row(edit self) {
  require @has_rows()

  @dialog = :form(forms.add_row(@sheet.table(), @next_row(), @sheet.table().rows[@cursor.row]))
}

fn App.add_row(edit self, at: Size, take row: Row) {
  var table = copy @sheet.table()
  rows.insert(edit table, at, row)
  @change(table, Cursor { ..@cursor, row: at }, "Added row {at + 1}")
}

pub fn App.start_editing_row(edit self) {
  require @has_rows()

  @dialog = :form(forms.edit_row(@sheet.table(), @cursor.row, @cursor.column))
}

fn App.edit_row(edit self, at: Size, take row: Row) {
  var table = copy @sheet.table()
  table.rows[at] = row
  @change(table, @cursor, "Changed row {at + 1}")
}

pub fn App.start_renaming_outcome(edit self) {
  require @has_rows()

  @dialog = :form(forms.rename_outcome(@sheet.table(), @sheet.table().rows[@cursor.row].outcome))
}

fn App.rename_outcome(edit self, from: Str, to: Str) {
  change = wording.renamed_text(@sheet.table(), from, to)
  @change(outcomes.renamed(@sheet.table(), from, to), @cursor, change)
}

pub fn App.is_on_condition(self) -> Bool { @cursor.column < @sheet.table().columns.size }

// A new column goes after the cursor's, and always before the outcome.
pub fn App.start_new_column(edit self, kind: ColumnKind) {
  @dialog = :form(forms.add_column(min(@cursor.column + 1, @sheet.table().columns.size), kind))
}

fn App.add_column(edit self, at: Size, column: Column) {
  var table = copy @sheet.table()
  columns.add(edit table, at, column)
  @change(table, Cursor { ..@cursor, column: at }, "Added the column {column.name}")
}

pub fn App.start_editing_column(edit self) {
  require @is_on_condition()

  @dialog = :form(forms.edit_column(@sheet.table(), @cursor.column))
}

// The count of lost marks comes first, so that a column's long name can't push it off the screen.
fn App.change_column(edit self, take table: Table, change: Str) {
  lost = @sheet.table().marks.size - table.marks.size
  @change(table, @cursor, change)
  if lost > 0 { @notice = "{wording.lost_marks_text(lost)} {@notice}" }
}

fn App.edit_column(edit self, at: Size, column: Column) {
  table = columns.redefined(@sheet.table(), at, column) catch e {
    fail Refusal { field: none, message: e.message }
  }

  @change_column(table, "Changed the column {column.name}")
}

pub fn App.delete_column(edit self) {
  require @is_on_condition()

  var table = copy @sheet.table()
  columns.remove(edit table, @cursor.column)
  @change_column(table, "Deleted the column {@sheet.table().columns[@cursor.column].name}")
}

// Asks for a reason to mark an open conflict, or removes a meant one's mark.
pub fn App.toggle_mark(edit self, conflict: Conflict) {
  whose = "rows {conflict.first + 1} and {conflict.second + 1}"
  if conflict.is_meant() {
    var table = copy @sheet.table()
    marks.remove(edit table, conflict.pair())
    @change(table, @cursor, "Removed the mark of {whose}")
  } else {
    @dialog = :form(forms.mark([conflict.pair()], whose))
  }
}

pub fn App.start_marking_row(edit self) {
  require @has_rows()

  row = @cursor.row
  open = @sheet.review.conflicts.filter(conflict => {
    not conflict.is_meant() and (conflict.first == row or conflict.second == row)
  })

  if open.is_empty() {
    @notice = "Row {row + 1} has no open conflicts."
  } else {
    @dialog = :form(forms.mark(open.map(conflict => conflict.pair()), "row {row + 1}"))
  }
}

fn App.mark(edit self, pairs: [Pair], reason: Str) {
  var table = copy @sheet.table()
  for pair in pairs { marks.add(edit table, pair, reason) }
  @change(table, @cursor, wording.marked_text(pairs))
}

fn App.apply_form(edit self, form: Form) {
  present = @sheet.table().columns
  match form.purpose {
    :add_row(at) => @add_row(at, form.row(present))
    :edit_row(at) => @edit_row(at, form.row(present))
    :add_column(at, kind) => @add_column(at, form.column(kind, present))
    :edit_column(at, kind) => @edit_column(at, form.column(kind, present[..at] + present[at + 1..]))
    :mark(pairs) => @mark(pairs, form.reason())
    :rename_outcome(from) => @rename_outcome(from, form.new_outcome())
    :try_case => {}
  }
}

// Closes the form if it's accepted, and otherwise leaves it open with the reason.
pub fn App.submit_form(edit self) {
  some(:form(form)) = @dialog.take() else panic("a form is open")
  @apply_form(form) catch refusal { @dialog = :form(Form { ..form, refusal }) }
}

// The table's cursor follows, so that the finding's last row scrolls into view.
pub fn App.select_finding(edit self, at: Size) {
  if at == @cursor.finding { return }
  @cursor.finding = at
  @go_to_finding()
}

pub fn App.go_to_finding(edit self) {
  finding = @selected_finding() else return
  if finding.rows().last() is some(row) { @cursor.row = row }
}

// The row goes last, though any place would do, since a gap shares no case with another row.
pub fn App.start_filling_gap(edit self, take cells: List<Cell>) {
  @dialog = :form(forms.fill_gap(@sheet.table(), cells))
}

pub fn App.accept_merge(edit self, merge: Merge) {
  require @unchecked is none and @sheet.review.merges.has(merge)

  // The merge is made, and no case's outcome changes.
  claim @unchecked?.table.rows == merges.rows_after(@sheet.table().rows, merge)
  claim @unchecked?.table.columns == @sheet.table().columns
  claim every case: List<Int> {
    if @unchecked?.table is some(merged) and is_case(merged.columns, case) {
      outcome(merged.rows, case) == outcome(@sheet.table().rows, case)
    }
  }

  cursor = Cursor { ..@cursor, row: merge.first }
  @change(
    merge_rows.apply(@sheet.table(), merge),
    cursor,
    "Merged rows {merge.first + 1} and {merge.second + 1}",
  )
}

// Starts from the example of the selected finding, or else of the cursor's row.
pub fn App.start_trial(edit self, is_on_findings: Bool) {
  of_finding = if is_on_findings or not @has_rows() { @selected_finding()?.example() } else { none }
  start = of_finding else @sheet.review.reach[@cursor.row].example()
  @dialog = :form(forms.try_case(@sheet.table().columns, start))
}
