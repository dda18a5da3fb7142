// Adds, removes and redefines a table's columns, and carries the rows' cells along.
import ./notation { cell_text, is_same_name, problem }
import ./rules { Cell, Column, Table }

// Every row accepts anything in a new column, so no outcome changes.
pub fn add(edit table: Table, at: Size, take column: Column) {
  table.columns.insert(at, column)
  for edit row in table.rows { row.cells.insert(at, :anything) }
}

pub fn remove(edit table: Table, at: Size) {
  _ = table.columns.remove(at)
  for edit row in table.rows { _ = row.cells.remove(at) }
}

// Finds a choice in a changed list. One that's gone was renamed if a new name has taken its place
// in a list of the same length.
fn new_position(choice: Size, before: [Text], after: [Text]) -> Size? {
  if after.find_where(name => is_same_name(name, before[choice])) is some(at) { return at }
  if before.size != after.size or before.any(name => is_same_name(name, after[choice])) {
    return none
  }

  choice
}

fn carry_cell(cell: Cell, before: Column, after: Column) -> Cell {
  (:one_of(chosen), :choice(old_names), :choice(new_names)) = (cell, before.kind, after.kind) else {
    // A range goes through its text, so its ends keep their values when the decimal places change.
    return notation.read_cell(after, cell_text(before, cell))
  }

  var carried = List<Int>()
  for choice in chosen {
    carried.push(
      new_position(choice, old_names, new_names) else fail problem("it uses {old_names[choice]}")
    )
  }

  :one_of(carried.sorted())
}

// Fails if any row's cell can't keep its meaning.
pub fn redefined(table: Table, at: Size, column: Column) -> Table {
  var changed = copy table
  changed.columns[at] = column
  for index, row in table.rows {
    changed.rows[index].cells[at] = carry_cell(row.cells[at], table.columns[at], column) catch e {
      fail problem("change row {index + 1} first: {e.message}")
    }
  }

  changed
}
