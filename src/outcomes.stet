// Renames an outcome in every row that has it, and in the marks.
import ./rules { Table }

// Returns what a mark records after a rename, for a row whose outcome is `current`. If that's the
// new name already, following it would sign off an edit that the mark never covered.
fn followed(recorded: Str, current: Str, from: Str, to: Str) -> Text {
  if recorded == from and current != to { to } else { recorded }
}

pub fn renamed(table: Table, from: Str, to: Str) -> Table {
  var changed = copy table
  for edit row in changed.rows {
    if row.outcome == from { row.outcome = to }
  }

  for pair, edit mark in changed.marks {
    mark.outcomes = (
      followed(mark.outcomes.0, table.rows[pair.0].outcome, from, to),
      followed(mark.outcomes.1, table.rows[pair.1].outcome, from, to),
    )
  }

  changed
}
