// Renames an outcome in every row that has it. Their marks follow if only the wording changes.
import ./conflicts { disagree_on, is_signed_off }
import ./rules { Row, Table, deciding_row }

// A row's outcome is only reworded if it's shared by just the rows that shared it before.
spec fn is_reworded(before: [Row], after: [Row], row: Int) -> Bool {
  every other in 0..before.size {
    (after[other].outcome == after[row].outcome) == (before[other].outcome == before[row].outcome)
  }
}

// What's signed off for a row is what was, in its new words if that row's outcome was reworded.
spec fn is_same_sign_off(before: [Row], after: [Row], row: Int, was: Str, now: Str) -> Bool {
  if row < before.size and was == before[row].outcome and is_reworded(before, after, row) {
    now == after[row].outcome
  } else {
    now == was
  }
}

// Whether another row has the new name, so that the rename changes the policy.
pub fn joins_two(table: Table, from: Str, to: Str) -> Bool {
  to != from and table.rows.any(row => row.outcome == to)
}

// Returns what a mark records after a rewording, for a row whose outcome was `current`.
fn followed(recorded: Str, current: Str, from: Str, to: Str) -> Text {
  if recorded == from and current == from { to } else { recorded }
}

pub fn renamed(table: Table, from: Str, to: Str) -> Table {
  // Only the rows that had the old outcome read differently, and each case is decided as before.
  claim result.columns == table.columns and result.rows.size == table.rows.size
  claim every at, was in table.rows {
    result.rows[at].cells == was.cells
      and result.rows[at].outcome == if was.outcome == from { to } else { was.outcome }
  }

  claim every case: List<Int> {
    deciding_row(result.rows, case) == deciding_row(table.rows, case)
  }

  // Every mark is kept, with its conditions and its reason.
  claim every pair, _ in result.marks { table.marks.has(pair) }
  claim every pair, was in table.marks {
    result.marks.get(pair) is some(mark) and mark.cells == was.cells and mark.reason == was.reason
  }

  // No mark comes to cover an outcome that I didn't sign off for that row, now or after an edit.
  claim every pair, was in table.marks {
    result.marks.get(pair) is some(mark)
      and is_same_sign_off(table.rows, result.rows, pair.0, was.outcomes.0, mark.outcomes.0)
      and is_same_sign_off(table.rows, result.rows, pair.1, was.outcomes.1, mark.outcomes.1)
  }

  // What was meant stays meant, unless two outcomes are joined.
  claim every a: Size, b: Size {
    if is_signed_off(table, a, b) and not joins_two(table, from, to) { is_signed_off(result, a, b) }
  }

  // No other conflict becomes meant, unless the marks from before the rename cover it as it now is.
  claim every a: Size, b: Size, case: List<Int> {
    if disagree_on(result, a, b, case) and is_signed_off(result, a, b) {
      is_signed_off(table, a, b) or is_signed_off(Table { ..result, marks: table.marks }, a, b)
    }
  }

  var changed = copy table
  for edit row in changed.rows {
    if row.outcome == from { row.outcome = to }
  }

  if joins_two(table, from, to) { return changed }
  for pair, edit mark in changed.marks {
    mark.outcomes = (
      followed(mark.outcomes.0, table.rows[pair.0].outcome, from, to),
      followed(mark.outcomes.1, table.rows[pair.1].outcome, from, to),
    )
  }

  changed
}
