// Puts cases, findings and the counts in notices into words, for the screen and for an export.
// People count rows from 1.
import ./conflicts { Standing }
import ./notation { cell_text, value_text }
import ./outcomes
import ./review { Finding, Review }
import ./rules { Cell, Column, Pair, Table, deciding_row, matches }

fn setting_text(column: Column, value: Int) -> Text {
  claim result.starts_with(column.name) and result.ends_with(value_text(column, value))

  "{column.name} = {value_text(column, value)}"
}

pub fn case_text(columns: [Column], case: [Int]) -> Text {
  // No column is left out.
  claim every at in 0..columns.size { result.contains(setting_text(columns[at], case[at])) }

  if columns.is_empty() { return "any case" }
  List.filled_by(columns.size, at => setting_text(columns[at], case[at])).join(", ")
}

fn example_text(columns: [Column], case: [Int]) -> Text {
  claim result.contains(case_text(columns, case))

  "Example: {case_text(columns, case)}."
}

// Describes the cases that these cells match, as in "Days > 30; Reason: late, unwanted".
pub fn conditions_text(columns: [Column], cells: [Cell]) -> Text {
  var conditions = List<Text>()
  for at, column in columns {
    match cells[at] {
      :anything => {}
      :range(_) => conditions.push("{column.name} {cell_text(column, cells[at])}")
      :one_of(_) => conditions.push("{column.name}: {cell_text(column, cells[at])}")
    }
  }

  if conditions.is_empty() { "any case" } else { conditions.join("; ") }
}

pub fn decision_text(table: Table, case: [Int]) -> Text {
  row = deciding_row(table.rows, case) else return "No row matches it, so it has no outcome."
  "Row {row + 1} matches it first, so it gets \"{table.rows[row].outcome}\"."
}

pub fn kind_name(finding: Finding) -> Str {
  claim (result == "Meant") == (finding is :conflict(conflict) and conflict.standing is :meant(_))

  match finding {
    :conflict(conflict) => if conflict.is_meant() { "Meant" } else { "Conflict" }
    :hidden(_, _) => "Hidden"
    :gap(_) | :more_gaps => "Gap"
    :merge(_) => "Merge"
  }
}

pub fn headline(table: Table, finding: Finding) -> Text {
  match finding {
    :conflict(conflict) => {
      (first, second) = (table.rows[conflict.first].outcome, table.rows[conflict.second].outcome)
      "Row {conflict.first + 1} says \"{first}\" where row {conflict.second + 1} says \"{second}\"."
    }
    :hidden(row, _) => "Row {row + 1} never applies, since earlier rows take all its cases."
    :gap(gap) => "No row covers {conditions_text(table.columns, gap.cells)}."
    :more_gaps => "There are more gaps, which will be listed as these are filled."
    :merge(merge) => "Rows {merge.first + 1} and {merge.second + 1} can be one row."
  }
}

fn mark_lines(standing: Standing) -> List<Text> {
  match standing {
    :unmarked => []
    :meant("") => ["No reason was given."]
    :meant(reason) => ["Reason given: {reason}"]
    :changed("") => ["Changed since it was marked. No reason was given."]
    :changed(reason) => ["Changed since it was marked. Old reason: {reason}"]
  }
}

// Returns the sentences that back a finding up.
pub fn evidence(table: Table, finding: Finding) -> List<Text> {
  // The example that's printed is the one that was found.
  claim match finding {
    :conflict(conflict) => result[0] == example_text(table.columns, conflict.example)
    :gap(gap) => result[0] == example_text(table.columns, gap.example)
    :hidden(_, example) => result[0] == example_text(table.columns, example)
    :more_gaps | :merge(_) => true
  }

  if finding.example() is some(case) {
    var lines: List<Text> = [example_text(table.columns, case), decision_text(table, case)]
    if finding is :conflict(conflict) { lines.append(mark_lines(conflict.standing)) }
    return lines
  }

  :merge(merge) = finding else return []
  [
    "The new row covers {conditions_text(table.columns, merge.cells)}.",
    "No case's outcome would change.",
  ]
}

// Says what a case gets, and which later rows match it in vain.
pub fn trial(table: Table, case: [Int]) -> List<Text> {
  var lines: List<Text> = [decision_text(table, case)]
  first = deciding_row(table.rows, case) else return lines
  var later = List<Text>()
  for at in first + 1..table.rows.size {
    if matches(table.rows[at].cells, case) {
      later.push("row {at + 1} (\"{table.rows[at].outcome}\")")
    }
  }

  if not later.is_empty() { lines.push("It also matches {later.join(", ")}.") }
  lines
}

// Names these conflicts, as in "4 conflicts".
pub fn conflicts_text(conflicts: [Pair]) -> Text {
  conflicts.size.with_noun("conflict", "conflicts")
}

pub fn marked_text(conflicts: [Pair]) -> Text { "Marked {conflicts_text(conflicts)} as meant" }

// Counts the rows that have this outcome, as in "2 rows".
pub fn rows_text(table: Table, outcome: Str) -> Text {
  table.rows.count(row => row.outcome == outcome).with_noun("row", "rows")
}

// `table` is the one from before the rename.
pub fn renamed_text(table: Table, from: Str, to: Str) -> Text {
  joining = if outcomes.joins_two(table, from, to) { ", joining two outcomes" } else { "" }
  "Renamed \"{from}\" to \"{to}\" in {rows_text(table, from)}{joining}"
}

pub fn lost_marks_text(count: Size) -> Text { "{count.with_noun("mark", "marks")} went." }

// Counts the findings, as in "2 conflicts, 0 hidden rows, 1 gap, 8 meant".
pub fn summary(checked: Review) -> Text {
  hidden = checked.reach.count(found => found is :hidden(_))
  meant = checked.conflicts.count(conflict => conflict.is_meant())
  open = (checked.conflicts.size - meant).with_noun("conflict", "conflicts")
  gaps = checked.gaps.size.with_noun("gap", "gaps")
  over = if checked.has_more_gaps { "over " } else { "" }
  counts = "{open}, {hidden.with_noun("hidden row", "hidden rows")}, {over}{gaps}"
  if meant == 0 { counts } else { "{counts}, {meant} meant" }
}
