// A refund policy with many conflicts, for the tests that mark them and rename outcomes.
import ./editor { Editor, down }
import ./helpers { choice_column, number_column, table_of }
import ./rules { Column, Table }

pub fn policy() -> Table {
  columns: List<Column> = [
    number_column("Days", 0, ">= 0"),
    number_column("Amount", 2, "> 0"),
    choice_column("Reason", ["damaged", "late", "unwanted"]),
    choice_column("Receipt", ["yes", "no"]),
  ]
  table_of(columns, [
    "* | * | * | no | no refund",
    "<= 90 | * | damaged | * | refund",
    "<= 30 | * | late, unwanted | * | refund",
    "30..60 | * | late, unwanted | * | store credit",
    "* | > 500 | * | * | manager",
    "* | * | * | * | no refund",
  ])
}

// Marks the conflicts of its first row and its last, which leaves 4 open and 8 meant.
pub fn signed_off(first_reason: Str = "Needs a receipt") -> Editor {
  var editor = Editor(policy())
  expect editor.shows("Findings: 12 conflicts, 0 hidden rows, 0 gaps ─")
  editor.press("M")
  expect editor.shows("Mark 4 conflicts of row 1 as meant")
  editor.press("{first_reason}\r{down.repeat(5)}M")
  expect editor.shows("Mark 4 conflicts of row 6 as meant")
  editor.press("Default\r")
  editor
}
