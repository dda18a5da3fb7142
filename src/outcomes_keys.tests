// Renames outcomes from the keyboard. The tests that call outcomes.stet directly are in
// outcomes.tests.
import ./editor { Editor, clear, down, escape, reopened }
import ./helpers { choice_column, refunds, table_of }
import ./policy { signed_off }
import ./table_file

const receipt_reason = "No receipt, no refund"

fn Editor.rename(edit self, row: Int, name: Str) {
  @go_to(row)
  @press("R{clear}{name}\r")
}

fn Editor.outcomes(self) -> Text { @table().rows.map(row => row.outcome).join(" | ") }

fn Editor.file(self) -> Text { table_file.encode(@table()) }

test "R renames an outcome and keeps its marks, in one step that's undone and saved" {
  var editor = signed_off(receipt_reason)
  before = editor.file()
  editor.go_to(6, each(1, 5))
  editor.press("R")
  expect editor.shows("Rename the outcome of 2 rows") and editor.shows("New name no refund")

  editor.press("{clear}declined\r")
  expect editor.shows(`Renamed "no refund" to "declined" in 2 rows.`) and editor.counts(4, 8)
  reworded = "declined | refund | refund | store credit | manager | declined"
  expect editor.outcomes() == reworded
  of_first_row = editor.app.sheet.review.conflicts.filter(conflict => conflict.first == 0)
  expect of_first_row.size == 4
  expect of_first_row.all(conflict => conflict.standing == :meant(receipt_reason))

  editor.press("u")
  expect editor.file() == before
  editor.press("r")
  for shown in [editor, reopened(editor.file())] {
    expect shown.counts(4, 8) and shown.shows("declined") and shown.outcomes() == reworded
  }
}

test "R leaves alone an outcome that only contains the old one" {
  var editor = signed_off(receipt_reason)
  editor.rename(2, "full refund")
  expect editor.counts(4, 8)
  expect editor.outcomes()
    == "no refund | full refund | full refund | store credit | manager | no refund"
  editor.press("t10{down}20{down}late{down}yes")
  expect editor.shows(`Row 3 matches it first, so it gets "full refund".`)
}

test "after a rename, editing the row's outcome still opens its conflicts" {
  var editor = signed_off(receipt_reason)
  editor.rename(4, "voucher")
  expect editor.shows(`Renamed "store credit" to "voucher" in 1 row.`) and editor.counts(4, 8)
  editor.set_cell(4, 5, "gift card")
  expect editor.counts(6, 6)
  editor.set_cell(4, 5, "voucher")
  expect editor.counts(4, 8)
}

test "conflicts that have changed stay open through a rename, until they're put back" {
  var editor = signed_off(receipt_reason)
  editor.set_cell(2, 1, "<= 120")
  expect editor.counts(6, 6)
  editor.rename(1, "declined")
  expect editor.shows("Renamed") and editor.counts(6, 6)
  editor.press("\t")
  for (first, second) in [(1, 2), (2, 6)] {
    editor.select(first, second)
    expect editor.shows("Changed since it was marked")
  }

  editor.press("\t")
  editor.set_cell(2, 1, "<= 90")
  expect editor.counts(4, 8)
}

test "a rename that's canceled, unchanged or blank leaves nothing to undo" {
  var editor = signed_off(receipt_reason)
  before = editor.file()
  for keys in ["R{escape}", "Rxyz{escape}", "R\r", "R  \r"] {
    editor.press(keys)
    expect editor.form() is none and editor.app.notice == "" and editor.file() == before
  }

  editor.press("R{clear}   \r")
  expect editor.shows("the outcome can't be blank") and editor.form() is not none
  editor.press(escape)
  expect editor.file() == before
  editor.press("u")
  expect editor.counts(8, 4)
}

test "R renames a hidden row too, but no choice, and no outcome in another case" {
  lines = ["refund | refund", "swap | Refund", "refund | refund"]
  var editor = Editor(table_of([choice_column("Wants", ["refund", "swap"])], lines))
  editor.rename(1, "pay")
  expect editor.outcomes() == "pay | Refund | pay"
  expect editor.table().columns[0].kind == :choice(["refund", "swap"])
  expect editor.shows("0 conflicts, 1 hidden row, 0 gaps")
}

test "a rename to a name that's in use counts only its own rows, and one u parts them again" {
  var editor = signed_off(receipt_reason)
  before = editor.file()
  editor.rename(4, " refund ")
  expect editor.shows(`Renamed "store credit" to "refund" in 1 row, joining two outcomes.`)
  expect editor.counts(5, 6)
  editor.press("u")
  expect editor.file() == before
}

test "joining two outcomes opens the renamed row's conflicts, and says so" {
  var editor = signed_off(receipt_reason)
  before = editor.file()
  editor.rename(5, "refund")
  expect editor.counts(4, 6)
  expect editor.shows(`Renamed "manager" to "refund" in 1 row, joining two outcomes.`)
  editor.press("\t")
  for (first, second) in [(1, 5), (5, 6)] {
    editor.select(first, second)
    expect editor.shows("Changed since it was marked")
  }

  editor.press("\tu")
  expect editor.file() == before
  editor.rename(6, "declined")
  expect editor.shows(`Renamed "no refund" to "declined" in 2 rows.`) and editor.counts(4, 8)
}

test "renaming one row doesn't change what's signed off for another" {
  var editor = signed_off(receipt_reason)
  editor.set_cell(4, 5, "voucher")
  editor.set_cell(5, 5, "store credit")
  expect editor.counts(8, 4)
  editor.rename(5, "manager")
  expect editor.counts(6, 6)
  editor.set_cell(4, 5, "manager")
  expect editor.counts(5, 6)
  editor.set_cell(4, 5, "store credit")
  expect editor.counts(4, 8)
}

test "R does nothing with no rows, or in the findings" {
  var empty = Editor(refunds([])), editor = signed_off()
  empty.press("R")
  editor.press("\tR")
  expect empty.form() is none and empty.app.notice == "" and editor.form() is none
}

test "the help lists R" {
  var editor = signed_off()
  editor.press("?")
  expect editor.shows("R rename the outcome in every row that has it")
}
