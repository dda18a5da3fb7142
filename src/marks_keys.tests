// Marks conflicts from the keyboard, and then changes the table. The tests that call marks.stet
// directly are in marks.tests.
import ./editor { Editor, clear, down, escape, left, reopened }
import ./helpers { number_column, table_of }
import ./policy { policy, signed_off }
import ./report
import ./table_file
import ./wording

// Rows are counted from 1 in these tests.
fn Editor.open_pairs(self) -> List<(Int, Int)> {
  open = @app.sheet.findings.filter(found => wording.kind_name(found) == "Conflict")
  open.map(found => (found.rows()[0] + 1, found.rows()[1] + 1))
}

fn Editor.example_days(self) -> Int {
  @screen.cut_text("Example: Days = ").1?.cut(',').0.to_int() else panic("there's an example")
}

test "M marks a row's conflicts, in one step that's exported, undone and saved" {
  var editor = signed_off()
  expect editor.counts(4, 8) and editor.open_pairs() == [(2, 5), (3, 4), (3, 5), (4, 5)]
  expect editor.app.sheet.statuses == [:fine, :conflict, :conflict, :conflict, :conflict, :fine]

  export = report.markdown(editor.app.sheet.review, "policy")
  expect export.count("**Conflict:**") == 4 and export.count("**Meant:**") == 8
  expect export.count("Example: ") == 12
  expect export.count("Needs a receipt") == 4 and export.count("Default") == 4

  editor.press("u")
  expect editor.counts(8, 4)
  editor.press("r")
  expect editor.counts(4, 8) and reopened(table_file.encode(editor.table())).counts(4, 8)
}

test "narrowing a row keeps its marks, and widening it opens them until it's put back" {
  var editor = signed_off()
  editor.set_cell(2, 1, "<= 60")
  expect editor.counts(4, 8)
  editor.set_cell(2, 1, "<= 120")
  expect editor.counts(6, 6)
  editor.press("\t")
  for (first, second, reason) in [(1, 2, "Needs a receipt"), (2, 6, "Default")] {
    editor.select(first, second)
    expect editor.shows("Changed since it was marked. Old reason: {reason}")
    expect 91 <= editor.example_days() <= 120
  }

  editor.press("\t")
  editor.set_cell(2, 1, "<= 90")
  expect editor.counts(4, 8)

  text = table_file.encode(editor.table())
  expect reopened(text.replace(`["<= 90"`, `["<= 120"`)).counts(6, 6)
}

test "a mark waits while its rows don't conflict" {
  var editor = signed_off()
  editor.set_cell(1, 5, "refund")
  editor = reopened(table_file.encode(editor.table()))
  editor.set_cell(1, 5, "no refund")
  expect editor.counts(4, 8)
}

test "a new outcome or order opens just the conflicts that it's part of" {
  var editor = signed_off()
  editor.set_cell(4, 5, "voucher")
  expect editor.counts(6, 6)
  expect editor.open_pairs() == [(1, 4), (2, 5), (3, 4), (3, 5), (4, 5), (4, 6)]
  editor.press("u")
  editor.go_to(1)
  editor.press("J")
  expect editor.counts(5, 7) and editor.open_pairs() == [(1, 2), (1, 5), (3, 4), (3, 5), (4, 5)]
}

test "a copy has no marks, and is still hidden once it's marked" {
  var editor = signed_off()
  editor.go_to(3)
  editor.press("y\r\r\r\r\r")
  expect editor.shows("8 conflicts, 1 hidden row, 0 gaps, 8 meant")
  editor.press("M\r")
  expect editor.shows("4 conflicts, 1 hidden row, 0 gaps, 12 meant")
  expect editor.shows("4 ▸<= 30 * late, unwanted * refund hidden")
  editor.press("d")
  expect editor.counts(4, 8)
}

test "marks follow the columns, until one that they depend on is deleted" {
  var editor = signed_off()
  for (column, keys) in [
    (3, "e{down}{clear}damaged, delayed, unwanted\r"),
    (3, "e{down}, fraud\r"),
    (1, "e{down}{clear}1\r"),
    (4, "cChannel\rshop, web\r"),
  ] {
    editor.go_to(1, column)
    editor.press(keys)
    expect editor.shows("the column") and editor.counts(4, 8)
  }

  editor.press("{left}D")
  expect editor.shows("4 marks went. Deleted the column Receipt.")
  expect editor.shows("8 conflicts, 5 hidden rows, 0 gaps, 4 meant")
  editor.press("u")
  expect editor.counts(4, 8)
}

test "m marks one conflict unless it's canceled, and removes a mark" {
  var editor = signed_off()
  editor.press("\t")
  editor.select(3, 4)
  editor.press("mSlip")
  expect editor.shows("Mark 1 conflict of rows 3 and 4 as meant")
  editor.press(escape)
  expect editor.table() == signed_off().table()

  editor.press("m\r")
  expect editor.counts(3, 9) and editor.app.selected_finding()?.rows() == [2, 4]
  editor.select(3, 4)
  editor.press("m")
  expect editor.counts(4, 8) and editor.table() == signed_off().table()
  editor.press("u")
  expect editor.counts(3, 9)
  editor.press("u")
  expect editor.counts(4, 8)
}

test "M says so if a row has no open conflicts, and adds nothing to undo" {
  var editor = signed_off()
  editor.go_to(1)
  editor.press("M")
  expect editor.shows("Row 1 has no open conflicts.") and editor.form() is none
  editor.press("u")
  expect editor.counts(8, 4)
}

test "a row that grows opens its marked conflicts, with examples from the new part" {
  var editor = signed_off()
  editor.set_cell(4, 1, "31..60")
  editor.press("{down}M\r")
  expect editor.counts(0, 11) and editor.app.sheet.statuses.all(status => status == :fine)

  editor.set_cell(4, 1, "25..60")
  expect editor.counts(4, 8) and editor.open_pairs() == [(1, 4), (3, 4), (4, 5), (4, 6)]
  editor.press("\t")
  for (first, second, last_day) in [(1, 4, 29), (4, 5, 30), (4, 6, 29)] {
    editor.select(first, second)
    expect editor.shows("Changed since it was marked") and 25 <= editor.example_days() <= last_day
  }

  editor.select(3, 4)
  expect not editor.shows("Changed since")
}

test "a merge is offered whatever is marked, and is meant only if both parts were" {
  rows = ["0..10 | refund", "11..30 | refund", "* | no refund"]
  var editor = Editor(table_of([number_column("Days", 0, ">= 0")], rows))
  editor.press("\tmEarly\r")
  editor.select(1, 2)
  editor.press("\r")
  expect editor.shows("Findings: 1 conflict, 0 hidden rows, 0 gaps ─")

  editor.press("u")
  editor.select(2, 3)
  editor.press("mLater\r")
  editor.select(1, 2)
  editor.press("\r")
  expect editor.counts(0, 1) and editor.shows("Reason given: Early; Later")
}

test "a merged row's mark takes in the values that a new decimal place puts between its parts" {
  rows = ["0..10 | refund", "11..30 | refund", "* | no refund"]
  var editor = Editor(table_of([number_column("Days", 0, ">= 0")], rows))
  editor.press("{down}{down}M\r\t")
  editor.select(1, 2)
  editor.press("\r\te{down}{clear}1\r")
  expect editor.shows("Changed the column Days") and editor.counts(0, 1)
  editor.press("t10.5")
  expect editor.shows("Row 1 matches it first")
}

test "a merged row's mark takes in values that its column allows only later" {
  rows = ["0..10 | refund", "11..30 | refund", "* | no refund"]
  var editor = Editor(table_of([number_column("Days", 0, "0..30")], rows))
  widen_days = "e{down}{down}{clear}0..365\r"
  editor.press("{down}{down}M\r")
  editor.set_cell(2, 1, "11..365")
  editor.press(widen_days)
  expect editor.shows("1 conflict, 1 hidden row, 0 gaps, 1 meant")
  expect editor.shows("Example: Days = 31.")

  editor.press("u\t")
  editor.select(1, 2)
  editor.press("\r\t{widen_days}")
  expect editor.shows("Changed the column Days.")
  expect editor.shows("0 conflicts, 1 hidden row, 0 gaps, 1 meant")
}

test "m acts only in the findings, and M only in the rules" {
  var editor = Editor(policy())
  editor.press("m\tM")
  expect editor.form() is none and editor.changes == 0
}

test "a reason that's pasted stays on one line" {
  var editor = Editor(policy())
  editor.press("M\x1b[200~ one\ntwo \x1b[201~\r")
  expect editor.table().marks[(0, 1)].reason == "one two"
}

test "the line of keys offers m, and stays one line" {
  var editor = signed_off()
  editor.press("\t")
  expect editor.shows("m mark")
  editor.select(1, 2)
  keys = editor.screen.lines().last() else panic("there's a line")
  expect keys.contains("m unmark") and "{keys.trim()}  x export".size <= 80  // main adds x
}

test "the help lists both keys, and still fits the screen" {
  var editor = Editor(policy())
  editor.press("?")
  expect editor.shows("m mark the conflict as meant") and editor.shows("M mark all of the row's")
  expect editor.shows("any of these choices")
}
