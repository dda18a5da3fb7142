import ./editor { Editor, clear, down, right }
import ./helpers { refunds }
import ./table_file

fn with_one_row() -> Editor { Editor(refunds(["< 30 | <= 9.50 | damaged, late | refund"])) }

fn first_row(editor: Editor) -> Text { editor.app.sheet.texts[0].join(" | ") }

test "a table is built from nothing" {
  var editor = Editor(Table {})
  expect editor.shows("Press n to add a column")
  editor.press("nDays\r\r>=0\rnAmount\r2\r>=0\rcReason\rdamaged,late, unwanted\r")
  expect editor.app.table() == refunds([]) and editor.shows("Press a to add a row")
}

test "a new column accepts anything, and a deleted one comes back with undo" {
  var editor = with_one_row()
  editor.press("cOpened\ryes, no\r")
  expect first_row(editor) == "< 30 | * | <= 9.50 | damaged, late | refund"
  editor.press("DDDDD")
  expect first_row(editor) == "< 30 | refund"
  editor.press("uuuu")
  expect editor.app.table() == with_one_row().app.table()
}

test "two columns can't share a name" {
  var editor = with_one_row()
  editor.press("e{clear}amount\r")
  expect editor.shows("Name: another column is called amount")
}

test "ends keep their values when the decimal places change, or the change is refused" {
  var editor = with_one_row()
  editor.press("{right}e{down}{clear}3\r")
  expect first_row(editor) == "< 30 | <= 9.500 | damaged, late | refund"
  editor.press("e{down}{clear}0\r")
  expect editor.shows("change row 1 first: 9.500 isn't a whole number")
}

test "a column can't be narrowed until a row matches nothing" {
  var editor = with_one_row()
  editor.press("e{down}{down}{clear}>= 30\r")
  expect editor.shows("change row 1 first: no value fits < 30")
}

fn reasons_after(choices: Str) -> Text {
  var editor = with_one_row()
  editor.press("{right}{right}e{down}{clear}{choices}\r")
  if editor.app.form?.refusal is some(refusal) { return refusal.message }
  expect table_file.decode(table_file.encode(editor.app.table())) == editor.app.table()
  editor.app.sheet.texts[0][2]
}

test "rows keep their choices when the list changes" {
  expect reasons_after("unwanted, Late, lost, damaged") == "Late, damaged"
  expect reasons_after("damaged, late") == "damaged, late"
  expect reasons_after("broken, late, unwanted") == "broken, late"
  expect reasons_after("late, unwanted") == "change row 1 first: it uses damaged"
  expect reasons_after("late, unwanted, lost") == "change row 1 first: it uses damaged"
}
