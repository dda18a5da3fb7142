import ./editor { Editor, down, left, right }
import ./helpers { refunds }
import ./rules { Table }

fn flawed() -> Table {
  refunds(["<= 30 | * | * | refund", "30..60 | * | * | credit", "5 | * | late | refund"])
}

test "the screen shows the rows, their faults and the first example" {
  editor = Editor(flawed())
  expect editor.shows("1 ▸<= 30 * * refund conflict") and editor.shows("3 5 * late refund hidden")
  expect editor.shows("1 conflict, 1 hidden row, 1 gap")
  expect editor.shows("Example: Days = 30, Amount = 0.00, Reason = damaged.")
}

test "choosing a finding shows its example, and marks its rows" {
  var editor = Editor(flawed())
  editor.press("\t{down}")
  expect editor.shows("Example: Days = 5, Amount = 0.00, Reason = late.") and editor.shows("●3")
  editor.press(down)
  expect editor.shows("No row covers Days >= 61.") and not editor.shows("●")
}

test "a table with no faults says so" {
  expect Editor(refunds(["* | * | * | refund"])).shows("Every case has one outcome")
}

test "a narrow screen scrolls sideways to keep the cursor in view" {
  var editor = Editor(flawed(), (34, 24))
  expect editor.shows("more →") and not editor.shows("Outcome")
  editor.press(right.repeat(9))
  expect editor.shows("▸refund") and editor.shows("←")
  editor.press(left.repeat(3))
  expect editor.shows("▸<= 30")
}

test "a screen of any size can be drawn" {
  rows = each(1, 5, 9)
  expect Editor(flawed(), (each(1, 9, 20), rows)).screen.lines().size <= rows
}
