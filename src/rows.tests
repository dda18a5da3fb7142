import ./conflicts { find_conflicts }
import ./editor { Editor, down }
import ./helpers { marked }
import ./marks

const lines = ["1 | * | * | a", "2 | * | * | b", "* | * | * | c"]

fn after(keys: Str) -> Table {
  var editor = Editor(marked(lines, [(1, 3, "One"), (2, 3, "Two")]))
  editor.press(keys)
  editor.table()
}

test "marks follow their rows past a copy, which has none" {
  expect after("y\r\r\r\r") == marked([lines[0]] + lines, [(1, 4, "One"), (3, 4, "Two")])
  expect after("{down}{down}y\r\r\r\r")
    == marked(lines + [lines[2]], [(1, 3, "One"), (2, 3, "Two")])
}

test "a deleted row's marks go, and come back with undo" {
  expect after("d") == marked(lines[1..], [(1, 2, "Two")])
  expect after("{down}{down}d").marks.is_empty()
  expect after("{down}{down}du") == after("")
}

test "marks follow rows that are moved" {
  expect after("J") == marked([lines[1], lines[0], lines[2]], [(2, 3, "One"), (1, 3, "Two")])
}

test "a conflict is open while its own two rows are swapped" {
  expect find_conflicts(after("{down}J")).map(conflict => conflict.standing)
    == [:meant("One"), :changed("Two")]
  expect after("{down}JK") == after("")
}

test "a new order opens a conflict, even if the outcomes stay where they were" {
  var table = after("{down}J")
  (table.rows[1].outcome, table.rows[2].outcome) = ("b", "c")
  expect find_conflicts(table).last()?.standing == :changed("Two")
}

test "marking a swapped pair replaces the mark for its old order" {
  var table = after("{down}J")
  marks.add(edit table, (1, 2), "Again")
  exchange(edit table, 1, 2)
  expect find_conflicts(table)[1].standing == :changed("Again")
}
