// Adds, removes and moves a table's rows, and carries their marks along.
import ./rules { Mark, Pair, Row, Table }

type Shift = inserted(Size) | removed(Size) | swapped(Size, Size)

// Returns none for the row that was removed.
fn new_position(row: Size, shift: Shift) -> Size? {
  match shift {
    :inserted(at) => if row < at { row } else { row + 1 }
    :removed(at) => if row == at { none } else if row < at { row } else { row - 1 }
    :swapped(a, b) => if row == a { b } else if row == b { a } else { row }
  }
}

fn shifted(marks: Map<Pair, Mark>, shift: Shift) -> Map<Pair, Mark> {
  var carried = Map<Pair, Mark>()
  for pair, mark in marks {
    first = new_position(pair.0, shift) else continue
    second = new_position(pair.1, shift) else continue
    carried[(first, second)] = mark
  }

  carried
}

pub fn insert(edit table: Table, at: Size, take row: Row) {
  table.rows.insert(at, row)
  table.marks = shifted(table.marks, :inserted(at))
}

pub fn remove(edit table: Table, at: Size) {
  _ = table.rows.remove(at)
  table.marks = shifted(table.marks, :removed(at))
}

pub fn exchange(edit table: Table, a: Size, b: Size) {
  table.rows.swap(a, b)
  table.marks = shifted(table.marks, :swapped(a, b))
}
