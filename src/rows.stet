// Adds, removes and moves a table's rows, and carries their marks along.
import ./rules { Mark, Pair, Row, Table }

type Shift = inserted(Size) | removed(Size) | swapped(Size, Size)

// Returns none for the row that was removed.
fn new_position(row: Size, shift: Shift) -> Size? {
  match shift {
    :inserted(at) => if row < at { row } else { row + 1 }
    :removed(at) => if row == at { none } else if row < at { row } else { row - 1 }
    :swapped(a, b) => if row == a { b } else if row == b { a } else { row }
  }
}

// Where a row was before the shift, or none if it's the new one.
spec fn old_position(row: Int, shift: Shift) -> Int? {
  match shift {
    :inserted(at) => if row < at { row } else if row > at { row - 1 } else { none }
    :removed(at) => if row < at { row } else { row + 1 }
    :swapped(a, b) => if row == a { b } else if row == b { a } else { row }
  }
}

// Any two rows have just the mark that they had, and a new row has none.
spec fn marks_follow(before: Map<Pair, Mark>, after: Map<Pair, Mark>, shift: Shift) -> Bool {
  (every pair, mark in after {
    any was, had in before {
      old_position(pair.0, shift) == was.0 and old_position(pair.1, shift) == was.1 and mark == had
    }
  })
    and every a: Size, b: Size {
      every was, _ in before {
        if old_position(a, shift) == was.0 and old_position(b, shift) == was.1 { after.has((a, b)) }
      }
    }
}

spec fn rows_follow(before: Table, after: Table, shift: Shift) -> Bool {
  marks_follow(before.marks, after.marks, shift) and every at, row in after.rows {
    if old_position(at, shift) is some(was) { before.rows.get(was) == row }
  }
}

fn shifted(marks: Map<Pair, Mark>, shift: Shift) -> Map<Pair, Mark> {
  claim marks_follow(marks, result, shift)

  var carried = Map<Pair, Mark>()
  for pair, mark in marks {
    invariant every a: Size, b: Size {
      every was, _ in marks {
        if not _rest.has(was)
            and old_position(a, shift) == was.0
            and old_position(b, shift) == was.1 {
          carried.has((a, b))
        }
      }
    }

    first = new_position(pair.0, shift) else continue
    second = new_position(pair.1, shift) else continue
    carried[(first, second)] = mark
  }

  carried
}

pub fn insert(edit table: Table, at: Size, take row: Row) {
  claim rows_follow(old table, table, :inserted(at))

  table.rows.insert(at, row)
  table.marks = shifted(table.marks, :inserted(at))
}

pub fn remove(edit table: Table, at: Size) {
  claim rows_follow(old table, table, :removed(at))

  _ = table.rows.remove(at)
  table.marks = shifted(table.marks, :removed(at))
}

pub fn exchange(edit table: Table, a: Size, b: Size) {
  claim rows_follow(old table, table, :swapped(a, b))

  table.rows.swap(a, b)
  table.marks = shifted(table.marks, :swapped(a, b))
}
