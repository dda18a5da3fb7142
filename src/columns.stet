// Adds, removes and redefines a table's columns, and carries the rows' and the marks' cells along.
import ./meaning { is_same_number }
import ./notation { are_distinct, cell_text, find_name, is_same_name, problem }
import ./rules { Cell, Column, End, Mark, Pair, Places, Range, Table, matches, outcome }

spec fn is_same_but_for_cells(mark: Mark, was: Mark) -> Bool {
  mark.outcomes == was.outcomes and mark.reason == was.reason
}

// Every row accepts anything in a new column, so no outcome changes.
pub fn add(edit table: Table, at: Size, take column: Column) {
  claim every case: List<Int> {
    if at < case.size {
      outcome(table.rows, case) == outcome(old table.rows, case.without(at))
    }
  }

  claim every pair, was in old table.marks {
    table.marks.get(pair) is some(mark)
      and is_same_but_for_cells(mark, was)
      and every case: List<Int> {
        if at < case.size {
          matches(mark.cells, case) == matches(was.cells, case.without(at))
        }
      }
  }

  table.columns.insert(at, column)
  for edit row in table.rows { row.cells.insert(at, :anything) }
  for _, edit mark in table.marks { mark.cells.insert(at, :anything) }
}

// A mark with a condition on the column goes, since it would cover more without that.
pub fn remove(edit table: Table, at: Size) {
  // A mark that's kept covers a case only if it did whatever the deleted column held.
  claim every pair, mark in table.marks {
    (old table).marks.get(pair) is some(was)
      and is_same_but_for_cells(mark, was)
      and every case: List<Int> {
        if at < case.size {
          matches(mark.cells, case.without(at)) == matches(was.cells, case)
        }
      }
  }

  _ = table.columns.remove(at)
  for edit row in table.rows { _ = row.cells.remove(at) }
  table.marks.retain((_, mark) => mark.cells[at] == :anything)
  for _, edit mark in table.marks { _ = mark.cells.remove(at) }
}

spec fn has_name(names: [Text], name: Text) -> Bool {
  any other in names { is_same_name(other, name) }
}

// A choice is known by its name, unless a new name has replaced it in a list of the same length.
spec fn is_same_choice(before: [Text], was: Int, after: [Text], now: Int) -> Bool {
  0 <= was < before.size
    and 0 <= now < after.size
    and (is_same_name(before[was], after[now])
      or (was == now
        and before.size == after.size
        and not has_name(after, before[was])
        and not has_name(before, after[now])))
}

// Whether a value from before a column changed and one from after it stand for the same thing.
pub spec fn is_same_value(before: Column, was: Int, after: Column, now: Int) -> Bool {
  match (before.kind, after.kind) {
    (:number(from, _), :number(to, _)) => is_same_number(was, from, now, to)
    (:choice(old_names), :choice(new_names)) => are_distinct(old_names)
      and are_distinct(new_names)
      and is_same_choice(old_names, was, new_names, now)
    else => false
  }
}

// Finds a choice in a changed list. One that's gone was renamed if a new name has taken its place
// in a list of the same length.
fn new_position(choice: Size, before: [Text], after: [Text]) -> Size? {
  // Most names are where and as they were, and need no search.
  if choice < after.size and after[choice] == before[choice] { return choice }
  if find_name(after, before[choice]) is some(at) { return at }
  if before.size != after.size or before.any(name => is_same_name(name, after[choice])) {
    return none
  }

  choice
}

fn carry_choices(chosen: [Int], before: [Text], after: [Text]) -> List<Int> {
  claim every was: Int, now: Int {
    if succeeds
        and are_distinct(before)
        and are_distinct(after)
        and is_same_choice(before, was, after, now) {
      result.has(now) == chosen.has(was)
    }
  }

  var carried = List<Int>()
  for choice in chosen {
    carried.push(new_position(choice, before, after) else fail problem("it uses {before[choice]}"))
  }

  carried.sorted()
}

fn carry_end(end: End?, from: Places, to: Places) -> End? {
  kept = try end
  End { ..kept, value: notation.rescale(kept.value, from, to) }
}

spec fn means_the_same(cell: Cell, before: Column, carried: Cell, after: Column) -> Bool {
  every was: Int, now: Int {
    if is_same_value(before, was, after, now) { carried.accepts(now) == cell.accepts(was) }
  }
}

fn carry_cell(cell: Cell, before: Column, after: Column) -> Cell {
  claim if succeeds { means_the_same(cell, before, result, after) }

  match (cell, before.kind, after.kind) {
    (:anything, _, _) => :anything
    (:one_of(chosen), :choice(old_names), :choice(new_names)) => {
      :one_of(carry_choices(chosen, old_names, new_names))
    }
    (:range(range), :number(from, _), :number(to, _)) => {
      low = carry_end(range.low, from, to)
      carried = Cell.range(Range { low, high: carry_end(range.high, from, to) })
      notation.check_fits(after, carried, cell_text(before, cell))
      carried
    }
    else => panic("a column keeps its kind, and its cells are of that kind")
  }
}

spec fn covers_the_same(was: Mark, at: Size, before: Column, mark: Mark, after: Column) -> Bool {
  is_same_but_for_cells(mark, was) and every case: List<Int>, now: Int {
    if at < case.size and is_same_value(before, case[at], after, now) {
      matches(mark.cells, case.with_item_at(at, now)) == matches(was.cells, case)
    }
  }
}

// Leaves out each mark whose cell can't keep its meaning.
fn carry_marks(marks: Map<Pair, Mark>, at: Size, before: Column, after: Column) -> Map<Pair, Mark> {
  claim every pair, mark in result {
    marks.get(pair) is some(was) and covers_the_same(was, at, before, mark, after)
  }

  var carried = Map<Pair, Mark>()
  for pair, mark in marks {
    cell = carry_cell(mark.cells[at], before, after) catch _ { continue }
    var kept = copy mark
    kept.cells[at] = cell
    carried[pair] = kept
  }

  carried
}

// Fails if any row's cell can't keep its meaning.
pub fn redefined(table: Table, at: Size, column: Column) -> Table {
  claim if succeeds { result.columns == table.columns.with_item_at(at, column) }

  // Every case that can still be stated keeps its outcome, and one that had none still has none.
  claim every case: List<Int>, now: Int {
    if succeeds and at < case.size and is_same_value(table.columns[at], case[at], column, now) {
      outcome(result.rows, case.with_item_at(at, now)) == outcome(table.rows, case)
    }
  }

  // A mark that's kept covers just the cases that it did, of those that can still be stated.
  claim if succeeds {
    every pair, mark in result.marks {
      table.marks.get(pair) is some(was)
        and covers_the_same(was, at, table.columns[at], mark, column)
    }
  }

  marks = carry_marks(table.marks, at, table.columns[at], column)
  var changed = Table { ..table, marks }
  changed.columns[at] = column
  for index, row in table.rows {
    changed.rows[index].cells[at] = carry_cell(row.cells[at], table.columns[at], column) catch e {
      fail problem("change row {index + 1} first: {e.message}")
    }
  }

  changed
}
