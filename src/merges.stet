// Finds the pairs of rows that one row could replace without changing any case's outcome.
import ./reach { Reach }
import ./regions { Region, are_regions_of, holds, is_covered, is_in_any, row_regions }
import ./rules { Cell, End, Range, Row, Table, deciding_row, is_case, matches, outcome }

// The first row gets these cells, and the second is removed.
pub data Merge { first: Size, second: Size, cells: List<Cell> } where first < second

pub spec fn rows_after(rows: [Row], merge: Merge) -> [Row] {
  rows.with_item_at(merge.first, Row { ..rows[merge.first], cells: merge.cells })
    .without(merge.second)
}

// Every case keeps its outcome, and a case that had none still has none.
pub spec fn is_safe(table: Table, merge: Merge) -> Bool {
  merge.second < table.rows.size and every case: List<Int> {
    if is_case(table.columns, case) {
      outcome(rows_after(table.rows, merge), case) == outcome(table.rows, case)
    }
  }
}

// Returns whichever end lets more in, as it was written.
fn outer_end(a: End?, b: End?, is_low: Bool) -> End? {
  (one, other) = (try a, try b)
  if one.value == other.value {
    return if one.is_included { one } else { other }
  }

  if (one.value < other.value) == is_low { one } else { other }
}

// Whether there's a number after the end of one range and before the start of the other.
fn is_short_of(one: Range, other: Range) -> Bool {
  high = one.high else return false
  low = other.low else return false
  after = if high.is_included { high.value + 1 } else { high.value }
  if low.is_included { after < low.value } else { after <= low.value }
}

fn leave_hole(a: Cell, b: Cell) -> Bool {
  (:range(one), :range(other)) = (a, b) else return false
  is_short_of(one, other) or is_short_of(other, one)
}

// Returns the narrowest cell that accepts all that either of these does.
fn spanning_cell(a: Cell, b: Cell) -> Cell {
  claim every value: Int {
    leave_hole(a, b) or result.accepts(value) == (a.accepts(value) or b.accepts(value))
  }

  match (a, b) {
    (:anything, _) | (_, :anything) => :anything
    (:one_of(these), :one_of(those)) => :one_of(Set.of(these + those).keys().sorted())
    (:range(one), :range(other)) => {
      low = outer_end(one.low, other.low, true)
      high = outer_end(one.high, other.high, false)
      if low is none and high is none { :anything } else { :range(Range { low, high }) }
    }
    else => panic("a column's cells are of its kind")
  }
}

// Returns one row's cells for exactly the cases of two rows, if there are such cells.
fn joined_cells(table: Table, regions: [Region], first: Size, second: Size) -> List<Cell>? {
  proved require are_regions_of(regions, table)
  claim if result is some(cells) {
    every case: List<Int> {
      if is_case(table.columns, case) {
        matches(cells, case) == (holds(regions[first], case) or holds(regions[second], case))
      }
    }
  }

  (a, b) = (table.rows[first].cells, table.rows[second].cells)
  for at, cell in a {
    if leave_hole(cell, b[at]) { return none }
  }

  if not regions[first].lines_up_with(regions[second]) { return none }
  List.filled_by(table.columns.size, at => spanning_cell(a[at], b[at]))
}

// A merge moves the second row's cases up, past the rows in between. This says that it takes no
// case from any of `from..to` that has another outcome.
spec fn can_pass(table: Table, regions: [Region], second: Int, from: Int, to: Int) -> Bool {
  every between in from..to {
    every case: List<Int> {
      if table.rows[between].outcome != table.rows[second].outcome
          and holds(regions[between], case)
          and holds(regions[second], case) {
        is_in_any(regions[..between], case)
      }
    }
  }
}

// Returns the first row between these two that the second can't pass, or `second` if there's none.
fn find_obstacle(
  table: Table,
  regions: [Region],
  reach: [Reach],
  first: Size,
  second: Size,
) -> Size {
  claim result <= second and can_pass(table, regions, second, first + 1, result)

  for between in first + 1..second {
    if table.rows[between].outcome == table.rows[second].outcome { continue }
    shared = regions[between].shared_with(regions[second]) else continue

    // A case that the row is known to decide often saves a search.
    if reach[between] is :decides(case) and matches(table.rows[second].cells, case) {
      return between
    }

    if not is_covered(shared, regions[..between]) { return between }
  }

  second
}

// `obstacle` is what `find_obstacle` last gave for the second row. It holds until `first` gets
// there, so no row in between is looked at twice.
fn find_merge(
  table: Table,
  regions: [Region],
  reach: [Reach],
  first: Size,
  second: Size,
  edit obstacle: Size,
) -> Merge? {
  require first < second < table.rows.size
  proved require are_regions_of(regions, table)
  proved require obstacle <= second and can_pass(table, regions, second, first + 1, obstacle)
  claim obstacle <= second and can_pass(table, regions, second, first + 1, obstacle)
  claim if result is some(merge) { is_safe(table, merge) }

  if table.rows[first].outcome != table.rows[second].outcome { return none }
  cells = try joined_cells(table, regions, first, second)
  if obstacle <= first {
    obstacle = find_obstacle(table, regions, reach, first, second)
  }

  if obstacle < second { return none }
  merge = Merge { first, second, cells }
  prove every case: List<Int> {
    if is_case(table.columns, case) {
      outcome(rows_after(table.rows, merge), case) == outcome(table.rows, case)
    }
  } by {
    keeps_outcome(table.rows, merge, case)
  }

  merge
}

proof fn keeps_outcome(rows: [Row], merge: Merge, case: [Int]) {
  require merge.second < rows.size
  require rows[merge.first].outcome == rows[merge.second].outcome
  require matches(merge.cells, case)
    == (matches(rows[merge.first].cells, case) or matches(rows[merge.second].cells, case))
  require if deciding_row(rows, case) is some(row)
      and merge.first < row < merge.second
      and matches(rows[merge.second].cells, case) {
    rows[row].outcome == rows[merge.second].outcome
  }

  claim outcome(rows_after(rows, merge), case) == outcome(rows, case)
}

// Hidden rows are left out, since they're already reported and can simply be deleted.
pub fn find_merges(table: Table, reach: [Reach]) -> List<Merge> {
  claim every merge in result { is_safe(table, merge) }

  regions = row_regions(table)
  var merges = List<Merge>(), obstacles = List.filled(table.rows.size, Size(0))
  for first in 0..table.rows.size {
    if reach[first] is :hidden(_) { continue }
    for second in first + 1..table.rows.size {
      if reach[second] is :hidden(_) { continue }
      found = find_merge(table, regions, reach, first, second, edit obstacles[second])
      if found is some(merge) { merges.push(merge) }
    }
  }

  merges
}
