// Finds the pairs of rows that one row could replace without changing any case's outcome.
import ./reach { Reach }
import ./regions { Region, are_regions_of, holds, is_covered, is_in_any, row_regions }
import ./rules { Cell, End, Range, Row, Table, deciding_row, is_case, matches, outcome }
import ./values { has_hole_between }

// The first row gets these cells, and the second is removed.
pub data Merge { first: Size, second: Size, cells: List<Cell> } where first < second

pub spec fn rows_after(rows: [Row], merge: Merge) -> [Row] {
  rows.with_item_at(merge.first, Row { ..rows[merge.first], cells: merge.cells })
    .without(merge.second)
}

// Every case keeps its outcome, and a case that had none still has none.
pub spec fn is_safe(table: Table, merge: Merge) -> Bool {
  merge.second < table.rows.size and every case: List<Int> {
    if is_case(table.columns, case) {
      outcome(rows_after(table.rows, merge), case) == outcome(table.rows, case)
    }
  }
}

// Returns whichever end lets more in, as it was written.
fn outer_end(a: End?, b: End?, is_low: Bool) -> End? {
  (one, other) = (try a, try b)
  if one.value == other.value {
    return if one.is_included { one } else { other }
  }

  if (one.value < other.value) == is_low { one } else { other }
}

// Returns the narrowest cell that accepts all that either of these does.
fn spanning_cell(a: Cell, b: Cell) -> Cell {
  claim every value: Int {
    has_hole_between(a, b) or result.accepts(value) == (a.accepts(value) or b.accepts(value))
  }

  match (a, b) {
    (:anything, _) | (_, :anything) => :anything
    (:one_of(these), :one_of(those)) => :one_of(Set.of(these + those).keys().sorted())
    (:range(one), :range(other)) => {
      low = outer_end(one.low, other.low, true)
      high = outer_end(one.high, other.high, false)
      if low is none and high is none { :anything } else { :range(Range { low, high }) }
    }
    else => panic("a column's cells are of its kind")
  }
}

// Whether these cells match exactly the cases of two rows.
spec fn is_union(table: Table, regions: [Region], first: Int, second: Int, cells: [Cell]) -> Bool {
  every case: List<Int> {
    if is_case(table.columns, case) {
      matches(cells, case) == (holds(regions[first], case) or holds(regions[second], case))
    }
  }
}

// Returns one row's cells for exactly the cases of two rows, if there are such cells.
fn joined_cells(table: Table, regions: [Region], first: Size, second: Size) -> List<Cell>? {
  proved require are_regions_of(regions, table)
  claim if result is some(cells) { is_union(table, regions, first, second, cells) }

  (a, b) = (table.rows[first].cells, table.rows[second].cells)
  for at, cell in a {
    if has_hole_between(cell, b[at]) { return none }
  }

  if not regions[first].lines_up_with(regions[second]) { return none }
  List.filled_by(table.columns.size, at => spanning_cell(a[at], b[at]))
}

// A merge moves the second row's cases up, past the rows in between. This says that it takes no
// case from any of those that has another outcome.
spec fn can_pass(table: Table, regions: [Region], first: Int, second: Int) -> Bool {
  every between in first + 1..second {
    every case: List<Int> {
      if table.rows[between].outcome != table.rows[second].outcome
          and holds(regions[between], case)
          and holds(regions[second], case) {
        is_in_any(regions[..between], case)
      }
    }
  }
}

// What's known of the rows that a merge's second row would have to pass.
type WayUp = not_looked_at | clear | blocked_by(row: Size)

// Whether a way that was found up to an earlier row is also the way up to `first`.
fn WayUp.is_known_for(self, first: Size) -> Bool {
  match self {
    :not_looked_at => false
    :clear => true
    :blocked_by(row) => first < row
  }
}

// Looks for the first row between these two that the second can't pass.
fn find_way_up(
  table: Table,
  regions: [Region],
  reach: [Reach],
  first: Size,
  second: Size,
) -> WayUp {
  claim if result is :clear { can_pass(table, regions, first, second) }

  for between in first + 1..second {
    if table.rows[between].outcome == table.rows[second].outcome { continue }
    shared = regions[between].shared_with(regions[second]) else continue

    // A case that the row is known to decide often saves a search.
    if reach[between] is :decides(case) and matches(table.rows[second].cells, case) {
      return :blocked_by(between)
    }

    if not is_covered(shared, regions[..between]) { return :blocked_by(between) }
  }

  :clear
}

proof fn keeps_outcome(rows: [Row], merge: Merge, case: [Int]) {
  require merge.second < rows.size
  require rows[merge.first].outcome == rows[merge.second].outcome
  require matches(merge.cells, case)
    == (matches(rows[merge.first].cells, case) or matches(rows[merge.second].cells, case))
  require if deciding_row(rows, case) is some(row)
      and merge.first < row < merge.second
      and matches(rows[merge.second].cells, case) {
    rows[row].outcome == rows[merge.second].outcome
  }

  claim outcome(rows_after(rows, merge), case) == outcome(rows, case)
}

proof fn clear_merge_is_safe(table: Table, regions: [Region], merge: Merge) {
  require are_regions_of(regions, table) and merge.second < table.rows.size
  require table.rows[merge.first].outcome == table.rows[merge.second].outcome
  require is_union(table, regions, merge.first, merge.second, merge.cells)
  require can_pass(table, regions, merge.first, merge.second)
  claim is_safe(table, merge)

  prove every case: List<Int> {
    if is_case(table.columns, case) {
      outcome(rows_after(table.rows, merge), case) == outcome(table.rows, case)
    }
  } by {
    keeps_outcome(table.rows, merge, case)
  }
}

// Hidden rows are left out, since they're already reported and can simply be deleted.
pub fn find_merges(table: Table, reach: [Reach]) -> List<Merge> {
  claim every merge in result { is_safe(table, merge) }

  regions = row_regions(table)
  var merges = List<Merge>()

  // Each row's way up is kept as `first` moves down, so no row in between is looked at twice.
  var ways = List.filled(table.rows.size, WayUp.not_looked_at)
  for first in 0..table.rows.size {
    if reach[first] is :hidden(_) { continue }
    for second in first + 1..table.rows.size {
      invariant every row, way in ways { way is not :clear or can_pass(table, regions, first, row) }

      if reach[second] is :hidden(_) { continue }
      if table.rows[first].outcome != table.rows[second].outcome { continue }
      cells = joined_cells(table, regions, first, second) else continue
      if not ways[second].is_known_for(first) {
        ways[second] = find_way_up(table, regions, reach, first, second)
      }

      if ways[second] is not :clear { continue }
      merge = Merge { first, second, cells }
      proof clear_merge_is_safe(table, regions, merge)
      merges.push(merge)
    }
  }

  merges
}
