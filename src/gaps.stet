// Finds the cases that no row matches, and describes them as rows that could be added.
import ./regions { Region, find_uncovered, holds, is_in_any, region_of, row_regions, uncovered }
import ./rules { Cell, Column, Table, deciding_row, is_case, matches }
import ./values { cell_for }

pub data Gap { cells: List<Cell>, example: List<Int> }

// There can be far more gaps than rows, so `has_more` says whether any were left out.
pub data Gaps { listed: List<Gap>, has_more: Bool }

// How many uncovered parts one search collects. Many parts are usually pieces of one gap.
const batch_size = 500

pub spec fn is_undecided(table: Table, case: [Int]) -> Bool {
  is_case(table.columns, case) and deciding_row(table.rows, case) is none
}

// No row matches the gap's example, or any other case that the gap describes.
pub spec fn is_real(gap: Gap, table: Table) -> Bool {
  is_undecided(table, gap.example) and matches(gap.cells, gap.example) and every case: List<Int> {
    if is_case(table.columns, case) and matches(gap.cells, case) { is_undecided(table, case) }
  }
}

pub spec fn is_listed(gaps: [Gap], case: [Int]) -> Bool {
  any gap in gaps { matches(gap.cells, case) }
}

// Grows an uncovered part in each column in turn until rows stop it. A search cuts wherever any row
// has an end, and its pieces would make one gap look like many.
fn widen(part: Region, whole: Region, rows: [Region]) -> Region {
  proved require every case: List<Int> { not (holds(part, case) and is_in_any(rows, case)) }
  claim every case: List<Int> { not (holds(result, case) and is_in_any(rows, case)) }

  var gap = copy part
  for at, kept in part.example() {
    gap = gap.with_side(at, whole.sides[at])
    for done, row in rows {
      invariant every case: List<Int> { not (holds(gap, case) and is_in_any(rows[..done], case)) }

      if gap.overlaps(row) {
        gap = gap.with_side(at, gap.sides[at].apart_from(row.sides[at], kept))
      }
    }
  }

  gap
}

fn cells_for(columns: [Column], region: Region) -> List<Cell> {
  require region.sides.size == columns.size
  claim every case: List<Int> {
    if is_case(columns, case) { matches(result, case) == holds(region, case) }
  }

  List.filled_by(columns.size, at => cell_for(columns[at], region.sides[at]))
}

pub fn find_gaps(table: Table, limit: Size) -> Gaps {
  claim every gap in result.listed { is_real(gap, table) }

  // No gap is missed unless the list is full, and it's said to be cut short only if it is.
  claim if result.has_more {
    result.listed.size == limit and any case: List<Int> {
      is_undecided(table, case) and not is_listed(result.listed, case)
    }
  } else {
    every case: List<Int> {
      if is_undecided(table, case) { is_listed(result.listed, case) }
    }
  }

  whole = region_of(table.columns, List.filled(table.columns.size, Cell.anything))
  rows = row_regions(table)
  prove every case: List<Int> { holds(whole, case) == is_case(table.columns, case) }
  prove every case: List<Int> {
    is_undecided(table, case) == (holds(whole, case) and not is_in_any(rows, case))
  }

  var listed = List<Gap>(), found = List<Region>()
  loop {
    parts = uncovered(whole, copy rows + copy found, batch_size)
    if parts.is_empty() { return Gaps { listed, has_more: false } }
    for part in parts {
      invariant every gap in listed { is_real(gap, table) }
      invariant every case: List<Int> {
        if holds(whole, case) { is_in_any(found, case) == is_listed(listed, case) }
      }

      if find_uncovered(part, found) is none { continue }
      if listed.size == limit { return Gaps { listed, has_more: true } }
      cells = cells_for(table.columns, widen(part, whole, rows))
      region = region_of(table.columns, cells)
      listed.push(Gap { cells, example: region.example() })
      found.push(region)
    }
  }
}
