// Makes a merge that was found, and hands the two rows' marks on to the new one.
import ./conflicts { is_signed_off, reason_if_meant }
import ./marks
import ./merges { Merge, rows_after }
import ./regions { Region, is_covered, region_of }
import ./rows
import ./rules { Cell, Table, is_case, matches }

// Whether one of the merged rows matches the case, and has a mark that covers all it shares with
// `other`, in the order that the new row will have.
spec fn was_meant(table: Table, merge: Merge, other: Size, case: [Int]) -> Bool {
  any row in [merge.first, merge.second] {
    (if other < merge.first {
      is_signed_off(table, other, row)
    } else {
      is_signed_off(table, row, other)
    }) and matches(table.rows[row].cells, case)
  }
}

spec fn was_all_meant(table: Table, merge: Merge, other: Int, cells: [Cell]) -> Bool {
  0 <= other < table.rows.size and every case: List<Int> {
    if is_case(table.columns, case) and matches(cells, case) {
      matches(table.rows[other].cells, case) and was_meant(table, merge, other, case)
    }
  }
}

// Returns the reasons of the meant conflicts that the merged rows had with another, if those took
// in all that the new row shares with it. One counts only if the rows stay in the same order.
fn inherited_reason(table: Table, merge: Merge, other: Size) -> Text? {
  // A merge signs off no case that wasn't signed off already.
  claim if result is not none {
    every case: List<Int> {
      if is_case(table.columns, case)
          and matches(merge.cells, case)
          and matches(table.rows[other].cells, case) {
        was_meant(table, merge, other, case)
      }
    }
  }

  var reasons = List<Text>(), covers = List<Region>()
  for row in [merge.first, merge.second] {
    (first, second) = if other < merge.first { (other, row) } else { (row, other) }
    reason = reason_if_meant(table, first, second) else continue
    if not reason.is_empty() { reasons.push_unique(reason) }
    covers.push(region_of(table.columns, table.rows[row].cells))
  }

  if covers.is_empty() { return none }
  joined = region_of(table.columns, merge.cells)
  shared = try joined.shared_with(region_of(table.columns, table.rows[other].cells))
  if is_covered(shared, covers) { reasons.join("; ") } else { none }
}

pub fn apply(table: Table, merge: Merge) -> Table {
  require merge.second < table.rows.size
  claim result.columns == table.columns and result.rows == rows_after(table.rows, merge)

  // The new row's marks cover only cases that were meant before.
  claim every pair, mark in result.marks {
    other = if pair.0 == merge.first { pair.1 } else { pair.0 }
    if pair.0 == merge.first or pair.1 == merge.first {
      was_all_meant(table, merge, if other < merge.second { other } else { other + 1 }, mark.cells)
    }
  }

  var merged = copy table
  merged.rows[merge.first].cells = merge.cells
  merged.marks.retain((pair, _) => pair.0 != merge.first and pair.1 != merge.first)
  for other in 0..table.rows.size {
    invariant every pair, mark in merged.marks {
      if pair.0 == merge.first { was_all_meant(table, merge, pair.1, mark.cells) }
    }

    invariant every pair, mark in merged.marks {
      if pair.1 == merge.first { was_all_meant(table, merge, pair.0, mark.cells) }
    }

    if other == merge.first or other == merge.second { continue }
    reason = inherited_reason(table, merge, other) else continue
    marks.add(edit merged, (min(other, merge.first), max(other, merge.first)), reason)
  }

  rows.remove(edit merged, merge.second)
  merged
}
