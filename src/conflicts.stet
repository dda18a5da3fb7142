// Finds the pairs of rows that match the same case and give it different outcomes, and says
// which of them are meant.
import ./regions { Region, find_uncovered, holds, region_of, row_regions }
import ./rules { Pair, Table, is_case, matches }

// A conflict is open unless it's meant.
pub type Standing = unmarked | changed(old_reason: Text) | meant(reason: Text)

pub data Conflict { first: Size, second: Size, example: List<Int>, standing: Standing = :unmarked }

pub fn Conflict.is_meant(self) -> Bool { @standing is :meant(_) }

pub fn Conflict.pair(self) -> Pair { (@first, @second) }

pub spec fn disagree_on(table: Table, first: Int, second: Int, case: [Int]) -> Bool {
  0 <= first < second < table.rows.size
    and is_case(table.columns, case)
    and matches(table.rows[first].cells, case)
    and matches(table.rows[second].cells, case)
    and table.rows[first].outcome != table.rows[second].outcome
}

pub spec fn is_listed(conflicts: [Conflict], first: Int, second: Int) -> Bool {
  any conflict in conflicts { conflict.first == first and conflict.second == second }
}

// `shared` has the cases that the two rows share.
fn judge(table: Table, first: Size, second: Size, shared: Region) -> Conflict {
  conflict = Conflict { first, second, example: shared.example() }
  mark = table.marks.get((first, second)) else table.marks.get((second, first)) else return conflict

  if find_uncovered(shared, [region_of(table.columns, mark.cells)]) is some(outside) {
    return Conflict { first, second, example: outside, standing: :changed(mark.reason) }
  }

  is_same = table.marks.has((first, second))
    and mark.outcomes.0 == table.rows[first].outcome
    and mark.outcomes.1 == table.rows[second].outcome
  Conflict {
    ..conflict,
    standing: if is_same { :meant(mark.reason) } else { :changed(mark.reason) },
  }
}

// Returns none unless the two rows have a conflict that's meant, in this order.
pub fn reason_if_meant(table: Table, first: Size, second: Size) -> Text? {
  if first >= second or not table.marks.has((first, second)) { return none }
  (a, b) = (table.rows[first], table.rows[second])
  if a.outcome == b.outcome { return none }
  shared = try region_of(table.columns, a.cells).shared_with(region_of(table.columns, b.cells))
  :meant(reason) = judge(table, first, second, shared).standing else return none
  reason
}

pub fn find_conflicts(table: Table) -> List<Conflict> {
  claim every conflict in result {
    disagree_on(table, conflict.first, conflict.second, conflict.example)
  }

  // No conflict is missed.
  claim every first: Int, second: Int, case: List<Int> {
    if disagree_on(table, first, second, case) { is_listed(result, first, second) }
  }

  regions = row_regions(table)
  var conflicts = List<Conflict>()
  for first, row in table.rows {
    invariant every conflict in conflicts {
      disagree_on(table, conflict.first, conflict.second, conflict.example)
    }

    for second in first + 1..table.rows.size {
      invariant every a: Int, b: Int, case: List<Int> {
        if (a < first or (a == first and b < second)) and disagree_on(table, a, b, case) {
          is_listed(conflicts, a, b)
        }
      }

      if row.outcome == table.rows[second].outcome { continue }
      shared = regions[first].shared_with(regions[second]) else continue
      conflicts.push(judge(table, first, second, shared))
    }
  }

  conflicts
}
