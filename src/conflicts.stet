// Finds the pairs of rows that match the same case and give it different outcomes.
import ./regions { row_regions }
import ./rules { Table, is_case, matches }

pub data Conflict { first: Size, second: Size, example: List<Int> }

pub spec fn disagree_on(table: Table, first: Int, second: Int, case: [Int]) -> Bool {
  0 <= first < second < table.rows.size
    and is_case(table.columns, case)
    and matches(table.rows[first].cells, case)
    and matches(table.rows[second].cells, case)
    and table.rows[first].outcome != table.rows[second].outcome
}

pub spec fn is_listed(conflicts: [Conflict], first: Int, second: Int) -> Bool {
  any conflict in conflicts { conflict.first == first and conflict.second == second }
}

pub fn find_conflicts(table: Table) -> List<Conflict> {
  claim every conflict in result {
    disagree_on(table, conflict.first, conflict.second, conflict.example)
  }

  // No conflict is missed.
  claim every first: Int, second: Int, case: List<Int> {
    if disagree_on(table, first, second, case) { is_listed(result, first, second) }
  }

  regions = row_regions(table)
  var conflicts = List<Conflict>()
  for first, row in table.rows {
    invariant every conflict in conflicts {
      disagree_on(table, conflict.first, conflict.second, conflict.example)
    }

    for second in first + 1..table.rows.size {
      invariant every a: Int, b: Int, case: List<Int> {
        if (a < first or (a == first and b < second)) and disagree_on(table, a, b, case) {
          is_listed(conflicts, a, b)
        }
      }

      if row.outcome == table.rows[second].outcome { continue }
      shared = regions[first].shared_with(regions[second]) else continue
      conflicts.push(Conflict { first, second, example: shared.example() })
    }
  }

  conflicts
}
