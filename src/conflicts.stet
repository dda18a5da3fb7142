// Finds the pairs of rows that match the same case and give it different outcomes, and says
// which of them are meant.
import ./regions { Region, find_uncovered, holds, region_of, row_regions }
import ./rules { Pair, Table, is_case, matches }

// A conflict is open unless it's meant.
pub type Standing = unmarked | changed(old_reason: Text) | meant(reason: Text)

pub data Conflict { first: Size, second: Size, example: List<Int>, standing: Standing = :unmarked }

pub fn Conflict.is_meant(self) -> Bool { @standing is :meant(_) }

pub fn Conflict.pair(self) -> Pair { (@first, @second) }

pub spec fn disagree_on(table: Table, first: Int, second: Int, case: [Int]) -> Bool {
  0 <= first < second < table.rows.size
    and is_case(table.columns, case)
    and matches(table.rows[first].cells, case)
    and matches(table.rows[second].cells, case)
    and table.rows[first].outcome != table.rows[second].outcome
}

pub spec fn is_listed(conflicts: [Conflict], first: Int, second: Int) -> Bool {
  any conflict in conflicts { conflict.first == first and conflict.second == second }
}

// Whether two rows have a mark for this order and their outcomes, whatever its conditions.
spec fn is_marked_as_is(table: Table, first: Size, second: Size) -> Bool {
  first < second < table.rows.size
    and table.marks.get((first, second)) is some(mark)
    and mark.outcomes.0 == table.rows[first].outcome
    and mark.outcomes.1 == table.rows[second].outcome
}

// Whether a mark covers the order and the outcomes of two rows, and each case that they disagree
// on.
pub spec fn is_signed_off(table: Table, first: Size, second: Size) -> Bool {
  is_marked_as_is(table, first, second) and every case: List<Int> {
    if disagree_on(table, first, second, case) { matches(table.marks[(first, second)].cells, case) }
  }
}

// A conflict is meant just when it's signed off. Any other that has a mark is shown as changed, and
// if only its cases have grown, its example is one of the new ones.
pub spec fn is_judged_rightly(table: Table, conflict: Conflict) -> Bool {
  (first, second) = (conflict.first, conflict.second)
  in_either_order = table.marks.get((first, second)) else table.marks.get((second, first))
  mark = in_either_order else return conflict.standing is :unmarked
  match conflict.standing {
    :unmarked => false
    :meant(reason) => reason == mark.reason and is_signed_off(table, first, second)
    :changed(reason) => reason == mark.reason
      and not is_signed_off(table, first, second)
      and if is_marked_as_is(table, first, second) { not matches(mark.cells, conflict.example) }
  }
}

// `shared` has the cases that the two rows share.
fn judge(table: Table, first: Size, second: Size, shared: Region) -> Conflict {
  proved require every case: List<Int> {
    holds(shared, case) == disagree_on(table, first, second, case)
  }

  claim result.first == first and result.second == second
  claim disagree_on(table, first, second, result.example)
  claim is_judged_rightly(table, result)

  conflict = Conflict { first, second, example: shared.example() }
  mark = table.marks.get((first, second)) else table.marks.get((second, first)) else return conflict

  if find_uncovered(shared, [region_of(table.columns, mark.cells)]) is some(outside) {
    return Conflict { first, second, example: outside, standing: :changed(mark.reason) }
  }

  is_same = table.marks.has((first, second))
    and mark.outcomes.0 == table.rows[first].outcome
    and mark.outcomes.1 == table.rows[second].outcome
  Conflict {
    ..conflict,
    standing: if is_same { :meant(mark.reason) } else { :changed(mark.reason) },
  }
}

// Returns none unless the two rows have a conflict that's meant, in this order.
pub fn reason_if_meant(table: Table, first: Size, second: Size) -> Text? {
  claim if result is not none { is_signed_off(table, first, second) }

  if first >= second or not table.marks.has((first, second)) { return none }
  (a, b) = (table.rows[first], table.rows[second])
  if a.outcome == b.outcome { return none }
  shared = try region_of(table.columns, a.cells).shared_with(region_of(table.columns, b.cells))
  :meant(reason) = judge(table, first, second, shared).standing else return none
  reason
}

pub fn find_conflicts(table: Table) -> List<Conflict> {
  claim every conflict in result {
    disagree_on(table, conflict.first, conflict.second, conflict.example)
  }

  claim every conflict in result { is_judged_rightly(table, conflict) }

  // No conflict is missed.
  claim every first: Int, second: Int, case: List<Int> {
    if disagree_on(table, first, second, case) { is_listed(result, first, second) }
  }

  regions = row_regions(table)
  var conflicts = List<Conflict>()
  for first, row in table.rows {
    invariant every conflict in conflicts {
      disagree_on(table, conflict.first, conflict.second, conflict.example)
    }

    invariant every conflict in conflicts { is_judged_rightly(table, conflict) }

    for second in first + 1..table.rows.size {
      invariant every a: Int, b: Int, case: List<Int> {
        if (a < first or (a == first and b < second)) and disagree_on(table, a, b, case) {
          is_listed(conflicts, a, b)
        }
      }

      if row.outcome == table.rows[second].outcome { continue }
      shared = regions[first].shared_with(regions[second]) else continue
      conflicts.push(judge(table, first, second, shared))
    }
  }

  conflicts
}
