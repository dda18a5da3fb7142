// A table together with all that was found in it. Only this module can make one, so the findings
// can't be about any other table than the one beside them.
import ./conflicts { Conflict, disagree_on, find_conflicts, is_judged_rightly }
import ./gaps { Gap, find_gaps, is_undecided }
import ./merges { Merge, find_merges }
import ./reach { Reach, find_reach }
import ./rules { Table, matches }

// The most gaps that are listed at once. The next ones appear as these are filled.
pub const max_listed_gaps = 100

pub type Finding =
  | conflict(Conflict)
  | hidden(row: Size, example: List<Int>)
  | gap(Gap)
  | more_gaps
  | merge(Merge)

pub type Review {
  pub readonly table: Table,
  pub readonly conflicts: List<Conflict>,
  pub readonly reach: List<Reach>,
  pub readonly gaps: List<Gap>,
  pub readonly has_more_gaps: Bool,
  pub readonly merges: List<Merge>,
}
  // Each conflict's example matches both rows, and no conflict is missed.
  claim every conflict in @conflicts {
    disagree_on(@table, conflict.first, conflict.second, conflict.example)
  }
  claim every first: Int, second: Int, case: List<Int> {
    if disagree_on(@table, first, second, case) { conflicts.is_listed(@conflicts, first, second) }
  }

  // A conflict is meant just when its mark covers its order, its outcomes and all of its cases.
  claim every conflict in @conflicts { is_judged_rightly(@table, conflict) }

  // Each row either decides its example, or decides no case at all.
  claim @reach.size == @table.rows.size
  claim every row in 0..@reach.size { reach.is_true_of(@reach[row], @table, row) }

  // Each gap matches no row, and no gap is missed unless the list is full.
  claim every gap in @gaps { gaps.is_real(gap, @table) }
  claim if @has_more_gaps {
    @gaps.size == max_listed_gaps
  } else {
    every case: List<Int> {
      if is_undecided(@table, case) { gaps.is_listed(@gaps, case) }
    }
  }

  // No merge changes an outcome.
  claim every merge in @merges { merges.is_safe(@table, merge) }

pub fn Review.new(take table: Table) -> Review {
  claim identical(result.table, old table)

  row_reach = find_reach(table)
  found = find_gaps(table, max_listed_gaps)
  Review {
    conflicts: find_conflicts(table),
    merges: find_merges(table, row_reach),
    reach: row_reach,
    gaps: found.listed,
    has_more_gaps: found.has_more,
    table,
  }
}

pub spec fn was_found(checked: Review, finding: Finding) -> Bool {
  match finding {
    :conflict(conflict) => checked.conflicts.has(conflict)
    :hidden(row, example) => row < checked.reach.size and checked.reach[row] == :hidden(example)
    :gap(gap) => checked.gaps.has(gap)
    :more_gaps => checked.has_more_gaps
    :merge(merge) => checked.merges.has(merge)
  }
}

// Returns all of the findings, in the order in which they're shown. Meant conflicts come last.
pub fn Review.findings(self) -> List<Finding> {
  // Nothing is made up, and nothing that was found is left out.
  claim every finding in result { was_found(self, finding) }
  claim every conflict in @conflicts { result.has(:conflict(conflict)) }
  claim every row, found in @reach {
    if found is :hidden(example) { result.has(:hidden(row, example)) }
  }

  claim every gap in @gaps { result.has(:gap(gap)) }
  claim if @has_more_gaps { result.has(:more_gaps) }
  claim every merge in @merges { result.has(:merge(merge)) }

  var findings = List<Finding>()
  for done, conflict in @conflicts {
    invariant every seen in @conflicts[..done] { seen.is_meant() or findings.has(:conflict(seen)) }

    if not conflict.is_meant() { findings.push(:conflict(conflict)) }
  }

  for row, found in @reach {
    if found is :hidden(example) { findings.push(:hidden(row, example)) }
  }

  for gap in @gaps { findings.push(:gap(gap)) }
  if @has_more_gaps { findings.push(:more_gaps) }
  for merge in @merges { findings.push(:merge(merge)) }
  for conflict in @conflicts {
    invariant every seen in @conflicts { seen.is_meant() or findings.has(:conflict(seen)) }

    if conflict.is_meant() { findings.push(:conflict(conflict)) }
  }

  findings
}

// Returns the rows that a finding is about.
pub fn Finding.rows(self) -> List<Size> {
  match self {
    :conflict(conflict) => [conflict.first, conflict.second]
    :hidden(row, _) => [row]
    :gap(_) | :more_gaps => []
    :merge(merge) => [merge.first, merge.second]
  }
}

pub fn Finding.example(self) -> List<Int>? {
  match self {
    :conflict(conflict) => conflict.example
    :hidden(_, example) => example
    :gap(gap) => gap.example
    :more_gaps | :merge(_) => none
  }
}
