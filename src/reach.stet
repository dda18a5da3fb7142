// Finds a case that each row decides, or else that earlier rows hide it.
import ./regions { find_uncovered, is_in_any, row_regions }
import ./rules { Table, deciding_row, is_case, matches }

pub type Reach =
  | decides(List<Int>)  // a case that reaches the row
  | hidden(List<Int>)   // a case that matches the row, and that an earlier one takes

pub fn Reach.example(self) -> List<Int> {
  match self {
    :decides(example) | :hidden(example) => example
  }
}

pub spec fn is_true_of(reach: Reach, table: Table, row: Int) -> Bool {
  match reach {
    :decides(example) =>
      is_case(table.columns, example) and deciding_row(table.rows, example) == row
    :hidden(example) => is_case(table.columns, example)
      and matches(table.rows[row].cells, example)
      and every case: List<Int> {
        if is_case(table.columns, case) { deciding_row(table.rows, case) != row }
      }
  }
}

pub fn find_reach(table: Table) -> List<Reach> {
  claim result.size == table.rows.size
  claim every row in 0..result.size { is_true_of(result[row], table, row) }

  regions = row_regions(table)
  var reach = List<Reach>()
  for row, region in regions {
    invariant reach.size == row

    found: Reach = match find_uncovered(region, regions[..row]) {
      some(case) => :decides(case)
      none => :hidden(region.example())
    }

    reach.push(found)
  }

  reach
}
