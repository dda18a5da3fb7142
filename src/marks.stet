// Marks conflicts as meant, and removes their marks.
import ./rules { Cell, End, Mark, Pair, Range, Table, is_above, is_below, matches }

// Returns whichever end lets less in, as it was written.
fn inner_end(a: End?, b: End?, is_low: Bool) -> End? {
  claim every value: Int {
    if is_low {
      is_above(value, result) == (is_above(value, a) and is_above(value, b))
    } else {
      is_below(value, result) == (is_below(value, a) and is_below(value, b))
    }
  }

  one = a else return b
  other = b else return a
  if one.value == other.value {
    return if one.is_included { other } else { one }
  }

  if (one.value > other.value) == is_low { one } else { other }
}

// This works on the cells and not on their values, so that `*` and `< 30` keep their meaning when
// the column gets another choice or decimal place.
fn shared_cell(a: Cell, b: Cell) -> Cell {
  claim every value: Int {
    result.accepts(value) == (a.accepts(value) and b.accepts(value))
  }

  match (a, b) {
    (:anything, _) => b
    (_, :anything) => a
    (:one_of(these), :one_of(those)) => {
      others = Set.of(those)
      :one_of(these.filter(choice => others.has(choice)))
    }
    (:range(one), :range(other)) => :range(Range {
      low: inner_end(one.low, other.low, true),
      high: inner_end(one.high, other.high, false),
    })
    else => panic("a column's cells are of its kind")
  }
}

fn shared_cells(these: [Cell], those: [Cell]) -> List<Cell> {
  require these.size == those.size
  claim every case: List<Int> {
    matches(result, case) == (matches(these, case) and matches(those, case))
  }

  List.filled_by(these.size, at => shared_cell(these[at], those[at]))
}

// Marks the conflict of two rows as it is now, in place of any mark that they had.
pub fn add(edit table: Table, pair: Pair, reason: Str) {
  require pair.0 < pair.1 < table.rows.size
  claim table.columns == old table.columns and table.rows == old table.rows

  // The mark covers just what the two rows share now, so it signs off nothing that I haven't seen.
  claim table.marks.get(pair) is some(made)
    and made.reason == reason
    and made.outcomes.0 == table.rows[pair.0].outcome
    and made.outcomes.1 == table.rows[pair.1].outcome
    and every case: List<Int> {
      matches(made.cells, case)
        == (matches(table.rows[pair.0].cells, case) and matches(table.rows[pair.1].cells, case))
    }

  claim not table.marks.has((pair.1, pair.0))
  claim every a: Size, b: Size {
    (a, b) == pair or (b, a) == pair or table.marks.get((a, b)) == (old table).marks.get((a, b))
  }

  (first, second) = (table.rows[pair.0], table.rows[pair.1])
  mark = Mark {
    outcomes: (first.outcome, second.outcome),
    cells: shared_cells(first.cells, second.cells),
    reason,
  }

  table.marks.swap_remove((pair.1, pair.0))
  table.marks[pair] = mark
}

pub fn remove(edit table: Table, pair: Pair) { table.marks.swap_remove(pair) }
