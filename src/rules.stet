// What a table is, and what it means: which rows match a case, and which outcome the case gets.
// Every claim about gaps, conflicts and merges is stated in these terms.
//
// A case is a list of Ints, with a value for each column. A number is counted in its column's
// smallest step, so 12.50 is 1250, and a choice is its position in its column's list.

// Numbers have at most 18 digits, so that they are exact in an Int.
pub const max_number = 999_999_999_999_999_999

pub type Number = Int where -max_number <= it <= max_number
pub type Places = Int where 0 <= it <= 18

pub data End { value: Number, is_included: Bool }

// A range with its ends as they were written. A missing end sets no limit.
pub data Range { low: End? = none, high: End? = none }

pub type Kind = number(places: Places, allowed: Range) | choice(names: List<Text>)
pub data Column { name: Text, kind: Kind }

pub type Cell = anything | range(Range) | one_of(List<Int>)
pub data Row { cells: List<Cell>, outcome: Text }

// The positions of two rows.
pub type Pair = (Size, Size)

// What was signed off when a conflict was marked as meant. `cells` are the conditions that its rows
// shared.
pub data Mark { outcomes: (Text, Text), cells: List<Cell>, reason: Text }

// A mark's key is where its rows are now. Like its outcomes, they're in the order that they had
// when it was made, so the key's first row may since have been moved below its second.
pub data Table { columns: List<Column> = [], rows: List<Row> = [], marks: Map<Pair, Mark> = Map() }

pub spec fn is_above(value: Int, low: End?) -> Bool {
  end = low else return true
  if end.is_included { value >= end.value } else { value > end.value }
}

pub spec fn is_below(value: Int, high: End?) -> Bool {
  end = high else return true
  if end.is_included { value <= end.value } else { value < end.value }
}

pub fn Range.has(self, value: Int) -> Bool {
  // Each end is the comparison that was written: >=, >, <= or <.
  claim result == (is_above(value, @low) and is_below(value, @high))

  if @low is some(end) and (value < end.value or (value == end.value and not end.is_included)) {
    return false
  }

  if @high is some(end) and (value > end.value or (value == end.value and not end.is_included)) {
    return false
  }

  true
}

pub fn Cell.accepts(self, value: Int) -> Bool {
  match self {
    :anything => true
    :range(range) => range.has(value)
    :one_of(choices) => choices.has(value)
  }
}

pub fn Column.allows(self, value: Int) -> Bool {
  match @kind {
    :number(_, allowed) => -max_number <= value <= max_number and allowed.has(value)
    :choice(names) => 0 <= value < names.size
  }
}

// Whether these values are a case that can occur.
pub fn is_case(columns: [Column], case: [Int]) -> Bool {
  case.size == columns.size and every at in 0..columns.size { columns[at].allows(case[at]) }
}

pub fn matches(cells: [Cell], case: [Int]) -> Bool {
  case.size == cells.size and every at in 0..cells.size { cells[at].accepts(case[at]) }
}

// The first row that matches a case decides it.
pub fn deciding_row(rows: [Row], case: [Int]) -> Size? {
  rows.find_where(row => matches(row.cells, case))
}

pub fn outcome(rows: [Row], case: [Int]) -> Text? { rows[try deciding_row(rows, case)].outcome }
