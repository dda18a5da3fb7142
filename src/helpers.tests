// Tables for tests, and a model that judges a small table by trying every one of its cases.
import ./marks
import ./notation
import ./rules { Column, End, Places, Range, Row, Table }

// Reads a row such as "<= 30 | * | damaged | refund".
pub fn row_of(columns: [Column], line: Str) -> Row {
  parts = line.split('|').list()
  var row = Row { cells: [], outcome: parts[columns.size].trim() }
  for at, column in columns { row.cells.push(notation.read_cell(column, parts[at])) }
  row
}

pub fn number_column(name: Str, places: Places, allowed: Str) -> Column {
  Column { name, kind: :number(places, notation.read_range(allowed, places)) }
}

pub fn choice_column(name: Str, take choices: List<Text>) -> Column {
  Column { name, kind: :choice(choices) }
}

pub fn table_of(take columns: List<Column>, lines: [Str]) -> Table {
  var table = Table { columns }
  for line in lines { table.rows.push(row_of(table.columns, line)) }
  table
}

// A table whose columns are Days, Amount and Reason.
pub fn refunds(lines: [Str]) -> Table {
  from_zero = Range { low: End { value: 0, is_included: true } }
  columns: List<Column> = [
    Column { name: "Days", kind: :number(0, from_zero) },
    Column { name: "Amount", kind: :number(2, from_zero) },
    Column { name: "Reason", kind: :choice(["damaged", "late", "unwanted"]) },
  ]
  table_of(columns, lines)
}

// The same, with these conflicts marked for these reasons. Their rows are counted from 1.
pub fn marked(lines: [Str], meant: [(Int, Int, Str)]) -> Table {
  var table = refunds(lines)
  for (first, second, reason) in meant { marks.add(edit table, (first - 1, second - 1), reason) }
  table
}

// The model below is written from the spec, and uses none of the program's matching. Its tables
// reach the program as text, as a user's do.
pub type Small = Int where 0 <= it <= 3

pub type Condition =
  | whatever
  | exactly(Small)
  | below(Small)
  | up_to(Small)
  | above(Small)
  | at_least(Small)
  | within(Small, Small)
  | over_and_up_to(Small, Small)

pub table Colors | text: Str          | members: List<Int> {
  any_color      | "*"                | [0, 1, 2]
  red            | "red"              | [0]
  green          | "green"            | [1]
  blue           | "blue"             | [2]
  not_red        | "green, blue"      | [1, 2]
  not_green      | "blue, red"        | [0, 2]
  listed         | "red, green, blue" | [0, 1, 2]
}

pub type Verdict = accept | reject
pub data Rule { count: Condition, color: Colors, weight: Condition, verdict: Verdict }

pub fn Condition.text(self) -> Text {
  match self {
    :whatever => "*"
    :exactly(n) => "{n}"
    :below(n) => "< {n}"
    :up_to(n) => "<= {n}"
    :above(n) => "> {n}"
    :at_least(n) => ">= {n}"
    :within(a, b) => "{min(a, b)}..{max(a, b)}"
    :over_and_up_to(a, b) => "> {min(a, b)} and <= {max(a, b)}"
  }
}

fn Condition.is_met(self, tenths: Int) -> Bool {
  match self {
    :whatever => true
    :exactly(n) => tenths == 10 * n
    :below(n) => tenths < 10 * n
    :up_to(n) => tenths <= 10 * n
    :above(n) => tenths > 10 * n
    :at_least(n) => tenths >= 10 * n
    :within(a, b) => 10 * min(a, b) <= tenths <= 10 * max(a, b)
    :over_and_up_to(a, b) => 10 * min(a, b) < tenths <= 10 * max(a, b)
  }
}

pub fn Rule.fits(self, case: [Int]) -> Bool {
  @count.is_met(10 * case[0]) and @color.members.has(case[1]) and @weight.is_met(case[2])
}

// Count is a whole number from 0 to 3. Weight is in tenths and has no limits, so it's tried at each
// number that a rule can name and on both sides of it.
pub fn all_cases() -> List<List<Int>> {
  var cases = List<List<Int>>()
  for count in 0..=3 {
    for color in 0..3 {
      for weight in [-1, 0, 1, 9, 10, 11, 19, 20, 21, 29, 30, 31] {
        cases.push([count, color, weight])
      }
    }
  }

  cases
}

pub data Model { rules: List<Rule>, table: Table }

// Leaves out a rule that no case fits, after checking that the program refuses it.
pub fn Model.new(drawn: [Rule]) -> Model {
  columns: List<Column> = [
    Column { name: "Count", kind: :number(0, notation.read_range("0..3", 0)) },
    Column { name: "Color", kind: :choice(["red", "green", "blue"]) },
    Column { name: "Weight", kind: :number(1, Range {}) },
  ]
  var model = Model { rules: [], table: Table { columns } }
  cases = all_cases()
  for rule in drawn {
    line = "{rule.count.text()} | {rule.color.text} | {rule.weight.text()} | {rule.verdict}"
    if cases.any(case => rule.fits(case)) {
      model.rules.push(rule)
      model.table.rows.push(row_of(columns, line))
    } else {
      expect row_of(columns, line) fails notation.Problem { .. }
    }
  }

  model
}

pub fn Model.first_fit(self, case: [Int]) -> Size? { @rules.find_where(rule => rule.fits(case)) }
