// A table as JSON. Cells are kept as they're typed, so that people can read the file and compare
// versions of it, and they're checked on the way in just as typed ones are.
import json { Json }
import ./meaning { is_limited_to, is_read_as }
import ./notation { Problem, problem }
import ./rules { Cell, Column, Mark, Pair, Places, Row, Table }

data SavedNumbers { name: Text, decimal_places: Places = 0, allowed: Text = "*" }
data SavedChoices { name: Text, choices: Text }
type SavedColumn = number(SavedNumbers) | choice(SavedChoices)
data SavedRow { cells: List<Text>, outcome: Text, id: Int? = none }

// A mark names its rows by their ids and its conditions by their columns, and not by position, so
// that it still follows them if the file is edited by hand. Only a row with a mark has an id.
data SavedMark {
  row_ids: (Int, Int),
  outcomes: (Text, Text),
  conditions: Map<Text, Text>,
  reason: Text,
}

data SavedTable { columns: List<SavedColumn>, rows: List<SavedRow>, marks: List<SavedMark> = [] }

SavedColumn is Json { tag = :member("kind") }
SavedRow is Json
SavedMark is Json
SavedTable is Json { is_saved = true }

fn save_column(column: Column) -> SavedColumn {
  name = column.name
  match column.kind {
    :number(places, allowed) => {
      :number(SavedNumbers {
        name,
        decimal_places: places,
        allowed: notation.range_text(allowed, places),
      })
    }
    :choice(names) => :choice(SavedChoices { name, choices: names.join(", ") })
  }
}

fn row_id(at: Size) -> Int { at + 1 }

fn save_mark(columns: [Column], pair: Pair, mark: Mark) -> SavedMark {
  var conditions = Map<Text, Text>()
  for at, cell in mark.cells {
    if cell != :anything {
      conditions[columns[at].name] = notation.cell_text(columns[at], cell)
    }
  }

  SavedMark {
    row_ids: (row_id(pair.0), row_id(pair.1)),
    outcomes: mark.outcomes,
    conditions,
    reason: mark.reason,
  }
}

fn json_list(items: [Text]) -> Text {
  if items.is_empty() { "[]" } else { "[\n    {items.join(",\n    ")}\n  ]" }
}

// Each column, row and mark gets one line.
pub fn encode(table: Table) -> Text {
  columns = table.columns.map(column => json.encode(save_column(column)))
  pairs = table.marks.keys().sorted()
  marked_rows = Set.of(pairs.flat_map(pair => [pair.0, pair.1]))
  rows = List.filled_by(table.rows.size, at => {
    json.encode(SavedRow {
      cells: notation.cell_texts(table.columns, table.rows[at].cells),
      outcome: table.rows[at].outcome,
      id: if marked_rows.has(at) { row_id(at) } else { none },
    })
  })

  marks = pairs.map(pair => json.encode(save_mark(table.columns, pair, table.marks[pair])))
  rest: Text = if marks.is_empty() { "" } else { ",\n  \"marks\": {json_list(marks)}" }
  "\{\n  \"columns\": {json_list(columns)},\n  \"rows\": {json_list(rows)}{rest}\n}\n"
}

fn read_column(saved: SavedColumn, others: [Column]) -> Column {
  claim if succeeds and saved is :number(numbers) { is_limited_to(result, numbers.allowed) }

  match saved {
    :number(numbers) => Column {
      name: notation.read_column_name(numbers.name, others),
      kind: :number(
        numbers.decimal_places,
        notation.read_allowed(numbers.allowed, numbers.decimal_places),
      ),
    }
    :choice(choices) => Column {
      name: notation.read_column_name(choices.name, others),
      kind: :choice(notation.read_choice_names(choices.choices)),
    }
  }
}

fn read_row(saved: SavedRow, columns: [Column]) -> Row {
  claim if succeeds {
    result.cells.size == saved.cells.size == columns.size
      and every at, cell in result.cells { is_read_as(columns[at], saved.cells[at], cell) }
  }

  if saved.cells.size != columns.size { fail problem("it needs one cell for each column") }
  var row = Row { cells: [], outcome: notation.read_outcome(saved.outcome) }
  for at, column in columns {
    row.cells.push(notation.read_cell(column, saved.cells[at]) catch e {
      fail problem("{column.name}: {e.message}")
    })
  }

  row
}

// Returns none if the columns have been changed by hand, so that a condition can't be kept.
// `names` are those of the columns.
fn read_conditions(conditions: Map<Text, Text>, columns: [Column], names: [Text]) -> List<Cell>? {
  var cells = List.filled(columns.size, Cell.anything)
  for name, text in conditions {
    at = try notation.find_name(names, name)
    cells[at] = notation.read_cell(columns[at], text) catch _ { return none }
  }

  cells
}

// Adds the mark, unless it has lost a row or a condition. `positions` has the row for each id.
fn read_mark(saved: SavedMark, positions: Map<Int, Size>, column_names: [Text], edit table: Table) {
  outcomes = (notation.read_outcome(saved.outcomes.0), notation.read_outcome(saved.outcomes.1))
  reason = notation.read_reason(saved.reason)
  first = positions.get(saved.row_ids.0) else return
  second = positions.get(saved.row_ids.1) else return
  cells = read_conditions(saved.conditions, table.columns, column_names) else return
  if first == second { fail problem("it needs two different rows") }
  if table.marks.has((first, second)) or table.marks.has((second, first)) {
    fail problem("its rows already have a mark")
  }

  table.marks[(first, second)] = Mark { outcomes, cells, reason }
}

// `lost_marks` counts the marks in the file that the table doesn't have.
pub data Contents { table: Table = Table {}, lost_marks: Size = 0 }

pub fn decode(bytes: [u8]) -> Contents fails Problem {
  saved = json.decode_saved<SavedTable>(bytes) catch e { fail problem("{e}") }
  var table = Table {}
  for at, saved_column in saved.columns {
    column = read_column(saved_column, table.columns) catch e {
      fail problem("column {at + 1}: {e.message}")
    }

    table.columns.push(column)
  }

  var positions = Map<Int, Size>()
  for at, saved_row in saved.rows {
    row = read_row(saved_row, table.columns) catch e { fail problem("row {at + 1}: {e.message}") }
    table.rows.push(row)

    // A line that was copied by hand repeats an id, and a copy has no marks.
    if saved_row.id is some(id) and not positions.has(id) { positions[id] = at }
  }

  column_names = table.columns.map(column => column.name)
  for at, saved_mark in saved.marks {
    read_mark(saved_mark, positions, column_names, edit table) catch e {
      fail problem("mark {at + 1}: {e.message}")
    }
  }

  Contents { lost_marks: saved.marks.size - table.marks.size, table }
}
