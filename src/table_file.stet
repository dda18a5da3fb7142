// A table as JSON. Cells are kept as they're typed, so that people can read the file and compare
// versions of it, and they're checked on the way in just as typed ones are.
import json { Json }
import ./meaning { is_limited_to, is_read_as }
import ./notation { Problem, problem }
import ./rules { Column, Places, Row, Table }

data SavedNumbers { name: Text, decimal_places: Places = 0, allowed: Text = "*" }
data SavedChoices { name: Text, choices: Text }
type SavedColumn = number(SavedNumbers) | choice(SavedChoices)
data SavedRow { cells: List<Text>, outcome: Text }
data SavedTable { columns: List<SavedColumn>, rows: List<SavedRow> }

SavedColumn is Json { tag = :member("kind") }
SavedRow is Json
SavedTable is Json { is_saved = true }

fn save_column(column: Column) -> SavedColumn {
  name = column.name
  match column.kind {
    :number(places, allowed) => {
      :number(SavedNumbers {
        name,
        decimal_places: places,
        allowed: notation.range_text(allowed, places),
      })
    }
    :choice(names) => :choice(SavedChoices { name, choices: names.join(", ") })
  }
}

fn json_list(items: [Text]) -> Text {
  if items.is_empty() { "[]" } else { "[\n    {items.join(",\n    ")}\n  ]" }
}

// Each column and each row gets one line.
pub fn encode(table: Table) -> Text {
  columns = table.columns.map(column => json.encode(save_column(column)))
  rows = table.rows.map(row => {
    json.encode(SavedRow {
      cells: notation.cell_texts(table.columns, row.cells),
      outcome: row.outcome,
    })
  })

  "\{\n  \"columns\": {json_list(columns)},\n  \"rows\": {json_list(rows)}\n}\n"
}

fn read_column(saved: SavedColumn, others: [Column]) -> Column {
  claim if succeeds and saved is :number(numbers) { is_limited_to(result, numbers.allowed) }

  match saved {
    :number(numbers) => Column {
      name: notation.read_column_name(numbers.name, others),
      kind: :number(
        numbers.decimal_places,
        notation.read_allowed(numbers.allowed, numbers.decimal_places),
      ),
    }
    :choice(choices) => Column {
      name: notation.read_column_name(choices.name, others),
      kind: :choice(notation.read_choice_names(choices.choices)),
    }
  }
}

fn read_row(saved: SavedRow, columns: [Column]) -> Row {
  claim if succeeds {
    result.cells.size == saved.cells.size == columns.size
      and every at, cell in result.cells { is_read_as(columns[at], saved.cells[at], cell) }
  }

  if saved.cells.size != columns.size { fail problem("it needs one cell for each column") }
  var row = Row { cells: [], outcome: notation.read_outcome(saved.outcome) }
  for at, column in columns {
    row.cells.push(notation.read_cell(column, saved.cells[at]) catch e {
      fail problem("{column.name}: {e.message}")
    })
  }

  row
}

pub fn decode(bytes: [u8]) -> Table fails Problem {
  saved = json.decode_saved<SavedTable>(bytes) catch e { fail problem("{e}") }
  var table = Table {}
  for at, saved_column in saved.columns {
    column = read_column(saved_column, table.columns) catch e {
      fail problem("column {at + 1}: {e.message}")
    }

    table.columns.push(column)
  }

  for at, saved_row in saved.rows {
    row = read_row(saved_row, table.columns) catch e { fail problem("row {at + 1}: {e.message}") }
    table.rows.push(row)
  }

  table
}
