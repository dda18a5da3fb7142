// The forms that the user fills in, and what their text means. Nothing reaches the table until a
// whole form has been accepted.
import ./meaning { is_limited_to, is_read_as }
import ./notation { Problem }
import ./rules { Cell, Column, Pair, Places, Range, Row, Table }
import ./sheet { outcome_title }
import ./wording

pub data Field { label: Text, text: Text = "", placeholder: Text = "", hint: Text }

pub type ColumnKind = number | choice

pub type Purpose =
  | add_row(at: Size)
  | edit_row(at: Size)
  | add_column(at: Size, kind: ColumnKind)
  | edit_column(at: Size, kind: ColumnKind)
  | mark(conflicts: List<Pair>)
  | rename_outcome(from: Text)
  | try_case

// Why a form wasn't accepted, and which field has to change, if it's down to one.
pub data Refusal { field: Size?, message: Text }

pub data Form {
  purpose: Purpose,
  title: Text,
  fields: List<Field>,
  first_field: Size = 0,
  refusal: Refusal? = none,
}

const anything_placeholder = "* (anything)"
const range_examples = "Write 5, 5..9 (both ends included), < 5, >= 5, or > 5 and <= 9."

// Reads one field's text, and blames that field for any problem.
fn Form.read<T>(self, field: Size, reader: fn(Str) -> T fails Problem) -> T {
  reader(@fields[field].text) catch e { fail Refusal { field, message: e.message } }
}

fn cell_field(column: Column, cell: Cell) -> Field {
  how = match column.kind {
    :number(_, _) => range_examples
    :choice(_) => "Put commas between choices. First letters will do, but not digits."
  }

  Field {
    label: column.name,
    text: if cell == :anything { "" } else { notation.cell_text(column, cell) },
    placeholder: anything_placeholder,
    hint: "{column.name} takes {notation.kind_text(column)}.\n{how}",
  }
}

fn row_fields(table: Table, row: Row) -> List<Field> {
  in_use = Set.of(table.rows.map(other => other.outcome)).keys()
  hint: Text = if in_use.is_empty() {
    "What happens in these cases, such as \"refund\"."
  } else {
    "In use: {in_use.first_items(8).join(", ")}{if in_use.size > 8 { ", …" } else { "" }}"
  }

  List.filled_by(table.columns.size, at => cell_field(table.columns[at], row.cells[at]))
    + [Field { label: outcome_title, text: row.outcome, hint }]
}

// `draft` is what the form starts with.
pub fn add_row(table: Table, at: Size, draft: Row) -> Form {
  Form { purpose: :add_row(at), title: "New row {at + 1}", fields: row_fields(table, draft) }
}

pub fn fill_gap(table: Table, take cells: List<Cell>) -> Form {
  Form {
    ..add_row(table, table.rows.size, Row { cells, outcome: "" }),
    first_field: table.columns.size,
  }
}

pub fn edit_row(table: Table, at: Size, first_field: Size) -> Form {
  fields = row_fields(table, table.rows[at])
  Form { purpose: :edit_row(at), title: "Row {at + 1}", fields, first_field }
}

pub fn Form.row(self, columns: [Column]) -> Row {
  claim if succeeds {
    result.cells.size == columns.size
      and every at, cell in result.cells { is_read_as(columns[at], @fields[at].text, cell) }
  }

  var cells = List<Cell>()
  for at, column in columns {
    cells.push(@read(at, text => notation.read_cell(column, text, :first_letters)))
  }

  Row { cells, outcome: @read(columns.size, text => notation.read_outcome(text)) }
}

fn name_field(name: Str) -> Field {
  Field { label: "Name", text: name, hint: "What the condition is about, such as Days or Reason." }
}

fn number_fields(name: Str, places: Str, allowed: Str) -> List<Field> {
  [
    name_field(name),
    Field {
      label: "Decimal places",
      text: places,
      placeholder: "0",
      hint: "0 for whole numbers, or 2 for money. Gaps are looked for this finely.",
    },
    Field {
      label: "Possible values",
      text: allowed,
      placeholder: anything_placeholder,
      hint: "Values outside this range can't occur, so they leave no gap.\n{range_examples}",
    },
  ]
}

fn choice_fields(name: Str, choices: Str) -> List<Field> {
  hint = "List every choice, with commas between. To rename one, change it in its place."
  [name_field(name), Field { label: "Choices", text: choices, hint }]
}

pub fn add_column(at: Size, kind: ColumnKind) -> Form {
  fields = match kind {
    :number => number_fields("", "", "")
    :choice => choice_fields("", "")
  }

  Form { purpose: :add_column(at, kind), title: "New {kind} column", fields }
}

pub fn edit_column(table: Table, at: Size) -> Form {
  column = table.columns[at]
  title = "Column {column.name}"
  match column.kind {
    :number(places, allowed) => {
      range: Text = if allowed == Range {} { "" } else { notation.range_text(allowed, places) }
      Form {
        purpose: :edit_column(at, :number),
        title,
        fields: number_fields(column.name, "{places}", range),
      }
    }
    :choice(names) => {
      Form {
        purpose: :edit_column(at, :choice),
        title,
        fields: choice_fields(column.name, names.join(", ")),
      }
    }
  }
}

// `others` are the columns whose names it can't have.
pub fn Form.column(self, kind: ColumnKind, others: [Column]) -> Column {
  claim if succeeds and kind == :number { is_limited_to(result, @fields[2].text) }

  name = @read(0, text => notation.read_column_name(text, others))
  match kind {
    :number => {
      places: Places =
        @read(1, text => if text.is_blank() { 0 } else { notation.read_places(text) })
      Column { name, kind: :number(places, @read(2, text => notation.read_allowed(text, places))) }
    }
    :choice => Column { name, kind: :choice(@read(1, text => notation.read_choice_names(text))) }
  }
}

// `whose` names their rows, as in "row 2".
pub fn mark(take conflicts: List<Pair>, whose: Str) -> Form {
  title = "Mark {wording.conflicts_text(conflicts)} of {whose} as meant"
  hint = "Say why it's meant, or leave this blank."
  Form { purpose: :mark(conflicts), title, fields: [Field { label: "Reason", hint }] }
}

pub fn Form.reason(self) -> Text { @read(0, text => notation.read_reason(text)) }

pub fn rename_outcome(table: Table, from: Str) -> Form {
  hint = "Marks follow a new name. One that's in use joins two outcomes, and no mark follows it."
  Form {
    purpose: :rename_outcome(from),
    title: "Rename the outcome of {wording.rows_text(table, from)}",
    fields: [Field { label: "New name", text: from, hint }],
  }
}

pub fn Form.new_outcome(self) -> Text { @read(0, text => notation.read_outcome(text)) }

// A field that's left blank has the value from `start`, so that any one value can be tried quickly.
pub fn try_case(columns: [Column], start: [Int]) -> Form {
  fields = List.filled_by(columns.size, at => Field {
    label: columns[at].name,
    placeholder: notation.value_text(columns[at], start[at]),
    hint: "Type one value. {columns[at].name} takes {notation.kind_text(columns[at])}.",
  })

  Form { purpose: :try_case, title: "Try a case", fields }
}

pub fn Form.case(self, columns: [Column]) -> List<Int> {
  var case = List<Int>()
  for at, column in columns {
    case.push(@read(at, text => {
      if text.is_blank() { return notation.read_value(column, @fields[at].placeholder) }
      notation.read_value(column, text, :first_letters)
    }))
  }

  case
}

// In a form that starts blank, Enter goes through the fields before it accepts them.
pub fn Form.is_accepted_at(self, field: Size) -> Bool {
  field == @fields.size - 1 or @purpose is :edit_row(_) | :edit_column(_, _)
}
