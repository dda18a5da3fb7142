// The forms that the user fills in, and what their text means. Nothing reaches the table until a
// whole form has been accepted.
import unicode
import ./notation { Problem }
import ./rules { Cell, Column, Row, Table }
import ./sheet { outcome_title }

pub data Field { label: Text, text: Text = "", placeholder: Text = "", hint: Text }

pub type Purpose = add_row(at: Size) | edit_row(at: Size)

// Why a form wasn't accepted, and which field has to change.
pub data Refusal { field: Size, message: Text }

pub data Form {
  purpose: Purpose,
  title: Text,
  fields: List<Field>,
  first_field: Size = 0,
  refusal: Refusal? = none,
}

const range_examples = "Write 5, 5..9 (both ends included), < 5, >= 5, or > 5 and <= 9."

// Reads one field's text, and blames that field for any problem.
fn Form.read<T>(self, field: Size, reader: fn(Str) -> T fails Problem) -> T {
  reader(@fields[field].text) catch e { fail Refusal { field, message: e.message } }
}

// Spells out a choice if just one starts with what was typed.
fn spell_out(names: [Text], typed: Str) -> Text {
  start = unicode.name_key(typed)
  if start.is_empty() or start == notation.anything_mark { return typed }
  candidates = names.filter(name => unicode.name_key(name).starts_with(start))
  if candidates.size == 1 { candidates[0] } else { typed }
}

fn spell_out_choices(column: Column, typed: Str) -> Text {
  :choice(names) = column.kind else return typed
  typed.split(',').map(part => spell_out(names, part)).join(",")
}

fn cell_field(column: Column, cell: Cell) -> Field {
  how = match column.kind {
    :number(_, _) => range_examples
    :choice(_) => "Put commas between choices. Their first letters are enough."
  }

  Field {
    label: column.name,
    text: if cell == :anything { "" } else { notation.cell_text(column, cell) },
    placeholder: "{notation.anything_mark} (anything)",
    hint: "Takes {notation.kind_text(column)}.\n{how}",
  }
}

fn row_fields(table: Table, row: Row) -> List<Field> {
  in_use = Set.of(table.rows.map(other => other.outcome)).keys()
  hint: Text = if in_use.is_empty() {
    "What happens in these cases, such as \"refund\"."
  } else {
    "In use: {in_use.first_items(8).join(", ")}{if in_use.size > 8 { ", …" } else { "" }}"
  }

  List.filled_by(table.columns.size, at => cell_field(table.columns[at], row.cells[at]))
    + [Field { label: outcome_title, text: row.outcome, hint }]
}

// `draft` is what the form starts with.
pub fn add_row(table: Table, at: Size, draft: Row) -> Form {
  Form { purpose: :add_row(at), title: "New row {at + 1}", fields: row_fields(table, draft) }
}

pub fn edit_row(table: Table, at: Size, first_field: Size) -> Form {
  fields = row_fields(table, table.rows[at])
  Form { purpose: :edit_row(at), title: "Row {at + 1}", fields, first_field }
}

pub fn Form.row(self, columns: [Column]) -> Row {
  var cells = List<Cell>()
  for at, column in columns {
    cells.push(@read(at, text => notation.read_cell(column, spell_out_choices(column, text))))
  }

  Row { cells, outcome: @read(columns.size, text => notation.read_outcome(text)) }
}

// In a form that starts blank, Enter goes through the fields before it accepts them.
pub fn Form.is_accepted_at(self, field: Size) -> Bool {
  field == @fields.size - 1 or @purpose is :edit_row(_)
}
