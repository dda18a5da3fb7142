import ./helpers { Model, Rule, refunds }
import ./rules
import ./samples { Sample }
import ./values

const saved_refunds = """
  \{
    "columns": [
      \{"kind":"number","name":"Days","decimal_places":0,"allowed":">= 0"},
      \{"kind":"number","name":"Amount","decimal_places":2,"allowed":">= 0"},
      \{"kind":"choice","name":"Reason","choices":"damaged, late, unwanted"}
    ],
    "rows": [
      \{"cells":["< 30","> 9.50 and <= 20","damaged, late"],"outcome":"refund"}
    ]
  }

  """

fn refusal(from: Str, to: Str) -> Text {
  _ = decode(saved_refunds.replace(from, to)) catch e { return e.message }
  "accepted"
}

test "the file has a line for each column and row" {
  table = refunds(["<30 | >9.5 and <=20 | late, damaged | refund"])
  expect encode(table) == saved_refunds and decode(saved_refunds) == table
}

test "a table reads back as it was" (drawn: List<Rule>) {
  table = Model(drawn).table
  expect decode(encode(table)) == table
}

test "a table of any columns reads back" (seed: u64) {
  table = Sample(seed).table()
  expect decode(encode(table)) == table
}

test "any decimal places and range read back" (places: Places, range: rules.Range) {
  table = Table {
    columns: [Column { name: "Amount", kind: :number(places, range) }],
    rows: [
      Row {
        cells: [if range == rules.Range {} { :anything } else { :range(range) }],
        outcome: "pay",
      },
    ],
  }

  if values.in_range(range) is none {
    expect decode(encode(table)) fails Problem { .. }
  } else {
    expect decode(encode(table)) == table
  }
}

test "any names that can be typed read back" (typed: Text) {
  name = notation.read_column_name(typed, []) catch _ { return }
  choices = notation.read_choice_names(typed) catch _ { return }
  table = Table {
    columns: [Column { name, kind: :choice(choices) }],
    rows: [Row { cells: [:one_of([0])], outcome: name }],
  }

  expect decode(encode(table)) == table
}

test "a mistake in the file is refused, with its place" {
  expect refusal("< 30", "< 30.5") == "row 1: Days: 30.5 isn't a whole number"
  expect refusal(`"< 30",`, "") == "row 1: it needs one cell for each column"
  expect refusal("refund", " ") == "row 1: the outcome can't be blank"
  expect refusal("Amount", "days") == "column 2: another column is called days"
  expect refusal(">= 0", "9..1") == "column 1: no value fits 9..1"
}

test "a field that a save would drop is refused" {
  expect refusal(`"outcome"`, `"note":"ask Kim","outcome"`).starts_with(`"rows[0].*": isn't known`)
}
