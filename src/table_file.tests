import ./conflicts { find_conflicts }
import ./helpers { Model, Rule, marked, refunds }
import ./marks
import ./rules
import ./samples { Sample }
import ./values

const saved_refunds = """
  \{
    "columns": [
      \{"kind":"number","name":"Days","decimal_places":0,"allowed":">= 0"},
      \{"kind":"number","name":"Amount","decimal_places":2,"allowed":">= 0"},
      \{"kind":"choice","name":"Reason","choices":"damaged, late, unwanted"}
    ],
    "rows": [
      \{"cells":["< 30","> 9.50 and <= 20","damaged, late"],"outcome":"refund"}
    ]
  }

  """

fn refusal(from: Str, to: Str) -> Text {
  _ = decode(saved_refunds.replace(from, to)) catch e { return e.message }
  "accepted"
}

test "the file has a line for each column and row" {
  table = refunds(["<30 | >9.5 and <=20 | late, damaged | refund"])
  expect encode(table) == saved_refunds and decode(saved_refunds).table == table
}

test "a table reads back as it was" (drawn: List<Rule>) {
  table = Model(drawn).table
  expect decode(encode(table)).table == table
}

test "a table of any columns reads back" (seed: u64) {
  table = Sample(seed).table()
  expect decode(encode(table)).table == table
}

test "any decimal places and range read back" (places: Places, range: rules.Range) {
  table = Table {
    columns: [Column { name: "Amount", kind: :number(places, range) }],
    rows: [
      Row {
        cells: [if range == rules.Range {} { :anything } else { :range(range) }],
        outcome: "pay",
      },
    ],
  }

  if values.in_range(range) is none {
    expect decode(encode(table)) fails Problem { .. }
  } else {
    expect decode(encode(table)).table == table
  }
}

test "any names that can be typed read back" (typed: Text) {
  name = notation.read_column_name(typed, []) catch _ { return }
  choices = notation.read_choice_names(typed) catch _ { return }
  table = Table {
    columns: [Column { name, kind: :choice(choices) }],
    rows: [Row { cells: [:one_of([0])], outcome: name }],
  }

  expect decode(encode(table)).table == table
}

test "a mistake in the file is refused, with its place" {
  expect refusal("< 30", "< 30.5") == "row 1: Days: 30.5 isn't a whole number"
  expect refusal(`"< 30",`, "") == "row 1: it needs one cell for each column"
  expect refusal("refund", " ") == "row 1: the outcome can't be blank"
  expect refusal("Amount", "days") == "column 2: another column is called days"
  expect refusal(">= 0", "9..1") == "column 1: no value fits 9..1"
}

test "a field that a save would drop is refused" {
  expect refusal(`"outcome"`, `"note":"ask Kim","outcome"`).starts_with(`"rows[0].*": isn't known`)
}

fn with_a_mark() -> Table {
  marked(["<= 30 | * | * | a", "99 | * | * | c", "* | * | late | b"], [(1, 3, `It's "fine"`)])
}

const first_row = `{"cells":["<= 30","*","*"],"outcome":"a","id":1}`
const plain_row = `{"cells":["99","*","*"],"outcome":"c"}`
const last_row = `{"cells":["*","*","late"],"outcome":"b","id":3}`

const saved_mark = `{"row_ids":[1,3],"outcomes":["a","b"],`
  + `"conditions":{"Days":"<= 30","Reason":"late"},"reason":"It's \"fine\""}`

fn file_of(rows: [Str], saved_marks: [Str] = [saved_mark]) -> Text {
  saved_refunds.cut_text(`"rows"`).0
    + "\"rows\": [\n    {rows.join(",\n    ")}\n  ],\n"
    + "  \"marks\": [\n    {saved_marks.join(",\n    ")}\n  ]\n}\n"
}

test "a mark has a line of its own, and just its rows get ids" {
  text = file_of([first_row, plain_row, last_row])
  expect encode(with_a_mark()) == text and decode(text) == Contents { table: with_a_mark() }
}

test "any table's marks read back, with any reason that can be typed" (seed: u64, typed: Text) {
  reason = notation.read_reason(typed) catch _ { return }
  var table = Sample(seed).table()
  for found in find_conflicts(table) { marks.add(edit table, (found.first, found.second), reason) }
  expect decode(encode(table)) == Contents { table }
}

fn standings(text: Str) -> List<conflicts.Standing> {
  find_conflicts(decode(text).table).map(conflict => conflict.standing)
}

test "marks follow rows that are added, copied, moved or changed by hand" {
  reason = `It's "fine"`
  expect standings(file_of([plain_row, first_row, last_row])) == [:unmarked, :meant(reason)]
  expect standings(file_of([first_row, first_row, last_row])) == [:meant(reason), :unmarked]
  expect standings(file_of([last_row, first_row])) == [:changed(reason)]
  expect standings(file_of([first_row.replace("30", "29"), last_row])) == [:meant(reason)]
  expect standings(file_of([first_row.replace("30", "31"), last_row])) == [:changed(reason)]
}

test "a row that's deleted by hand doesn't leave its marks to the next one" {
  contents = decode(file_of([`{"cells":["5","*","*"],"outcome":"a"}`, plain_row, last_row]))
  expect contents.table.marks.is_empty() and contents.lost_marks == 1
}

test "a mark goes if a column that's changed by hand can't keep it" {
  text = file_of([first_row.replace("<= 30", "*"), last_row])
  (from, to) = each((`"name":"Days"`, `"name":"Weeks"`), (">= 0", "> 30"))
  contents = decode(text.replace(from, to))
  expect contents.table.marks.is_empty() and contents.lost_marks == 1
  expect decode(text.replace("Amount", "Price").replace(`:"Days"`, `:"DAYS"`)).lost_marks == 0
}

test "a mistake in a mark is refused, with its place" {
  (from, to, message) = each(
    ("[1,3]", "[1,3]", "mark 2: its rows already have a mark"),
    ("[1,3]", "[3,1]", "mark 2: its rows already have a mark"),
    ("[1,3]", "[1,1]", "mark 2: it needs two different rows"),
    ("It's", `\u001b`, "mark 2: the reason can't have control characters"),
  )
  text = file_of([first_row, last_row], [saved_mark, saved_mark.replace(from, to)])
  _ = decode(text) catch e {
    expect e.message == message
    return
  }

  panic("it was accepted")
}
