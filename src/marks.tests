import ./conflicts { Conflict, find_conflicts }
import ./helpers { marked, refunds, row_of }
import ./notation

const exception = ["<= 30 | * | damaged, late | refund", "> 9 | > 5 | late, unwanted | deny"]

// Marks the exception, and then puts this in place of its first row.
fn changed_to(line: Str) -> Table {
  var table = marked(exception, [(1, 2, "Agreed")])
  table.rows[0] = row_of(table.columns, line)
  table
}

fn only_conflict(table: Table) -> Conflict {
  [conflict] = find_conflicts(table) else panic("there's one conflict")
  conflict
}

fn recorded(lines: [Str]) -> Text {
  table = marked(lines, [(1, 2, "")])
  notation.cell_texts(table.columns, table.marks[(0, 1)].cells).join(" | ")
}

test "a mark records what its rows share, as it was written" {
  expect recorded(exception) == "> 9 and <= 30 | > 5 | late"
  expect recorded(["< 30 | 5..9 | * | a", "<= 29 | > 5 and < 9 | * | b"])
    == "<= 29 | > 5 and < 9 | *"
  expect recorded(["<= 30 | > 5 | * | a", ">= 30 | >= 5 | late | b"]) == "30 | > 5 | late"
}

test "a conflict is open until it's marked, and stays meant if a row is narrowed" {
  expect only_conflict(refunds(exception)).standing == :unmarked
  line = each(exception[0], "20 | 7..8 | late | refund")
  expect only_conflict(changed_to(line)).standing == :meant("Agreed")
}

test "a row may grow where the other row doesn't reach" {
  expect only_conflict(changed_to("< 31 | >= 0 | late | refund")).standing == :meant("Agreed")
}

test "a conflict that has grown is open, with an example that the mark doesn't cover" {
  expect only_conflict(changed_to("<= 31 | * | late | refund"))
    == Conflict { first: 0, second: 1, example: [31, 501, 1], standing: :changed("Agreed") }
  expect only_conflict(changed_to("<= 30 | * | * | refund")).example == [10, 501, 2]
}

test "a new outcome in either row opens a conflict, even if the two are exchanged" {
  var table = changed_to(exception[0])
  (table.rows[0].outcome, table.rows[1].outcome) =
    each(("Refund", "deny"), ("refund", "ask"), ("deny", "refund"))
  expect only_conflict(table).standing == :changed("Agreed")
}

test "marking anew replaces the old mark" {
  var table = changed_to("40..50 | * | late | refund")
  add(edit table, (0, 1), "Again")
  expect only_conflict(table).standing == :meant("Again")
  table.rows[0] = row_of(table.columns, exception[0])
  expect only_conflict(table).standing == :changed("Again")
}
