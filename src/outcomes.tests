import ./conflicts { Standing, find_conflicts }
import ./helpers { marked, refunds }
import ./rows

// The first two rows are marked exceptions to the last.
fn exceptions(first: Str, second: Str, last: Str) -> Table {
  lines: List<Text> = ["1 | * | * | {first}", "2 | * | * | {second}", "* | * | * | {last}"]
  marked(lines.map(line => line[..]), [(1, 3, "a"), (2, 3, "b")])
}

fn standings(table: Table) -> List<Standing> {
  find_conflicts(table).map(conflict => conflict.standing)
}

test "only rows with exactly that outcome are renamed, and no choice is" {
  table = refunds(["1 | * | late | late", "2 | * | * | Late", "3 | * | * | too late"])
  expect renamed(table, "late", "slow")
    == refunds(["1 | * | late | slow", "2 | * | * | Late", "3 | * | * | too late"])
}

test "marks follow the name in either of their rows, and keep their reasons" {
  expect renamed(exceptions("a", "a", "b"), "a", "x") == exceptions("x", "x", "b")
  expect renamed(exceptions("a", "a", "b"), "b", "x") == exceptions("a", "a", "x")
}

test "a mark follows the name while its rows are swapped" {
  var table = exceptions("a", "b", "c")
  rows.exchange(edit table, 1, 2)
  table = renamed(table, "b", "x")
  expect standings(table) == [:meant("a"), :changed("b")]
  rows.exchange(edit table, 1, 2)
  expect table == exceptions("a", "x", "c")
}

test "a mark keeps the old name while its row has another outcome" {
  var table = exceptions("a", "a", "c")
  table.rows[0].outcome = each("b", "c")
  table = renamed(table, "a", "x")
  table.rows[0].outcome = "x"
  expect standings(table) == [:changed("a"), :meant("b")]
  table.rows[0].outcome = "a"
  expect table == exceptions("a", "x", "c")
}

test "renaming a row's edited outcome leaves its conflict open, unless it's put back" {
  var table = exceptions("a", "b", "c")
  table.rows[0].outcome = "edited"
  expect standings(renamed(table, "edited", "x")) == [:changed("a"), :meant("b")]
  expect renamed(table, "edited", "a") == exceptions("a", "b", "c")
}

test "a rename doesn't sign off a row that was edited to the new name" {
  var table = exceptions("a", "a", "c")
  table.rows[0].outcome = "x"
  expect standings(renamed(table, "a", "x")) == [:changed("a"), :changed("b")]
}

test "a name that's in use makes two outcomes one, and no mark follows it" {
  var typed = exceptions("a", "b", "c")
  typed.rows[0].outcome = "b"
  expect renamed(exceptions("a", "b", "c"), "a", "b") == typed

  var table = renamed(exceptions("a", "b", "c"), "a", "c")
  expect standings(table) == [:meant("b")]
  table.rows[0].outcome = "x"
  expect standings(table) == [:changed("a"), :meant("b")]
}
