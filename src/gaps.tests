import ./helpers { Model, Rule, all_cases, refunds }
import ./notation { cell_texts }

fn gaps_in(lines: [Str]) -> List<Text> {
  table = refunds(lines)
  find_gaps(table, 100).listed.map(gap => cell_texts(table.columns, gap.cells).join(" | "))
}

test "an end that both rows leave out is a gap" {
  expect gaps_in(["< 30 | * | * | refund", "> 30 | * | * | deny"]) == ["30 | * | *"]
  expect gaps_in(["< 30 | * | * | refund", ">= 30 | * | * | deny"]).is_empty()
}

test "what lies between two numbers depends on the column's decimal places" {
  expect gaps_in(["<= 30 | * | * | refund", ">= 31 | * | * | deny"]).is_empty()
  expect gaps_in(["* | <= 30 | * | refund", "* | >= 31 | * | deny"]) == ["* | > 30 and < 31 | *"]
}

test "a value that the column rules out isn't a gap" {
  expect gaps_in(["0..30 | * | * | refund", "> 30 | >= 0 | * | deny"]).is_empty()
}

test "a gap isn't cut up by rows that don't bound it" {
  rows = ["< 9 | * | damaged | a", ">= 9 | < 5 | damaged | b", ">= 9 | >= 5 | damaged | c"]
  expect gaps_in(rows) == ["* | * | late, unwanted"]
}

test "an empty table is one gap, even with no columns" {
  expect gaps_in([]) == ["* | * | *"]
  expect find_gaps(Table {}, 1)
    == Gaps { listed: [Gap { cells: [], example: [] }], has_more: false }
}

test "a list that's cut short says so" {
  table = refunds(["1 | * | * | a", "3 | * | * | a"])
  expect find_gaps(table, 2).has_more and not find_gaps(table, 3).has_more
}

test "the gaps hold just the cases that no rule fits" (drawn: List<Rule>) {
  model = Model(drawn)
  gaps = find_gaps(model.table, 1000)
  expect not gaps.has_more
  for gap in gaps.listed { expect model.first_fit(gap.example) is none }
  for case in all_cases() {
    expect (model.first_fit(case) is none) == gaps.listed.any(gap => matches(gap.cells, case))
  }
}
