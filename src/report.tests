import ./helpers { Model, Rule, marked, refunds }
import ./samples { Sample }

test "an export has the rules, an example of each, and the findings" {
  table = refunds(["<= 30 | * | * | refund", "> 20 | > 9.99 | * | deny", "5 | * | late | refund"])
  expect markdown(Review(table), "refunds.json") == """
    {banner}
    # refunds.json

    ## Rules

    The first row that matches a case decides its outcome.
    `*` means anything, and `5..9` includes both 5 and 9.

    | Row | Days  | Amount | Reason | Outcome |
    | --- | ----- | ------ | ------ | ------- |
    | 1   | <= 30 | *      | *      | refund  |
    | 2   | > 20  | > 9.99 | *      | deny    |
    | 3   | 5     | *      | late   | refund  |

    - **Days** takes whole numbers, >= 0.
    - **Amount** takes steps of 0.01, >= 0.
    - **Reason** takes damaged, late, unwanted.

    ## Examples

    Each of these cases is decided by the row that it names. A hidden row has none.

    | Row | Days | Amount | Reason  | Outcome |
    | --- | ---- | ------ | ------- | ------- |
    | 1   | 0    | 0.00   | damaged | refund  |
    | 2   | 31   | 10.00  | damaged | deny    |

    ## Findings

    1 conflict, 1 hidden row, 1 gap.

    - **Conflict:** Row 1 says "refund" where row 2 says "deny".
      Example: Days = 21, Amount = 10.00, Reason = damaged.
      Row 1 matches it first, so it gets "refund".

    - **Hidden:** Row 3 never applies, since earlier rows take all its cases.
      Example: Days = 5, Amount = 0.00, Reason = late.
      Row 1 matches it first, so it gets "refund".

    - **Gap:** No row covers Days >= 31; Amount < 10.
      Example: Days = 31, Amount = 0.00, Reason = damaged.
      No row matches it, so it has no outcome.

    """
}

test "an export has a meant conflict's example and reason" {
  table = marked(["<= 30 | * | * | refund", "* | * | * | deny"], [(1, 2, "See *policy* #4")])
  expect findings_section(Review(table)) == """
    ## Findings

    0 conflicts, 0 hidden rows, 0 gaps, 1 meant.

    - **Meant:** Row 1 says "refund" where row 2 says "deny".
      Example: Days = 0, Amount = 0.00, Reason = damaged.
      Row 1 matches it first, so it gets "refund".
      Reason given: See \\*policy\\* \\#4

    """
}

test "the user's words can't break the table or become markup" {
  expect escape("a|b <i>*é*</i> <= 5") == `a\|b \<i>\*é\*\</i> <= 5`
}

test "each example, read back from its text, is decided by its row" (drawn: List<Rule>) {
  model = Model(drawn)
  for line in examples_section(Review(model.table)).lines()[6..] {
    cells = line.split('|').map(cell => cell.trim())
    [_, row, count, color, weight, verdict, _] = cells else panic("a line has five cells")
    case = [count.to_int(), ["red", "green", "blue"].find(color), weight.replace(".", "").to_int()]
    first = model.first_fit(case.map(value => value else panic("it's a value")))
      else panic("no rule fits")
    expect row == "{first + 1}" and verdict == "{model.rules[first].verdict}"
  }
}

// Returns the cells of each row of the table in a section.
fn rows_in(section: Str) -> List<List<Text>> {
  lines = section.lines().filter(line => line.starts_with("| "))
  lines[2..].map(line => line[2..line.size - 2].split_text(" | ").map(cell => copy cell.trim()))
}

test "an export of any table has its rows, true examples and every finding" (seed: u64) {
  sample = Sample(seed)
  checked = Review(sample.table())
  document = markdown(checked, "rules.json")
  [_, rules_text, examples_text, findings_text] =
    document.split_text("\n## ") else panic("it has three sections")

  rows = rows_in(rules_text)
  expect rows.size == sample.lines.size
  for row, cells in rows {
    line = sample.lines[row]
    expect cells[0] == "{row + 1}" and cells[sample.headings.size + 1] == line.outcome
    for at, heading in sample.headings {
      expect heading.is_same_cell(cells[at + 1], line.cells[at])
    }
  }

  examples = rows_in(examples_text)
  expect examples.size == rows.size - findings_text.count("**Hidden:**")
  for cells in examples {
    case = cells[1..cells.size - 1]
    for at, heading in sample.headings { expect heading.allows(case[at]) }
    first = sample.first_fit(case) else panic("no row matches {case}")
    expect cells[0] == "{first + 1}" and cells.last() == sample.lines[first].outcome
  }

  for finding in checked.findings() {
    lines = [wording.headline(checked.table, finding)] + wording.evidence(checked.table, finding)
    expect findings_text.contains(lines.join("\n  "))
  }
}
