import ./helpers { refunds }

fn described(table: Table) -> List<Text> {
  Review(table).findings().flat_map(finding => {
    ["{kind_name(finding)}: {headline(table, finding)}"] + evidence(table, finding)
  })
}

test "each kind of finding is described, with its example" {
  table = refunds([
    "<= 30 | * | damaged | refund",
    "<= 30 | * | late | refund",
    "30 | > 100 | late | deny",
    "> 30 | * | * | deny",
  ])
  expect summary(Review(table)) == "1 conflict, 1 hidden row, 1 gap"
  expect described(table) == [
    `Conflict: Row 2 says "refund" where row 3 says "deny".`,
    "Example: Days = 30, Amount = 100.01, Reason = late.",
    `Row 2 matches it first, so it gets "refund".`,
    "Hidden: Row 3 never applies, since earlier rows take all its cases.",
    "Example: Days = 30, Amount = 100.01, Reason = late.",
    `Row 2 matches it first, so it gets "refund".`,
    "Gap: No row covers Days <= 30; Reason: unwanted.",
    "Example: Days = 0, Amount = 0.00, Reason = unwanted.",
    "No row matches it, so it has no outcome.",
    "Merge: Rows 1 and 2 can be one row.",
    "The new row covers Days <= 30; Reason: damaged, late.",
    "No case's outcome would change.",
  ]
}

test "a conflict's example names the row that really decides it" {
  table = refunds(["0 | * | * | credit", "< 9 | * | * | refund", "* | * | * | deny"])
  conflict = Review(table).conflicts[2]
  expect (conflict.first, conflict.second) == (1, 2)
  expect evidence(table, :conflict(conflict))[1] == `Row 1 matches it first, so it gets "credit".`
}

test "a list of gaps that's cut short says so" {
  lines = List.filled_by(100, at => "{2 * at + 1} | * | * | outcome {at}")
  checked = Review(refunds(lines.map(line => line[..])))
  expect summary(checked) == "0 conflicts, 0 hidden rows, over 100 gaps"
  expect checked.findings().last() == :more_gaps
}
