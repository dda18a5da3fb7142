import ./helpers { marked, refunds }
import ./samples { Sample }

fn described(table: Table) -> List<Text> {
  Review(table).findings().flat_map(finding => {
    ["{kind_name(finding)}: {headline(table, finding)}"] + evidence(table, finding)
  })
}

test "each kind of finding is described, with its example" {
  table = refunds([
    "<= 30 | * | damaged | refund",
    "<= 30 | * | late | refund",
    "30 | > 100 | late | deny",
    "> 30 | * | * | deny",
  ])
  expect summary(Review(table)) == "1 conflict, 1 hidden row, 1 gap"
  expect described(table) == [
    `Conflict: Row 2 says "refund" where row 3 says "deny".`,
    "Example: Days = 30, Amount = 100.01, Reason = late.",
    `Row 2 matches it first, so it gets "refund".`,
    "Hidden: Row 3 never applies, since earlier rows take all its cases.",
    "Example: Days = 30, Amount = 100.01, Reason = late.",
    `Row 2 matches it first, so it gets "refund".`,
    "Gap: No row covers Days <= 30; Reason: unwanted.",
    "Example: Days = 0, Amount = 0.00, Reason = unwanted.",
    "No row matches it, so it has no outcome.",
    "Merge: Rows 1 and 2 can be one row.",
    "The new row covers Days <= 30; Reason: damaged, late.",
    "No case's outcome would change.",
  ]
}

test "a conflict's example names the row that really decides it" {
  table = refunds(["0 | * | * | credit", "< 9 | * | * | refund", "* | * | * | deny"])
  conflict = Review(table).conflicts[2]
  expect (conflict.first, conflict.second) == (1, 2)
  expect evidence(table, :conflict(conflict))[1] == `Row 1 matches it first, so it gets "credit".`
}

test "meant conflicts come last with their reasons, and a changed one says so" {
  lines = ["1 | * | * | a", "2 | * | * | a", "< 9 | * | * | b"]
  var table = marked(lines, [(1, 3, "Agreed"), (2, 3, "")])
  expect summary(Review(table)) == "0 conflicts, 0 hidden rows, 1 gap, 2 meant"
  expect Review(table).findings().map(finding => copy kind_name(finding))
    == ["Gap", "Merge", "Meant", "Meant"]
  expect described(table).last_items(8) == [
    `Meant: Row 1 says "a" where row 3 says "b".`,
    "Example: Days = 1, Amount = 0.00, Reason = damaged.",
    `Row 1 matches it first, so it gets "a".`,
    "Reason given: Agreed",
    `Meant: Row 2 says "a" where row 3 says "b".`,
    "Example: Days = 2, Amount = 0.00, Reason = damaged.",
    `Row 2 matches it first, so it gets "a".`,
    "No reason was given.",
  ]

  table.rows[2].outcome = "c"
  expect summary(Review(table)) == "2 conflicts, 0 hidden rows, 1 gap"
  expect described(table)[3] == "Changed since it was marked. Old reason: Agreed"
  expect described(table)[7] == "Changed since it was marked. No reason was given."
}

test "a list of gaps that's cut short says so" {
  lines = List.filled_by(100, at => "{2 * at + 1} | * | * | outcome {at}")
  checked = Review(refunds(lines.map(line => line[..])))
  expect summary(checked) == "0 conflicts, 0 hidden rows, over 100 gaps"
  expect checked.findings().last() == :more_gaps
  expect described(checked.table).last()
    == "Gap: There are more gaps, which will be listed as these are filled."
}

// The tests below read each printed finding back, and check it against the rows as they were typed.
data Printed { headline: Text, evidence: List<Text> }

fn printed(sample: Sample, kind: Str) -> List<Printed> {
  table = sample.table()
  Review(table).findings().filter(finding => kind_name(finding) == kind).map(finding => {
    Printed { headline: headline(table, finding), evidence: evidence(table, finding) }
  })
}

fn between(text: Str, start: Str, end: Str) -> Text {
  text.strip_prefix(start)?.strip_suffix(end) else panic("{text} isn't worded as expected")
}

// Returns the rows that a headline names, counted from 0.
fn Printed.rows(self) -> List<Int> {
  @headline.words().filter_map(word => word.to_int()).map(number => number - 1)
}

fn decision(sample: Sample, case: [Text]) -> Text {
  row = sample.first_fit(case) else return "No row matches it, so it has no outcome."
  "Row {row + 1} matches it first, so it gets \"{sample.lines[row].outcome}\"."
}

// Returns the example, after checking what's said to happen to it.
fn Printed.example(self, sample: Sample) -> List<Text> {
  case = sample.read_case(between(@evidence[0], "Example: ", "."))
  expect @evidence[1] == decision(sample, case)
  case
}

test "drawn tables have every kind of finding, even the wide ones" {
  wide = List.filled_by(40, seed => Sample(u64(seed))).filter(sample => sample.headings.size > 5)
  kind = each("Conflict", "Hidden", "Gap", "Merge")
  expect wide.any(sample => not printed(sample, kind).is_empty())
}

test "every conflict is printed, with an example that matches both rows" (seed: u64) {
  sample = Sample(seed)
  var headlines = List<Text>()
  for first, a in sample.lines {
    for second, b in sample.lines {
      if first < second and a.outcome != b.outcome and sample.share_a_case(a.cells, b.cells) {
        headlines.push(
          "Row {first + 1} says \"{a.outcome}\" where row {second + 1} says \"{b.outcome}\"."
        )
      }
    }
  }

  conflicts = printed(sample, "Conflict")
  expect conflicts.map(conflict => conflict.headline) == headlines
  for conflict in conflicts {
    case = conflict.example(sample)
    expect conflict.rows().all(row => sample.fits(case, sample.lines[row].cells))
  }
}

test "the printed gaps have just the cases that no row matches, and their examples" (seed: u64) {
  sample = Sample(seed)
  var gaps = List<List<Text>>()
  for gap in printed(sample, "Gap") {
    if gap.headline.starts_with("There are more gaps") { return }
    cells = sample.read_conditions(between(gap.headline, "No row covers ", "."))
    case = gap.example(sample)
    expect sample.fits(case, cells) and sample.first_fit(case) is none
    expect not sample.lines.any(line => sample.share_a_case(line.cells, cells))
    gaps.push(cells)
  }

  for case in sample.some_cases(seed) {
    expect (sample.first_fit(case) is none) == gaps.any(cells => sample.fits(case, cells))
  }
}

test "a hidden row's printed example matches it, and goes to an earlier row" (seed: u64) {
  sample = Sample(seed)
  deciders = sample.some_cases(seed).filter_map(case => sample.first_fit(case))
  for hidden in printed(sample, "Hidden") {
    (row, case) = (hidden.rows()[0], hidden.example(sample))
    expect sample.fits(case, sample.lines[row].cells) and sample.first_fit(case) != row
    expect not deciders.any(decider => decider == row)
  }
}

test "a merge's printed conditions take in just what its two rows do" (seed: u64) {
  sample = Sample(seed)
  for merge in printed(sample, "Merge") {
    cells = sample.read_conditions(between(merge.evidence[0], "The new row covers ", "."))
    lines = merge.rows().map(row => sample.lines[row])
    expect lines.size == 2 and lines[0].outcome == lines[1].outcome
    for at, heading in sample.headings {
      for value in heading.probes {
        expect heading.fits(value, cells[at])
          == lines.any(line => heading.fits(value, line.cells[at]))
      }
    }
  }
}

test "the summary counts the findings that are listed" (seed: u64) {
  sample = Sample(seed)
  counts = summary(Review(sample.table())).words().filter_map(word => word.to_int())
  listed = ["Conflict", "Hidden", "Gap"].map(kind => printed(sample, kind))
  expect counts == listed.map(found => {
    Int(found.count(one => not one.headline.starts_with("There are more gaps")))
  })
}
