const thirty_included = End { value: 30, is_included: true }
const thirty_excluded = End { value: 30, is_included: false }

fn members(range: Range) -> List<Int> { [29, 30, 31].filter(value => range.has(value)) }

test "a range has an end only if it was written as included" {
  expect members(Range { high: thirty_included }) == [29, 30]
  expect members(Range { high: thirty_excluded }) == [29]
  expect members(Range { low: thirty_included }) == [30, 31]
  expect members(Range { low: thirty_excluded }) == [31]
  expect members(Range { low: thirty_included, high: thirty_included }) == [30]
  expect members(Range {}) == [29, 30, 31]
}

test "a case has an allowed value for each column" {
  columns = [
    Column { name: "Days", kind: :number(0, Range { high: thirty_included }) },
    Column { name: "Opened", kind: :choice(["yes", "no"]) },
  ]
  expect is_case(columns, [30, 1])
  expect not is_case(columns, [31, 1]) and not is_case(columns, [30, 2])
  expect not is_case(columns, [30])
}

test "the first row that matches decides" {
  rows = [
    Row { cells: [:range(Range { high: thirty_included }), :one_of([0])], outcome: "refund" },
    Row { cells: [:anything, :one_of([0])], outcome: "credit" },
  ]
  expect outcome(rows, [30, 0]) == "refund"
  expect outcome(rows, [31, 0]) == "credit"
  expect outcome(rows, [30, 1]) is none
}
