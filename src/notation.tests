import ./rules { max_number }
import ./samples { is_in_range, steps_text }

const days = Column {
  name: "Days",
  kind: :number(0, Range { low: End { value: 0, is_included: true } }),
}

const amount = Column { name: "Amount", kind: :number(2, Range {}) }
const reason = Column { name: "Reason", kind: :choice(["damaged", "wrong item", "unwanted"]) }

// Returns the amounts near 10 and 20 that a cell accepts.
fn accepted(text: Str) -> List<Text> {
  cell = read_cell(amount, text)
  amounts: List<Text> = ["9.99", "10", "10.01", "19.99", "20", "20.01"]
  amounts.filter(value => cell.accepts(read_value(amount, value)))
}

fn refusal(column: Column, text: Str) -> Text {
  _ = read_cell(column, text) catch e { return e.message }
  "accepted"
}

test "each end means what it says" {
  expect accepted("< 10") == ["9.99"]
  expect accepted("<=10") == ["9.99", "10"]
  expect accepted(">20") == ["20.01"]
  expect accepted(">= 20") == ["20", "20.01"]
  expect accepted("10") == ["10"]
  expect accepted("10 .. 20") == ["10", "10.01", "19.99", "20"]
  expect accepted("> 10 and < 20") == ["10.01", "19.99"]
  expect accepted("<= 20 AND > 10.000") == ["10.01", "19.99", "20"]
  expect accepted("*").size == 6 and accepted(" ").size == 6
}

test "a number is never rounded" {
  expect refusal(amount, "< 10.005") == "10.005 has more than 2 decimal places"
  expect refusal(days, "<= 30.5") == "30.5 isn't a whole number"
  expect refusal(days, "< 1000000000000000000") == "1000000000000000000 is too large"
  expect refusal(amount, "< 99999999999999999999") == "99999999999999999999 is too large"
  expect read_value(days, "999999999999999999") == max_number
}

test "text that could mean two things is refused" {
  text =
    each("0...5", "1,000", "1e3", "5..", "..5", "=< 5", "<> 5", "<== 5", "--5", "1-5", "> 1 and 5")
  expect refusal(amount, text) != "accepted"
  expect refusal(amount, "> 1 and > 2") == "a range has only one low end and one high end"
}

test "a cell that can't match is refused" {
  text = each("20..10", "> 3 and < 4", "< 0")
  expect refusal(days, text) == "no value fits {text}, since the column takes whole numbers, >= 0"
}

test "choices are read in any case and order" {
  expect cell_text(reason, read_cell(reason, "Unwanted,damaged , DAMAGED")) == "damaged, unwanted"
  expect refusal(reason, "late") == `"late" isn't one of: damaged, wrong item, unwanted`
}

test "a case's value has to be one that the column takes" {
  expect read_value(days, "-1") fails Problem { message: "the column takes whole numbers, >= 0" }
  expect read_value(reason, "*") fails Problem { .. }
  expect value_text(amount, read_value(amount, "-0.5")) == "-0.50"
}

test "a column's choices are distinct names" {
  expect read_choice_names(" yes, no way ") == ["yes", "no way"]
  expect read_choice_names(each("", "a,,b", "a, A", "a, *", "a\x1b")) fails Problem { .. }
}

test "any range reads back with the same ends" (range: Range, places: Places) {
  expect read_range(range_text(range, places), places) == range
}

// Returns these numbers, their neighbors and the extremes.
fn around(a: Number, b: Number) -> List<Int> {
  [a - 1, a, a + 1, b - 1, b, b + 1, -max_number, max_number]
}

type Space = Int where 0 <= it <= 2

test "any range that's typed is accepted, as the comparisons that were written" (
  a: Number,
  b: Number,
  places: Places,
  space: Space,
) {
  (low, high) = (steps_text(a, places), steps_text(b, places))
  var ranges: List<Text> = [low, "{low}..{high}"]
  for over in [">", ">="] {
    for under in ["<", "<="] {
      ranges.append(["{over} {low}", "{under} {high}"])
      ranges.append(["{over} {low} and {under} {high}", "{under} {high} and {over} {low}"])
    }
  }

  for written in ranges {
    range = read_range(written.replace("..", " .. ").replace(" ", " ".repeat(space)), places)
    for value in around(a, b) {
      expect range.has(value) == is_in_range(steps_text(value, places), written)
    }
  }
}

test "any range is written as the comparisons that it makes" (range: Range, places: Places) {
  written = range_text(range, places)
  for value in around(range.low?.value else 0, range.high?.value else 0) {
    expect is_in_range(steps_text(value, places), written) == range.has(value)
  }
}

test "any text is a cell that reads back, or is refused" (text: Text) {
  for column in [days, amount, reason] {
    cell = read_cell(column, text) catch _ { continue }
    expect read_cell(column, cell_text(column, cell)) == cell
  }
}
