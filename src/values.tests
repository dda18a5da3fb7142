const days = Column { name: "Days", kind: :number(0, Range {}) }

fn span(first: Int, last: Int) -> Values { :span(Span { first, last }) }

fn chosen(listed: [Int]) -> Values { :choices(Choices(listed)) }

fn between(low: Int, high: Int, is_included: Bool) -> Cell {
  :range(Range { low: End { value: low, is_included }, high: End { value: high, is_included } })
}

test "an end that's left out moves the span in by one step" {
  expect accepted_by(days, between(3, 6, true)) == span(3, 6)
  expect accepted_by(days, between(3, 6, false)) == span(4, 5)
  expect accepted_by(days, between(3, 4, false)) is none
}

test "nothing lies beyond the largest number" {
  beyond = Range { low: End { value: max_number, is_included: false } }
  expect accepted_by(days, :range(beyond)) is none
}

test "spans overlap if they share an end, and not if they only touch" {
  expect span(1, 5).overlaps(span(5, 9)) and not span(1, 5).overlaps(span(6, 9))
}

test "a cut separates what's inside from what's outside" {
  expect span(1, 9).cut_by(span(4, 5)) == [span(1, 3), span(6, 9), span(4, 5)]
  expect chosen([0, 1, 2]).cut_by(chosen([1])) == [chosen([0, 2]), chosen([1])]
}

test "an example is as near to zero as it can be" {
  expect [span(-9, -2), span(-9, 9), span(2, 9)].map(values => values.example()) == [-2, 0, 2]
}
