import ./values { Span }

fn box(left: Int, right: Int, bottom: Int, top: Int) -> Region {
  sides: List<Values> = [
    :span(Span { first: left, last: right }),
    :span(Span { first: bottom, last: top }),
  ]
  Region { sides: Frozen.of(sides) }
}

// No two of these make a box, but together they cover all of 1..3 by 1..3 except its middle.
fn pinwheel() -> List<Region> {
  [box(1, 2, 1, 1), box(3, 3, 1, 2), box(2, 3, 3, 3), box(1, 1, 2, 3)]
}

test "a hole that several covers leave between them is found" {
  expect uncovered(box(1, 3, 1, 3), pinwheel(), 9) == [box(2, 2, 2, 2)]
  expect find_uncovered(box(1, 3, 1, 3), pinwheel()) == [2, 2]
}

test "covers can fill a region together" {
  expect find_uncovered(box(1, 3, 1, 3), pinwheel() + [box(2, 2, 2, 2)]) is none
}

test "the search stops at its limit" {
  expect uncovered(box(1, 3, 1, 3), [box(2, 2, 2, 2)], 9).size == 4
  expect uncovered(box(1, 3, 1, 3), [box(2, 2, 2, 2)], 3).size == 3
}

test "regions share a case only if they do in every column" {
  expect box(1, 5, 1, 5).shared_with(box(5, 9, 3, 9)) == box(5, 5, 3, 5)
  expect box(1, 5, 1, 5).shared_with(box(5, 9, 6, 9)) is none
}
