// Sets of one column's values, which are never empty. A range's ends are turned into its first and
// last value here, once, so that no search has to think about which ends are included.
import ./choices { Choices }
import ./rules { Cell, Column, End, Number, Places, Range, max_number }

pub data Span { first: Number, last: Number } where first <= last
pub type Values = span(Span) | choices(Choices)

const mixed_kinds = "a column's values are all numbers or all choices"

pub fn Values.has(self, value: Int) -> Bool {
  match self {
    :span(span) => span.first <= value <= span.last
    :choices(chosen) => chosen.listed.has(value)
  }
}

// Picks the first choice, or the number nearest to zero, which is at a range's end if it can be.
pub fn Values.example(self) -> Int {
  claim @has(result)

  match self {
    :span(span) => min(max(span.first, 0), span.last)
    :choices(chosen) => chosen.listed[0]
  }
}

fn span_of(first: Int, last: Int) -> Values? {
  if first <= last { :span(Span { first, last }) } else { none }
}

fn choices_of(take listed: List<Int>) -> Values? {
  if listed.is_empty() { none } else { :choices(Choices(listed)) }
}

fn first_in(range: Range) -> Int {
  end = range.low else return -max_number
  if end.is_included { end.value } else { end.value + 1 }
}

fn last_in(range: Range) -> Int {
  end = range.high else return max_number
  if end.is_included { end.value } else { end.value - 1 }
}

pub fn in_range(range: Range) -> Values? { span_of(first_in(range), last_in(range)) }

// Whether both cells are ranges, and some number comes after one and before the other.
pub fn has_hole_between(a: Cell, b: Cell) -> Bool {
  (:range(one), :range(other)) = (a, b) else return false
  last_in(one) + 1 < first_in(other) or last_in(other) + 1 < first_in(one)
}

pub fn allowed_by(column: Column) -> Values? {
  claim every value: Int {
    (result is some(values) and values.has(value)) == column.allows(value)
  }

  match column.kind {
    :number(_, allowed) => in_range(allowed)
    :choice(names) => choices_of(List.filled_by(names.size, at => at))
  }
}

// Returns none if the cell accepts no value that can occur in its column.
pub fn accepted_by(column: Column, cell: Cell) -> Values? {
  claim every value: Int {
    (result is some(values) and values.has(value)) == (column.allows(value) and cell.accepts(value))
  }

  allowed = try allowed_by(column)
  match cell {
    :anything => allowed
    :range(range) => allowed.shared_with(try in_range(range))
    :one_of(chosen) => allowed.shared_with(try choices_of(chosen))
  }
}

pub fn Values.shared_with(self, other: Values) -> Values? {
  claim every value: Int {
    (result is some(values) and values.has(value)) == (@has(value) and other.has(value))
  }

  match (self, other) {
    (:span(a), :span(b)) => span_of(max(a.first, b.first), min(a.last, b.last))
    (:choices(a), :choices(b)) => choices_of(a.listed.filter(choice => b.has(choice)))
    else => panic(mixed_kinds)
  }
}

pub fn Values.overlaps(self, other: Values) -> Bool {
  claim if not result {
    every value: Int { not (@has(value) and other.has(value)) }
  }

  match (self, other) {
    (:span(a), :span(b)) => a.first <= b.last and b.first <= a.last
    (:choices(a), :choices(b)) => a.overlaps(b)
    else => panic(mixed_kinds)
  }
}

pub fn Values.is_within(self, other: Values) -> Bool {
  claim if result {
    every value: Int {
      if @has(value) { other.has(value) }
    }
  }

  match (self, other) {
    (:span(a), :span(b)) => b.first <= a.first and a.last <= b.last
    (:choices(a), :choices(b)) => a.listed.all(choice => b.has(choice))
    else => panic(mixed_kinds)
  }
}

// Cuts these values into parts that are each wholly inside `other` or wholly outside it. Those
// outside come first, since a search is likelier to find a gap there.
pub fn Values.cut_by(self, other: Values) -> List<Values> {
  claim every value: Int {
    @has(value) == any part in result { part.has(value) }
  }

  claim every part in result {
    every a: Int, b: Int {
      if part.has(a) and part.has(b) { other.has(a) == other.has(b) }
    }
  }

  var parts = List<Values>()
  match (self, other) {
    (:span(a), :span(b)) => {
      if span_of(a.first, min(a.last, b.first - 1)) is some(below) { parts.push(below) }
      if span_of(max(a.first, b.last + 1), a.last) is some(above) { parts.push(above) }
    }
    (:choices(a), :choices(b)) => {
      if choices_of(a.listed.filter(choice => not b.has(choice))) is some(outside) {
        parts.push(outside)
      }
    }
    else => panic(mixed_kinds)
  }

  if @shared_with(other) is some(inside) { parts.push(inside) }
  parts
}

// Writes one end of a span. `outside` is the value next to it, which is used if it's rounder:
// people write "> 100" and not ">= 100.01".
fn end_at(inside: Number, outside: Number, places: Places) -> End {
  is_rounder = places > 0 and outside % 10 == 0
  End { value: if is_rounder { outside } else { inside }, is_included: not is_rounder }
}

// Returns a cell for these values, which leaves out the limits that the column sets anyway.
pub fn cell_for(column: Column, values: Values) -> Cell {
  claim every value: Int {
    if column.allows(value) { result.accepts(value) == values.has(value) }
  }

  allowed = allowed_by(column) else panic("a column that allows nothing is refused")
  if allowed.is_within(values) { return :anything }
  match (values, allowed, column.kind) {
    (:choices(chosen), _, _) => :one_of(chosen.listed)
    (:span(span), :span(whole), :number(places, _)) => {
      if span.first == span.last {
        only = End { value: span.first, is_included: true }
        return :range(Range { low: only, high: only })
      }

      var range = Range {}
      if span.first > whole.first { range.low = end_at(span.first, span.first - 1, places) }
      if span.last < whole.last { range.high = end_at(span.last, span.last + 1, places) }
      :range(range)
    }
    else => panic(mixed_kinds)
  }
}

// Returns the longest run of these values that has `kept` and none of `other`.
pub fn Values.apart_from(self, other: Values, kept: Int) -> Values {
  require @has(kept) and not other.has(kept)
  claim every value: Int {
    if result.has(value) { @has(value) and not other.has(value) }
  }

  @cut_by(other).first_where(part => part.has(kept)) else panic("a cut loses no value")
}
