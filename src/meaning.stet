// What a typed range means, for the claims about reading one. It never builds a Range, so it can't
// share a slip with the code that does. A value is counted in its column's smallest step.
import decimal
import unicode
import ./rules { Cell, Column }

// std reads a number exactly or not at all.
pub spec fn number_in(text: Str, places: Int) -> Int? { decimal.read(unicode.trim(text), places) }

// Whether a value passes one comparison, such as "< 30".
pub spec fn passes(value: Int, comparison: Str, places: Int) -> Bool {
  text = unicode.trim(comparison)
  if text.strip_prefix("<=") is some(rest) {
    number_in(rest, places) is some(end) and value <= end
  } else if text.strip_prefix(">=") is some(rest) {
    number_in(rest, places) is some(end) and value >= end
  } else if text.strip_prefix("<") is some(rest) {
    number_in(rest, places) is some(end) and value < end
  } else if text.strip_prefix(">") is some(rest) {
    number_in(rest, places) is some(end) and value > end
  } else {
    false
  }
}

// Whether a value is in a range such as "*", "> 5 and <= 9", "5..9" or "5".
pub spec fn is_in_written(value: Int, written: Str, places: Int) -> Bool {
  text = unicode.trim(written)
  if text == "" or text == "*" { return true }
  if text.starts_with("<") or text.starts_with(">") {
    return every part in text.lower_ascii().split_text("and") { passes(value, part, places) }
  }

  (first, some(last)) = text.cut_text("..") else return number_in(text, places) == value
  number_in(first, places) is some(low)
    and number_in(last, places) is some(high)
    and low <= value <= high
}

// A cell in a column of numbers accepts just what its text says. This says nothing of choices.
pub spec fn is_read_as(column: Column, written: Str, cell: Cell) -> Bool {
  :number(places, _) = column.kind else return true
  every value: Int { cell.accepts(value) == is_in_written(value, written, places) }
}

// A column of numbers whose range of possible values is just what this text says.
pub spec fn is_limited_to(column: Column, written: Str) -> Bool {
  :number(places, allowed) = column.kind else return false
  every value: Int { allowed.has(value) == is_in_written(value, written, places) }
}

// Whether two counts, in columns with these decimal places, are the same number.
pub spec fn is_same_number(count: Int, places: Int, other: Int, other_places: Int) -> Bool {
  count * pow10(other_places - places) == other * pow10(places - other_places)
}
