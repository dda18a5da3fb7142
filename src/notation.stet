// How cells, values and columns are written, on the screen, in the file and in an export.
import decimal
import unicode
import ./meaning { is_in_written, is_read_as, is_same_number, number_in, passes }
import ./rules { Cell, Column, End, Number, Places, Range }
import ./values

pub const anything_text = "*"

// Why some text was refused, in words for the user.
pub data Problem { message: Text }

pub fn problem(take message: Text) -> Problem { Problem { message } }

// Reads one line of the user's own words. `what` is for the message.
fn read_words(text: Str, what: Str) -> Text {
  words = unicode.trim(text)
  if words.chars.any(char => char.is_unsafe_to_print()) {
    fail problem("{what} can't have control characters")
  }

  words
}

// Reads the name of a column or a choice, or an outcome.
fn read_name(text: Str, what: Str) -> Text {
  name = read_words(text, what)
  if name.is_empty() { fail problem("{what} can't be blank") }
  name
}

pub fn is_same_name(a: Str, b: Str) -> Bool {
  claim result == (unicode.name_key(a) == unicode.name_key(b))

  a == b or unicode.name_key(a) == unicode.name_key(b)
}

// Finds a name, whatever its case. Comparing that way is slow, and most names are spelled exactly,
// so that's tried first.
pub fn find_name(names: [Text], name: Str) -> Size? {
  names.find_where(other => other == name) else names.find_where(other => is_same_name(other, name))
}

pub spec fn are_distinct(names: [Text]) -> Bool {
  every i in 0..names.size {
    every j in 0..names.size {
      i == j or unicode.name_key(names[i]) != unicode.name_key(names[j])
    }
  }
}

pub fn read_outcome(text: Str) -> Text { read_name(text, "the outcome") }

pub fn read_reason(text: Str) -> Text { read_words(text, "the reason") }

pub fn read_column_name(text: Str, others: [Column]) -> Text {
  name = read_name(text, "the name")
  if others.any(other => is_same_name(other.name, name)) {
    fail problem("another column is called {name}")
  }

  name
}

fn is_digits(text: Str) -> Bool {
  not text.is_empty() and text.bytes.all(byte => byte.is_digit())
}

fn too_fine(number: Str, places: Places) -> Problem {
  if places == 0 { return problem("{number} isn't a whole number") }
  problem("{number} has more than {places.with_noun("decimal place", "decimal places")}")
}

fn too_large(number: Str) -> Problem { problem("{number} is too large") }

// A number is refused, and never rounded, if it's finer than its column.
fn read_number(written: Str, places: Places) -> Number {
  claim if succeeds { number_in(written, places) == result }

  text = unicode.trim(written)
  if text.is_empty() { fail problem("a number is missing") }

  // Both sides of a point need a digit, or 0...5 would be read as 0 to .5.
  (whole, after_point) = text.trim_prefix("-").cut('.')
  fraction = after_point else "0"
  if not (is_digits(whole) and is_digits(fraction)) { fail problem("\"{text}\" isn't a number") }
  if fraction.size > places and fraction.bytes[places..].any(digit => digit != '0') {
    fail too_fine(text, places)
  }

  steps = decimal.read(text, places) else fail too_large(text)
  Number.of(steps) else fail too_large(text)
}

// Counts the same number in other steps, or refuses it as `read_number` would.
pub fn rescale(number: Number, from: Places, to: Places) -> Number {
  claim if succeeds { is_same_number(number, from, result, to) }

  if decimal.from_digits(number, -from, to) is some(steps) and Number.of(steps) is some(same) {
    return same
  }

  text = number_text(number, from)
  fail if to < from { too_fine(text, to) } else { too_large(text) }
}

fn number_text(number: Int, places: Places) -> Text {
  text = decimal.text(number, places)
  text.trim_suffix(".{"0".repeat(places)}")
}

// Reads one end, such as "<= 30", into the range.
fn read_comparison(written: Str, places: Places, edit range: Range) {
  claim every value: Int {
    if succeeds {
      range.has(value) == ((old range).has(value) and passes(value, written, places))
    }
  }

  text = unicode.trim(written)
  is_low = text.starts_with(">")
  rest = text.strip_prefix(if is_low { ">" } else { "<" })
    else fail problem("each end starts with <, <=, > or >=")
  edit end = if is_low { range.low } else { range.high }
  if end is not none {
    fail problem("a range has only one low end and one high end")
  }

  end = End {
    value: read_number(rest.trim_prefix("="), places),
    is_included: rest.starts_with("="),
  }
}

// Reads "5", "10..20", "< 5" or "> 10 and <= 20". The range for "*" has no ends.
pub fn read_range(written: Str, places: Places) -> Range {
  // The range has just the values that pass the comparisons as they were typed.
  claim every value: Int {
    if succeeds { result.has(value) == is_in_written(value, written, places) }
  }

  text = unicode.trim(written)
  if is_anything(text) { return Range {} }
  if text.starts_with("<") or text.starts_with(">") {
    var range = Range {}
    lowered = text.lower_ascii()
    parts = lowered.split_text("and")
    for done, part in parts {
      invariant every value: Int {
        range.has(value) == every at in 0..done { passes(value, parts[at], places) }
      }

      read_comparison(part, places, edit range)
    }

    return range
  }

  (low, high) = text.cut_text("..")
  Range {
    low: End { value: read_number(low, places), is_included: true },
    high: End { value: read_number(high else low, places), is_included: true },
  }
}

fn end_text(sign: Str, end: End, places: Places) -> Text {
  "{sign}{if end.is_included { "=" } else { "" }} {number_text(end.value, places)}"
}

pub fn range_text(range: Range, places: Places) -> Text {
  match (range.low, range.high) {
    (none, none) => anything_text
    (some(low), none) => end_text(">", low, places)
    (none, some(high)) => end_text("<", high, places)
    (some(low), some(high)) if not (low.is_included and high.is_included) => {
      "{end_text(">", low, places)} and {end_text("<", high, places)}"
    }
    (some(low), some(high)) if low == high => number_text(low.value, places)
    (some(low), some(high)) => "{number_text(low.value, places)}..{number_text(high.value, places)}"
  }
}

fn is_anything(text: Str) -> Bool { text.is_empty() or text == anything_text }

// How much of a choice has to be written. A form takes its first letters, and a file doesn't.
pub type Spelling = in_full | first_letters

// Spells out a choice if just one starts with what was typed. The start of a number or a code is
// another number or code, so anything with a digit is left as it is.
fn spell_out(typed: Str, names: [Text], spelling: Spelling) -> Text {
  if spelling == :in_full or typed.bytes.any(byte => byte.is_digit()) { return typed }
  start = unicode.name_key(typed)
  if is_anything(start) { return typed }
  candidates = names.filter(name => unicode.name_key(name).starts_with(start))
  if candidates.size == 1 { candidates[0] } else { typed }
}

fn read_choice(written: Str, names: [Text]) -> Size {
  text = read_name(written, "a choice")
  find_name(names, text) else fail problem("\"{text}\" isn't one of: {names.join(", ")}")
}

// One pass finds the names that are spelled exactly, so a long list needs no search for each.
fn read_choices(text: Str, names: [Text], spelling: Spelling) -> List<Int> {
  parts = text.split(',').map(part => spell_out(unicode.trim(part), names, spelling))
  var unread = Set.of(parts), chosen = Set<Int>()
  for at, name in names {
    if unread.swap_remove(name) { chosen.add(at) }
  }

  for part in parts {
    if unread.has(part) { chosen.add(read_choice(part, names)) }
  }

  chosen.keys().sorted()
}

// A cell that could never match is refused, since it's surely a slip.
pub fn check_fits(column: Column, cell: Cell, text: Str) {
  if values.accepted_by(column, cell) is none {
    fail problem("no value fits {text}, since the column takes {kind_text(column)}")
  }
}

pub fn read_cell(column: Column, written: Str, spelling: Spelling = :in_full) -> Cell {
  claim if succeeds { is_read_as(column, written, result) }

  text = unicode.trim(written)
  if is_anything(text) { return :anything }
  cell: Cell = match column.kind {
    :number(places, _) => :range(read_range(written, places))
    :choice(names) => :one_of(read_choices(text, names, spelling))
  }

  check_fits(column, cell, text)
  cell
}

pub fn cell_text(column: Column, cell: Cell) -> Text {
  match (cell, column.kind) {
    (:anything, _) => anything_text
    (:range(range), :number(places, _)) => range_text(range, places)
    (:one_of(chosen), :choice(names)) => chosen.map(at => names[at]).join(", ")
    else => panic("a cell is of its column's kind")
  }
}

pub fn cell_texts(columns: [Column], cells: [Cell]) -> List<Text> {
  List.filled_by(columns.size, at => cell_text(columns[at], cells[at]))
}

// Reads one value of a case.
pub fn read_value(column: Column, text: Str, spelling: Spelling = :in_full) -> Int {
  claim if succeeds { column.allows(result) }
  claim if succeeds and column.kind is :number(places, _) { number_in(text, places) == result }

  value: Int = match column.kind {
    :number(places, _) => read_number(text, places)
    :choice(names) => {
      // A list isn't one value, and its refusal quotes each choice in full.
      read_choice(text.split(',').map(part => spell_out(part, names, spelling)).join(","), names)
    }
  }

  if not column.allows(value) { fail problem("the column takes {kind_text(column)}") }
  value
}

pub fn value_text(column: Column, value: Int) -> Text {
  // What's printed is exactly this value.
  claim match column.kind {
    :number(places, _) => decimal.read(result, places) == value
    :choice(names) => result == names[value]
  }

  match column.kind {
    :number(places, _) => decimal.text(value, places)
    :choice(names) => names[value]
  }
}

// Says which values a column takes, as in "whole numbers, 0..365".
pub fn kind_text(column: Column) -> Text {
  match column.kind {
    :choice(names) => names.join(", ")
    :number(places, allowed) => {
      steps = if places == 0 { "whole numbers" } else { "steps of {decimal.text(1, places)}" }
      if allowed == Range {} { steps } else { "{steps}, {range_text(allowed, places)}" }
    }
  }
}

pub fn read_places(text: Str) -> Places {
  places = unicode.trim(text).to_int() else fail problem("write a number from 0 to 18")
  Places.of(places) else fail problem("write a number from 0 to 18")
}

// Reads the range that a number column allows.
pub fn read_allowed(text: Str, places: Places) -> Range {
  claim every value: Int {
    if succeeds { result.has(value) == is_in_written(value, text, places) }
  }

  range = read_range(text, places)
  if values.in_range(range) is none { fail problem("no value fits {unicode.trim(text)}") }
  range
}

// Reads the list that a choice column offers.
pub fn read_choice_names(text: Str) -> List<Text> {
  claim if succeeds { are_distinct(result) }

  var names = List<Text>(), keys = Set<Text>()
  for part in text.split(',') {
    invariant are_distinct(names) and every name in names { keys.has(unicode.name_key(name)) }

    name = read_name(part, "a choice")
    if name == anything_text {
      fail problem("{anything_text} means anything, so it's not a choice")
    }

    if not keys.add(unicode.name_key(name)) { fail problem("\"{name}\" is listed twice") }
    names.push(name)
  }

  names
}
