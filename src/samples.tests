// Drawn tables of any shape, and a reader of what the program prints. Both work on text alone, as a
// person would, and use none of the program's own reading, writing or matching.
import json
import random { Rng }
import ./rules { Table }
import ./table_file

// `probes` are each end that a cell can have and its neighbors, or else the choices. Every other
// value fits the same cells as one of them.
pub data Heading { name: Text, places: Int?, allowed: Text, probes: List<Text> }
pub data Line { cells: List<Text>, outcome: Text }
pub data Sample { headings: List<Heading>, lines: List<Line> }

const finest_places = 18

// Returns a number's exact value, in steps of the finest size.
pub fn exact(written: Str) -> i128 {
  (whole, fraction) = written.trim().cut('.')
  var steps: i128 = 0
  for digit in "{whole.trim_prefix("-")}{(fraction else "").pad_end(finest_places, '0')}".bytes {
    steps = 10 * steps + (digit.to_digit(10) else panic("{written} isn't a number"))
  }

  if whole.starts_with("-") { -steps } else { steps }
}

pub fn is_in_range(value: Str, range: Str) -> Bool {
  number = exact(value)
  range.split_text(" and ").all(part => match part.words().list() {
    ["*"] => true
    ["<", end] => number < exact(end)
    ["<=", end] => number <= exact(end)
    [">", end] => number > exact(end)
    [">=", end] => number >= exact(end)
    [ends] => exact(ends.cut_text("..").0) <= number <= exact(ends.cut_text("..").1 else ends)
    else => panic("{range} isn't a range")
  })
}

pub fn Heading.fits(self, value: Str, cell: Str) -> Bool {
  if @places is not none { return is_in_range(value, cell) }
  cell == "*" or cell.split_text(", ").has(value)
}

pub fn Heading.allows(self, value: Str) -> Bool {
  @fits(value, @allowed) and (value.cut('.').1 else "").size == (@places else 0)
}

fn pick(edit rng: Rng, items: [Text]) -> Text { rng.choice(items) else panic("there are some") }

// Writes a count of the column's steps, with all of its decimal places.
pub fn steps_text(steps: Int, places: Int) -> Text {
  digits = steps.abs().zero_pad(places + 1)
  (whole, fraction) = (digits[..digits.size - places], digits[digits.size - places..])
  "{if steps < 0 { "-" } else { "" }}{whole}{if places > 0 { "." } else { "" }}{fraction}"
}

// With so few ends, ranges often touch or overlap.
const usual_ends = [-100, -1, 0, 50, 100, 101]

fn draw_range(edit rng: Rng, places: Int) -> Text {
  two = rng.sample(usual_ends, 2).sorted()
  (low, high) = (steps_text(two[0], places), steps_text(two[1], places))
  (over, under) = (pick(edit rng, [">", ">="]), pick(edit rng, ["<", "<="]))
  pick(edit rng, [
    low,
    "{low}..{high}",
    "{over} {low}",
    "{under} {high}",
    "{over} {low} and {under} {high}",
  ])
}

pub fn number_heading(name: Str, places: Int, allowed: Str) -> Heading {
  near = Set.of(usual_ends.flat_map(end => [end - 1, end, end + 1])).keys()
  probes = near.map(steps => steps_text(steps, places)).filter(value => is_in_range(value, allowed))
  Heading { name, places, allowed, probes }
}

pub fn choice_heading(name: Str, choices: [Text]) -> Heading {
  Heading { name, places: none, allowed: choices.join(", "), probes: choices }
}

// Some of these begin with others, since a form spells choices out from their first letters.
pub const choice_names: List<Text> = ["gold", "golden", "no", "not sure", "5"]

pub fn draw_heading(edit rng: Rng, name: Str, is_number: Bool) -> Heading {
  if not is_number {
    return choice_heading(name, rng.sample(choice_names, Size(rng.between(1, 4))))
  }

  loop {
    places = rng.below(4)
    allowed: Text = if rng.chance(0.5) { "*" } else { draw_range(edit rng, places) }
    heading = number_heading(name, places, allowed)
    if not heading.probes.is_empty() { return heading }
  }
}

fn draw_cell(edit rng: Rng, heading: Heading) -> Text {
  loop {
    cell = match heading.places {
      some(places) => draw_range(edit rng, places)
      none => rng.sample(heading.probes, Size(rng.between(1, heading.probes.size))).join(", ")
    }

    if heading.probes.any(value => heading.fits(value, cell)) { return cell }
  }
}

// Each row changes a cell or two of another, so that even a wide table has overlaps and merges.
pub fn Sample.new(seed: u64) -> Sample {
  var rng = random.new(seed), sample = Sample { headings: [], lines: [] }
  for at in 0..rng.between(1, 8) {
    is_number = rng.chance(0.6)
    sample.headings.push(draw_heading(edit rng, "C{at + 1}", is_number))
  }

  blank = Line { cells: sample.headings.map(_ => "*"), outcome: "" }
  for _ in 0..rng.between(1, 7) {
    var line = rng.choice(sample.lines + [blank]) else panic("there's the blank one")
    for _ in 0..rng.between(1, 3) {
      at = rng.below(line.cells.size)
      line.cells[at] = if rng.chance(0.2) { "*" } else { draw_cell(edit rng, sample.headings[at]) }
    }

    line.outcome = pick(edit rng, ["pay", "deny"])
    sample.lines.push(line)
  }

  sample
}

// These names differ only at their ends.
pub fn Sample.with_long_names(take self) -> Sample {
  for edit heading in @headings {
    heading.name = "The number of refunds in period {heading.name}"
  }

  self
}

// The sample reaches the program as a file.
pub fn Sample.table(self) -> Table {
  columns = @headings.map(heading => match heading.places {
    some(places) => `{"kind":"number","name":"`
      + heading.name
      + `","decimal_places":`
      + "{places}"
      + `,"allowed":"`
      + heading.allowed
      + `"}`
    none => `{"kind":"choice","name":"` + heading.name + `","choices":"` + heading.allowed + `"}`
  })

  table_file.decode("\{\"columns\":[{columns.join(",")}],\"rows\":{json.encode(@lines)}}").table
}

Line is json.Json

pub fn Sample.fits(self, case: [Text], cells: [Text]) -> Bool {
  every at in 0..@headings.size { @headings[at].fits(case[at], cells[at]) }
}

pub fn Sample.first_fit(self, case: [Text]) -> Size? {
  @lines.find_where(line => @fits(case, line.cells))
}

pub fn Sample.outcome(self, case: [Text]) -> Text? { @lines[try @first_fit(case)].outcome }

pub fn Sample.counts_of(self, case: [Text]) -> List<Int> {
  List.filled_by(case.size, at => @headings[at].count_of(case[at]))
}

pub fn Sample.share_a_case(self, these: [Text], those: [Text]) -> Bool {
  every at, heading in @headings {
    heading.probes.any(value => heading.fits(value, these[at]) and heading.fits(value, those[at]))
  }
}

// Returns a value as the program counts it. A number that's too fine is rounded down.
pub fn Heading.count_of(self, value: Str) -> Int {
  places = @places else return @probes.find_where(name => name == value) else panic("it's a choice")
  (steps, step) = (exact(value), i128(Int(10).pow(finest_places - places)))
  Int(steps / step) - if steps % step < 0 { 1 } else { 0 }
}

// Whether two cells take in the same possible values.
pub fn Heading.is_same_cell(self, one: Str, other: Str) -> Bool {
  @probes.all(value => @fits(value, one) == @fits(value, other))
}

pub fn Sample.some_cases(self, seed: u64) -> List<List<Text>> {
  var rng = random.new(seed)
  List.filled_by(40, _ => @headings.map(heading => pick(edit rng, heading.probes)))
}

// Reads "C1 = 5, C2 = no", which has to give every column a possible value.
pub fn Sample.read_case(self, text: Str) -> List<Text> {
  parts = text.split_text(", ")
  expect parts.map(part => part.cut_text(" = ").0) == @headings.map(heading => heading.name[..])
  case = parts.map(part => copy part.split_text(" = ")[1])
  for at, heading in @headings { expect heading.allows(case[at]) }
  case
}

// Reads "C1 > 5; C2: no, gold" as a cell for each column.
pub fn Sample.read_conditions(self, text: Str) -> List<Text> {
  var cells: List<Text> = @headings.map(_ => "*")
  if text == "any case" { return cells }
  for condition in text.split_text("; ") {
    (name, some(cell)) = condition.cut(' ') else panic("{condition} isn't a condition")
    at = @headings.find_where(heading => heading.name == name.trim_suffix(":"))
      else panic("{name} isn't a column")
    cells[at] = cell
  }

  cells
}

// A table whose list of choices alone fills a screen.
pub fn by_country() -> Table {
  countries = List.filled_by(120, at => "Country {at}")
  Sample {
    headings: [choice_heading("Country", countries), number_heading("Amount", 2, "*")],
    lines: [
      Line { cells: ["Country 1", "*"], outcome: "ask" },
      Line { cells: ["*", "> 100"], outcome: "ask" },
    ],
  }.table()
}
